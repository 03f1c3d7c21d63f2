import test_tabs { css, open_tab }
import ../helpers {
  choose, lamp_text, measure, observe, pick_row, prompt, skip_the_rest, standing, take_sample,
}

with test_tabs

test "the same answers in another order light the same board" {
  tab = open_tab("/")
  observe(tab, [:vinegar, :flies, :drips])
  other = open_tab("/", browser: "other")
  other.click("Skip")
  observe(other, [:drips, :ants, :vinegar, :flies])
  expect standing(tab) == [
    "Waterlogged", "Wet foot", "Sealed crust", "Compacted", "Built too big", "Poorly mixed",
    "Low nitrogen", "Soured", "Exposed food", "Built too small", "Overheating", "Smoldering",
  ]
  expect tab.texts(css(".tile")) == other.texts(css(".tile"))
}

test "the notebook lists each answer, and withdraws one" {
  tab = open_tab("/")
  pick_row(tab, "Row 2")
  expect tab.texts(css(".status-text:not(.muted)"))
    == ["Ammonia", "Even steam", "72 °C, too hot", "58 °C, hot", "2.4 m, usual"]
  expect not standing(tab).has("Built too big")
  tab.click("Withdraw Height")
  expect standing(tab).has("Built too big")
  expect tab.has_text(css("[aria-label=Notebook]"), "4 of 19 observed")
}

test "the lamp counts a skipped clue, but not one that's collected or that outlasts a turn" {
  tab = open_tab("/")
  tab.click("Skip")
  observe(tab, [:rain])
  expect lamp_text(tab) == "15 useful clues would be lost by turning"
  expect tab.count(css(".entry .lit")) == 15

  take_sample(tab, :jar_smell)
  expect lamp_text(tab) == "14 useful clues would be lost by turning"
  tab.click("Discard Sealed jar")
  expect lamp_text(tab) == "15 useful clues would be lost by turning"
}

test "the lamp is out for a settled row, and comes back on with a withdrawal" {
  tab = open_tab("/")
  pick_row(tab, "Row 5")
  expect prompt(tab) == "Identified: Simply mature"
  expect lamp_text(tab) == "Turning would lose no useful clue"
  expect tab.count(css(".readout .lit")) == 0
  tab.click("Withdraw Core")
  expect tab.texts(css(".readout small")) == ["Core"] and tab.count(css(".readout .lit")) == 1
}

test "a sign of fire stops the questions" {
  tab = open_tab("/")
  choose(tab, :core)
  measure(tab, "80")
  expect prompt(tab) == "Signs of fire" and lamp_text(tab) == "Do not turn this row"
  expect tab.texts(css("#keying .remedy h3")) == ["Remedy Do not turn it"]
}

test "when nothing fits, the key names the nearest suspects, and offers what was skipped" {
  tab = open_tab("/")
  pick_row(tab, "Row 5")
  observe(tab, [:green_mats])
  skip_the_rest(tab)
  expect prompt(tab) == "No single fault fits"
  expect tab.has_text(
    css(".explanation"),
    "Nearest: Simply mature, Too coarse, Low nitrogen, Built too small, Chilled, Wet foot.",
  )
  tab.click(css(".loose-ends button", text: "Vapor"))
  expect prompt(tab) == "What rises from the ridge?"
}
