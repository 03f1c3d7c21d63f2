import test_tabs { css, open_tab }
import ./helpers { is_amber, lamp_text, observe, pick_row, prompt, record, turn }

with test_tabs

test "the panel shows each sample row's verdict and lamp" {
  tab = open_tab("/")
  expect tab.texts(css(".bay-verdict")) == [
    "Not keyed yet",
    "2 suspects tied",
    "Leading: Waterlogged",
    "Leading: Too dry",
    "Leading: Working well",
    "Identified: Simply mature",
  ]
  expect tab.texts(css(".bay:has(.lit) strong")) == ["Row 1", "Row 2", "Row 3", "Row 4"]
}

test "a cross-section draws what was observed, and nothing else" {
  tab = open_tab("/")
  expect tab.count(css(".panel li:nth-child(1) :is(.mark, [data-band], text)")) == 0

  pick_row(tab, "Row 2")
  grassy = "#keying"
  expect tab.texts(css("{grassy} .core-figure")) == ["72 °C"]
  expect tab.texts(css("{grassy} .edge-figure")) == ["58 °C"]
  expect tab.attribute(css("{grassy} .core"), "data-band") == "core_too_hot"
  expect tab.attribute(css("{grassy} .mound"), "data-band") == "edge_hot"
  expect tab.attribute(css("{grassy} .heap"), "transform") == "scale(1.10)"
  expect tab.count(css("{grassy} .mark")) == 2
  expect tab.count(css("{grassy} :is([data-sign=ammonia], [data-sign=steady_steam])")) == 2
}

test "the page fits a phone" {
  set_time_limit(120s)
  tab = open_tab("/")
  tab.resize(360, 740)
  for name in ["Row 3", "Row 4", "Row 5"] {
    pick_row(tab, name)
    expect not tab.overflows_horizontally(css("html"))
  }

  for label in ["Compare", "Finding", "Thresholds"] {
    tab.click(label)
    expect not tab.overflows_horizontally(css("dialog"))
    tab.press("escape")
  }
}

test "the longest name and contents fit a phone, on every screen that shows them" {
  set_time_limit(120s)
  tab = open_tab("/")
  tab.resize(360, 740)
  tab.click("Edit")
  tab.type("Name", "W".repeat(40))
  tab.type("What's in it", "W".repeat(80))
  tab.click("Save")
  turn(tab)
  expect not tab.overflows_horizontally(css("html"))

  for label in ["Finding", "Finding before turn 1", "Record a turn", "Undo the last turn", "Edit"] {
    tab.click(label)
    expect not tab.overflows_horizontally(css("dialog"))
    tab.press("escape")
  }
}

test "clicking about at random breaks nothing" {
  set_time_limit(120s)
  open_tab("/").run_random_steps(60)
}

// This is the example in README.md.
test "a wet row is keyed, gets its work order, and is turned" {
  set_time_limit(120s)
  tab = open_tab("/")
  pick_row(tab, "Row 1")
  expect prompt(tab) == "What does it smell of?"
  tab.click("Rotten eggs")
  observe(tab, [:dark_seepage, :streams])
  record(tab, [(:core, "40"), (:height, "1.5")])
  expect tab.texts(css(".bay-verdict"))[0] == "Leading: Waterlogged"
  expect is_amber(tab) and lamp_text(tab) == "11 useful clues would be lost by turning"

  tab.click("Finding")
  expect tab.texts(css(".work-order :is(h3, h4, li, .part p)")) == [
    "Amend it, then turn it",
    "First",
    "Collect the 11 clues that turning would lose.",
    "0–40 m Add to this stretch alone",
    "Waterlogged (Seepage: Dark liquor; Squeeze: Streams). Add about 30 m³ of dry chips, straw or screening overs.",
    "Afterward",
    "Turn the row again every other day.",
  ]
  tab.click("Close")

  turn(tab)
  expect tab.texts(css(".filed strong")) == ["0–40 m · Leading: Waterlogged"]
  expect tab.texts(css(".bay-verdict"))[0] == "Not keyed yet"
}
