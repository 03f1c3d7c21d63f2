import test_tabs { BrowserTab, css, open_tab, role }
import ../helpers {
  lamp_text, observe, pick_row, pick_stretch, record, split, standing, switch_to_feet, turn,
}

with test_tabs

test "each stretch is keyed by itself, and a turn files them all" {
  tab = open_tab("/")
  tab.click("Ammonia")
  split(tab, cut: "12.5")
  expect tab.texts(css(".stretch")) == ["0–12.5 m", "12.5–40 m"]
  pick_stretch(tab, "12.5–40 m")
  expect standing(tab).size == 21
  tab.click("Vinegar")
  turn(tab)
  expect tab.texts(css(".filed strong"))
    == ["0–12.5 m · Leading: Excess nitrogen", "12.5–40 m · Leading: Soured"]
}

test "answers can stay beyond the cut, and survive a join" {
  tab = open_tab("/")
  tab.click("Ammonia")
  split(tab, was_observed_beyond: true)
  expect tab.texts(css(".bay-verdict"))[..2] == ["Not keyed yet", "Leading: Excess nitrogen"]
  pick_stretch(tab, "20–40 m")
  tab.click("Join at 20 m")
  expect tab.texts(css(".stretch")) == ["0–40 m"] and tab.is_visible("Withdraw Smell")
}

test "two keyed stretches aren't joined" {
  tab = open_tab("/")
  pick_row(tab, "Row 3")
  tab.click("Join at 25 m")
  expect tab.has_text(css(".toast"), "Both stretches have observations")
  expect tab.count(css(".stretch")) == 2
}

test "a stretch that awaits its Core reading isn't joined to one that has a reading" {
  tab = open_tab("/")
  split(tab, cut: "20")
  observe(tab, [:smoke])
  turn(tab)
  pick_stretch(tab, each("20–40 m", "0–20 m"))
  record(tab, [(:core, "60")])
  tab.click("Join at 20 m")
  expect tab.has_text(css(".toast"), "one of these stretches still awaits its Core reading")
  expect tab.count(css(".stretch")) == 2 and tab.count(css(".readout .lamp.carried")) == 1

  // Two that both await a reading can be joined, and the warning stays.
  tab.click("Withdraw Core")
  observe(tab, [:earthy])
  tab.click("Join at 20 m")
  expect tab.count(css(".stretch")) == 1 and tab.count(css(".readout .lamp.carried")) == 1
}

test "a probed stretch can be joined to a blank one, if the last turn was under no warning" {
  tab = open_tab("/")
  split(tab, cut: "20")
  observe(tab, [:smoke])
  turn(tab)
  for span in ["0–20 m", "20–40 m"] {
    pick_stretch(tab, span)
    record(tab, [(:core, "60")])
  }

  turn(tab)
  record(tab, [(:core, "60")])
  tab.click("Join at 20 m")
  expect tab.texts(css(".stretch")) == ["0–40 m"] and tab.is_visible("Withdraw Core")
}

test "a cut has to fall inside the stretch" {
  tab = open_tab("/")
  split(tab, cut: each("0", "40", "41", ""))
  expect tab.is_visible(role(:alert)) and tab.count(css(".stretch")) == 1
}

test "the lamp heeds a stretch that isn't being looked at" {
  tab = open_tab("/")
  pick_row(tab, "Row 5")
  split(tab, cut: "30")
  expect tab.texts(css(".readout small")) == ["0 at 0–30 m, 15 at 30–35 m"]
  expect tab.texts(css(".stretch:has(.lit)")) == ["30–35 m"]
  pick_stretch(tab, "30–35 m")
  tab.click("Burnt")
  pick_stretch(tab, "0–30 m")
  expect lamp_text(tab) == "Do not turn this row"
}

test "stretches are drawn to scale" {
  tab = open_tab("/")
  split(tab, cut: "10")
  expect tab.attribute(css(".stretch:first-child"), "style") == "flex-grow: 125000;"
  expect tab.attribute(css(".stretch:last-child"), "style") == "flex-grow: 375000;"
}

test "a cut stays in the units that it was typed in" {
  tab = open_tab("/")
  other = open_tab("/")
  tab.click("Split")
  tab.type("Cut at (m)", "10")
  switch_to_feet(other)
  tab.click("Split it")
  expect tab.texts(css(".stretch")) == ["0–32.8 ft", "32.8–131.2 ft"]
}
