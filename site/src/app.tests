import test_tabs { TabStorageArea, css, open_tab, role }
import ./helpers { observe, pick_row, turn }

with test_tabs

// An earlier build saved this: the sample rows, one skip, Fahrenheit, and lukewarm from 45 °C.
const earlier_yard: Str = embed "golden/yard.json"

test "the panel shows each sample row's verdict and lamp" {
  tab = open_tab("/")
  expect tab.texts(css(".bay-verdict")) == [
    "Not keyed yet",
    "2 suspects tied",
    "Leading: Waterlogged",
    "Leading: Too dry",
    "Leading: Working well",
    "Identified: Simply mature",
  ]
  expect tab.texts(css(".bay:has(.lit) strong")) == ["Row 1", "Row 2", "Row 3", "Row 4"]
}

test "a cross-section draws what was observed, and nothing else" {
  tab = open_tab("/")
  expect tab.count(css(".panel li:nth-child(1) :is(.mark, [data-band], text)")) == 0

  pick_row(tab, "Row 2")
  grassy = "#keying"
  expect tab.texts(css("{grassy} .core-figure")) == ["72 °C"]
  expect tab.texts(css("{grassy} .edge-figure")) == ["58 °C"]
  expect tab.attribute(css("{grassy} .core"), "data-band") == "core_too_hot"
  expect tab.attribute(css("{grassy} .mound"), "data-band") == "edge_hot"
  expect tab.attribute(css("{grassy} .heap"), "transform") == "scale(1.10)"
  expect tab.count(css("{grassy} .mark")) == 2
  expect tab.count(css("{grassy} :is([data-sign=ammonia], [data-sign=steady_steam])")) == 2
}

test "a saved yard that can't be read is reported" {
  tab = open_tab("/")
  tab.store(each(TabStorageArea.local, TabStorageArea.unsent), "yard", "[")
  expect tab.texts(role(:alert))
    == ["The saved yard couldn't be read, so this is an older copy of it, or the sample rows."]
  tab.click("Ammonia")
  expect tab.count(css(".alert")) == 0
}

test "a yard that an earlier build saved reads as it was" {
  tab = open_tab("/")
  tab.store(:local, "yard", earlier_yard)
  tab.reload()
  expect tab.count(css(".alert")) == 0
  expect tab.texts(css("[data-question=smell] .status-text")) == ["Skipped"]

  pick_row(tab, "Row 3")
  expect tab.texts(css(".stretch")) == ["0–82 ft", "82–196.9 ft"]
  expect tab.texts(css("[data-question=core] .status-text")) == ["100.4 °F, cold"]

  pick_row(tab, "Row 4")
  expect tab.has_text(css(".filed"), "Core: 105.8 °F, lukewarm") and tab.is_visible("Read it")
}

test "an earlier build's yard is carried over by the first change, and is left as it was" {
  tab = open_tab("/")
  tab.store(:local, "yard", earlier_yard)
  if each(false, true) { tab.reload() }
  observe(tab, [:ammonia])
  tab.reload()
  expect tab.texts(css(".stretch")) == ["0–131.2 ft"] and tab.is_visible("Withdraw Smell")
  expect tab.stored(:local, "yard") == earlier_yard

  tab.store(:unsent, "yard", "[")
  tab.reload()
  expect tab.has_text(role(:alert), "The saved yard couldn't be read")
  expect tab.texts(css(".stretch")) == ["0–131.2 ft"] and not tab.is_visible("Withdraw Smell")
}

test "a turn that an earlier build saved under a warning carries it" {
  tab = open_tab("/")
  tab.store(:local, "yard", earlier_yard.replace(`"vinegar"`, `"burnt"`))
  pick_row(tab, "Row 4")
  expect tab.count(css(".lamp.carried")) == 0
  tab.click("Withdraw Core")
  expect tab.texts(css(".bay:has(.lamp.carried) strong")) == ["Row 4"]
}

test "a saved yard in which two rows could share an id, or a row has changed length, is reported" {
  (sound, damaged) = each(
    (`"id":2`, `"id":1`),
    (`"next_id":6`, `"next_id":5`),
    (`375000},"notes":{"answers":[["crust"`, `300000},"notes":{"answers":[["crust"`),
  )
  tab = open_tab("/")
  tab.store(
    each(TabStorageArea.local, TabStorageArea.unsent),
    "yard",
    earlier_yard.replace(sound, damaged),
  )
  expect tab.has_text(role(:alert), "The saved yard couldn't be read")
}

test "the page fits a phone" {
  set_time_limit(120s)
  tab = open_tab("/")
  tab.resize(360, 740)
  for name in ["Row 3", "Row 4", "Row 5"] {
    pick_row(tab, name)
    expect not tab.overflows_horizontally(css("html"))
  }

  for label in ["Compare", "Finding", "Thresholds"] {
    tab.click(label)
    expect not tab.overflows_horizontally(css("dialog"))
    tab.press("escape")
  }
}

test "the longest name and contents fit a phone, on every screen that shows them" {
  set_time_limit(120s)
  tab = open_tab("/")
  tab.resize(360, 740)
  tab.click("Edit")
  tab.type("Name", "W".repeat(40))
  tab.type("What's in it", "W".repeat(80))
  tab.click("Save")
  turn(tab)
  expect not tab.overflows_horizontally(css("html"))

  for label in ["Finding", "Finding before turn 1", "Record a turn", "Undo the last turn", "Edit"] {
    tab.click(label)
    expect not tab.overflows_horizontally(css("dialog"))
    tab.press("escape")
  }
}

test "clicking about at random breaks nothing" {
  set_time_limit(120s)
  open_tab("/").run_random_steps(60)
}
