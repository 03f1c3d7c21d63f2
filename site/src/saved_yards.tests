// Opening a yard that an earlier build saved, or one that's damaged.
import test_tabs { BrowserTab, TabStorageArea, css, open_tab, role }
import ./helpers { observe, pick_row, read_old_jar, withdraw_old_result }

with test_tabs

// An earlier build saved this: the sample rows, one skip, Fahrenheit, and lukewarm from 45 °C.
const earlier_yard: Str = embed "golden/yard.json"

// A build that didn't save a turn's lamp saved these. On Unread and Lifted, Smoldering led at the
// turn and a Sealed jar of Ammonia would end that. On the rest it leads by Reheat jars that were
// read as None: before the turn, between its given time and its recording, or after it.
const earlier_warnings: Str = embed "golden/warnings.json"

fn red_rows(tab: BrowserTab) -> List<Text> { tab.texts(css(".bay:has(.lamp.carried) strong")) }

test "a yard that an earlier build saved reads as it was" {
  tab = open_tab("/")
  tab.store(:local, "yard", earlier_yard)
  tab.reload()
  expect tab.count(css(".alert")) == 0
  expect tab.texts(css("[data-question=smell] .status-text")) == ["Skipped"]

  pick_row(tab, "Row 3")
  expect tab.texts(css(".stretch")) == ["0–82 ft", "82–196.9 ft"]
  expect tab.texts(css("[data-question=core] .status-text")) == ["100.4 °F, cold"]

  pick_row(tab, "Row 4")
  expect tab.has_text(css(".filed"), "Core: 105.8 °F, lukewarm") and tab.is_visible("Read it")
}

test "an earlier build's yard is carried over by the first change, and is left as it was" {
  tab = open_tab("/")
  tab.store(:local, "yard", earlier_yard)
  if each(false, true) { tab.reload() }
  observe(tab, [:ammonia])
  tab.reload()
  expect tab.texts(css(".stretch")) == ["0–131.2 ft"] and tab.is_visible("Withdraw Smell")
  expect tab.stored(:local, "yard") == earlier_yard

  tab.store(:unsent, "yard", "[")
  tab.reload()
  expect tab.has_text(role(:alert), "The saved yard couldn't be read")
  expect tab.texts(css(".stretch")) == ["0–131.2 ft"] and not tab.is_visible("Withdraw Smell")
}

test "a turn that an earlier build saved under a warning carries it" {
  tab = open_tab("/")
  tab.store(:local, "yard", earlier_yard.replace(`"vinegar"`, `"burnt"`))
  pick_row(tab, "Row 4")
  expect tab.count(css(".lamp.carried")) == 0
  tab.click("Withdraw Core")
  expect red_rows(tab) == ["Row 4"]
}

test "an earlier build's yard opens with the lamps it had, and a jar then lifts only a late warning" {
  set_time_limit(120s)
  tab = open_tab("/")
  tab.store(each(TabStorageArea.local, TabStorageArea.unsent), "yard", earlier_warnings)
  tab.reload()
  expect red_rows(tab) == ["Unread", "Read first", "Backdated", "Read late", "Turned twice"]

  read_old_jar(tab, "Ammonia")
  for name in ["Read first", "Backdated", "Read late", "Turned twice"] {
    pick_row(tab, name)
    withdraw_old_result(tab, :jar_heat)
  }

  tab.reload()
  expect red_rows(tab) == ["Unread", "Read first", "Backdated", "Turned twice"]
}

test "a saved yard that can't be read is reported" {
  tab = open_tab("/")
  tab.store(each(TabStorageArea.local, TabStorageArea.unsent), "yard", "[")
  expect tab.texts(role(:alert))
    == ["The saved yard couldn't be read, so this is an older copy of it, or the sample rows."]
  tab.click("Ammonia")
  expect tab.count(css(".alert")) == 0
}

test "a saved yard in which two rows could share an id, or a row has changed length, is reported" {
  (sound, damaged) = each(
    (`"id":2`, `"id":1`),
    (`"next_id":6`, `"next_id":5`),
    (`375000},"notes":{"answers":[["crust"`, `300000},"notes":{"answers":[["crust"`),
  )
  tab = open_tab("/")
  tab.store(
    each(TabStorageArea.local, TabStorageArea.unsent),
    "yard",
    earlier_yard.replace(sound, damaged),
  )
  expect tab.has_text(role(:alert), "The saved yard couldn't be read")
}
