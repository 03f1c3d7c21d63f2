// Recording a turn: what it asks, and what it files.
import test_tabs { css, open_tab, wait }
import ../helpers {
  choose, earlier_turns, observe, pick_row, prompt, record, remove_row, set_threshold, standing,
  turn, turn_at, undo_turn,
}

with test_tabs

test "a turn says what it would lose, and can be called off" {
  tab = open_tab("/")
  observe(tab, [:rain])
  tab.click("Record a turn")
  expect tab.has_text(css("dialog"), "15 useful clues would be lost by turning.")
  tab.click("Not yet")
  expect tab.is_visible("Withdraw Weather") and tab.count(css(".filed")) == 0
}

test "a row whose lamp is out has the plain button" {
  tab = open_tab("/")
  pick_row(tab, "Row 5")
  tab.click("Record a turn")
  expect tab.texts(css("dialog button.primary")) == ["It's been turned"]
  tab.click("It's been turned")
  expect earlier_turns(tab) == ["Before turn 1, on Mar 1, 2027, 9:00 AM"]
}

test "a turn files the answers and the skips, and the key starts afresh" {
  tab = open_tab("/")
  tab.click("Skip")
  observe(tab, [:streams])
  turn(tab)
  expect standing(tab).size == 21 and prompt(tab) == "What does it smell of?"

  tab.click("Earthy")
  tab.reload()
  expect tab.texts(css(".filed > *")) == ["0–40 m · Leading: Waterlogged", "Squeeze: Streams"]
  expect tab.texts(css(".status-text:not(.muted)")) == ["Earthy"]
}

test "a round is filed with the thresholds that are in force when its turn is recorded" {
  tab = open_tab("/")
  record(tab, [(:core, "68")])
  wait(3h)
  set_threshold(tab, "Core too hot", "65")
  wait(3h)
  turn_at(tab, "2027-03-01T11:30")
  expect tab.texts(css(".filed small")) == ["Core: 68 °C, too hot"]
}

test "a number that's half typed doesn't cross a turn, or move to another row" {
  tab = open_tab("/")
  choose(tab, :core)
  tab.type("Reading", "6")
  if each(true, false) { turn(tab) } else { pick_row(tab, "Row 2") }
  choose(tab, :core)
  expect tab.value("Reading") == ""
}

test "two tabs that record the same turn record it once" {
  tab = open_tab("/")
  other = open_tab("/")
  tab.click("Ammonia")
  observe(other, [:flies])
  tab.click("Record a turn")
  turn(other)
  other.click("Earthy")
  tab.click("It's been turned anyway")
  expect tab.has_text(css(".toast"), "The row has been turned since then.")
  expect tab.texts(css(".filed small")) == ["Smell: Ammonia · Life: Flies"]
  expect tab.texts(css(".status-text:not(.muted)")) == ["Earthy"]
}

test "a turn that's refused says what another tab did meanwhile" {
  (is_undone, reason) = each(
    (true, "A turn of the row has been undone since then."),
    (false, "That row has been removed."),
  )
  tab = open_tab("/")
  other = open_tab("/")
  turn(tab)
  tab.click("Record a turn")
  if is_undone { undo_turn(other) } else { remove_row(other) }
  tab.click("It's been turned anyway")
  expect tab.has_text(css(".toast"), reason) and tab.count(css(".filed")) == 0
}
