// The time of a turn: which one it gets, which are refused, and how the field is typed in.
import test_tabs { BrowserTab, css, open_blank_tab, open_tab, role, wait }
import ../helpers {
  earlier_turns, give_time, observe, pick_stretch, prompt, read_old_jar, record, split, standing,
  switch_to_feet, take_sample, time_field, turn, turn_at, undo_turn,
}

with test_tabs

type Segment = month | day | year | hour | minute

// The dialog stays open with what was typed and says why, and nothing is saved.
fn expect_refusal(tab: BrowserTab, time: Str, reason: Str) {
  saved = tab.stored(:unsent, "yard")
  give_time(tab, time)
  expect tab.texts(css("dialog [role=alert]")) == [reason] and tab.value(time_field) == time
  expect tab.stored(:unsent, "yard") == saved
}

// At 9 AM the row is found wet, and at 3 PM its turn of 11:30 AM is recorded.
fn turned_in_the_morning() -> BrowserTab {
  tab = open_tab("/")
  observe(tab, [:streams])
  record(tab, [(:core, "45")])
  wait(6h)
  turn_at(tab, "2027-03-01T11:30")
  tab
}

// It's 3 PM on March 12.
fn open_on_the_twelfth() -> BrowserTab {
  tab = open_tab("/")
  wait(11 * 24h + 6h)
  tab
}

// Presses each key in one part of the field. Chromium fills in a lone 0 as the focus leaves it.
fn type_in(tab: BrowserTab, segment: Segment, keys: [Str]) {
  tab.focus("Not yet")
  tab.focus(time_field)
  for _ in 0..Int(segment) { tab.press("right") }
  for key in keys { tab.press(key) }
}

// The time that a turn gets.

test "the dialog opens on the present, and if that's left alone the turn is dated as it's confirmed" {
  tab = open_tab("/")
  wait(6h)
  tab.click("Record a turn")
  expect tab.value(time_field) == "2027-03-01T15:00" and tab.is_focused("Not yet")
  wait(10m)
  tab.click("It's been turned anyway")
  expect earlier_turns(tab) == ["Before turn 1, on Mar 1, 2027, 3:10 PM"]
}

test "a turn has the time that's given, in the list and on its finding" {
  tab = turned_in_the_morning()
  if each(false, true) { tab.reload() }
  expect earlier_turns(tab) == ["Before turn 1, on Mar 1, 2027, 11:30 AM"]
  expect tab.texts(css(".filed small")) == ["Squeeze: Streams · Core: 45 °C, lukewarm"]
  expect standing(tab).size == 21 and prompt(tab) == "What does it smell of?"

  tab.click("Finding before turn 1")
  expect tab.has_text(css(".notice"), "before the turn of Mar 1, 2027, 11:30 AM.")
  expect tab.texts(css("dialog .treatment > h3")) == ["Waterlogged"]
}

test "a time that's changed and changed back has been given" {
  tab = open_tab("/")
  tab.click("Record a turn")
  tab.type(time_field, "2027-03-01T08:00")
  wait(10m)
  give_time(tab, "2027-03-01T09:00")
  expect earlier_turns(tab) == ["Before turn 1, on Mar 1, 2027, 9:00 AM"]
}

test "a slip in the time is corrected by undoing the turn and recording it again" {
  tab = turned_in_the_morning()
  tab.click("Undo the last turn")
  expect tab.has_text(css("dialog"), "Undo the turn of Row 1 on Mar 1, 2027, 11:30 AM?")
  tab.click("Undo it")
  expect tab.texts(css(".status-text:not(.muted)")) == ["Streams", "45 °C, lukewarm"]
  turn_at(tab, "2027-03-01T10:15")
  expect earlier_turns(tab) == ["Before turn 1, on Mar 1, 2027, 10:15 AM"]
}

test "a jar that was read after the turn goes by its sample, so the turn can still be corrected" {
  tab = open_tab("/")
  take_sample(tab, :jar_smell)
  wait(23h)
  turn(tab)
  read_old_jar(tab, "Sour")
  undo_turn(tab)
  turn_at(tab, "2027-03-01T14:00")
  expect earlier_turns(tab) == ["Before turn 1, on Mar 1, 2027, 2:00 PM"]
  expect tab.texts(css(".filed small")) == ["Sealed jar: Sour"]
}

test "the time is in the browser's own zone, whose clocks may change" {
  tab = open_blank_tab()
  tab.set_time_zone("America/Los_Angeles")
  tab.visit("/")
  tab.click("Record a turn")
  expect tab.value(time_field) == "2027-03-01T01:00"
  expect_refusal(tab, "2027-03-01T01:01", "That time is in the future.")
  expect_refusal(
    tab,
    "2026-03-08T02:30",
    "There was no such time that day, since the clocks went forward.",
  )

  // The first is in summer time, and the clocks showed the second twice.
  give_time(tab, "2026-07-04T23:30")
  turn_at(tab, "2026-11-01T01:30")
  expect earlier_turns(tab)
    == ["Before turn 2, on Nov 1, 2026, 1:30 AM", "Before turn 1, on Jul 4, 2026, 11:30 PM"]
}

// Times that can't be right.

test "a time that can't be right is refused, and can be put right in the same dialog" {
  tab = open_tab("/")
  turn_at(tab, "2027-02-26T08:00")
  tab.click("Record a turn")
  too_soon = "It has to be later than the row's previous turn, on Feb 26, 2027, 8:00 AM."
  for (time, reason) in [
    ("2027-02-25T16:00", too_soon),
    ("2027-02-26T08:00", too_soon),
    ("2027-03-01T09:01", "That time is in the future."),
    ("", "Enter the whole date and time."),
    ("0027-02-28T08:00", "Enter the whole date and time."),
  ] {
    expect_refusal(tab, time, reason)
    expect tab.count(css(".filed")) == 1
  }

  give_time(tab, "2027-02-28T08:00")
  expect not tab.is_visible(css("dialog"))
  expect earlier_turns(tab)
    == ["Before turn 2, on Feb 28, 2027, 8:00 AM", "Before turn 1, on Feb 26, 2027, 8:00 AM"]
}

test "a refused time is forgotten once the dialog is called off" {
  tab = open_tab("/")
  turn_at(tab, "2027-03-02T08:00")
  if each(true, false) { tab.click("Not yet") } else { tab.press("escape") }
  wait(1h)
  tab.click("Record a turn")
  expect tab.value(time_field) == "2027-03-01T10:00" and tab.count(role(:alert)) == 0
  expect tab.count(css(".filed")) == 0
}

test "what was observed after the time that's given is never filed before the turn" {
  tab = open_tab("/")
  split(tab)
  observe(tab, [:streams])
  wait(4h)
  take_sample(tab, :jar_smell)
  record(tab, [(:core, "60")])
  wait(1h)
  pick_stretch(tab, "20–40 m")
  observe(tab, [:smoke])
  wait(1h)
  tab.click("Record a turn")
  expect_refusal(
    tab,
    "2027-03-01T11:30",
    "The row was observed after that time, as late as Mar 1, 2027, 2:00 PM: Core, Sealed jar at 0–20 m; Vapor at 20–40 m. If the time is right, withdraw what came after it, record the turn, and enter that again.",
  )

  for label in ["Not yet", "Withdraw Vapor"] { tab.click(label) }
  pick_stretch(tab, "0–20 m")
  for label in ["Withdraw Core", "Discard Sealed jar"] { tab.click(label) }
  turn_at(tab, "2027-03-01T11:30")
  expect tab.texts(css(".filed small")) == ["Squeeze: Streams", ""]
}

test "a time is refused up to the minute of the last answer, in the yard's own units" {
  tab = open_tab("/")
  switch_to_feet(tab)
  wait(2h)
  record(tab, [(:core, "113")])
  wait(1h)
  turn_at(tab, "2027-03-01T10:59")
  expect tab.has_text(role(:alert), "as late as Mar 1, 2027, 11:00 AM: Core at 0–131.2 ft.")
  give_time(tab, "2027-03-01T11:00")
  expect tab.texts(css(".filed > *"))
    == ["0–131.2 ft · Leading: Cooling down", "Core: 113 °F, lukewarm"]
}

test "a time is held against the previous turn as another tab has since corrected it" {
  tab = open_tab("/")
  other = open_tab("/")
  turn_at(tab, "2027-02-26T08:00")
  tab.click("Record a turn")
  undo_turn(other)
  turn_at(other, "2027-02-28T08:00")
  expect_refusal(
    tab,
    "2027-02-27T08:00",
    "It has to be later than the row's previous turn, on Feb 28, 2027, 8:00 AM.",
  )
}

test "a time is held against what another tab observes while it's being typed" {
  tab = open_tab("/")
  other = open_tab("/")
  tab.click("Record a turn")
  other.click("Earthy")
  give_time(tab, "2027-03-01T08:59")
  expect tab.has_text(role(:alert), "as late as Mar 1, 2027, 9:00 AM: Smell at 0–40 m.")
  give_time(tab, "2027-03-01T09:00")
  expect other.texts(css(".filed small")) == ["Smell: Earthy"]
}

// Times that are half typed.

test "a time that's half typed is refused, and the rest of it stays in the field" {
  set_time_limit(120s)
  tab = open_tab("/")
  tab.resize(360, 740)
  tab.click("Record a turn")
  expect not tab.overflows_horizontally(css("dialog"))

  // The keys go to the month, which comes first.
  tab.press_in(time_field, "backspace")
  tab.click("It's been turned anyway")
  expect tab.texts(role(:alert)) == ["Enter the whole date and time."]
  expect not tab.overflows_horizontally(css("dialog"))

  tab.press_in(time_field, "2")
  tab.press("enter")
  expect earlier_turns(tab) == ["Before turn 1, on Feb 1, 2027, 9:00 AM"]
}

test "the button refuses a lone 0, and takes the time once it's been typed in full" {
  set_time_limit(120s)
  (segment, digit, dated) = each(
    (Segment.day, "9", "Mar 9, 2027, 3:00 PM"),
    (Segment.month, "2", "Feb 12, 2027, 3:00 PM"),
    (Segment.hour, "2", "Mar 12, 2027, 2:00 PM"),
  )
  tab = open_on_the_twelfth()
  tab.click("Record a turn")
  type_in(tab, segment, ["0"])
  tab.click("It's been turned anyway")
  expect earlier_turns(tab) == []
  expect tab.texts(css("dialog [role=alert]")) == ["Enter the whole date and time."]

  type_in(tab, segment, ["0", digit])
  tab.click("It's been turned anyway")
  expect earlier_turns(tab) == ["Before turn 1, on {dated}"]
}

test "a figure that the browser has filled in is taken by a second press, but not a double click" {
  set_time_limit(120s)
  tab = open_on_the_twelfth()
  tab.click("Record a turn")

  // Enter puts the reason up first, so that the button doesn't move between the two presses.
  type_in(tab, :day, ["0", "enter"])
  tab.double_click("It's been turned anyway")
  expect earlier_turns(tab) == [] and tab.value(time_field) == "2027-03-01T15:00"
  if each(true, false) { tab.click("It's been turned anyway") } else { tab.press("enter") }
  expect earlier_turns(tab) == ["Before turn 1, on Mar 1, 2027, 3:00 PM"]
}

test "whatever is typed in any part of the time, the button does just what Enter does" {
  set_time_limit(300s)
  segment = each(Segment.month, Segment.day, Segment.year, Segment.hour, Segment.minute)
  tab = open_on_the_twelfth()
  for key in ["0", "1", "backspace"] {
    var outcomes = List<List<Text>>()
    for press in ["enter", "click", "tap"] {
      tab.click("Record a turn")
      type_in(tab, segment, [key])
      match press {
        "click" => tab.click("It's been turned anyway")
        "tap" => tab.tap("It's been turned anyway")
        else => tab.press(press)
      }

      // It's either refused with a reason, or recorded.
      outcomes.push(tab.texts(css("dialog [role=alert], .history h3")))
      if tab.is_visible(css("dialog")) { tab.click("Not yet") } else { undo_turn(tab) }
    }

    expect outcomes[0].size == 1 and outcomes == List.filled(3, outcomes[0])
  }
}
