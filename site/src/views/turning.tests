import test_tabs { BrowserTab, TabStorageArea, css, open_blank_tab, open_tab, role, wait }
import ../key/questions { Question }
import ../helpers {
  choose, give_time, key_a_sound_row, lose_old_jar, observe, order_on_card, pick_row, pick_stretch,
  prompt, read_old_jar, record, remedies, remove_row, set_threshold, skip_the_rest, skip_to_core,
  split, standing, take_sample, time_field, turn, turn_at, undo_turn, withdraw_old_result,
}

with test_tabs

test "a turn says what it would lose, and can be called off" {
  tab = open_tab("/")
  observe(tab, [:rain])
  tab.click("Record a turn")
  expect tab.has_text(css("dialog"), "15 useful clues would be lost by turning.")
  tab.click("Not yet")
  expect tab.is_visible("Withdraw Weather") and tab.count(css(".filed")) == 0
}

test "a turn files the answers and the skips, and the key starts afresh" {
  tab = open_tab("/")
  tab.click("Skip")
  observe(tab, [:streams])
  turn(tab)
  expect standing(tab).size == 21 and prompt(tab) == "What does it smell of?"

  tab.click("Earthy")
  tab.reload()
  expect tab.texts(css(".filed > *")) == ["0–40 m · Leading: Waterlogged", "Squeeze: Streams"]
  expect tab.texts(css(".status-text:not(.muted)")) == ["Earthy"]
}

test "a number that's half typed doesn't cross a turn, or move to another row" {
  tab = open_tab("/")
  choose(tab, :core)
  tab.type("Reading", "6")
  if each(true, false) { turn(tab) } else { pick_row(tab, "Row 2") }
  choose(tab, :core)
  expect tab.value("Reading") == ""
}

test "a jar from before the turn is read into its own round" {
  tab = open_tab("/")
  take_sample(tab, :jar_smell)
  turn(tab)
  read_old_jar(tab, "Putrid")
  withdraw_old_result(tab, :jar_smell)
  read_old_jar(tab, "Putrid")
  tab.click("Reread sealed jar")
  expect tab.texts(css("dialog [aria-pressed=true] strong")) == ["Putrid"]
  tab.click("Sour")
  expect tab.texts(css(".filed > *")) == ["0–40 m · Leading: Soured", "Sealed jar: Sour"]
  expect standing(tab).size == 21 and not tab.is_visible("Read it")
}

test "a mistaken turn can be undone, but not once the row has been observed again" {
  tab = open_tab("/")
  tab.click("Ammonia")
  turn(tab)
  tab.click("Earthy")
  expect not tab.is_visible("Undo the last turn")
  tab.click("Withdraw it")
  undo_turn(tab)
  expect tab.texts(css(".status-text:not(.muted)")) == ["Ammonia"]
}

test "two tabs that record the same turn record it once" {
  tab = open_tab("/")
  other = open_tab("/")
  tab.click("Ammonia")
  observe(other, [:flies])
  tab.click("Record a turn")
  turn(other)
  other.click("Earthy")
  tab.click("It's been turned anyway")
  expect tab.has_text(css(".toast"), "The row has been turned since then.")
  expect tab.texts(css(".filed small")) == ["Smell: Ammonia · Life: Flies"]
  expect tab.texts(css(".status-text:not(.muted)")) == ["Earthy"]
}

test "an old jar that's been lost can be written off" {
  tab = open_tab("/")
  pick_row(tab, "Row 4")
  lose_old_jar(tab)
  expect not tab.is_visible("Read it") and not tab.has_text(css(".filed"), "Sealed jar")
}

test "a jar's filed result outlasts a look at Reread" {
  tab = open_tab("/")
  pick_row(tab, "Row 4")
  read_old_jar(tab, "Sour")
  tab.click("Reread sealed jar")
  tab.reload()
  pick_row(tab, "Row 4")
  expect tab.has_text(css(".filed"), "Sealed jar: Sour")
}

test "an undo says what it would mix and drop, and can be called off" {
  tab = open_tab("/")
  tab.click("Ammonia")
  turn(tab)
  split(tab)
  tab.click("Undo the last turn")
  expect tab.texts(css(".stretch")) == ["0–20 m", "20–40 m"]
  expect tab.has_text(css("dialog"), "Undo the turn of Row 1 on Mar 1, 2027, 9:00 AM?")
  expect tab.has_text(css("dialog"), "Any splits, joins and skips made since are dropped.")
  tab.click("Keep it")
  expect tab.texts(css(".filed small")) == ["Smell: Ammonia"] and standing(tab).size == 21
}

test "no one press among the earlier turns changes the saved yard" {
  set_time_limit(120s)
  tab = open_tab("/")
  for jar in [Question.jar_smell, :jar_heat] { take_sample(tab, jar) }

  observe(tab, [:ammonia, :jar_ammonia])
  turn(tab)
  saved = tab.stored(:unsent, "yard") else panic("the yard has been saved")
  buttons = ":is(.history, .old-jar) button"
  labels = tab.texts(css(buttons))
  expect labels.size >= 4
  for label in labels {
    tab.click(css(buttons, text: label))
    tab.press("escape")
    expect tab.stored(:unsent, "yard") == saved
  }
}

test "two tabs that undo the same turn undo it once" {
  tab = open_tab("/")
  other = open_tab("/")
  tab.click("Ammonia")
  for _ in 0..2 { turn(tab) }
  tab.click("Undo the last turn")
  undo_turn(other)
  tab.click("Undo it")
  expect tab.texts(css(".filed small")) == ["Smell: Ammonia"] and standing(tab).size == 21
  expect tab.has_text(css(".toast"), "A turn of the row has been undone since then.")
}

test "a turn that's refused says what another tab did meanwhile" {
  (is_undone, reason) = each(
    (true, "A turn of the row has been undone since then."),
    (false, "That row has been removed."),
  )
  tab = open_tab("/")
  other = open_tab("/")
  turn(tab)
  tab.click("Record a turn")
  if is_undone { undo_turn(other) } else { remove_row(other) }
  tab.click("It's been turned anyway")
  expect tab.has_text(css(".toast"), reason) and tab.count(css(".filed")) == 0
}

const probe_again = "It was turned under a warning, and its core must be probed again."

fn carries_a_warning(tab: BrowserTab) -> Bool {
  tab.count(css(".readout .lamp.carried")) == 1
    and tab.texts(css(".readout :is(strong, small)"))[..2] == ["Do not turn this row", probe_again]
}

fn is_amber(tab: BrowserTab) -> Bool { tab.count(css(".readout .lamp.lit")) == 1 }

test "a warning outlasts any number of turns, until the core is probed again" {
  set_time_limit(120s)
  tab = open_tab("/")
  observe(tab, [:smoke])
  for _ in 0..2 {
    turn(tab)
    tab.reload()
    expect carries_a_warning(tab) and prompt(tab) == "What does it smell of?"
    expect tab.texts(css(".tile small")) == List.filled(21, "Possible")
  }

  skip_to_core(tab)
  tab.click("Skip")
  expect carries_a_warning(tab)

  record(tab, [(:core, "60")])
  expect is_amber(tab) and tab.texts(css(".bay-verdict"))[0] == "Leading: Working well"
  expect remedies(tab) == ["Remedy Turn it on schedule"]
  tab.click("Withdraw Core")
  expect carries_a_warning(tab)

  for _ in 0..2 { undo_turn(tab) }
  expect tab.has_text(css(".readout"), "It shows signs of fire")
}

test "a carried warning waits for every stretch's core, and gives way to a new warning" {
  set_time_limit(120s)
  tab = open_tab("/")
  split(tab)
  observe(tab, [:smoke])
  turn(tab)
  pick_stretch(tab, "20–40 m")
  observe(tab, [:streams])
  record(tab, [(:core, "40")])
  expect tab.texts(css(".bay-verdict"))[1] == "Leading: Waterlogged"
  expect carries_a_warning(tab) and remedies(tab) == []
  expect tab.texts(css(".stretch:has(.carried)")) == ["0–20 m"]

  pick_stretch(tab, "0–20 m")
  record(tab, [(:core, "60")])
  expect is_amber(tab)
  expect remedies(tab) == ["Remedy Turn it on schedule", "Remedy Amend it, then turn it"]

  record(tab, [(:core, "80")])
  expect tab.has_text(css(".readout"), "It shows signs of fire")

  // A blank stretch brings the carried warning back, once the row has none of its own.
  split(tab)
  expect tab.has_text(css(".readout"), "It shows signs of fire")
  record(tab, [(:core, "60")])
  expect carries_a_warning(tab)
}

test "a late jar that puts Smoldering in the lead of an ended round raises the warning" {
  set_time_limit(120s)
  tab = open_tab("/")
  key_a_sound_row(tab)
  record(tab, [(:core, "72")])
  take_sample(tab, :jar_heat)
  turn(tab)
  expect is_amber(tab)

  read_old_jar(tab, "None")
  expect tab.texts(css(".filed strong")) == ["0–40 m · Leading: Smoldering"]
  expect carries_a_warning(tab)
  record(tab, [(:core, "60")])
  expect is_amber(tab)
}

test "a carried warning shows wherever a warning does, and bars the same questions and remedies" {
  set_time_limit(120s)
  tab = open_tab("/")
  observe(tab, [:hard_crust])
  turn(tab)
  observe(tab, [:smoke])
  turn(tab)
  observe(tab, [:streams])
  expect tab.texts(css(".bay-warning")) == ["Do not turn. {probe_again}"]
  expect tab.attribute(css(".bay .lamp.carried"), "aria-label") == "Turned under a warning"
  expect tab.has_text(css(".keep-out"), "turned under a warning, and its core must be probed again")

  for (sheet, orders) in [
    ("Finding", ""),
    ("Finding before turn 1", ""),
    ("Finding before turn 2", "Remedy Do not turn it"),
  ] {
    tab.click(sheet)
    expect tab.texts(css(".notice"))[0] == "Do not turn this row. {probe_again}"
    expect tab.texts(css("dialog .remedy h3")).join(", ") == orders
    tab.click("Close")
  }

  tab.click(css("[data-suspect=waterlogged]"))
  expect tab.has_text(css("dialog"), "Its remedy is withheld")
  tab.click("Close")

  skip_the_rest(tab)
  expect tab.texts(css(".loose-ends button")) == [
    "Smell", "Crust", "Seepage", "Vapor", "Life", "Core", "Edge", "Height", "Age", "Recipe",
    "Weather", "Oxygen",
  ]

  tab.click("Record a turn")
  expect tab.has_text(css("dialog"), "Do not turn this row. {probe_again}")
  tab.click("It's been turned anyway")

  // That round ended under the warning too, so its sheet has no remedy even once the lamp is amber.
  record(tab, [(:core, "60")])
  expect remedies(tab, "Finding before turn 1") == ["Remedy Turn it"]
  expect remedies(tab, "Finding before turn 3") == []
  tab.click("Finding before turn 3")
  expect tab.has_text(css(".notice"), "It was still under an earlier warning")
}

test "a warning that was lifted before a turn doesn't come back after it" {
  tab = open_tab("/")
  observe(tab, [:smoke])
  turn(tab)
  record(tab, [(:core, "60")])
  turn(tab)
  expect is_amber(tab)
}

test "reading a jar doesn't lift the warning that the row was turned under" {
  set_time_limit(120s)
  tab = open_tab("/")
  take_sample(tab, :jar_smell)
  observe(tab, [:streams, :vent_steam])
  record(tab, [(:core, "79"), (:edge, "79")])
  turn(tab)
  expect remedies(tab, "Finding before turn 1") == ["Remedy Do not turn it"]

  read_old_jar(tab, "Ammonia")
  expect tab.texts(css(".filed strong")) == ["0–40 m · Leading: Excess nitrogen"]
  expect carries_a_warning(tab)
  tab.reload()
  observe(tab, [:ammonia])
  expect carries_a_warning(tab) and order_on_card(tab) == "Do not turn it"

  record(tab, [(:core, "60")])
  expect is_amber(tab) and order_on_card(tab) == "Amend it, then turn it"
  expect remedies(tab, "Finding before turn 1") == []
  tab.click("Finding before turn 1")
  expect tab.has_text(css(".notice"), "It was turned under a warning, so no remedy is given.")
}

// Overheating leads, unless the jars are read as None. Then Smoldering does.
fn key_a_hot_row(tab: BrowserTab) {
  take_sample(tab, :jar_heat)
  record(tab, [(:core, "72"), (:height, "1.8")])
}

test "withdrawing a jar's result, or losing its sample, doesn't lift that warning either" {
  set_time_limit(120s)
  tab = open_tab("/")
  key_a_hot_row(tab)
  observe(tab, [:none_warm])
  turn(tab)
  withdraw_old_result(tab, :jar_heat)
  expect tab.texts(css(".filed strong")) == ["0–40 m · Leading: Overheating"]
  expect carries_a_warning(tab)

  lose_old_jar(tab)
  expect carries_a_warning(tab)
  record(tab, [(:core, "60")])
  expect is_amber(tab) and remedies(tab, "Finding before turn 1") == []
}

test "a warning that a late jar raised goes with its result, unless the row was turned under it" {
  set_time_limit(120s)
  tab = open_tab("/")
  key_a_hot_row(tab)
  turn(tab)
  expect is_amber(tab)
  read_old_jar(tab, "None")
  expect carries_a_warning(tab)

  is_turned_again = each(false, true)
  if is_turned_again { turn(tab) }
  if each(true, false) {
    withdraw_old_result(tab, :jar_heat)
  } else {
    for label in ["Reread reheat jars", "All three"] { tab.click(label) }
  }

  expect carries_a_warning(tab) == is_turned_again and is_amber(tab) != is_turned_again
}

// A build that didn't save a turn's lamp saved these. On Unread and Lifted, Smoldering led at the
// turn and a Sealed jar of Ammonia would end that. On the rest it leads by Reheat jars that were
// read as None: before the turn, between its given time and its recording, or after it.
const earlier_warnings: Str = embed "../golden/warnings.json"

fn red_rows(tab: BrowserTab) -> List<Text> { tab.texts(css(".bay:has(.lamp.carried) strong")) }

test "an earlier build's yard opens with the lamps it had, and a jar then lifts only a late warning" {
  set_time_limit(120s)
  tab = open_tab("/")
  tab.store(each(TabStorageArea.local, TabStorageArea.unsent), "yard", earlier_warnings)
  tab.reload()
  expect red_rows(tab) == ["Unread", "Read first", "Backdated", "Read late", "Turned twice"]

  read_old_jar(tab, "Ammonia")
  for name in ["Read first", "Backdated", "Read late", "Turned twice"] {
    pick_row(tab, name)
    withdraw_old_result(tab, :jar_heat)
  }

  tab.reload()
  expect red_rows(tab) == ["Unread", "Read first", "Backdated", "Turned twice"]
}

fn earlier_turns(tab: BrowserTab) -> List<Text> { tab.texts(css(".history h3")) }

// The dialog stays open with what was typed and says why, and nothing is saved.
fn expect_refusal(tab: BrowserTab, time: Str, reason: Str) {
  saved = tab.stored(:unsent, "yard")
  give_time(tab, time)
  expect tab.texts(css("dialog [role=alert]")) == [reason] and tab.value(time_field) == time
  expect tab.stored(:unsent, "yard") == saved
}

// At 9 AM the row is found wet, and at 3 PM its turn of 11:30 AM is recorded.
fn turned_in_the_morning() -> BrowserTab {
  tab = open_tab("/")
  observe(tab, [:streams])
  record(tab, [(:core, "45")])
  wait(6h)
  turn_at(tab, "2027-03-01T11:30")
  tab
}

test "a turn has the time that's given, in the list and on its finding" {
  tab = turned_in_the_morning()
  if each(false, true) { tab.reload() }
  expect earlier_turns(tab) == ["Before turn 1, on Mar 1, 2027, 11:30 AM"]
  expect tab.texts(css(".filed small")) == ["Squeeze: Streams · Core: 45 °C, lukewarm"]
  expect standing(tab).size == 21 and prompt(tab) == "What does it smell of?"

  tab.click("Finding before turn 1")
  expect tab.has_text(css(".notice"), "before the turn of Mar 1, 2027, 11:30 AM.")
  expect tab.texts(css("dialog .treatment > h3")) == ["Waterlogged"]
}

test "a slip in the time is corrected by undoing the turn and recording it again" {
  tab = turned_in_the_morning()
  tab.click("Undo the last turn")
  expect tab.has_text(css("dialog"), "Undo the turn of Row 1 on Mar 1, 2027, 11:30 AM?")
  tab.click("Undo it")
  expect tab.texts(css(".status-text:not(.muted)")) == ["Streams", "45 °C, lukewarm"]
  turn_at(tab, "2027-03-01T10:15")
  expect earlier_turns(tab) == ["Before turn 1, on Mar 1, 2027, 10:15 AM"]
}

test "an undo is refused if another tab has corrected that turn, and works when it's asked afresh" {
  set_time_limit(120s)
  tab = open_tab("/")
  other = open_tab("/")
  observe(tab, [:streams])
  wait(6h)
  turn_at(tab, "2027-03-01T11:30")
  tab.click("Undo the last turn")
  undo_turn(other)
  turn_at(other, "2027-03-01T10:15")
  tab.click("Undo it")
  for shown in [tab, other] {
    expect earlier_turns(shown) == ["Before turn 1, on Mar 1, 2027, 10:15 AM"]
  }

  expect tab.has_text(css(".toast"), "A turn of the row has been undone since then.")
  tab.click("Undo the last turn")
  expect tab.has_text(css("dialog"), "Undo the turn of Row 1 on Mar 1, 2027, 10:15 AM?")
  tab.click("Undo it")
  expect earlier_turns(other) == [] and other.is_visible("Withdraw Squeeze")
}

type Meanwhile = undo | turn | read_jar

// The model numbers each turn as it's recorded. The clock stands still, so a turn that's recorded
// again has the same time and the same answers, and is still another turn.
test "whatever another tab does meanwhile, an undo removes the turn that it asked about, or none" {
  set_time_limit(120s)
  tab = open_tab("/")
  other = open_tab("/")
  take_sample(tab, :jar_smell)
  turn(tab)
  tab.click("Undo the last turn")

  var turns: List<Int> = [0], is_read = false
  for number in 1..=each(2, 3) {
    match each(Meanwhile.undo, Meanwhile.turn, Meanwhile.read_jar) {
      :undo => {
        _ = turns.pop() else return
        undo_turn(other)
      }
      :turn => {
        turn(other)
        turns.push(number)
      }
      :read_jar => {
        if turns.is_empty() or is_read { return }
        read_old_jar(other, "Sour")
        is_read = true
      }
    }
  }

  tab.click("Undo it")
  is_still_last = turns.last() == 0
  expect earlier_turns(other).size == if is_still_last { 0 } else { turns.size }
  expect tab.count(css(".toast"), showing: "Nothing was changed.")
    == if is_still_last { 0 } else { 1 }
}

test "the dialog opens on the present, and if that's left alone the turn is dated as it's confirmed" {
  tab = open_tab("/")
  wait(6h)
  tab.click("Record a turn")
  expect tab.value(time_field) == "2027-03-01T15:00" and tab.is_focused("Not yet")
  wait(10m)
  tab.click("It's been turned anyway")
  expect earlier_turns(tab) == ["Before turn 1, on Mar 1, 2027, 3:10 PM"]
}

test "a time that's changed and changed back has been given" {
  tab = open_tab("/")
  tab.click("Record a turn")
  tab.type(time_field, "2027-03-01T08:00")
  wait(10m)
  give_time(tab, "2027-03-01T09:00")
  expect earlier_turns(tab) == ["Before turn 1, on Mar 1, 2027, 9:00 AM"]
}

test "a time that can't be right is refused, and can be put right in the same dialog" {
  tab = open_tab("/")
  turn_at(tab, "2027-02-26T08:00")
  tab.click("Record a turn")
  too_soon = "It has to be later than the row's previous turn, on Feb 26, 2027, 8:00 AM."
  for (time, reason) in [
    ("2027-02-25T16:00", too_soon),
    ("2027-02-26T08:00", too_soon),
    ("2027-03-01T09:01", "That time is in the future."),
    ("", "Enter the whole date and time."),
    ("0027-02-28T08:00", "Enter the whole date and time."),
  ] {
    expect_refusal(tab, time, reason)
    expect tab.count(css(".filed")) == 1
  }

  give_time(tab, "2027-02-28T08:00")
  expect not tab.is_visible(css("dialog"))
  expect earlier_turns(tab)
    == ["Before turn 2, on Feb 28, 2027, 8:00 AM", "Before turn 1, on Feb 26, 2027, 8:00 AM"]
}

test "a refused time is forgotten once the dialog is called off" {
  tab = open_tab("/")
  turn_at(tab, "2027-03-02T08:00")
  if each(true, false) { tab.click("Not yet") } else { tab.press("escape") }
  wait(1h)
  tab.click("Record a turn")
  expect tab.value(time_field) == "2027-03-01T10:00" and tab.count(role(:alert)) == 0
  expect tab.count(css(".filed")) == 0
}

test "a time that's half typed is refused, and the rest of it stays in the field" {
  set_time_limit(120s)
  tab = open_tab("/")
  tab.resize(360, 740)
  tab.click("Record a turn")
  expect not tab.overflows_horizontally(css("dialog"))

  // The keys go to the month, which comes first.
  tab.press_in(time_field, "backspace")
  tab.click("It's been turned anyway")
  expect tab.texts(role(:alert)) == ["Enter the whole date and time."]
  expect not tab.overflows_horizontally(css("dialog"))

  tab.press_in(time_field, "2")
  tab.press("enter")
  expect earlier_turns(tab) == ["Before turn 1, on Feb 1, 2027, 9:00 AM"]
}

type Segment = month | day | year | hour | minute

// Presses each key in one part of the field. Chromium fills in a lone 0 as the focus leaves it.
fn type_in(tab: BrowserTab, segment: Segment, keys: [Str]) {
  tab.focus("Not yet")
  tab.focus(time_field)
  for _ in 0..Int(segment) { tab.press("right") }
  for key in keys { tab.press(key) }
}

// It's 3 PM on March 12.
fn open_on_the_twelfth() -> BrowserTab {
  tab = open_tab("/")
  wait(11 * 24h + 6h)
  tab
}

test "the button refuses a lone 0, and takes the time once it's been typed in full" {
  set_time_limit(120s)
  (segment, digit, dated) = each(
    (Segment.day, "9", "Mar 9, 2027, 3:00 PM"),
    (Segment.month, "2", "Feb 12, 2027, 3:00 PM"),
    (Segment.hour, "2", "Mar 12, 2027, 2:00 PM"),
  )
  tab = open_on_the_twelfth()
  tab.click("Record a turn")
  type_in(tab, segment, ["0"])
  tab.click("It's been turned anyway")
  expect earlier_turns(tab) == []
  expect tab.texts(css("dialog [role=alert]")) == ["Enter the whole date and time."]

  type_in(tab, segment, ["0", digit])
  tab.click("It's been turned anyway")
  expect earlier_turns(tab) == ["Before turn 1, on {dated}"]
}

test "a figure that the browser has filled in is taken by a second press, but not a double click" {
  set_time_limit(120s)
  tab = open_on_the_twelfth()
  tab.click("Record a turn")

  // Enter puts the reason up first, so that the button doesn't move between the two presses.
  type_in(tab, :day, ["0", "enter"])
  tab.double_click("It's been turned anyway")
  expect earlier_turns(tab) == [] and tab.value(time_field) == "2027-03-01T15:00"
  if each(true, false) { tab.click("It's been turned anyway") } else { tab.press("enter") }
  expect earlier_turns(tab) == ["Before turn 1, on Mar 1, 2027, 3:00 PM"]
}

test "whatever is typed in any part of the time, the button does just what Enter does" {
  set_time_limit(300s)
  segment = each(Segment.month, Segment.day, Segment.year, Segment.hour, Segment.minute)
  tab = open_on_the_twelfth()
  for key in ["0", "1", "backspace"] {
    var outcomes = List<List<Text>>()
    for press in ["enter", "click", "tap"] {
      tab.click("Record a turn")
      type_in(tab, segment, [key])
      match press {
        "click" => tab.click("It's been turned anyway")
        "tap" => tab.tap("It's been turned anyway")
        else => tab.press(press)
      }

      // It's either refused with a reason, or recorded.
      outcomes.push(tab.texts(css("dialog [role=alert], .history h3")))
      if tab.is_visible(css("dialog")) { tab.click("Not yet") } else { undo_turn(tab) }
    }

    expect outcomes[0].size == 1 and outcomes == List.filled(3, outcomes[0])
  }
}

test "the time is in the browser's own zone, whose clocks may change" {
  tab = open_blank_tab()
  tab.set_time_zone("America/Los_Angeles")
  tab.visit("/")
  tab.click("Record a turn")
  expect tab.value(time_field) == "2027-03-01T01:00"
  expect_refusal(tab, "2027-03-01T01:01", "That time is in the future.")
  expect_refusal(
    tab,
    "2026-03-08T02:30",
    "There was no such time that day, since the clocks went forward.",
  )

  // The first is in summer time, and the clocks showed the second twice.
  give_time(tab, "2026-07-04T23:30")
  turn_at(tab, "2026-11-01T01:30")
  expect earlier_turns(tab)
    == ["Before turn 2, on Nov 1, 2026, 1:30 AM", "Before turn 1, on Jul 4, 2026, 11:30 PM"]
}

test "a time is held against the previous turn as another tab has since corrected it" {
  tab = open_tab("/")
  other = open_tab("/")
  turn_at(tab, "2027-02-26T08:00")
  tab.click("Record a turn")
  undo_turn(other)
  turn_at(other, "2027-02-28T08:00")
  expect_refusal(
    tab,
    "2027-02-27T08:00",
    "It has to be later than the row's previous turn, on Feb 28, 2027, 8:00 AM.",
  )
}

test "a jar that's waiting names the time that was given, and is read into that round" {
  tab = open_tab("/")
  take_sample(tab, :jar_smell)
  wait(23h)
  turn_at(tab, "2027-03-01T14:00")
  expect tab.has_text(css(".old-jar"), "before the turn of Mar 1, 2027, 2:00 PM.")
  read_old_jar(tab, "Ammonia")
  expect tab.texts(css(".filed strong")) == ["0–40 m · Leading: Excess nitrogen"]
  expect tab.texts(css(".bay-verdict"))[0] == "Not keyed yet"
}

test "a turn that's given an earlier time still carries its warning" {
  tab = open_tab("/")
  observe(tab, [:smoke])
  wait(6h)
  tab.click("Record a turn")
  expect tab.has_text(css("dialog"), "This row shows signs of fire")
  expect tab.texts(css("dialog button.danger")) == ["It's been turned anyway"]
  give_time(tab, "2027-03-01T10:00")
  expect carries_a_warning(tab) and tab.texts(css(".bay-order"))[0] == "Do not turn it"
  record(tab, [(:core, "60")])
  expect is_amber(tab) and tab.texts(css(".bay-order"))[0] == "Turn it on schedule"
}

test "a round is filed with the thresholds that are in force when its turn is recorded" {
  tab = open_tab("/")
  record(tab, [(:core, "68")])
  wait(3h)
  set_threshold(tab, "Core too hot", "65")
  wait(3h)
  turn_at(tab, "2027-03-01T11:30")
  expect tab.texts(css(".filed small")) == ["Core: 68 °C, too hot"]
}

test "a row whose lamp is out has the plain button" {
  tab = open_tab("/")
  pick_row(tab, "Row 5")
  tab.click("Record a turn")
  expect tab.texts(css("dialog button.primary")) == ["It's been turned"]
  tab.click("It's been turned")
  expect earlier_turns(tab) == ["Before turn 1, on Mar 1, 2027, 9:00 AM"]
}

test "what was observed after the time that's given is never filed before the turn" {
  tab = open_tab("/")
  split(tab)
  observe(tab, [:streams])
  wait(4h)
  take_sample(tab, :jar_smell)
  record(tab, [(:core, "60")])
  wait(1h)
  pick_stretch(tab, "20–40 m")
  observe(tab, [:smoke])
  wait(1h)
  tab.click("Record a turn")
  expect_refusal(
    tab,
    "2027-03-01T11:30",
    "The row was observed after that time, as late as Mar 1, 2027, 2:00 PM: Core, Sealed jar at 0–20 m; Vapor at 20–40 m. If the time is right, withdraw what came after it, record the turn, and enter that again.",
  )

  for label in ["Not yet", "Withdraw Vapor"] { tab.click(label) }
  pick_stretch(tab, "0–20 m")
  for label in ["Withdraw Core", "Discard Sealed jar"] { tab.click(label) }
  turn_at(tab, "2027-03-01T11:30")
  expect tab.texts(css(".filed small")) == ["Squeeze: Streams", ""]
}

test "a time is held against what another tab observes while it's being typed" {
  tab = open_tab("/")
  other = open_tab("/")
  tab.click("Record a turn")
  other.click("Earthy")
  give_time(tab, "2027-03-01T08:59")
  expect tab.has_text(role(:alert), "as late as Mar 1, 2027, 9:00 AM: Smell at 0–40 m.")
  give_time(tab, "2027-03-01T09:00")
  expect other.texts(css(".filed small")) == ["Smell: Earthy"]
}

test "a jar that was read after the turn goes by its sample, so the turn can still be corrected" {
  tab = open_tab("/")
  take_sample(tab, :jar_smell)
  wait(23h)
  turn(tab)
  read_old_jar(tab, "Sour")
  undo_turn(tab)
  turn_at(tab, "2027-03-01T14:00")
  expect earlier_turns(tab) == ["Before turn 1, on Mar 1, 2027, 2:00 PM"]
  expect tab.texts(css(".filed small")) == ["Sealed jar: Sour"]
}
