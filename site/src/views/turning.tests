import test_tabs { BrowserTab, css, open_tab }
import ../key/questions { Question }
import ../helpers {
  choose, key_a_sound_row, observe, pick_row, pick_stretch, prompt, record, remedies, split_in_half,
  standing, turn,
}

with test_tabs

test "a turn says what it would lose, and can be called off" {
  tab = open_tab("/")
  observe(tab, [:rain])
  tab.click("Record a turn")
  expect tab.has_text(css("dialog"), "15 useful clues would be lost by turning.")
  tab.click("Not yet")
  expect tab.is_visible("Withdraw Weather") and tab.count(css(".filed")) == 0
}

test "a turn files the answers and the skips, and the key starts afresh" {
  tab = open_tab("/")
  tab.click("Skip")
  observe(tab, [:streams])
  turn(tab)
  expect standing(tab).size == 21 and prompt(tab) == "What does it smell of?"

  tab.click("Earthy")
  tab.reload()
  expect tab.texts(css(".filed > *")) == ["0–40 m · Leading: Waterlogged", "Squeeze: Streams"]
  expect tab.texts(css(".status-text:not(.muted)")) == ["Earthy"]
}

test "a number that's half typed doesn't cross a turn, or move to another row" {
  tab = open_tab("/")
  choose(tab, :core)
  tab.type("Reading", "6")
  if each(true, false) { turn(tab) } else { pick_row(tab, "Row 2") }
  choose(tab, :core)
  expect tab.value("Reading") == ""
}

test "a jar from before the turn is read into its own round" {
  tab = open_tab("/")
  choose(tab, :jar_smell)
  tab.click("I've taken the sample")
  turn(tab)
  tab.click("Read it")
  tab.click("Putrid")
  tab.click("Reread sealed jar")
  tab.click("Withdraw the result")
  tab.click("Read it")
  tab.click("Putrid")
  tab.click("Reread sealed jar")
  expect tab.texts(css("dialog [aria-pressed=true] strong")) == ["Putrid"]
  tab.click("Sour")
  expect tab.texts(css(".filed > *")) == ["0–40 m · Leading: Soured", "Sealed jar: Sour"]
  expect standing(tab).size == 21 and not tab.is_visible("Read it")
}

test "a mistaken turn can be undone, but not once the row has been observed again" {
  tab = open_tab("/")
  tab.click("Ammonia")
  turn(tab)
  tab.click("Earthy")
  expect not tab.is_visible("Undo the last turn")
  tab.click("Withdraw it")
  tab.click("Undo the last turn")
  tab.click("Undo it")
  expect tab.texts(css(".status-text:not(.muted)")) == ["Ammonia"]
}

test "two tabs that record the same turn record it once" {
  tab = open_tab("/")
  other = open_tab("/")
  tab.click("Ammonia")
  observe(other, [:flies])
  tab.click("Record a turn")
  turn(other)
  other.click("Earthy")
  tab.click("It's been turned anyway")
  expect tab.has_text(css(".toast"), "The row has been turned since then.")
  expect tab.texts(css(".filed small")) == ["Smell: Ammonia · Life: Flies"]
  expect tab.texts(css(".status-text:not(.muted)")) == ["Earthy"]
}

test "an old jar that's been lost can be written off" {
  tab = open_tab("/")
  pick_row(tab, "Row 4")
  tab.click("Read it")
  tab.click("The sample is lost")
  expect not tab.is_visible("Read it") and not tab.has_text(css(".filed"), "Sealed jar")
}

test "a jar's filed result outlasts a look at Reread" {
  tab = open_tab("/")
  pick_row(tab, "Row 4")
  for label in ["Read it", "Sour", "Reread sealed jar"] { tab.click(label) }
  tab.reload()
  pick_row(tab, "Row 4")
  expect tab.has_text(css(".filed"), "Sealed jar: Sour")
}

test "an undo says what it would mix and drop, and can be called off" {
  tab = open_tab("/")
  tab.click("Ammonia")
  turn(tab)
  for label in ["Split", "Split it", "Undo the last turn"] { tab.click(label) }
  expect tab.texts(css(".stretch")) == ["0–20 m", "20–40 m"]
  expect tab.has_text(css("dialog"), "Undo the turn of Row 1 on Mar 1, 2027, 9:00 AM?")
  expect tab.has_text(css("dialog"), "Any splits, joins and skips made since are dropped.")
  tab.click("Keep it")
  expect tab.texts(css(".filed small")) == ["Smell: Ammonia"] and standing(tab).size == 21
}

test "no one press among the earlier turns changes the saved yard" {
  set_time_limit(120s)
  tab = open_tab("/")
  for jar in [Question.jar_smell, :jar_heat] {
    choose(tab, jar)
    tab.click("I've taken the sample")
  }

  observe(tab, [:ammonia, :jar_ammonia])
  turn(tab)
  saved = tab.stored(:unsent, "yard") else panic("the yard has been saved")
  buttons = ":is(.history, .old-jar) button"
  labels = tab.texts(css(buttons))
  expect labels.size >= 4
  for label in labels {
    tab.click(css(buttons, text: label))
    tab.press("escape")
    expect tab.stored(:unsent, "yard") == saved
  }
}

test "two tabs that undo the same turn undo it once" {
  tab = open_tab("/")
  other = open_tab("/")
  tab.click("Ammonia")
  for _ in 0..2 { turn(tab) }
  tab.click("Undo the last turn")
  for label in ["Undo the last turn", "Undo it"] { other.click(label) }
  tab.click("Undo it")
  expect tab.texts(css(".filed small")) == ["Smell: Ammonia"] and standing(tab).size == 21
  expect tab.has_text(css(".toast"), "A turn of the row has been undone since then.")
}

test "a turn that's refused says what another tab did meanwhile" {
  (labels, reason) = each(
    (["Undo the last turn", "Undo it"][..], "A turn of the row has been undone since then."),
    (["Edit", "Remove", "Remove it"][..], "That row has been removed."),
  )
  tab = open_tab("/")
  other = open_tab("/")
  turn(tab)
  tab.click("Record a turn")
  for label in labels { other.click(label) }
  tab.click("It's been turned anyway")
  expect tab.has_text(css(".toast"), reason) and tab.count(css(".filed")) == 0
}

const probe_again = "It was turned under a warning, and its core must be probed again."

fn carries_a_warning(tab: BrowserTab) -> Bool {
  tab.count(css(".readout .lamp.carried")) == 1
    and tab.texts(css(".readout :is(strong, small)"))[..2] == ["Do not turn this row", probe_again]
}

fn is_amber(tab: BrowserTab) -> Bool { tab.count(css(".readout .lamp.lit")) == 1 }

test "a warning outlasts any number of turns, until the core is probed again" {
  set_time_limit(120s)
  tab = open_tab("/")
  observe(tab, [:smoke])
  for _ in 0..2 {
    turn(tab)
    tab.reload()
    expect carries_a_warning(tab) and prompt(tab) == "What does it smell of?"
    expect tab.texts(css(".tile small")) == List.filled(21, "Possible")
  }

  while prompt(tab) != "How hot is the core?" { tab.click("Skip") }
  tab.click("Skip")
  expect carries_a_warning(tab)

  record(tab, [(:core, "60")])
  expect is_amber(tab) and tab.texts(css(".bay-verdict"))[0] == "Leading: Working well"
  expect remedies(tab) == ["Remedy Turn it on schedule"]
  tab.click("Withdraw Core")
  expect carries_a_warning(tab)

  for label in ["Undo the last turn", "Undo it", "Undo the last turn", "Undo it"] {
    tab.click(label)
  }

  expect tab.has_text(css(".readout"), "It shows signs of fire")
}

test "a carried warning waits for every stretch's core, and gives way to a new warning" {
  set_time_limit(120s)
  tab = open_tab("/")
  split_in_half(tab)
  observe(tab, [:smoke])
  turn(tab)
  pick_stretch(tab, "20–40 m")
  observe(tab, [:streams])
  record(tab, [(:core, "40")])
  expect tab.texts(css(".bay-verdict"))[1] == "Leading: Waterlogged"
  expect carries_a_warning(tab) and remedies(tab) == []
  expect tab.texts(css(".stretch:has(.carried)")) == ["0–20 m"]

  pick_stretch(tab, "0–20 m")
  record(tab, [(:core, "60")])
  expect is_amber(tab)
  expect remedies(tab) == ["Remedy Turn it on schedule", "Remedy Amend it, then turn it"]

  record(tab, [(:core, "80")])
  expect tab.has_text(css(".readout"), "It shows signs of fire")

  // A blank stretch brings the carried warning back, once the row has none of its own.
  split_in_half(tab)
  expect tab.has_text(css(".readout"), "It shows signs of fire")
  record(tab, [(:core, "60")])
  expect carries_a_warning(tab)
}

test "a late jar that puts Smoldering in the lead of an ended round raises the warning" {
  set_time_limit(120s)
  tab = open_tab("/")
  key_a_sound_row(tab)
  record(tab, [(:core, "72")])
  choose(tab, :jar_heat)
  tab.click("I've taken the sample")
  turn(tab)
  expect is_amber(tab)

  tab.click("Read it")
  tab.click(css("dialog [aria-label=None]"))
  expect tab.texts(css(".filed strong")) == ["0–40 m · Leading: Smoldering"]
  expect carries_a_warning(tab)
  record(tab, [(:core, "60")])
  expect is_amber(tab)
}

test "a carried warning shows wherever a warning does, and bars the same questions and remedies" {
  set_time_limit(120s)
  tab = open_tab("/")
  observe(tab, [:hard_crust])
  turn(tab)
  observe(tab, [:smoke])
  turn(tab)
  observe(tab, [:streams])
  expect tab.texts(css(".bay-warning")) == ["Do not turn. {probe_again}"]
  expect tab.attribute(css(".bay .lamp.carried"), "aria-label") == "Turned under a warning"
  expect tab.has_text(css(".keep-out"), "turned under a warning, and its core must be probed again")

  for (sheet, orders) in [
    ("Finding", ""),
    ("Finding before turn 1", ""),
    ("Finding before turn 2", "Remedy Do not turn it"),
  ] {
    tab.click(sheet)
    expect tab.texts(css(".notice"))[0] == "Do not turn this row. {probe_again}"
    expect tab.texts(css("dialog .remedy h3")).join(", ") == orders
    tab.click("Close")
  }

  tab.click(css("[data-suspect=waterlogged]"))
  expect tab.has_text(css("dialog"), "Its remedy is withheld")
  tab.click("Close")

  while tab.is_visible("Skip") { tab.click("Skip") }
  expect tab.texts(css(".loose-ends button")) == [
    "Smell", "Crust", "Seepage", "Vapor", "Life", "Core", "Edge", "Height", "Age", "Recipe",
    "Weather", "Oxygen",
  ]

  tab.click("Record a turn")
  expect tab.has_text(css("dialog"), "Do not turn this row. {probe_again}")
  tab.click("It's been turned anyway")

  // That round ended under the warning too, so its sheet has no remedy even once the lamp is amber.
  record(tab, [(:core, "60")])
  expect remedies(tab, "Finding before turn 1") == ["Remedy Turn it"]
  expect remedies(tab, "Finding before turn 3") == []
  tab.click("Finding before turn 3")
  expect tab.has_text(css(".notice"), "It was still under an earlier warning")
}

test "a warning that was lifted before a turn doesn't come back after it" {
  tab = open_tab("/")
  observe(tab, [:smoke])
  turn(tab)
  record(tab, [(:core, "60")])
  turn(tab)
  expect is_amber(tab)
}
