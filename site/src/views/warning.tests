// A warning that's carried over a turn: what raises it, where it shows and what lifts it.
import test_tabs { BrowserTab, css, open_tab, wait }
import ../helpers {
  carries_a_warning, give_time, is_amber, key_a_sound_row, lose_old_jar, observe, order_on_card,
  pick_stretch, probe_again, prompt, read_old_jar, record, remedies, set_threshold, skip_the_rest,
  skip_to_core, split, take_sample, turn, undo_turn, withdraw_old_result,
}

with test_tabs

// Overheating leads, unless the jars are read as None. Then Smoldering does.
fn key_a_hot_row(tab: BrowserTab) {
  take_sample(tab, :jar_heat)
  record(tab, [(:core, "72"), (:height, "1.8")])
}

test "a warning outlasts any number of turns, until the core is probed again" {
  set_time_limit(120s)
  tab = open_tab("/")
  observe(tab, [:smoke])
  for _ in 0..2 {
    turn(tab)
    tab.reload()
    expect carries_a_warning(tab) and prompt(tab) == "What does it smell of?"
    expect tab.texts(css(".tile small")) == List.filled(21, "Possible")
  }

  skip_to_core(tab)
  tab.click("Skip")
  expect carries_a_warning(tab)

  record(tab, [(:core, "60")])
  expect is_amber(tab) and tab.texts(css(".bay-verdict"))[0] == "Leading: Working well"
  expect remedies(tab) == ["Remedy Turn it on schedule"]
  tab.click("Withdraw Core")
  expect carries_a_warning(tab)

  for _ in 0..2 { undo_turn(tab) }
  expect tab.has_text(css(".readout"), "It shows signs of fire")
}

test "a turn that's given an earlier time still carries its warning" {
  tab = open_tab("/")
  observe(tab, [:smoke])
  wait(6h)
  tab.click("Record a turn")
  expect tab.has_text(css("dialog"), "This row shows signs of fire")
  expect tab.texts(css("dialog button.danger")) == ["It's been turned anyway"]
  give_time(tab, "2027-03-01T10:00")
  expect carries_a_warning(tab) and order_on_card(tab) == "Do not turn it"
  record(tab, [(:core, "60")])
  expect is_amber(tab) and order_on_card(tab) == "Turn it on schedule"
}

test "a carried warning waits for every stretch's core, and gives way to a new warning" {
  set_time_limit(120s)
  tab = open_tab("/")
  split(tab)
  observe(tab, [:smoke])
  turn(tab)
  pick_stretch(tab, "20–40 m")
  observe(tab, [:streams])
  record(tab, [(:core, "40")])
  expect tab.texts(css(".bay-verdict"))[1] == "Leading: Waterlogged"
  expect carries_a_warning(tab) and remedies(tab) == []
  expect tab.texts(css(".stretch:has(.carried)")) == ["0–20 m"]

  pick_stretch(tab, "0–20 m")
  record(tab, [(:core, "60")])
  expect is_amber(tab)
  expect remedies(tab) == ["Remedy Turn it on schedule", "Remedy Amend it, then turn it"]

  record(tab, [(:core, "80")])
  expect tab.has_text(css(".readout"), "It shows signs of fire")

  // A blank stretch brings the carried warning back, once the row has none of its own.
  split(tab)
  expect tab.has_text(css(".readout"), "It shows signs of fire")
  record(tab, [(:core, "60")])
  expect carries_a_warning(tab)
}

test "a carried warning gives way to a suspicion and to a fire, and returns when they go" {
  set_time_limit(120s)
  tab = open_tab("/")
  split(tab, cut: "20")
  observe(tab, [:smoke])
  turn(tab)
  expect tab.texts(css(".bay-warning")) == ["Do not turn. {probe_again}"]

  observe(tab, [:earthy, :vent_steam])
  record(tab, [(:core, "78"), (:edge, "60"), (:oxygen, "19")])
  expect tab.texts(css(".bay-warning")) == ["Do not turn: smoldering suspected"]
  tab.click("Record a turn")
  expect tab.texts(css("#turn-detail"))[0]
    .starts_with("Do not turn this row. Smoldering is suspected, and turning could set it alight.")
  tab.click("Not yet")

  record(tab, [(:edge, "80")])
  tab.click("Finding")
  expect tab.texts(css(".work-order .reason")) == ["The row shows signs of fire."]
  for label in ["Close", "Withdraw Edge", "Withdraw Oxygen"] { tab.click(label) }
  expect tab.texts(css(".bay-verdict"))[0] == "Leading: Overheating" and carries_a_warning(tab)
  expect tab.texts(css(".stretch:has(.carried, .smoldering, .fire)")) == ["20–40 m"]
}

test "a warning that was lifted before a turn doesn't come back after it" {
  tab = open_tab("/")
  observe(tab, [:smoke])
  turn(tab)
  record(tab, [(:core, "60")])
  turn(tab)
  expect is_amber(tab)
}

test "a new fire threshold lifts no warning, until the turn is undone" {
  set_time_limit(120s)
  tab = open_tab("/")
  record(tab, [(:core, "82")])
  turn(tab)
  set_threshold(tab, "Core fire risk", "85")
  expect carries_a_warning(tab)
  expect tab.texts(css(".filed > *")) == ["0–40 m · Signs of fire", "Core: 82 °C, fire risk"]

  undo_turn(tab)
  expect tab.texts(css(".status-text:not(.muted)")) == ["82 °C, too hot"]
  expect tab.texts(css(".bay-verdict"))[0] == "Leading: Overheating"
  expect order_on_card(tab) == "Turn it" and is_amber(tab)
  expect tab.texts(css(".readout .caution")) == ["Smoldering hasn't been ruled out at 0–40 m."]
}

test "a carried warning shows wherever a warning does, and bars the same questions and remedies" {
  set_time_limit(120s)
  tab = open_tab("/")
  observe(tab, [:hard_crust])
  turn(tab)
  observe(tab, [:smoke])
  turn(tab)
  observe(tab, [:streams])
  expect tab.texts(css(".bay-warning")) == ["Do not turn. {probe_again}"]
  expect tab.attribute(css(".bay .lamp.carried"), "aria-label") == "Turned under a warning"
  expect tab.has_text(css(".keep-out"), "turned under a warning, and its core must be probed again")

  for (sheet, orders) in [
    ("Finding", ""),
    ("Finding before turn 1", ""),
    ("Finding before turn 2", "Remedy Do not turn it"),
  ] {
    tab.click(sheet)
    expect tab.texts(css(".notice"))[0] == "Do not turn this row. {probe_again}"
    expect tab.texts(css("dialog .remedy h3")).join(", ") == orders
    tab.click("Close")
  }

  tab.click(css("[data-suspect=waterlogged]"))
  expect tab.has_text(css("dialog"), "Its remedy is withheld")
  tab.click("Close")

  skip_the_rest(tab)
  expect tab.texts(css(".loose-ends button")) == [
    "Smell", "Crust", "Seepage", "Vapor", "Life", "Core", "Edge", "Height", "Age", "Recipe",
    "Weather", "Oxygen",
  ]

  tab.click("Record a turn")
  expect tab.has_text(css("dialog"), "Do not turn this row. {probe_again}")
  tab.click("It's been turned anyway")

  // That round ended under the warning too, so its sheet has no remedy even once the lamp is amber.
  record(tab, [(:core, "60")])
  expect remedies(tab, "Finding before turn 1") == ["Remedy Turn it"]
  expect remedies(tab, "Finding before turn 3") == []
  tab.click("Finding before turn 3")
  expect tab.has_text(css(".notice"), "It was still under an earlier warning")
}

test "reading a jar doesn't lift the warning that the row was turned under" {
  set_time_limit(120s)
  tab = open_tab("/")
  take_sample(tab, :jar_smell)
  observe(tab, [:streams, :vent_steam])
  record(tab, [(:core, "79"), (:edge, "79")])
  turn(tab)
  expect remedies(tab, "Finding before turn 1") == ["Remedy Do not turn it"]

  read_old_jar(tab, "Ammonia")
  expect tab.texts(css(".filed strong")) == ["0–40 m · Leading: Excess nitrogen"]
  expect carries_a_warning(tab)
  tab.reload()
  observe(tab, [:ammonia])
  expect carries_a_warning(tab) and order_on_card(tab) == "Do not turn it"

  record(tab, [(:core, "60")])
  expect is_amber(tab) and order_on_card(tab) == "Amend it, then turn it"
  expect remedies(tab, "Finding before turn 1") == []
  tab.click("Finding before turn 1")
  expect tab.has_text(css(".notice"), "It was turned under a warning, so no remedy is given.")
}

test "after a jar is read, that warning still waits for both cores, and withholds both remedies" {
  set_time_limit(120s)
  tab = open_tab("/")
  split(tab, cut: "20")
  take_sample(tab, :jar_smell)
  observe(tab, [:streams, :vent_steam])
  record(tab, [(:core, "79"), (:edge, "79")])
  pick_stretch(tab, "20–40 m")
  observe(tab, [:streams])
  turn(tab)
  read_old_jar(tab, "Ammonia")
  record(tab, [(:core, "60")])
  expect carries_a_warning(tab)

  pick_stretch(tab, "0–20 m")
  record(tab, [(:core, "60")])
  expect is_amber(tab) and remedies(tab, "Finding before turn 1") == []
  tab.click("Finding before turn 1")
  expect tab.texts(css(".verdict")) == ["Leading: Excess nitrogen", "Leading: Waterlogged"]
  expect tab.has_text(css(".notice"), "It was turned under a warning, so no remedy is given.")
}

test "withdrawing a jar's result, or losing its sample, doesn't lift that warning either" {
  set_time_limit(120s)
  tab = open_tab("/")
  key_a_hot_row(tab)
  observe(tab, [:none_warm])
  turn(tab)
  withdraw_old_result(tab, :jar_heat)
  expect tab.texts(css(".filed strong")) == ["0–40 m · Leading: Overheating"]
  expect carries_a_warning(tab)

  lose_old_jar(tab)
  expect carries_a_warning(tab)
  record(tab, [(:core, "60")])
  expect is_amber(tab) and remedies(tab, "Finding before turn 1") == []
}

test "a late jar that puts Smoldering in the lead of an ended round raises the warning" {
  set_time_limit(120s)
  tab = open_tab("/")
  key_a_sound_row(tab)
  record(tab, [(:core, "72")])
  take_sample(tab, :jar_heat)
  turn(tab)
  expect is_amber(tab)

  read_old_jar(tab, "None")
  expect tab.texts(css(".filed strong")) == ["0–40 m · Leading: Smoldering"]
  expect carries_a_warning(tab)
  record(tab, [(:core, "60")])
  expect is_amber(tab)
}

test "the remedy of a round that was turned under no warning follows its late jar" {
  set_time_limit(120s)
  tab = open_tab("/")
  key_a_hot_row(tab)
  turn(tab)
  read_old_jar(tab, "None")
  record(tab, [(:core, "60")])
  expect is_amber(tab)
  tab.click("Finding before turn 1")
  expect tab.texts(css("dialog :is(.verdict, .remedy h3)"))
    == ["Leading: Smoldering", "Remedy Do not turn it"]
  tab.click("Close")

  withdraw_old_result(tab, :jar_heat)
  tab.click("Finding before turn 1")
  expect tab.texts(css("dialog :is(.verdict, .remedy h3)"))
    == ["Leading: Overheating", "Remedy Turn it"]
}

test "a warning that a late jar raised goes with its result, unless the row was turned under it" {
  set_time_limit(120s)
  tab = open_tab("/")
  key_a_hot_row(tab)
  turn(tab)
  expect is_amber(tab)
  read_old_jar(tab, "None")
  expect carries_a_warning(tab)

  is_turned_again = each(false, true)
  if is_turned_again { turn(tab) }
  if each(true, false) {
    withdraw_old_result(tab, :jar_heat)
  } else {
    for label in ["Reread reheat jars", "All three"] { tab.click(label) }
  }

  expect carries_a_warning(tab) == is_turned_again and is_amber(tab) != is_turned_again
}
