import test_tabs { BrowserTab, css, open_tab }
import ../key/suspects { Suspect }
import ../helpers {
  key_a_sound_row, lamp_text, observe, pick_row, pick_stretch, prompt, record, split, take_sample,
  turn,
}

with test_tabs

// Smoldering leads the first half with no sign of fire. Waterlogged leads the second, which is left
// picked.
fn key_a_suspected_row(tab: BrowserTab) {
  split(tab)
  observe(tab, [:earthy, :vent_steam])
  record(tab, [(:core, "78"), (:edge, "60"), (:oxygen, "19")])
  pick_stretch(tab, "20–40 m")
  observe(tab, [:streams])
  record(tab, [(:core, "40")])
}

test "a stretch that may be smoldering warns against turning the whole row" {
  tab = open_tab("/")
  key_a_suspected_row(tab)
  expect tab.texts(css(".bay-verdict"))[..2] == ["Leading: Smoldering", "Leading: Waterlogged"]
  expect tab.texts(css(".readout :is(strong, small)")) == [
    "Do not turn this row",
    "Smoldering is suspected, and air could set it alight.",
    "21 useful clues would be lost by turning: 8 at 0–20 m, 13 at 20–40 m",
  ]
  expect tab.texts(css(".bay-warning")) == ["Do not turn: smoldering suspected"]
  expect tab.attribute(css(".bay .lamp.smoldering"), "aria-label") == "Smoldering suspected"
  expect tab.is_visible("Skip") and tab.count(css(".entry .lit")) == 13

  tab.click("Finding")
  expect tab.texts(css(".notice")) == ["Do not turn this row. Smoldering is suspected."]
  expect tab.texts(css("dialog .remedy h3")) == ["Remedy Do not turn it"]
  expect tab.count(css(".listing dt", text: "Not yet collected")) == 2
  tab.click("Close")

  tab.click("Record a turn")
  expect tab.has_text(css("dialog"), "Do not turn this row. Smoldering is suspected")
  tab.click("It's been turned anyway")
  expect lamp_text(tab) == "Do not turn this row"
  expect tab.has_text(css(".readout"), "30 useful clues would be lost by turning")
  tab.click("Finding before turn 1")
  expect tab.texts(css("dialog .remedy h3")) == ["Remedy Do not turn it"]
}

test "the warning lifts as soon as Smoldering loses the lead" {
  tab = open_tab("/")
  key_a_suspected_row(tab)
  pick_stretch(tab, "0–20 m")
  tab.click("Withdraw Oxygen")
  expect tab.texts(css(".bay-verdict"))[0] == "Leading: Overheating"
  expect tab.count(css(".readout .lit")) == 1 and tab.count(css(".bay-warning")) == 0
  tab.click("Finding")
  expect tab.texts(css("dialog .remedy h3")) == ["Remedy Turn it", "Remedy Amend it, then turn it"]
}

test "the warning stays once the clues are in, and a turn isn't highlighted" {
  tab = open_tab("/")
  record(tab, [(:core, "78"), (:edge, "60"), (:oxygen, "19")])
  observe(tab, [:earthy, :loose_skin, :no_seepage, :vent_steam, :sponge])
  expect prompt(tab) == "Leading: Smoldering"
    and tab.texts(css(".entry:has(.lit) strong")) == ["Inside"]
  observe(tab, [:pale_core])
  expect prompt(tab) == "Leading: Smoldering" and tab.count(css(".entry .lit")) == 0
  expect tab.texts(css(".readout :is(strong, small)"))
    == ["Do not turn this row", "Smoldering is suspected, and air could set it alight."]
  expect tab.count(css(".lamp-head .primary")) == 0

  pick_row(tab, "Row 5")
  expect tab.texts(css(".lamp-head .primary")) == ["Record a turn"]
}

test "a tie raises no warning, and only a sign of fire is called one" {
  tab = open_tab("/")
  observe(tab, [:vent_steam])
  expect tab.texts(css(".bay-verdict"))[0] == "6 suspects tied"
  expect tab.count(css(".readout .lit")) == 1 and tab.count(css(".bay-warning")) == 0
  observe(tab, [:smoke])
  expect tab.texts(css(".readout :is(strong, small)"))
    == ["Do not turn this row", "It shows signs of fire, which air would feed."]
}

fn suggests_another_remedy(tab: BrowserTab, part: Str) -> Bool {
  tab.texts(css("{part} .remedy h3")).any(order => order != "Remedy Do not turn it")
    or tab.has_text(css(part), "before you turn")
    or tab.has_text(css(part), "before the machine goes in")
}

test "no screen has another remedy while a stretch must not be turned, and each has one otherwise" {
  set_time_limit(300s)
  tab = open_tab("/")
  observe(tab, [:hard_crust])
  turn(tab)
  split(tab)

  // The first half is burning, is suspected of smoldering, or is only overheating.
  (core, oxygen, may_turn) = each(("80", "12", false), ("78", "19", false), ("78", "12", true))
  observe(tab, [:earthy, :vent_steam])
  record(tab, [(:core, core), (:oxygen, oxygen)])

  // The second is too dry, with long shots left to settle.
  pick_stretch(tab, "20–40 m")
  observe(tab, [
    :no_smell, :dusty_skin, :no_seepage, :no_vapor, :ants, :falls_apart, :mixed_bits, :balanced,
  ])
  record(tab, [(:core, "30"), (:edge, "28"), (:height, "1.8"), (:age, "7")])
  expect prompt(tab) == "Leading: Too dry" and suggests_another_remedy(tab, "#keying") == may_turn

  for sheet in ["Finding", "Finding before turn 1"] {
    tab.click(sheet)
    expect suggests_another_remedy(tab, "dialog") == may_turn
    expect tab.texts(css(".notice"))[0].starts_with("Do not turn this row.") != may_turn
    tab.click("Close")
  }

  for suspect in Suspect.all {
    tab.click(css("[data-suspect={suspect.name}]"))
    expect suggests_another_remedy(tab, "dialog") == (may_turn and suspect != :smoldering)
    tab.click("Close")
  }
}

test "the lamp stays lit for the clue that would break a tie, if a jar dismisses the leader" {
  set_time_limit(120s)
  tab = open_tab("/")
  observe(tab, [
    :garbage, :hard_crust, :no_seepage, :vent_steam, :flies, :drips, :paste, :food, :frost,
    :layered, :dry_base,
  ])
  record(tab, [
    (:core, "40"), (:edge, "30"), (:height, "1"), (:age, "0.5"), (:oxygen, "2"), (:acidity, "5"),
  ])
  take_sample(tab, :jar_smell)
  expect prompt(tab) == "Leading: Soured"
  warned_of = tab.texts(css(".readout small"))

  observe(tab, [:jar_earthy])
  expect tab.texts(css(".bay-verdict"))[0] == "2 suspects tied"
  expect prompt(tab) == "Which jar warmed up overnight?"
  expect warned_of == ["Reheat jars"]
}

// Checks the readout, the top of the finding and the question before a turn.
fn expect_caution(tab: BrowserTab, stretches: Str?) {
  expected = if stretches is some(spans) {
    ["Smoldering hasn't been ruled out at {spans}."][..]
  } else {
    List<Text>()
  }

  expect tab.texts(css(".readout .caution")) == expected
  tab.click("Finding")
  expect tab.texts(css(".notice"))[1..] == expected
  tab.click("Close")

  tab.click("Record a turn")
  expect tab.has_text(css("dialog"), expected.first() else "ruled out") == (stretches is not none)
  tab.click("Not yet")
}

test "a tie with Smoldering is cautioned against, though the lamp is out" {
  set_time_limit(120s)
  tab = open_tab("/")
  key_a_sound_row(tab)
  observe(tab, [:vent_steam, :uneven, :pale_core])
  record(tab, [(:core, "79"), (:oxygen, "19")])
  expect tab.has_text(css(".explanation"), "between these: Poorly mixed, Smoldering.")
  expect lamp_text(tab) == "Turning would lose no useful clue"
  expect_caution(tab, "0–40 m")
  expect tab.count(css(".lamp-head .primary")) == 0
}

test "there's no caution once Smoldering is dismissed, whatever points it had" {
  set_time_limit(120s)
  tab = open_tab("/")
  key_a_sound_row(tab)
  record(tab, [(:core, "72"), (:oxygen, "12")])
  observe(tab, [:even_brown])
  expect_caution(tab, none)
  expect tab.texts(css(".lamp-head .primary")) == ["Record a turn"]
}

test "the caution names just the stretches where Smoldering stands on a point, short of a red lamp" {
  set_time_limit(120s)
  tab = open_tab("/")
  split(tab)
  observe(tab, [:earthy])
  expect_caution(tab, none)

  pick_stretch(tab, "20–40 m")
  observe(tab, [:vent_steam])
  expect_caution(tab, "20–40 m")

  pick_stretch(tab, "0–20 m")
  observe(tab, [:uneven])
  expect_caution(tab, "0–20 m, 20–40 m")

  observe(tab, [:burnt])
  expect_caution(tab, none)

  // Nor does it show under a carried warning, or on an ended round's sheet.
  turn(tab)
  observe(tab, [:vent_steam])
  expect_caution(tab, none)
  for span in ["0–20 m", "20–40 m"] {
    pick_stretch(tab, span)
    record(tab, [(:core, "72")])
  }

  expect_caution(tab, "0–20 m, 20–40 m")
  tab.click("Finding before turn 1")
  expect tab.count(css(".notice")) == 1
}
