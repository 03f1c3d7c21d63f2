import test_tabs { BrowserTab, css, open_tab }
import ../key/questions { Question }
import ../key/signs { Sign }
import ../helpers {
  key_a_sound_row, lamp_text, observe, pick_stretch, prompt, record, remedies, skip_the_rest, split,
  standing, take_sample, tile_note, treated, turn,
}

with test_tabs

test "a sound row with a lukewarm core is cooling down, and has nothing added to it" {
  set_time_limit(120s)
  tab = open_tab("/")
  key_a_sound_row(tab)
  expect prompt(tab) == "Identified: Working well"

  for figure in ["52", "54.9", "35"] {
    record(tab, [(:core, figure)])
    tab.click("Finding")
    expect tab.texts(css(".verdict")) == ["Leading: Cooling down"]
    expect tab.has_text(
      css(".summary"),
      "Nothing is wrong if the row has already had its hot spell.",
    )
    expect tab.texts(css("dialog .remedy :is(h3, li)")) == [
      "Remedy Turn it on schedule",
      "Check the temperature log, since these answers can't show whether the row ever got hot.",
      "If it did, keep to the turning schedule, and add nothing.",
      "If it never did, this finding doesn't hold, and the row needs a closer look.",
    ]
    tab.click("Close")
  }
}

test "a cooling row that's sound in every observation has no other suspect" {
  tab = open_tab("/")
  key_a_sound_row(tab)
  record(tab, [(:core, "52"), (:oxygen, "12"), (:acidity, "7.5")])
  for jar in [Question.jar_smell, :jar_heat] { take_sample(tab, jar) }

  observe(tab, [:even_brown, :damp_base, :jar_earthy, :all_warm])
  expect prompt(tab) == "Identified: Cooling down" and standing(tab) == ["Cooling down"]
}

test "a core that isn't lukewarm dismisses Cooling down" {
  tab = open_tab("/")
  key_a_sound_row(tab)
  expect tile_note(tab, :cooling) == "✕ Core: 55 °C, working heat"
  record(tab, [(:core, "34.9")])
  expect tile_note(tab, :cooling) == "✕ Core: 34.9 °C, cold"
}

test "a fault's telltale sign dismisses Cooling down, until it's withdrawn" {
  tab = open_tab("/")
  key_a_sound_row(tab)
  record(tab, [(:core, "52")])
  observe(tab, [:browns])
  expect prompt(tab) == "Identified: Low nitrogen"
  expect tile_note(tab, :cooling) == "✕ Recipe: Mostly browns"
  tab.click("Withdraw Recipe")
  expect tab.texts(css(".bay-verdict"))[0] == "Leading: Cooling down"
}

test "a hot row with a cold flank is overheating, even in a hard frost" {
  set_time_limit(120s)
  tab = open_tab("/")
  key_a_sound_row(tab)
  record(tab, [(:core, "72"), (:edge, "22")])
  if each(false, true) { observe(tab, [:frozen_skin, :frost]) }
  expect tab.texts(css(".bay-verdict"))[0] == "Leading: Overheating"
  expect tile_note(tab, :overheating) == "5 points" and tile_note(tab, :smoldering) == "1 point"

  tab.click("Finding")
  expect tab.texts(css("dialog .remedy h3")) == ["Remedy Turn it"]
  expect tab.has_text(css("dialog"), "Smoldering hasn't been ruled out.")
}

test "a sound row that's gone cold has no remedy until a jar confirms Low nitrogen" {
  set_time_limit(120s)
  tab = open_tab("/")
  key_a_sound_row(tab)
  record(tab, [(:core, "34")])
  expect remedies(tab) == []
  tab.click("Finding")
  expect tab.texts(css(".verdict")) == ["Leading: Low nitrogen"]
  expect tab.texts(css("dialog .unconfirmed"))
    == ["No remedy is given without a telltale sign. What could show one: Reheat jars."]
  tab.click("Close")

  // The key says the same once it has no more to ask, and a jar counts until it's read.
  take_sample(tab, :jar_heat)
  skip_the_rest(tab)
  expect tab.count(css("#keying .remedy")) == 0
  expect tab.has_text(css("#keying .unconfirmed"), "What could show one: Reheat jars.")

  tab.click(css("[data-suspect=low_nitrogen]"))
  expect tab.texts(css("dialog .remedy h3")) == ["Remedy Amend it, then turn it"]
  tab.click("Close")

  observe(tab, [:fed_warm])
  expect prompt(tab) == "Identified: Low nitrogen" and tab.count(css(".unconfirmed")) == 0
  expect remedies(tab) == ["Remedy Amend it, then turn it"]
}

// What a sheet says in place of a remedy.
fn waiting_for(tab: BrowserTab, sheet: Str) -> List<Text> {
  tab.click(sheet)
  expect tab.texts(css("dialog .remedy h3")).all(order => order == "Remedy Do not turn it")
  lines = tab.texts(css("dialog .unconfirmed"))
  tab.click("Close")
  lines.map(line => line.replace("No remedy is given without a telltale sign. ", ""))
}

test "every finding names what's left to confirm a leader, unless the lamp is red" {
  set_time_limit(120s)
  tab = open_tab("/")
  split(tab)
  observe(tab, [:no_smell, :toadstools])
  expect tab.texts(css(".bay-verdict"))[0] == "Leading: Low nitrogen"
  expect waiting_for(tab, "Finding") == ["What could show one: Texture, Recipe, Reheat jars."]

  pick_stretch(tab, "20–40 m")
  observe(tab, [:smoke])
  expect waiting_for(tab, "Finding") == []
  tab.click("Withdraw Vapor")

  pick_stretch(tab, "0–20 m")
  observe(tab, [:balanced])
  turn(tab)
  expect waiting_for(tab, "Finding before turn 1") == ["What could show one: Texture, Reheat jars."]
  observe(tab, [:smoke])
  expect waiting_for(tab, "Finding before turn 1") == []
}

test "a leader that nothing is left to confirm says so, and still says to probe for hot spots" {
  tab = open_tab("/")
  observe(tab, [:frozen_skin, :vent_steam, :drought])
  expect tab.texts(css(".bay-verdict"))[0] == "Leading: Sealed crust"
  expect waiting_for(tab, "Finding") == ["No observation is left that could show one."]
  tab.click("Finding")
  expect tab.has_text(css(".chapter"), "Probe for hot spots before the machine goes in.")
}

const steps_on_suspicion: List<Text> = [
  "Keep people and machines off the row, which may be hollow.",
  "Probe along the whole row, from the side.",
  "If a sign of fire shows, follow the yard's fire plan, and call the fire service.",
]

test "a wet row at 72 °C is kept off and probed, without calling the fire service" {
  set_time_limit(120s)
  tab = open_tab("/")
  key_a_sound_row(tab)
  record(tab, [(:core, "72")])
  observe(tab, [:streams])
  expect tile_note(tab, :smoldering) == "1 point" and lamp_text(tab) == "Do not turn this row"
  expect tab.texts(css("#keying .remedy h3")) == ["Remedy Do not turn it"]
  expect tab.texts(css("#keying .remedy li")) == steps_on_suspicion
}

const steps_on_fire: List<Text> = [
  "Keep people and machines off the row, which may be hollow.",
  "Follow the yard's fire plan, and call the fire service.",
  "Have it opened only from the ends, a little at a time, with water standing by.",
]

test "every screen calls the fire service for any sign of fire, and none does without one" {
  set_time_limit(120s)
  tab = open_tab("/")
  observe(tab, [:earthy, :vent_steam])
  record(tab, [(:core, "78"), (:oxygen, "19")])

  shown = each("nothing", "burnt", "smoke", "charred", "core", "edge")
  if Sign.from_name(shown) is some(sign) { observe(tab, [sign]) }
  if Question.from_name(shown) is some(question) { record(tab, [(question, "80")]) }
  expected = if shown == "nothing" { steps_on_suspicion } else { steps_on_fire }

  skip_the_rest(tab)
  expect tab.texts(css("#keying .remedy li")) == expected
  for opener in [css("[data-suspect=smoldering]"), css(".suspects button", text: "Finding")] {
    tab.click(opener)
    expect tab.texts(css("dialog .remedy li")) == expected
    tab.click("Close")
  }

  turn(tab)
  tab.click("Finding before turn 1")
  expect tab.texts(css("dialog .remedy li")) == expected
}

test "dark crumbs don't dismiss Cooling down, and earn it no point" {
  set_time_limit(120s)
  tab = open_tab("/")
  key_a_sound_row(tab)
  record(tab, [(:core, "52")])
  observe(tab, [:crumbs])
  expect tab.texts(css(".bay-verdict"))[0] == "Identified: Cooling down"
  expect tile_note(tab, :cooling) == "10 points"

  observe(tab, [:no_vapor])
  record(tab, [(:core, "40"), (:edge, "20"), (:age, "12")])
  expect tab.texts(css(".bay-verdict"))[0] == "2 suspects tied"
  expect tile_note(tab, :cooling) == "9 points" and tile_note(tab, :mature) == "9 points"

  take_sample(tab, :jar_heat)
  observe(tab, [:none_warm])
  expect tab.texts(css(".bay-verdict"))[0] == "Identified: Simply mature"
}

test "two tied faults that both show each have their remedy, in the key and in every finding" {
  set_time_limit(120s)
  tab = open_tab("/")
  observe(tab, [:falls_apart, :unrotted])
  record(tab, [(:core, "30"), (:height, "1.5")])
  skip_the_rest(tab)
  expect prompt(tab) == "2 suspects tied"
  expect tab.texts(css(".explanation"))
    == ["Both of these show, each by a telltale sign: Too dry, Low nitrogen."]
  expect tab.texts(css("#keying .treatment :is(h3, li:first-child)")) == [
    "Too dry",
    "Remedy Amend it, then turn it",
    "Water while the machine passes, since water poured on top runs off.",
    "Low nitrogen",
    "Remedy Amend it, then turn it",
    "Blend in grass, manure or food waste, about one part to four.",
  ]
  expect treated(tab) == ["Too dry", "Low nitrogen"]

  turn(tab)
  expect treated(tab, "Finding before turn 1") == ["Too dry", "Low nitrogen"]
  observe(tab, [:smoke])
  expect treated(tab, "Finding before turn 1") == []
}

test "a fault that shows is treated behind the leader, by points, and one that only stands isn't" {
  tab = open_tab("/")
  observe(tab, [:dark_seepage, :drips, :paste])
  record(tab, [(:core, "45"), (:height, "1.8")])
  expect tile_note(tab, :soured) == "4 points" and treated(tab) == ["Waterlogged", "Compacted"]
  observe(tab, [:vinegar])
  expect treated(tab) == ["Soured", "Waterlogged", "Compacted"]
}

test "a leader still waits for its own telltale sign while a fault behind it is treated" {
  tab = open_tab("/")
  observe(tab, [:no_smell, :dusty_skin, :no_seepage, :ants, :drought])
  record(tab, [(:height, "1")])
  expect tab.texts(css(".bay-verdict"))[0] == "Leading: Too dry"
  tab.click("Finding")
  expect tab.texts(css(".treatment > h3")) == ["Built too small"]
  expect tab.texts(css("dialog .unconfirmed")) == [
    "Too dry gets no remedy without a telltale sign. What could show one: Squeeze, Inside, Reheat jars.",
  ]
}

test "a tie in which only one shows isn't said to, and still says to probe for hot spots" {
  tab = open_tab("/")
  observe(tab, [:garbage, :dark_seepage, :food])
  tab.click("Finding")
  expect tab.has_text(css(".summary"), "doesn't choose between these: Waterlogged, Soured.")
  expect tab.texts(css(".treatment > h3")) == ["Waterlogged"]
  expect tab.has_text(css(".chapter"), "Probe for hot spots before the machine goes in.")
}
