import test_tabs { BrowserTab, css, open_tab, wait }
import ../helpers {
  add_row, observe, pick_row, pick_stretch, read_old_jar, record, remedies, take_sample, turn,
  turn_at,
}

with test_tabs

test "a finding lists the evidence, and who stands and falls by it" {
  tab = open_tab("/")
  tab.click("Ammonia")
  wait(1h)
  observe(tab, [:greens])
  tab.click("Finding")
  expect tab.texts(css(".notice")) == ["The lamp is lit: 14 useful clues would be lost by turning."]
  expect tab.has_text(css("dialog"), "Smoldering hasn't been ruled out.")

  lines = tab.texts(css(".listing dd"))
  expect lines[0] == "Smell: Ammonia · Recipe: Mostly greens"
  expect lines[1] == "Mar 1, 2027, 9:00 AM to Mar 1, 2027, 10:00 AM"
  expect lines[2].starts_with(
    "Excess nitrogen (6 points) · Overheating (2 points) · Waterlogged (0 points)"
  )
  expect lines[3]
    == "Low nitrogen (by Smell, Recipe) · Soured (by Smell) · Too alkaline (by Recipe) · Working well (by Smell) · Cooling down (by Smell, Recipe) · Simply mature (by Smell)"
}

test "each stretch gets its own remedy, unless one of them may be burning" {
  tab = open_tab("/")
  pick_row(tab, "Row 3")
  expect remedies(tab) == ["Remedy Amend it, then turn it"]

  // The second stretch's remedy waits for a telltale sign.
  pick_stretch(tab, "25–60 m")
  observe(tab, [:falls_apart])
  pick_stretch(tab, "0–25 m")
  tab.click("Finding")
  expect tab.texts(css(".verdict")) == ["Leading: Waterlogged", "Leading: Too dry"]
  expect tab.has_text(css(".chapter + .chapter .remedy"), "Water while the machine passes")
  expect not tab.has_text(css("dialog"), "Smoldering hasn't been ruled out.")
  tab.click("Close")

  observe(tab, [:smoke])
  tab.click("Finding")
  expect tab.texts(css(".notice")) == ["Do not turn this row. It shows signs of fire."]
  expect tab.texts(css("dialog .remedy h3")) == ["Remedy Do not turn it"]
}

test "an ended round has its own finding" {
  tab = open_tab("/")
  tab.click("Vinegar")
  turn(tab)
  tab.click("Earthy")
  tab.click("Finding before turn 1")
  expect tab.texts(css(".listing dd"))[0] == "Smell: Vinegar"
  expect tab.has_text(css(".notice"), "as it was before the turn of Mar 1, 2027")
}

test "an ended round's finding heeds the graver of its own lamp and today's" {
  set_time_limit(120s)
  tab = open_tab("/")
  observe(tab, [:earthy, :vent_steam])
  record(tab, [(:core, "78"), (:oxygen, "19")])
  turn(tab)
  expect remedies(tab, "Finding before turn 1") == ["Remedy Do not turn it"]

  // During a fire, only a burning stretch has a remedy.
  observe(tab, [:smoke])
  expect remedies(tab, "Finding before turn 1") == []
}

test "on paper there is only the finding" {
  set_time_limit(120s)
  tab = open_tab("/")
  pick_row(tab, "Row 5")
  tab.click("Finding")
  expect tab.is_visible("Print")
  tab.set_printing(true)
  expect tab.texts(css(".notice")) == ["The lamp is out: turning would lose no useful clue."]
  expect not tab.is_visible("Print") and not tab.is_visible(css(".panel"))
}

test "an ended round's finding says which jars are waiting, and which clues were lost" {
  tab = open_tab("/")
  take_sample(tab, :jar_heat)
  turn(tab)
  tab.click("Finding before turn 1")
  expect tab.texts(css(".listing dt")) == ["Jars not yet read", "Lost to the turn"]
  expect tab.texts(css(".listing dd")) == [
    "Reheat jars",
    "Smell · Crust · Seepage · Vapor · Life · Squeeze · Texture · Core · Edge · Oxygen · pH · Inside · Base · Sealed jar",
  ]
}

fn when_text(tab: BrowserTab, sheet: Str) -> Text {
  tab.click(sheet)
  tab.texts(css(".listing dd"))[tab.texts(css(".listing dt")).find("When") else panic("no When")]
}

test "a finding dates a jar's result by its sample, whether or not the row has been turned since" {
  tab = open_tab("/")
  take_sample(tab, :jar_smell)
  wait(23h)
  if each(true, false) {
    turn_at(tab, "2027-03-01T14:00")
    read_old_jar(tab, "Ammonia")
    expect when_text(tab, "Finding before turn 1") == "Mar 1, 2027, 9:00 AM"
  } else {
    observe(tab, [:jar_ammonia])
    expect when_text(tab, "Finding") == "Mar 1, 2027, 9:00 AM"
  }
}

test "a finding's When runs from its first observation to the sample of a jar that's been read" {
  tab = open_tab("/")
  pick_row(tab, "Row 4")
  expect when_text(tab, "Finding before turn 1") == "Feb 28, 2027, 1:00 PM"
  tab.click("Close")
  read_old_jar(tab, "Sour")
  expect when_text(tab, "Finding before turn 1") == "Feb 28, 2027, 1:00 PM to Feb 28, 2027, 2:00 PM"
}

test "on a phone, a finding shows the whole of its row's name" {
  set_time_limit(120s)
  tab = open_tab("/")
  tab.resize(360, 740)
  add_row(tab, "North pad, second row from the gate", "60")
  tab.click("Finding")
  expect not tab.overflows_horizontally(css("dialog"))
}
