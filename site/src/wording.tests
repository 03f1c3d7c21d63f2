// Every word that each lamp puts on each screen.
import test_tabs { BrowserTab, css, open_tab }
import ./helpers { observe, pick_row, probe_again, record, split, turn }

with test_tabs

data Screens {
  readout: List<Text>,
  card: List<Text> = [],
  key: List<Text> = [],
  finding: List<Text>,
  work_order: List<Text> = [],
  turn: List<Text>,
}

fn screens(tab: BrowserTab) -> Screens {
  tab.click("Finding")
  (finding, work_order) = (tab.texts(css(".notice")), tab.texts(css(".work-order .reason")))
  tab.click("Close")

  tab.click("Record a turn")
  before_turn = tab.texts(css("#turn-detail"))
  tab.click("Not yet")

  Screens {
    readout: tab.texts(css(".readout :is(strong, small)")),
    card: tab.texts(css(".bay-warning")),
    key: tab.texts(css(".keep-out")),
    finding,
    work_order,
    turn: before_turn,
  }
}

const filing = "What you've observed is filed under earlier turns, and the key starts afresh."

const limit =
  "Until the warning lifts, the key won't ask you to reach or dig into it, or to take a sample."

test "what a sign of fire says" {
  tab = open_tab("/")
  split(tab)
  observe(tab, [:smoke])
  expect screens(tab) == Screens {
    readout: ["Do not turn this row", "It shows signs of fire, which air would feed."],
    key: ["This row shows signs of fire, so the key asks nothing anywhere in it. Keep off it."],
    finding: ["Do not turn this row. It shows signs of fire."],
    work_order: ["The row shows signs of fire."],
    turn: ["This row shows signs of fire, and turning could set it alight. {filing}"],
  }

  expect tab.count(css(".readout strong.danger")) == 1
}

test "what suspected smoldering says" {
  tab = open_tab("/")
  observe(tab, [:earthy, :vent_steam])
  record(tab, [(:core, "78"), (:edge, "60"), (:oxygen, "19")])
  expect screens(tab) == Screens {
    readout: [
      "Do not turn this row",
      "Smoldering is suspected, and air could set it alight.",
      "8 useful clues would be lost by turning: Crust, Seepage, Life, Squeeze, Texture, Inside, Base, Reheat jars",
    ],
    card: ["Do not turn: smoldering suspected"],
    key: ["Smoldering is suspected in this row. {limit}"],
    finding: ["Do not turn this row. Smoldering is suspected."],
    work_order: ["Smoldering is suspected."],
    turn: [
      "Do not turn this row. Smoldering is suspected, and turning could set it alight. {filing}",
    ],
  }

  expect tab.count(css(".readout strong.danger")) == 1
}

test "what a carried warning says" {
  tab = open_tab("/")
  split(tab)
  observe(tab, [:smoke])
  turn(tab)
  expect screens(tab) == Screens {
    readout: [
      "Do not turn this row",
      probe_again,
      "30 useful clues would be lost by turning: 15 at 0–20 m, 15 at 20–40 m",
    ],
    card: ["Do not turn. {probe_again}"],
    key: ["This row was turned under a warning, and its core must be probed again. {limit}"],
    finding: ["Do not turn this row. {probe_again}"],
    work_order: [probe_again],
    turn: ["Do not turn this row. {probe_again} {filing}"],
  }

  expect tab.count(css(".readout strong.danger")) == 1
}

test "what the amber lamp says, with a caution" {
  tab = open_tab("/")
  pick_row(tab, "Row 2")
  caution = "Smoldering hasn't been ruled out at 0–50 m."
  expect screens(tab) == Screens {
    readout: [
      "11 useful clues would be lost by turning",
      "Crust, Seepage, Life, Squeeze, Texture, Oxygen, pH, Inside, Base, Sealed jar, Reheat jars",
    ],
    finding: ["The lamp is lit: 11 useful clues would be lost by turning.", caution],
    turn: ["{caution} 11 useful clues would be lost by turning. {filing}"],
  }

  expect tab.count(css(".readout strong.amber:not(.danger)")) == 1
}

test "what the lamp says when it's out" {
  tab = open_tab("/")
  pick_row(tab, "Row 5")
  expect screens(tab) == Screens {
    readout: ["Turning would lose no useful clue", "The fragile evidence is in."],
    finding: ["The lamp is out: turning would lose no useful clue."],
    turn: [filing],
  }

  expect tab.count(css(".readout strong:not(.amber, .danger)")) == 1
}
