import json
import test_tabs { BrowserTab, css, open_tab }
import ../rules/notes { Reading }
import ../rules/row { Place, Row }
import ../rules/units { metric }
import ../rules/yard { Yard }
import ../helpers {
  key_a_sound_row, observe, order_on_card, pick_row, pick_stretch, record, split, switch_to_feet,
  treated, turn,
}

with test_tabs

// The heading, which has to be the one on the row's card, and then the jobs for the whole row.
fn order_on_sheet(tab: BrowserTab) -> List<Text> {
  on_card = order_on_card(tab)
  tab.click("Finding")
  expect tab.texts(css(".work-order h3")) == [on_card]
  expect tab.has_text(css(".notice + .work-order"), "This order overrules the steps below")
  jobs = tab.texts(css(".work-order :is(h3, .reason, li, .repeat)"))
  gives_only_reason = jobs[0] is "Do not turn it" | "No order yet"
  expect tab.count(css(".line")) == if gives_only_reason { 0 } else { tab.count(css(".chapter")) }
  tab.click("Close")
  jobs
}

// What the order says of each stretch.
fn lines(tab: BrowserTab) -> List<Text> {
  tab.click("Finding")
  said = tab.texts(css(".line :is(h4, p)"))
  tab.click("Close")
  said
}

test "each sample row's card has its order" {
  tab = open_tab("/")
  expect tab.texts(css(".bay-order")) == [
    "No order yet",
    "Amend it, then turn it",
    "Amend it, then turn it",
    "Turn it on schedule",
    "It needs no turning now",
  ]
}

test "an ended round has no order, and the open round owes it nothing" {
  tab = open_tab("/")
  observe(tab, [:falls_apart, :unrotted])
  expect order_on_sheet(tab)[0] == "Amend it, then turn it"
  turn(tab)
  expect order_on_sheet(tab) == ["No order yet", "There's no remedy yet for 0–40 m."]
  tab.click("Finding before turn 1")
  expect tab.count(css(".treatment")) == 2 and tab.count(css(".work-order")) == 0
}

test "there's no order while Smoldering shares a lead on any points" {
  set_time_limit(120s)
  tab = open_tab("/")
  split(tab)
  pick_stretch(tab, "20–40 m")
  observe(tab, [:streams])
  pick_stretch(tab, "0–20 m")
  observe(tab, [:mild])
  expect order_on_sheet(tab)[0] == "Amend it, then turn it"

  observe(tab, [:vent_steam, :uneven, :pale_core])
  record(tab, [(:core, "79"), (:oxygen, "19")])
  expect tab.texts(css(":is([data-suspect=unmixed], [data-suspect=smoldering]) small"))
    == ["4 points", "4 points"]
  expect treated(tab) == ["Waterlogged"]
  expect order_on_sheet(tab) == ["No order yet", "Smoldering shares the lead at 0–20 m."]

  record(tab, [(:edge, "60")])
  expect order_on_sheet(tab) == ["Do not turn it", "Smoldering is suspected."]
  tab.click("Withdraw Edge")
  observe(tab, [:smoke])
  expect order_on_sheet(tab) == ["Do not turn it", "The row shows signs of fire."]
}

test "a carried warning keeps the machine out until every core is probed, join or no join" {
  set_time_limit(120s)
  tab = open_tab("/")
  split(tab)
  observe(tab, [:smoke])
  turn(tab)
  pick_stretch(tab, "20–40 m")
  record(tab, [(:core, "60")])
  tab.click("Join at 20 m")
  expect order_on_sheet(tab)
    == ["Do not turn it", "It was turned under a warning, and its core must be probed again."]

  pick_stretch(tab, "0–20 m")
  record(tab, [(:core, "60")])
  expect order_on_sheet(tab)[0] == "Turn it on schedule"
}

test "a chilled stretch makes the row wait, unless it's overheating or is to be rebuilt" {
  set_time_limit(120s)
  tab = open_tab("/")
  split(tab)
  observe(tab, [:frozen_skin, :frost])
  record(tab, [(:core, "20")])
  expect order_on_sheet(tab) == ["No order yet", "There's no remedy yet for 20–40 m."]

  pick_stretch(tab, "20–40 m")
  observe(tab, [:uneven])
  record(tab, [(:core, "60")])
  expect order_on_sheet(tab)
    == ["Turn it", "Collect the 26 clues that turning would lose.", "Wait for a mild day."]

  tab.click("Withdraw Squeeze")
  record(tab, [(:core, "72")])
  expect order_on_sheet(tab) == [
    "Turn it",
    "Probe 20–40 m for hot spots, and stop if one reaches the fire threshold.",
    "Collect the 27 clues that turning would lose.",
    "Don't wait for a mild day.",
  ]

  tab.click("Withdraw Core")
  pick_stretch(tab, "0–20 m")
  record(tab, [(:height, "1")])
  expect order_on_sheet(tab)
    == ["Rebuild it", "Collect the 28 clues that turning would lose.", "Don't wait for a mild day."]
}

test "a mature stretch is moved before a sound one is turned, however tall that is" {
  tab = open_tab("/")
  split(tab)
  observe(tab, [:worms])
  pick_stretch(tab, "20–40 m")
  observe(tab, [:earthy])
  record(tab, [(:core, "60"), (:height, "2.8")])
  expect treated(tab) == []
  expect order_on_sheet(tab) == [
    "Turn it on schedule",
    "Collect the 26 clues that turning would lose.",
    "Move 0–20 m to the curing pile.",
  ]
  expect lines(tab)[..3] == ["0–20 m", "Simply mature (Life: Worms).", "Add nothing."]
}

test "nothing comes first once the lamp is out, or if the row isn't to be turned" {
  set_time_limit(120s)
  tab = open_tab("/")
  observe(tab, [:frost])
  expect order_on_sheet(tab) == ["It needs no turning now"]

  key_a_sound_row(tab)
  expect order_on_sheet(tab) == ["Turn it on schedule"]
}

test "a wet, compacted row is turned again every other day, or daily if it's soured too" {
  set_time_limit(120s)
  tab = open_tab("/")
  observe(tab, [:dark_seepage, :drips, :paste])
  record(tab, [(:core, "45"), (:height, "1.8")])
  loads: List<Text> = [
    "Waterlogged (Seepage: Dark liquor). Add about 11 m³ of dry chips, straw or screening overs. With the other load, that makes one part to three.",
    "Compacted (Texture: Dense fines). Add about 32 m³ of coarse chips.",
  ]
  expect lines(tab)[1..] == loads
  expect order_on_sheet(tab)[2..] == ["Turn the row again every other day."]

  observe(tab, [:vinegar])
  expect lines(tab)[1] == "Soured (Smell: Vinegar). Add finished compost and dry chips."
  expect lines(tab)[2..] == loads
  expect order_on_sheet(tab)[2..] == ["Turn the row again daily."]
}

test "each stretch has only what its own remedies add" {
  tab = open_tab("/")
  split(tab)
  observe(tab, [:falls_apart, :unrotted, :browns])
  expect lines(tab) == [
    "0–20 m Add to this stretch alone",
    "Low nitrogen (Texture: Unrotted browns; Recipe: Mostly browns). Add grass, manure or food waste, about one part to four.",
    "Too dry (Squeeze: Falls apart). Add water.",
    "Measure this stretch's Height, and the order will give the amount.",
    "20–40 m",
    "It has no remedy. Add nothing.",
  ]
}

test "a finished row needs no turning, goes to the curing pile, and has nothing added" {
  tab = open_tab("/")
  pick_row(tab, "Row 5")
  expect order_on_sheet(tab) == ["It needs no turning now"]
  expect lines(tab) == [
    "0–35 m",
    "Simply mature (Life: Worms; Texture: Dark crumbs).",
    "Move 0–35 m to the curing pile.",
    "Add nothing.",
  ]
}

test "in a row that needs no turning, only the mature stretch goes to the curing pile" {
  tab = open_tab("/")
  split(tab)
  observe(tab, [:frost])
  pick_stretch(tab, "20–40 m")
  observe(tab, [:worms])
  expect order_on_sheet(tab) == ["It needs no turning now"]
  expect lines(tab).filter(line => line.contains("curing")) == ["Move 20–40 m to the curing pile."]
}

test "what Compacted and Excess nitrogen add counts towards Waterlogged's parts, on their own stretch" {
  set_time_limit(120s)
  tab = open_tab("/")
  split(tab)
  observe(tab, [:dark_seepage, :paste])
  pick_stretch(tab, "20–40 m")
  observe(tab, [:streams])
  expect lines(tab).filter(line => line.starts_with("Waterlogged")) == [
    "Waterlogged (Seepage: Dark liquor). Add dry chips, straw or screening overs, about one part to twelve. With the other load, that makes one part to three.",
    "Waterlogged (Squeeze: Streams). Add dry chips, straw or screening overs, about one part to three.",
  ]

  observe(tab, [:greens])
  expect lines(tab).filter(line => line.starts_with("Waterlogged"))[1]
    == "Waterlogged (Squeeze: Streams). The other load is enough, so add nothing more for it."
}

test "a dry row of browns gets water and a load, in either units, or in parts without a Height" {
  set_time_limit(120s)
  tab = open_tab("/")
  observe(tab, [:falls_apart, :unrotted])
  record(tab, [(:core, "30"), (:height, "1.5")])
  expect order_on_sheet(tab)
    == ["Amend it, then turn it", "Collect the 12 clues that turning would lose."]
  expect lines(tab) == [
    "0–40 m Add to this stretch alone",
    "Too dry (Squeeze: Falls apart). Add water.",
    "Low nitrogen (Texture: Unrotted browns). Add about 23 m³ of grass, manure or food waste.",
  ]

  switch_to_feet(tab)
  expect lines(tab)[2].ends_with("Add about 29 yd³ of grass, manure or food waste.")

  tab.click("Withdraw Height")
  expect lines(tab)[2..] == [
    "Low nitrogen (Texture: Unrotted browns). Add grass, manure or food waste, about one part to four.",
    "Measure this stretch's Height, and the order will give the amount.",
  ]
}

test "sodden greens get the load for their nitrogen, and nothing more for their water" {
  tab = open_tab("/")
  observe(tab, [:dark_seepage, :streams, :greens])
  record(tab, [(:core, "45"), (:height, "2")])
  expect tab.texts(css(".bay-verdict"))[0] == "Leading: Waterlogged"
  expect lines(tab)[1..] == [
    "Waterlogged (Seepage: Dark liquor; Squeeze: Streams). The other load is enough, so add nothing more for it.",
    "Excess nitrogen (Recipe: Mostly greens). Add about 80 m³ of leaves, straw or sawdust, and a cover of finished compost.",
  ]
  expect order_on_sheet(tab)[2..] == ["Turn the row again every other day."]
}

test "the hot sample row is probed, and then amended" {
  tab = open_tab("/")
  pick_row(tab, "Row 2")
  expect order_on_sheet(tab) == [
    "Amend it, then turn it",
    "Probe 0–50 m for hot spots, and stop if one reaches the fire threshold.",
    "Collect the 11 clues that turning would lose.",
  ]
  expect lines(tab)[1..] == [
    "Excess nitrogen (Smell: Ammonia). Add about 144 m³ of leaves, straw or sawdust, and a cover of finished compost.",
    "Overheating (Core: 72 °C, too hot). Add water, if it's drying.",
  ]
}

test "the sample row with a wet end and a dry one has chips at one and water at the other" {
  tab = open_tab("/")
  pick_row(tab, "Row 3")
  wet_end: List<Text> = [
    "0–25 m Add to this stretch alone",
    "Waterlogged (Seepage: Dark liquor). Add about 24 m³ of dry chips, straw or screening overs.",
  ]
  expect lines(tab) == wet_end + ["25–60 m", "It has no remedy. Add nothing."]

  pick_stretch(tab, "25–60 m")
  observe(tab, [:falls_apart])
  expect lines(tab)
    == wet_end + ["25–60 m Add to this stretch alone", "Too dry (Squeeze: Falls apart). Add water."]
}

// A yard of one row, with the longest name and contents, and three stretches that read alike.
fn three_stretches(readings: [Reading]) -> Text {
  var row = Row(metric(:length, 300))
  for cut in [metric(:length, 100.5), metric(:length, 200.5)] {
    row.split(row.stretches[row.stretches.size - 1].span, cut, :head)
  }

  for span in row.stretches.map(stretch => stretch.span) {
    for reading in readings {
      row.enter(Place { round: 0, span }, :answer(reading), Moment.epoch())
    }
  }

  var yard = Yard()
  yard.add("W".repeat(40), "W".repeat(80), row)
  json.encode(yard)
}

// No more faults than these can show at once.
const nine_faults: List<Reading> = [
  :seen(:ammonia), :seen(:scraps_showing), :seen(:dark_seepage), :seen(:scavengers), :seen(:paste),
  :seen(:limed), :seen(:frost), :seen(:layered), :seen(:sodden_base), :seen(:jar_ammonia),
  :measured(:height, metric(:length, 3.5)), :measured(:acidity, metric(:ph, 9.5)),
]

// These take the most words, and are too few to be printed closer.
const two_faults: List<Reading> = [
  :seen(:dark_seepage), :seen(:vent_steam), :seen(:paste), :seen(:black_core),
]

test "a long order for three stretches fits a phone's width, and the first printed page" {
  set_time_limit(120s)
  (readings, faults) = each((nine_faults, 9), (two_faults, 2))
  tab = open_tab("/")
  tab.store(:unsent, "yard", three_stretches(readings))
  tab.resize(360, 740)
  tab.click("Finding")
  expect tab.count(css(".treatment")) == 3 * faults
  expect not tab.overflows_horizontally(css("dialog"))

  // Inside margins of half an inch, that's the width of A4 and the height of Letter.
  tab.resize(698, 960)
  tab.set_printing(true)
  (paper, box) = (tab.bounding_box(css("html")), tab.bounding_box(css(".work-order")))
  expect box.y + box.height - paper.y <= 960.0
}
