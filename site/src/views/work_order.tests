import test_tabs { BrowserTab, css, open_tab }
import ../helpers { observe, pick_stretch, record, split_in_half, treated, turn }

with test_tabs

// The heading, which has to be the one on the row's card, and then all that the order says.
fn order(tab: BrowserTab) -> List<Text> {
  on_card = tab.texts(css(".bay[aria-pressed=true] .bay-order"))
  tab.click("Finding")
  expect tab.texts(css(".work-order h3")) == on_card
  expect tab.has_text(css(".notice + .work-order"), "This order overrules the steps below")
  lines = tab.texts(css(".work-order :is(h3, .reason)"))
  tab.click("Close")
  lines
}

test "each sample row's card has its order" {
  tab = open_tab("/")
  expect tab.texts(css(".bay-order")) == [
    "No order yet",
    "Amend it, then turn it",
    "Amend it, then turn it",
    "Turn it on schedule",
    "It needs no turning now",
  ]
}

test "an ended round has no order, and the open round owes it nothing" {
  tab = open_tab("/")
  observe(tab, [:falls_apart, :unrotted])
  expect order(tab)[0] == "Amend it, then turn it"
  turn(tab)
  expect order(tab) == ["No order yet", "There's no remedy yet for 0–40 m."]
  tab.click("Finding before turn 1")
  expect tab.count(css(".treatment")) == 2 and tab.count(css(".work-order")) == 0
}

test "there's no order while Smoldering shares a lead on any points" {
  set_time_limit(120s)
  tab = open_tab("/")
  split_in_half(tab)
  pick_stretch(tab, "20–40 m")
  observe(tab, [:streams])
  pick_stretch(tab, "0–20 m")
  observe(tab, [:mild])
  expect order(tab)[0] == "Amend it, then turn it"

  observe(tab, [:vent_steam, :uneven, :pale_core])
  record(tab, [(:core, "79"), (:oxygen, "19")])
  expect tab.texts(css(":is([data-suspect=unmixed], [data-suspect=smoldering]) small"))
    == ["4 points", "4 points"]
  expect treated(tab) == ["Waterlogged"]
  expect order(tab) == ["No order yet", "Smoldering shares the lead at 0–20 m."]

  record(tab, [(:edge, "60")])
  expect order(tab) == ["Do not turn it", "Smoldering is suspected."]
  tab.click("Withdraw Edge")
  observe(tab, [:smoke])
  expect order(tab) == ["Do not turn it", "The row shows signs of fire."]
}

test "a carried warning keeps the machine out until every core is probed, join or no join" {
  set_time_limit(120s)
  tab = open_tab("/")
  split_in_half(tab)
  observe(tab, [:smoke])
  turn(tab)
  pick_stretch(tab, "20–40 m")
  record(tab, [(:core, "60")])
  tab.click("Join at 20 m")
  expect order(tab)
    == ["Do not turn it", "It was turned under a warning, and its core must be probed again."]

  pick_stretch(tab, "0–20 m")
  record(tab, [(:core, "60")])
  expect order(tab)[0] == "Turn it on schedule"
}
