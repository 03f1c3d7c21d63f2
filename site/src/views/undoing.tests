// Undoing a turn, in one tab and while another acts.
import test_tabs { css, open_tab, wait }
import ../helpers {
  earlier_turns, keyed, observe, pick_stretch, read_old_jar, split, standing, take_sample, turn,
  turn_at, undo_turn,
}

with test_tabs

type Meanwhile = undo | turn | read_jar

test "a mistaken turn can be undone, but not once the row has been observed again" {
  tab = open_tab("/")
  tab.click("Ammonia")
  turn(tab)
  tab.click("Earthy")
  expect not tab.is_visible("Undo the last turn")
  tab.click("Withdraw it")
  undo_turn(tab)
  expect tab.texts(css(".status-text:not(.muted)")) == ["Ammonia"]
}

test "an undo says what it would mix and drop, and can be called off" {
  tab = open_tab("/")
  tab.click("Ammonia")
  turn(tab)
  split(tab)
  tab.click("Undo the last turn")
  expect tab.texts(css(".stretch")) == ["0–20 m", "20–40 m"]
  expect tab.has_text(css("dialog"), "Undo the turn of Row 1 on Mar 1, 2027, 9:00 AM?")
  expect tab.has_text(css("dialog"), "Any splits, joins and skips made since are dropped.")
  tab.click("Keep it")
  expect tab.texts(css(".filed small")) == ["Smell: Ammonia"] and standing(tab).size == 21
}

test "two tabs that undo the same turn undo it once" {
  tab = open_tab("/")
  other = open_tab("/")
  tab.click("Ammonia")
  for _ in 0..2 { turn(tab) }
  tab.click("Undo the last turn")
  undo_turn(other)
  tab.click("Undo it")
  expect tab.texts(css(".filed small")) == ["Smell: Ammonia"] and standing(tab).size == 21
  expect tab.has_text(css(".toast"), "A turn of the row has been undone since then.")
}

test "an undo is refused if another tab has corrected that turn, and works when it's asked afresh" {
  set_time_limit(120s)
  tab = open_tab("/")
  other = open_tab("/")
  observe(tab, [:streams])
  wait(6h)
  turn_at(tab, "2027-03-01T11:30")
  tab.click("Undo the last turn")
  undo_turn(other)
  turn_at(other, "2027-03-01T10:15")
  tab.click("Undo it")
  for shown in [tab, other] {
    expect earlier_turns(shown) == ["Before turn 1, on Mar 1, 2027, 10:15 AM"]
  }

  expect tab.has_text(css(".toast"), "A turn of the row has been undone since then.")
  tab.click("Undo the last turn")
  expect tab.has_text(css("dialog"), "Undo the turn of Row 1 on Mar 1, 2027, 10:15 AM?")
  tab.click("Undo it")
  expect earlier_turns(other) == [] and other.is_visible("Withdraw Squeeze")
}

// The model numbers each turn as it's recorded. The clock stands still, so a turn that's recorded
// again has the same time and the same answers, and is still another turn.
test "whatever another tab does meanwhile, an undo removes the turn that it asked about, or none" {
  set_time_limit(120s)
  tab = open_tab("/")
  other = open_tab("/")
  take_sample(tab, :jar_smell)
  turn(tab)
  tab.click("Undo the last turn")

  var turns: List<Int> = [0], is_read = false
  for number in 1..=each(2, 3) {
    match each(Meanwhile.undo, Meanwhile.turn, Meanwhile.read_jar) {
      :undo => {
        _ = turns.pop() else return
        undo_turn(other)
      }
      :turn => {
        turn(other)
        turns.push(number)
      }
      :read_jar => {
        if turns.is_empty() or is_read { return }
        read_old_jar(other, "Sour")
        is_read = true
      }
    }
  }

  tab.click("Undo it")
  is_still_last = turns.last() == 0
  expect earlier_turns(other).size == if is_still_last { 0 } else { turns.size }
  expect tab.count(css(".toast"), showing: "Nothing was changed.")
    == if is_still_last { 0 } else { 1 }
}

test "an undo that drops a split leaves the key on the whole stretch, through a reload" {
  tab = open_tab("/")
  turn(tab)
  split(tab, cut: "20")
  pick_stretch(tab, "20–40 m")
  tab.reload()
  expect keyed(tab) == "Row 1, 20–40 m"

  undo_turn(tab)
  expect keyed(tab) == "Row 1, 0–40 m"
  tab.reload()
  expect keyed(tab) == "Row 1, 0–40 m"
  observe(tab, [:vinegar])
  expect tab.texts(css(".bay[aria-pressed=true] .bay-verdict")) == ["Leading: Soured"]
}
