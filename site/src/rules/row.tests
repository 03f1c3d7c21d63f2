import ../key/signs { Sign }

const now = Moment.epoch()
const whole = Span { from: 0, to: 100 }
const before_turn = Place { round: 0, span: whole }
const after_turn = Place { round: 1, span: whole }

fn signs_in(stretches: [Stretch]) -> List<List<Sign>> {
  stretches.map(stretch => stretch.notes.signs(Thresholds.usual()))
}

// A row that smelled of ammonia, had a jar filled, and was then turned.
fn turned_row() -> Row {
  var row = Row(100)
  row.enter(before_turn, :answer(:seen(:ammonia)), now)
  row.enter(before_turn, :fill_jar(:jar_smell), now)
  row.turn(0, Thresholds.usual(), now)
  row
}

test "each side of a turn has its own answers" {
  var row = turned_row()
  row.enter(after_turn, :answer(:seen(:earthy)), now)
  expect signs_in(row.turns[0].stretches) == [[:ammonia]]
  expect signs_in(row.stretches) == [[:earthy]]
}

test "a jar that was filled before the turn is filed before the turn" {
  var row = turned_row()
  row.enter(before_turn, :answer(:seen(:jar_ammonia)), now)
  expect signs_in(row.turns[0].stretches) == [[:ammonia, :jar_ammonia]]
  expect not row.stretches[0].notes.has_evidence()
}

test "an ended round takes nothing but its own jars" {
  var row = turned_row()
  entry = each(
    Entry.answer(:seen(:sponge)),
    Entry.answer(:seen(:all_warm)),
    Entry.withdraw(:smell),
    Entry.fill_jar(:jar_heat),
  )
  expect row.enter(before_turn, entry, now) fails Refusal.turned_since
  expect row == turned_row()
}

test "a turn can be undone until something new is observed" {
  var row = turned_row()
  row.enter(after_turn, :answer(:seen(:earthy)), now)
  expect row.undo_turn() fails Refusal.keyed_since

  row.enter(after_turn, :withdraw(:smell), now)
  row.undo_turn()
  expect signs_in(row.stretches) == [[:ammonia]] and row.turns.is_empty()
  expect row.enter(after_turn, :answer(:seen(:earthy)), now) fails Refusal.stretch_gone
}
