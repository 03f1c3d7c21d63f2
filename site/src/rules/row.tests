import ../key/signs { Sign }
import ./turn_time { Observation, WrongTime }

const now = Moment.epoch()
const whole = Span { from: 0, to: 100 }
const before_turn = Place { round: 0, span: whole }
const after_turn = Place { round: 1, span: whole }

fn signs_in(stretches: [Stretch]) -> List<List<Sign>> {
  stretches.map(stretch => stretch.notes.signs(Thresholds.usual()))
}

// A row that smelled of ammonia, had a jar filled, and was then turned.
fn turned_row() -> Row {
  var row = Row(100)
  row.enter(before_turn, :answer(:seen(:ammonia)), now)
  row.enter(before_turn, :fill_jar(:jar_smell), now)
  row.turn(0, none, Thresholds.usual(), now)
  row
}

test "each side of a turn has its own answers" {
  var row = turned_row()
  row.enter(after_turn, :answer(:seen(:earthy)), now)
  expect signs_in(row.turns[0].stretches) == [[:ammonia]]
  expect signs_in(row.stretches) == [[:earthy]]
}

test "a jar that was filled before the turn is filed before the turn" {
  var row = turned_row()
  row.enter(before_turn, :answer(:seen(:jar_ammonia)), now)
  expect signs_in(row.turns[0].stretches) == [[:ammonia, :jar_ammonia]]
  expect not row.stretches[0].notes.has_evidence()
}

test "an ended round takes nothing but its own jars" {
  var row = turned_row()
  entry = each(
    Entry.answer(:seen(:sponge)),
    Entry.answer(:seen(:all_warm)),
    Entry.withdraw(:smell),
    Entry.fill_jar(:jar_heat),
  )
  expect row.enter(before_turn, entry, now) fails Refusal.turned_since
  expect row == turned_row()
}

test "a turn can be undone until something new is observed" {
  var row = turned_row()
  row.enter(after_turn, :answer(:seen(:earthy)), now)
  expect row.undo_turn(1, row.turns[0].serial) fails Refusal.keyed_since

  row.enter(after_turn, :withdraw(:smell), now)
  row.undo_turn(1, row.turns[0].serial)
  expect signs_in(row.stretches) == [[:ammonia]] and row.turns.is_empty()
  expect row.enter(after_turn, :answer(:seen(:earthy)), now) fails Refusal.undone_since
}

test "a turn is dated as it's given, from just after the previous turn up to the present" {
  var row = turned_row()
  at = each(now + 1ms, now + 1h)
  row.turn(1, at, Thresholds.usual(), now + 1h)
  expect row.turns.map(turn => turn.at) == [now, at]
}

test "a time in the future, or no later than the previous turn, is refused and changes nothing" {
  var row = turned_row()
  expect row.turn(1, now + 1h + 1ms, Thresholds.usual(), now + 1h) fails WrongTime.in_future
  expect row.turn(1, each(now, now - 1m), Thresholds.usual(), now + 1h) fails WrongTime.too_soon(
    now
  )
  expect row == turned_row()
}

test "a turn with no time given is dated now, even by a clock that has been set back" {
  var row = turned_row()
  row.turn(1, none, Thresholds.usual(), now - 1h)
  expect row.turns.map(turn => turn.at) == [now, now - 1h]
}

test "a turn can't be dated before an answer or a sample, unless it's within the same minute" {
  var row = Row(100)
  seen_at = now + each(1m, 1m + 59s)
  (entry, question) = each(
    (Entry.answer(:seen(:ammonia)), Question.smell),
    (Entry.fill_jar(:jar_heat), Question.jar_heat),
  )
  row.enter(before_turn, entry, seen_at)
  expect row.turn(0, now, Thresholds.usual(), now + 1h) fails WrongTime.observed_since([
    Observation { span: whole, question, at: seen_at },
  ])
  row.turn(0, now + 1m, Thresholds.usual(), now + 1h)
  expect row.turns[0].at == now + 1m
}

type Step = observe(round: u8, stretch: u8, Entry) | turn | undo | split(u8, Side) | join(u8)

// Each entry is timed by the round that it was made in, so one that strays can be spotted.
fn take_step(edit row: Row, step: Step) {
  match step {
    :observe(any_round, stretch, entry) => {
      round = Int(any_round) % (row.round() + 1)
      span = row.stretches[Int(stretch) % row.stretches.size].span
      row.enter(Place { round, span }, entry, now + 1h * round)
    }
    :turn => row.turn(row.round(), none, Thresholds.usual(), now)
    :undo => row.undo_turn(row.round(), row.turns.last()?.serial else 0)
    :split(cut, side) => row.split(row.stretches[Int(cut) % row.stretches.size].span, cut, side)
    :join(stretch) => row.join(row.stretches[Int(stretch) % row.stretches.size].span.from)
  }
}

test "whatever is done to a row, each observation stays in its own round" (steps: List<Step>) {
  var row = Row(100)
  for step in steps {
    take_step(edit row, step) catch _ { continue }
  }

  for round, stretches in row.turns.map(turn => turn.stretches) + [row.stretches] {
    for stretch in stretches {
      expect stretch.notes.answers.all((_, answer) => answer.at == now + 1h * round)
      expect stretch.notes.jars.all((_, filled_at) => filled_at == now + 1h * round)
    }
  }
}
