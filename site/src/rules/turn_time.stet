// Whether the time that's given for a turn can be right.
import ../key/questions { Question }
import ./notes { Notes }
import ./row { Row, Span, Stretch }

pub data Observation { span: Span, question: Question, at: Moment }

// Why the time that was given for a turn can't be right.
pub type WrongTime = in_future | too_soon(previous_turn: Moment) | observed_since(List<Observation>)

pub fn check_time(row: Row, at: Moment, now: Moment) {
  claim succeeds == could_have_turned(row, at, now)

  if at > now { fail WrongTime.in_future }
  if row.turns.last() is some(previous) and at <= previous.at {
    fail WrongTime.too_soon(previous.at)
  }

  // Filing these would mix them with what was observed before the turn.
  later = observed_since(row.stretches, at)
  if not later.is_empty() { fail WrongTime.observed_since(later) }
}

pub spec fn could_have_turned(row: Row, at: Moment, now: Moment) -> Bool {
  at <= now
    and (row.turns.is_empty() or row.turns[row.turns.size - 1].at < at)
    and (every stretch in row.stretches { was_observed_by(stretch.notes, at) })
}

// Nothing here is from after the minute that begins at `at`, other than the reading of a jar.
spec fn was_observed_by(notes: Notes, at: Moment) -> Bool {
  (every _, filled_at in notes.jars { filled_at - at < 1m })
    and (every question, answer in notes.answers {
      notes.jars.has(question) or answer.at - at < 1m
    })
}

// A time is given to the minute, so what was observed within that minute isn't later than it.
fn observed_since(stretches: [Stretch], turned_at: Moment) -> List<Observation> {
  claim result.is_empty()
    == (every stretch in stretches { was_observed_by(stretch.notes, turned_at) })

  var later = List<Observation>()
  for index, stretch in stretches {
    invariant later.is_empty()
      == (every done in stretches[..index] { was_observed_by(done.notes, turned_at) })

    spec had_none = later.is_empty()
    for count, question in Question.all {
      invariant later.is_empty()
        == (had_none
          and (every done in Question.all[..count] {
            if stretch.notes.secured_at(done) is some(at) { at - turned_at < 1m }
          }))

      if stretch.notes.secured_at(question) is some(at) and at - turned_at >= 1m {
        later.push(Observation { span: stretch.span, question, at })
      }
    }
  }

  later
}
