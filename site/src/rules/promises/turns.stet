// What's dated before a turn, and which turn an undo removes.
part of promises

// A time that's given is the one that's saved. It's never in the future or out of order, and
// nothing from a later minute is filed before it.
pub proof fn no_impossible_time_is_saved(
  before: Row,
  after: Row,
  round: Size,
  given: Moment,
  thresholds: Thresholds,
  now: Moment,
) {
  require identical(before.after(:turn(round, given), thresholds, now), some(after))
  claim after.turns.size == round + 1 and after.turns[round].at == given and given <= now
  claim round == 0 or after.turns[round - 1].at < after.turns[round].at
  claim every stretch in after.turns[round].stretches {
    every question: Question {
      if stretch.notes.jars.get(question) is some(filled_at) {
        filled_at.micros() < given.micros() + 60_000_000
      } else if stretch.notes.answers.get(question) is some(answer) {
        answer.at.micros() < given.micros() + 60_000_000
      }
    }
  }
}

// However late a jar is read, that dates nothing later than its sample or the other observations.
pub proof fn a_late_result_is_not_dated_late(
  notes: Notes,
  late: Reading,
  now: Moment,
  limit: Moment,
) {
  require notes.jars.has(late.question())
  require every question: Question {
    if notes.secured_at(question) is some(at) { at <= limit }
  }

  claim notes.after(:answer(late), now).period() is some((_, last)) and last <= limit
}

// An undo never removes a turn that was recorded after it asked, whatever that turn's time and
// answers. `meanwhile` is the row after any series of changes, none of which lowers `next_serial`.
pub proof fn an_undo_removes_no_newer_turn(
  asked: Row,
  meanwhile: Row,
  turned: Row,
  given: Moment?,
  thresholds: Thresholds,
  now: Moment,
) {
  require asked.round() > 0 and meanwhile.next_serial >= asked.next_serial
  require identical(meanwhile.after(:turn(meanwhile.round(), given), thresholds, now), some(turned))

  spec undo = Change.undo_turn(asked.round(), asked.turns[asked.round() - 1].serial)
  claim turned.after(undo, thresholds, now) is none
}
