// What a red lamp keeps people from, and what can't clear it.
part of promises

// While any stretch's remedy is "Do not turn it", the lamp gives a warning, and no stretch has any
// other remedy.
pub proof fn keeping_out_goes_for_the_row(cases: [Case], other: Case) {
  require any case in cases {
    verdict(case.signs()).suspect() is some(found) and remedy(found).order == :keep_out
  }

  claim lamp_for(cases).is_red
  claim every treated in suspects_to_treat(other, lamp_for(cases)) {
    remedy(treated).order == :keep_out
  }
}

// This goes by the answers as they were given, so it doesn't rest on the code's list of fire signs.
spec fn was_seen_burning(case: Case) -> Bool {
  case.notes.reading(:smell) == Reading.seen(:burnt)
    or case.notes.reading(:vapor) == Reading.seen(:smoke)
    or case.notes.reading(:inside) == Reading.seen(:charred)
    or (case.notes.reading(:core) is some(:measured(:core, core))
      and core >= case.thresholds.at(:core_fire))
    or (case.notes.reading(:edge) is some(:measured(:edge, edge))
      and edge >= case.thresholds.at(:edge_fire))
}

proof fn burning_shows_fire(case: Case) {
  require was_seen_burning(case)
  claim shows_fire(case.signs())

  signs = case.signs()
  prove signs.has(:burnt)
    or signs.has(:smoke)
    or signs.has(:charred)
    or signs.has(:core_fire)
    or signs.has(:edge_fire)
}

// Whatever else was answered, the key sends nobody back to a row with a burning stretch, and gives
// the warning.
pub proof fn a_burning_stretch_is_kept_off(cases: [Case], index: Size) {
  require index < cases.size and was_seen_burning(cases[index])
  claim lamp_for(cases) == :fire and is_red(cases)
  claim suspects_to_treat(cases[index], lamp_for(cases)) is [treated]
    and remedy(treated).order == :keep_out
  claim every case in cases { question_to_ask(case, cases) is none }

  burning_shows_fire(cases[index])
}

// What can be seen from beside a row, read in the book, or measured with a probe.
spec fn is_done_from_outside(question: Question) -> Bool {
  question.effort is :glance | :probe | :book or question == :oxygen
}

// The key never has anyone reach or dig into a row whose lamp is red, or go to one that's burning.
pub proof fn nobody_is_sent_into_a_red_row(case: Case, cases: [Case], question: Question) {
  require question_to_ask(case, cases) == question
    or offers(case, cases).skipped.has(question)
    or offers(case, cases).long_shots.has(question)
  claim if lamp_for(cases).is_red { is_done_from_outside(question) }
  claim every other in cases { not shows_fire(other.signs()) }

  prove not barred_questions(cases).has(question)
}

// The open round follows a warning just if the last one has a red lamp, by its answers as they now
// stand or because it was turned under one. lamp_for says what becomes of the warning.
pub proof fn a_red_lamp_is_carried_over(windrow: Windrow, thresholds: Thresholds) {
  claim every case in open_cases(windrow, thresholds) {
    case.follows_warning == (ended_rounds(windrow).last() is some(ended) and lamp_for(ended).is_red)
  }
}

// A round is filed as turned under a warning just if the lamp was red. So one that a late jar
// raises goes by that jar's result alone.
pub proof fn a_turn_files_its_lamp(
  before: Windrow,
  turned: Row,
  given: Moment?,
  thresholds: Thresholds,
  now: Moment,
) {
  spec round = before.row.round()

  require identical(before.row.after(:turn(round, given), thresholds, now), some(turned))

  spec was = open_cases(before, thresholds)
  claim turned.turns[round].was_red == some(lamp_for(was).is_red)

  prove is_red(was) == is_red_at_turn(before.row.stretches, thresholds, before.row.turns)
}

// Recording a turn never clears a red lamp, and nor does any change of thresholds after it.
pub proof fn a_turn_clears_no_red_lamp(
  before: Windrow,
  after: Windrow,
  given: Moment?,
  thresholds: Thresholds,
  now: Moment,
  later: Thresholds,
) {
  require identical(
    before.row.after(:turn(before.row.round(), given), thresholds, now),
    some(after.row),
  )
  require lamp_for(open_cases(before, thresholds)).is_red
  claim lamp_for(open_cases(after, later)).is_red

  // The round that's filed is the one that was open, and the next has no Core reading.
  (was, filed) = (open_cases(before, thresholds), after.row.turns[before.row.round()])
  prove identical(after.row.turns[..before.row.round()], before.row.turns)
  prove is_red(was)
  proof a_warning_is_raised_or_carried(after.row.turns)
  prove every i, case in was {
    case.signs() == filed.stretches[i].notes.signs(filed.thresholds)
  }

  prove open_cases(after, later)[0].follows_warning
  prove open_cases(after, later)[0].notes.reading(:core) is none
}

// Nor does anything that's done afterwards, short of undoing the turn or probing every stretch. Any
// series of changes keeps the ended rounds as `keeps_ended_rounds` says, which leaves the jars
// free.
pub proof fn only_probing_lifts_a_warning_turned_under(
  before: Windrow,
  turned: Row,
  later: Windrow,
  given: Moment?,
  thresholds: Thresholds,
  now: Moment,
  todays: Thresholds,
) {
  spec round = before.row.round()

  require identical(before.row.after(:turn(round, given), thresholds, now), some(turned))
  require lamp_for(open_cases(before, thresholds)).is_red
  require later.row.round() > round and keeps_ended_rounds(turned.turns, later.row.turns)

  claim if later.row.round() == round + 1 and not lamp_for(open_cases(later, todays)).is_red {
    every stretch in later.row.stretches { stretch.notes.answers.has(:core) }
  }

  // That round's finding never gets a remedy but "Do not turn it".
  spec ended = ended_rounds(later)[round]
  claim every case in ended {
    every treated in suspects_to_treat(case, lamp_for(ended)) { remedy(treated).order == :keep_out }
  }

  a_turn_files_its_lamp(before, turned, given, thresholds, now)
  prove ended[0].was_red
  prove lamp_for(ended).is_red
}

// Joining stretches never clears a red lamp, whether the warning is the round's own or was carried.
pub proof fn a_join_clears_no_red_lamp(
  before: Windrow,
  after: Windrow,
  cut: Amount,
  thresholds: Thresholds,
  now: Moment,
) {
  require identical(before.row.after(:join(cut), thresholds, now), some(after.row))
  require lamp_for(open_cases(before, thresholds)).is_red
  claim lamp_for(open_cases(after, thresholds)).is_red

  (was, joined) = (open_cases(before, thresholds), open_cases(after, thresholds))
  prove identical(after.row.turns, before.row.turns)
  prove is_red(was)
  if before.row.stretches.first_where(stretch => raises_warning(stretch.notes.signs(thresholds)))
      is some(red) {
    // A blank stretch raises no warning, so the one that did still has its answers.
    a_warning_needs_an_answer(red.notes, thresholds)
    prove any stretch in after.row.stretches { identical(stretch.notes, red.notes) }
    prove any case in joined { raises_warning(case.signs()) }
  } else {
    prove any stretch in after.row.stretches { not stretch.notes.answers.has(:core) }
    prove any case in joined { case.follows_warning and not case.notes.answers.has(:core) }
  }

  prove is_red(joined)
}

proof fn a_warning_needs_an_answer(notes: Notes, thresholds: Thresholds) {
  require raises_warning(notes.signs(thresholds))
  claim not notes.answers.is_empty()

  prove notes.answers.has(notes.signs(thresholds)[0].question)
}
