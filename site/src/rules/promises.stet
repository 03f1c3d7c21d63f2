// The brief's rules about answers and suspects, each proved for all notes and thresholds.
import ../key/profiles { fit }
import ../key/questions { Question }
import ../key/remedies { remedy }
import ../key/signs { Sign }
import ../key/suspects { Suspect }
import ./asking { barred_questions, offers, question_to_ask }
import ./cases { Case, ended_rounds, open_cases }
import ./caution { is_ready_to_turn }
import ./diagnosis {
  brightness, leads, objections, points, ranking, shows_fire, stands, treatable, verdict,
}
import ./inquiry { a_telling_clue_was_foreseeable, clues_at_risk, telling_clues }
import ./lamps { lamp_for }
import ./notes { Notes, Reading }
import ./row { Change, Row, keeps_ended_rounds }
import ./thresholds { Thresholds }
import ./treating { suspects_to_treat }
import ./units { Amount }
import ./warning { a_warning_is_raised_or_carried, is_red, raises_warning }
import ./work_order { Line, is_line_for, work_order }
import ./yard { Windrow }

// The whole diagnosis is worked out from the signs, and those depend only on what the answers are.
// It makes no difference how they came about, or when, or what was skipped on the way.
pub proof fn same_answers_give_same_signs(one: Notes, other: Notes, thresholds: Thresholds) {
  require every question: Question { one.reading(question) == other.reading(question) }
  claim one.signs(thresholds) == other.signs(thresholds)

  proof filter_same(
    Sign.all,
    sign => one.sign(sign.question, thresholds) == sign,
    sign => other.sign(sign.question, thresholds) == sign,
  )
}

// An answer settles its own question and no other, so any order of answering ends the same way.
pub proof fn an_answer_settles_one_question(notes: Notes, reading: Reading, now: Moment) {
  claim every question: Question {
    notes.after(:answer(reading), now).reading(question)
      == if question == reading.question() { some(reading) } else { notes.reading(question) }
  }
}

pub proof fn skipping_changes_no_sign(
  notes: Notes,
  question: Question,
  now: Moment,
  thresholds: Thresholds,
) {
  claim notes.after(:skip(question), now).signs(thresholds) == notes.signs(thresholds)
}

// However late a jar is read, that dates nothing later than its sample or the other observations.
pub proof fn a_late_result_is_not_dated_late(
  notes: Notes,
  late: Reading,
  now: Moment,
  limit: Moment,
) {
  require notes.jars.has(late.question())
  require every question: Question {
    if notes.secured_at(question) is some(at) { at <= limit }
  }

  claim notes.after(:answer(late), now).period() is some((_, last)) and last <= limit
}

pub proof fn everyone_stands_at_first(thresholds: Thresholds, suspect: Suspect) {
  claim stands(Notes().signs(thresholds), suspect)
}

// A suspect's objections are exactly the answers given that rule it out.
pub proof fn objections_are_answers(
  notes: Notes,
  thresholds: Thresholds,
  suspect: Suspect,
  sign: Sign,
) {
  claim objections(notes.signs(thresholds), suspect).has(sign)
    == (notes.sign(sign.question, thresholds) == sign and fit(sign, suspect) == :rules_out)
}

// After a withdrawal, a suspect stands exactly if no other answer was named against it.
pub proof fn withdrawing_brings_back(
  notes: Notes,
  question: Question,
  now: Moment,
  thresholds: Thresholds,
  suspect: Suspect,
) {
  claim stands(notes.after(:withdraw(question), now).signs(thresholds), suspect)
    == objections(notes.signs(thresholds), suspect).all(sign => sign.question == question)

  prove every sign: Sign {
    notes.after(:withdraw(question), now).signs(thresholds).has(sign)
      == (notes.signs(thresholds).has(sign) and sign.question != question)
  }
}

// Of two suspects that stand, the one with fewer points is never the brighter.
pub proof fn brightness_follows_points(signs: [Sign], ahead: Suspect, behind: Suspect) {
  require stands(signs, ahead) and points(signs, ahead) >= points(signs, behind)
  claim brightness(signs, ahead) >= brightness(signs, behind)
}

// Nor do they all show alike: a lead of a point can be seen.
pub proof fn a_leader_is_brightest(signs: [Sign], leader: Suspect, rival: Suspect) {
  require leads(signs, leader) and rival != leader
  claim brightness(signs, leader) > brightness(signs, rival)

  prove ranking(signs).has(leader)
  prove ranking(signs)[0] == leader
  prove if stands(signs, rival) { 0 <= points(signs, rival) < points(signs, leader) }
}

pub proof fn what_dismisses_cooling(sign: Sign) {
  claim (fit(sign, :cooling) == :rules_out)
    == if sign.question == :core {
      sign != :core_warm
    } else if sign == :crumbs {
      false
    } else {
      fit(sign, :healthy) == :rules_out
        or (any other: Suspect { other != :cooling and fit(sign, other) == :telltale })
    }
}

// Nobody is told that a stretch is only cooling down while it shows a telltale sign of a fault.
// Crumbs are a sign of none.
pub proof fn cooling_hides_no_fault(signs: [Sign], sign: Sign, other: Suspect) {
  require signs.has(sign) and other != :cooling and fit(sign, other) == :telltale
  require sign != :crumbs or other != :mature
  claim verdict(signs).suspect() != :cooling

  prove fit(sign, :cooling) == :rules_out
}

// A row that would be working well but for its lukewarm core is never told that nothing fits,
// unless it shows a telltale sign of a fault or of being new.
pub proof fn a_sound_lukewarm_row_fits(signs: [Sign]) {
  require every sign in signs {
    sign == :core_warm
      or (fit(sign, :healthy) != :rules_out
        and (every other: Suspect { other == :mature or fit(sign, other) != :telltale }))
  }

  claim stands(signs, :cooling)
}

// The weather can do anything to the outside of a hot row. If that dismissed Overheating, it would
// leave Smoldering to lead, and bring the fire service.
pub proof fn the_outside_hides_no_overheating(sign: Sign) {
  require sign.question is :crust | :seepage | :vapor | :edge | :weather
  claim (fit(sign, :overheating) == :rules_out) == sign.warns_of_fire()
}

// While any stretch's remedy is "Do not turn it", the lamp gives a warning, and no stretch has any
// other remedy.
pub proof fn keeping_out_goes_for_the_row(cases: [Case], other: Case) {
  require any case in cases {
    verdict(case.signs()).suspect() is some(found) and remedy(found).order == :keep_out
  }

  claim lamp_for(cases).is_red
  claim every treated in suspects_to_treat(other, cases) { remedy(treated).order == :keep_out }
}

// This goes by the answers as they were given, so it doesn't rest on the code's list of fire signs.
spec fn was_seen_burning(case: Case) -> Bool {
  case.notes.reading(:smell) == Reading.seen(:burnt)
    or case.notes.reading(:vapor) == Reading.seen(:smoke)
    or case.notes.reading(:inside) == Reading.seen(:charred)
    or (case.notes.reading(:core) is some(:measured(:core, core))
      and core >= case.thresholds.at(:core_fire))
    or (case.notes.reading(:edge) is some(:measured(:edge, edge))
      and edge >= case.thresholds.at(:edge_fire))
}

proof fn burning_shows_fire(case: Case) {
  require was_seen_burning(case)
  claim shows_fire(case.signs())

  signs = case.signs()
  prove signs.has(:burnt)
    or signs.has(:smoke)
    or signs.has(:charred)
    or signs.has(:core_fire)
    or signs.has(:edge_fire)
}

// Whatever else was answered, the key sends nobody back to a row with a burning stretch, and gives
// the warning.
pub proof fn a_burning_stretch_is_kept_off(cases: [Case], index: Size) {
  require index < cases.size and was_seen_burning(cases[index])
  claim lamp_for(cases) == :fire and is_red(cases)
  claim suspects_to_treat(cases[index], cases) is [treated] and remedy(treated).order == :keep_out
  claim every case in cases { question_to_ask(case, cases) is none }

  burning_shows_fire(cases[index])
}

// What can be seen from beside a row, read in the book, or measured with a probe.
spec fn is_done_from_outside(question: Question) -> Bool {
  question.effort is :glance | :probe | :book or question == :oxygen
}

// The key never has anyone reach or dig into a row whose lamp is red, or go to one that's burning.
pub proof fn nobody_is_sent_into_a_red_row(case: Case, cases: [Case], question: Question) {
  require question_to_ask(case, cases) == question
    or offers(case, cases).skipped.has(question)
    or offers(case, cases).long_shots.has(question)
  claim if lamp_for(cases).is_red { is_done_from_outside(question) }
  claim every other in cases { not shows_fire(other.signs()) }

  prove not barred_questions(cases).has(question)
}

// The open round follows a warning just if the last one has a red lamp, by its answers as they now
// stand or because it was turned under one. lamp_for says what becomes of the warning.
pub proof fn a_red_lamp_is_carried_over(windrow: Windrow, thresholds: Thresholds) {
  claim every case in open_cases(windrow, thresholds) {
    case.follows_warning == (ended_rounds(windrow).last() is some(ended) and lamp_for(ended).is_red)
  }
}

// A round is filed as turned under a warning just if the lamp was red. So one that a late jar
// raises goes by that jar's result alone.
pub proof fn a_turn_files_its_lamp(
  before: Windrow,
  turned: Row,
  given: Moment?,
  thresholds: Thresholds,
  now: Moment,
) {
  spec round = before.row.round()

  require identical(before.row.after(:turn(round, given), thresholds, now), some(turned))

  spec was = open_cases(before, thresholds)
  claim turned.turns[round].was_red == some(lamp_for(was).is_red)

  prove every i, stretch in before.row.stretches {
    was[i].signs() == stretch.notes.signs(thresholds)
  }

  prove turned.turns[round].was_red == some(is_red(was))
}

// Recording a turn never clears a red lamp, and nor does any change of thresholds after it.
pub proof fn a_turn_clears_no_red_lamp(
  before: Windrow,
  after: Windrow,
  given: Moment?,
  thresholds: Thresholds,
  now: Moment,
  later: Thresholds,
) {
  require identical(
    before.row.after(:turn(before.row.round(), given), thresholds, now),
    some(after.row),
  )
  require lamp_for(open_cases(before, thresholds)).is_red
  claim lamp_for(open_cases(after, later)).is_red

  // The round that's filed is the one that was open, and the next has no Core reading.
  (was, filed) = (open_cases(before, thresholds), after.row.turns[before.row.round()])
  prove identical(after.row.turns[..before.row.round()], before.row.turns)
  prove is_red(was)
  proof a_warning_is_raised_or_carried(after.row.turns)
  prove every i, case in was {
    case.signs() == filed.stretches[i].notes.signs(filed.thresholds)
  }

  prove open_cases(after, later)[0].follows_warning
  prove open_cases(after, later)[0].notes.reading(:core) is none
}

// Nor does anything that's done afterwards, short of undoing the turn or probing every stretch. Any
// series of changes keeps the ended rounds as `keeps_ended_rounds` says, which leaves the jars
// free.
pub proof fn only_probing_lifts_a_warning_turned_under(
  before: Windrow,
  turned: Row,
  later: Windrow,
  given: Moment?,
  thresholds: Thresholds,
  now: Moment,
  todays: Thresholds,
) {
  spec round = before.row.round()

  require identical(before.row.after(:turn(round, given), thresholds, now), some(turned))
  require lamp_for(open_cases(before, thresholds)).is_red
  require later.row.round() > round and keeps_ended_rounds(turned.turns, later.row.turns)

  claim if later.row.round() == round + 1 and not lamp_for(open_cases(later, todays)).is_red {
    every stretch in later.row.stretches { stretch.notes.answers.has(:core) }
  }

  // That round's finding never gets a remedy but "Do not turn it".
  spec ended = ended_rounds(later)[round]
  claim every case in ended {
    every treated in suspects_to_treat(case, ended) { remedy(treated).order == :keep_out }
  }

  a_turn_files_its_lamp(before, turned, given, thresholds, now)
  prove later.row.turns[round].was_red == true
  prove ended[0].was_red
  prove lamp_for(ended).is_red
}

// A time that's given is the one that's saved. It's never in the future or out of order, and
// nothing from a later minute is filed before it.
pub proof fn no_impossible_time_is_saved(
  before: Row,
  after: Row,
  round: Size,
  given: Moment,
  thresholds: Thresholds,
  now: Moment,
) {
  require identical(before.after(:turn(round, given), thresholds, now), some(after))
  claim after.turns.size == round + 1 and after.turns[round].at == given and given <= now
  claim round == 0 or after.turns[round - 1].at < after.turns[round].at
  claim every stretch in after.turns[round].stretches {
    every question: Question {
      if stretch.notes.jars.get(question) is some(filled_at) {
        filled_at.micros() < given.micros() + 60_000_000
      } else if stretch.notes.answers.get(question) is some(answer) {
        answer.at.micros() < given.micros() + 60_000_000
      }
    }
  }
}

// An undo never removes a turn that was recorded after it asked, whatever that turn's time and
// answers. `meanwhile` is the row after any series of changes, none of which lowers `next_serial`.
pub proof fn an_undo_removes_no_newer_turn(
  asked: Row,
  meanwhile: Row,
  turned: Row,
  given: Moment?,
  thresholds: Thresholds,
  now: Moment,
) {
  require asked.round() > 0 and meanwhile.next_serial >= asked.next_serial
  require identical(meanwhile.after(:turn(meanwhile.round(), given), thresholds, now), some(turned))

  spec undo = Change.undo_turn(asked.round(), asked.turns[asked.round() - 1].serial)
  claim turned.after(undo, thresholds, now) is none
}

// Joining stretches never clears a red lamp, whether the warning is the round's own or was carried.
pub proof fn a_join_clears_no_red_lamp(
  before: Windrow,
  after: Windrow,
  cut: Amount,
  thresholds: Thresholds,
  now: Moment,
) {
  require identical(before.row.after(:join(cut), thresholds, now), some(after.row))
  require lamp_for(open_cases(before, thresholds)).is_red
  claim lamp_for(open_cases(after, thresholds)).is_red

  (was, joined) = (open_cases(before, thresholds), open_cases(after, thresholds))
  prove identical(after.row.turns, before.row.turns)
  prove is_red(was)
  if before.row.stretches.first_where(stretch => raises_warning(stretch.notes.signs(thresholds)))
      is some(red) {
    // A blank stretch raises no warning, so the one that did still has its answers.
    a_warning_needs_an_answer(red.notes, thresholds)
    prove any stretch in after.row.stretches { identical(stretch.notes, red.notes) }
    prove any case in joined { raises_warning(case.signs()) }
  } else {
    prove every case in was { not raises_warning(case.signs()) }
    prove any stretch in before.row.stretches { not stretch.notes.answers.has(:core) }
    prove any stretch in after.row.stretches { not stretch.notes.answers.has(:core) }
    prove any case in joined { case.follows_warning and not case.notes.answers.has(:core) }
  }

  prove is_red(joined)
}

proof fn a_warning_needs_an_answer(notes: Notes, thresholds: Thresholds) {
  require raises_warning(notes.signs(thresholds))
  claim not notes.answers.is_empty()

  prove notes.answers.has(notes.signs(thresholds)[0].question)
}

// No row looks safe to turn while an answer speaks for Smoldering on a stretch, and none there
// speaks against it.
pub proof fn a_row_that_may_smolder_never_looks_safe(cases: [Case], index: Size, sign: Sign) {
  require index < cases.size and stands(cases[index].signs(), :smoldering)
  require cases[index].signs().has(sign) and fit(sign, :smoldering) is :telltale | :typical
  claim not is_ready_to_turn(cases)
}

// Nobody is told to turn or amend a stretch for a suspect that's dismissed, or that nothing is
// wrong with it unless that suspect leads.
pub proof fn no_dismissed_suspect_is_treated(case: Case, cases: [Case]) {
  claim every treated in suspects_to_treat(case, cases) {
    remedy(treated).order == :keep_out
      or (stands(case.signs(), treated) and (treated.is_fault() or leads(case.signs(), treated)))
  }
}

// Apart from "Do not turn it", no remedy is given without a telltale sign of its suspect.
pub proof fn no_remedy_is_a_guess(case: Case, cases: [Case]) {
  claim every treated in suspects_to_treat(case, cases) {
    remedy(treated).order == :keep_out
      or (any sign in case.signs() { fit(sign, treated) == :telltale })
  }
}

// Each suspect in the line stands by these notes, and one of their answers is its telltale sign.
spec fn is_founded(line: Line, notes: Notes, thresholds: Thresholds) -> Bool {
  every treatment in line.treatments {
    stands(notes.signs(thresholds), treatment.suspect)
      and (any sign in notes.signs(thresholds) { fit(sign, treatment.suspect) == :telltale })
  }
}

proof fn a_line_is_founded(line: Line, case: Case) {
  require is_line_for(line, case) and verdict(case.signs()).suspect() != :smoldering
  claim is_founded(line, case.notes, case.thresholds)

  prove every treatment in line.treatments { treatable(case.signs()).has(treatment.suspect) }
}

// The driver is told to add something to a stretch only for a suspect that stands there, and only
// on a telltale answer that was given on that same stretch in the open round.
pub proof fn nothing_is_added_on_a_guess(windrow: Windrow, thresholds: Thresholds, index: Size) {
  require index < work_order(open_cases(windrow, thresholds)).lines.size

  spec line = work_order(open_cases(windrow, thresholds)).lines[index]
  claim index < windrow.row.stretches.size
    and line.case.place.span == windrow.row.stretches[index].span
    and is_founded(line, windrow.row.stretches[index].notes, thresholds)

  cases = open_cases(windrow, thresholds)
  a_line_is_founded(work_order(cases).lines[index], cases[index])
}

// Smoldering stands on a point, and no suspect that stands has more.
spec fn smoldering_is_unbeaten(signs: [Sign]) -> Bool {
  stands(signs, :smoldering)
    and points(signs, :smoldering) > 0
    and (every rival: Suspect {
      if stands(signs, rival) { points(signs, rival) <= points(signs, :smoldering) }
    })
}

// Under a red lamp, or while Smoldering shares a lead on any points, the driver has no job at all.
pub proof fn the_machine_stays_out_of_danger(cases: [Case]) {
  require lamp_for(cases).is_red or (any case in cases { smoldering_is_unbeaten(case.signs()) })

  spec order = work_order(cases)
  claim order.heading is :given(:keep_out) | :smoldering_ties
  claim order.to_probe.is_empty() and order.clues_to_collect == 0 and order.to_cure.is_empty()
  claim order.timing is none and order.lines.is_empty() and order.repeat is none
}

// No stretch is both watered and dried out, or both fed nitrogen and starved of it.
pub proof fn no_stretch_gets_opposite_remedies(signs: [Sign]) {
  claim not (treatable(signs).has(:dry) and treatable(signs).has(:waterlogged))
  claim not (treatable(signs).has(:low_nitrogen) and treatable(signs).has(:excess_nitrogen))

  prove every sign: Sign {
    fit(sign, :dry) != :telltale or fit(sign, :waterlogged) == :rules_out
  }

  prove every sign: Sign {
    fit(sign, :excess_nitrogen) != :telltale or fit(sign, :low_nitrogen) == :rules_out
  }
}

// Whatever is answered later, the key never wants a fragile clue that the lamp hadn't warned of,
// unless those answers leave no suspect standing.
pub proof fn the_lamp_foresees_every_clue(
  notes: Notes,
  later: Notes,
  thresholds: Thresholds,
  wanted: Question,
) {
  require every sign in notes.signs(thresholds) { later.signs(thresholds).has(sign) }
  require any suspect: Suspect { stands(later.signs(thresholds), suspect) }
  require wanted.is_fragile and not notes.has_secured(wanted)
  require telling_clues(later, thresholds).has(wanted)
  claim clues_at_risk(notes, thresholds).has(wanted)

  a_telling_clue_was_foreseeable(wanted, notes.signs(thresholds), later.signs(thresholds))
}
