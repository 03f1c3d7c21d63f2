// What answers, skips and withdrawals do to the suspects.
part of promises

// The whole diagnosis is worked out from the signs, and those depend only on what the answers are.
// It makes no difference how they came about, or when, or what was skipped on the way.
pub proof fn same_answers_give_same_signs(one: Notes, other: Notes, thresholds: Thresholds) {
  require every question: Question { one.reading(question) == other.reading(question) }
  claim one.signs(thresholds) == other.signs(thresholds)

  proof filter_same(
    Sign.all,
    sign => one.sign(sign.question, thresholds) == sign,
    sign => other.sign(sign.question, thresholds) == sign,
  )
}

// An answer settles its own question and no other, so any order of answering ends the same way.
pub proof fn an_answer_settles_one_question(notes: Notes, reading: Reading, now: Moment) {
  claim every question: Question {
    notes.after(:answer(reading), now).reading(question)
      == if question == reading.question() { some(reading) } else { notes.reading(question) }
  }
}

pub proof fn skipping_changes_no_sign(
  notes: Notes,
  question: Question,
  now: Moment,
  thresholds: Thresholds,
) {
  claim notes.after(:skip(question), now).signs(thresholds) == notes.signs(thresholds)
}

pub proof fn everyone_stands_at_first(thresholds: Thresholds, suspect: Suspect) {
  claim stands(Notes().signs(thresholds), suspect)
}

// A suspect's objections are exactly the answers given that rule it out.
pub proof fn objections_are_answers(
  notes: Notes,
  thresholds: Thresholds,
  suspect: Suspect,
  sign: Sign,
) {
  claim objections(notes.signs(thresholds), suspect).has(sign)
    == (notes.sign(sign.question, thresholds) == sign and fit(sign, suspect) == :rules_out)
}

// After a withdrawal, a suspect stands exactly if no other answer was named against it.
pub proof fn withdrawing_brings_back(
  notes: Notes,
  question: Question,
  now: Moment,
  thresholds: Thresholds,
  suspect: Suspect,
) {
  claim stands(notes.after(:withdraw(question), now).signs(thresholds), suspect)
    == objections(notes.signs(thresholds), suspect).all(sign => sign.question == question)

  prove every sign: Sign {
    notes.after(:withdraw(question), now).signs(thresholds).has(sign)
      == (notes.signs(thresholds).has(sign) and sign.question != question)
  }
}

// Of two suspects that stand, the one with fewer points is never the brighter.
pub proof fn brightness_follows_points(signs: [Sign], ahead: Suspect, behind: Suspect) {
  require stands(signs, ahead) and points(signs, ahead) >= points(signs, behind)
  claim brightness(signs, ahead) >= brightness(signs, behind)
}

// Nor do they all show alike: a lead of a point can be seen.
pub proof fn a_leader_is_brightest(signs: [Sign], leader: Suspect, rival: Suspect) {
  require leads(signs, leader) and rival != leader
  claim brightness(signs, leader) > brightness(signs, rival)

  prove ranking(signs).has(leader)
  prove ranking(signs)[0] == leader
  prove if stands(signs, rival) { 0 <= points(signs, rival) < points(signs, leader) }
}

pub proof fn what_dismisses_cooling(sign: Sign) {
  claim (fit(sign, :cooling) == :rules_out)
    == if sign.question == :core {
      sign != :core_warm
    } else if sign == :crumbs {
      false
    } else {
      fit(sign, :healthy) == :rules_out
        or (any other: Suspect { other != :cooling and fit(sign, other) == :telltale })
    }
}

// Nobody is told that a stretch is only cooling down while it shows a telltale sign of a fault.
// Crumbs are a sign of none.
pub proof fn cooling_hides_no_fault(signs: [Sign], sign: Sign, other: Suspect) {
  require signs.has(sign) and other != :cooling and fit(sign, other) == :telltale
  require sign != :crumbs or other != :mature
  claim verdict(signs).suspect() != :cooling

  prove fit(sign, :cooling) == :rules_out
}

// A row that would be working well but for its lukewarm core is never told that nothing fits,
// unless it shows a telltale sign of a fault or of being new.
pub proof fn a_sound_lukewarm_row_fits(signs: [Sign]) {
  require every sign in signs {
    sign == :core_warm
      or (fit(sign, :healthy) != :rules_out
        and (every other: Suspect { other == :mature or fit(sign, other) != :telltale }))
  }

  claim stands(signs, :cooling)
}

// The weather can do anything to the outside of a hot row. If that dismissed Overheating, it would
// leave Smoldering to lead, and bring the fire service.
pub proof fn the_outside_hides_no_overheating(sign: Sign) {
  require sign.question is :crust | :seepage | :vapor | :edge | :weather
  claim (fit(sign, :overheating) == :rules_out) == sign.warns_of_fire()
}
