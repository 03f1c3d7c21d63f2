// Which observation to ask for next, and which useful ones a turn would destroy.
import ../key/profiles { fit }
import ../key/questions { Question }
import ../key/signs { Sign, signs_of }
import ../key/suspects { Suspect }
import ./diagnosis {
  contenders, has_no_repeats, is_close, is_confirmed, ranking, shows_fire, stands,
}
import ./notes { Notes }
import ./thresholds { Thresholds }

pub fn tells_apart(question: Question, suspects: [Suspect]) -> Bool {
  claim result == (any sign in signs_of(question) {
    any one in suspects {
      any other in suspects { fit(sign, one) != fit(sign, other) }
    }
  })

  first = suspects.first() else return false
  signs_of(question).any(sign => suspects.any(other => fit(sign, other) != fit(sign, first)))
}

// Whether some answer to the question would dismiss one of the suspects and spare another.
fn divides(question: Question, suspects: [Suspect]) -> Bool {
  claim every sign: Sign {
    if sign.question == question
        and (any one in suspects { fit(sign, one) == :rules_out })
        and (any other in suspects { fit(sign, other) != :rules_out }) {
      result
    }
  }

  claim if result {
    any sign: Sign {
      sign.question == question
        and (any one: Suspect { suspects.has(one) and fit(sign, one) == :rules_out })
        and (any other: Suspect { suspects.has(other) and fit(sign, other) != :rules_out })
    }
  }

  signs_of(question).any(sign => {
    suspects.any(one => fit(sign, one) == :rules_out)
      and suspects.any(other => fit(sign, other) != :rules_out)
  })
}

spec fn lists_the_field(signs: [Sign], standing: [Suspect], close: [Suspect]) -> Bool {
  (every suspect: Suspect { standing.has(suspect) == stands(signs, suspect) })
    and (every suspect: Suspect { close.has(suspect) == is_close(signs, suspect) })
    and has_no_repeats(close)
    and close.is_empty() == standing.is_empty()
}

fn is_telling(question: Question, signs: [Sign], standing: [Suspect], close: [Suspect]) -> Bool {
  claim if lists_the_field(signs, standing, close) { result == would_tell(question, signs) }

  // A fire can hide behind any other fault, so no case is closed without the core's temperature.
  if question == :core { return true }

  // A long shot is worth a quick look, but isn't worth fetching a meter, a spade or a jar.
  if question.effort is :glance | :hand | :probe | :book and divides(question, standing) {
    return true
  }

  prove if lists_the_field(signs, standing, close) and close.size > 1 {
    close[0] != close[1] and is_close(signs, close[0]) and is_close(signs, close[1])
  }

  match close {
    // An answer is wrong or there are two faults, so any clue may be the one that's needed.
    [] => true
    [leader] => not is_confirmed(signs, leader) and is_confirmed(signs_of(question), leader)
    else => tells_apart(question, close)
  }
}

// The clues that haven't been collected, whether or not they were skipped. There are none for a
// stretch that shows a sign of fire, since no clue is worth sending someone back to it.
fn uncollected(notes: Notes, signs: [Sign]) -> List<Question> {
  claim every question: Question {
    result.has(question) == (not shows_fire(signs) and not notes.has_secured(question))
  }

  if shows_fire(signs) { return [] }
  Question.all.filter(question => not notes.has_secured(question))
}

spec fn separates_close_suspects(sign: Sign, seen: [Sign]) -> Bool {
  any one: Suspect {
    any other: Suspect {
      is_close(seen, one) and is_close(seen, other) and fit(sign, one) != fit(sign, other)
    }
  }
}

spec fn confirms_lone_leader(sign: Sign, seen: [Sign]) -> Bool {
  any leader: Suspect {
    is_close(seen, leader)
      and (every rival: Suspect { rival == leader or not is_close(seen, rival) })
      and fit(sign, leader) == :telltale
      and (every earlier in seen { fit(earlier, leader) != :telltale })
  }
}

spec fn dismisses_only_some(sign: Sign, seen: [Sign]) -> Bool {
  (any one: Suspect { stands(seen, one) and fit(sign, one) == :rules_out })
    and (any other: Suspect { stands(seen, other) and fit(sign, other) != :rules_out })
}

// What README.md means by a telling clue. It uses none of the lists that the code works from.
spec fn would_tell(question: Question, seen: [Sign]) -> Bool {
  opaque
  question == :core
    or (every suspect: Suspect { not stands(seen, suspect) })
    or (any sign in signs_of(question) { separates_close_suspects(sign, seen) })
    or (any sign in signs_of(question) { confirms_lone_leader(sign, seen) })
    or (question.effort is not :meter | :dig | :jar
      and (any sign in signs_of(question) { dismisses_only_some(sign, seen) }))
}

// The clues that would separate the close suspects, confirm a lone leader, or cheaply settle a long
// shot.
pub fn telling_clues(notes: Notes, thresholds: Thresholds) -> List<Question> {
  spec seen = notes.signs(thresholds)
  claim every question: Question {
    result.has(question)
      == (not shows_fire(seen)
        and not notes.answers.has(question)
        and not notes.jars.has(question)
        and would_tell(question, seen))
  }

  signs = notes.signs(thresholds)
  (standing, close) = (ranking(signs), contenders(signs))
  uncollected(notes, signs).filter(question => is_telling(question, signs, standing, close))
}

spec fn separates_standing_suspects(sign: Sign, seen: [Sign]) -> Bool {
  any one: Suspect {
    any other: Suspect {
      stands(seen, one) and stands(seen, other) and fit(sign, one) != fit(sign, other)
    }
  }
}

spec fn may_yet_tell(question: Question, seen: [Sign]) -> Bool {
  opaque
  any sign in signs_of(question) { separates_standing_suspects(sign, seen) }
}

fn is_useful(question: Question, signs: [Sign], standing: [Suspect], close: [Suspect]) -> Bool {
  claim if lists_the_field(signs, standing, close) {
    result == (may_yet_tell(question, signs) or would_tell(question, signs))
  }

  tells_apart(question, standing) or is_telling(question, signs, standing, close)
}

// The lamp is lit for as long as there are any of these. It's more cautious than the questions are,
// and also counts a clue that only bears on long shots, since a jar may yet dismiss the leader.
pub fn clues_at_risk(notes: Notes, thresholds: Thresholds) -> List<Question> {
  spec seen = notes.signs(thresholds)

  // Short of a fire, nobody turns under a dark lamp and loses a clue that would have told two
  // standing suspects apart. Nor is the lamp lit for a clue that's of no use.
  claim every question: Question {
    result.has(question)
      == (question.is_fragile
        and not shows_fire(seen)
        and not notes.answers.has(question)
        and not notes.jars.has(question)
        and (may_yet_tell(question, seen) or would_tell(question, seen)))
  }

  signs = notes.signs(thresholds)
  (standing, close) = (ranking(signs), contenders(signs))
  prove lists_the_field(signs, standing, close)
  uncollected(notes, signs)
    .filter(question => question.is_fragile and is_useful(question, signs, standing, close))
}

spec fn was_foreseeable(sign: Sign, seen: [Sign], later: [Sign]) -> Bool {
  if separates_close_suspects(sign, later)
      or dismisses_only_some(sign, later)
      or confirms_lone_leader(sign, later) {
    separates_standing_suspects(sign, seen) or confirms_lone_leader(sign, seen)
  }
}

proof fn a_telling_sign_was_foreseeable(sign: Sign, seen: [Sign], later: [Sign]) {
  require every earlier in seen { later.has(earlier) }
  claim was_foreseeable(sign, seen, later)

  // Answers only ever dismiss suspects, and no two suspects share a telltale sign.
  prove every suspect: Suspect { stands(seen, suspect) or not stands(later, suspect) }
  prove every one: Suspect {
    every other: Suspect {
      one == other or fit(sign, one) != :telltale or fit(sign, other) != :telltale
    }
  }

  prove every suspect: Suspect { stands(seen, suspect) or not is_close(later, suspect) }
  prove every suspect: Suspect { stands(seen, suspect) or not is_close(seen, suspect) }
  prove every suspect: Suspect {
    if stands(seen, suspect)
        and (every rival: Suspect { rival == suspect or not stands(seen, rival) }) {
      is_close(seen, suspect)
    }
  }
}

// A clue that more answers make telling already told two of the standing suspects apart, or was
// telling then.
pub proof fn a_telling_clue_was_foreseeable(question: Question, seen: [Sign], later: [Sign]) {
  require every sign in seen { later.has(sign) }
  require any suspect: Suspect { stands(later, suspect) }
  require would_tell(question, later)
  claim would_tell(question, seen) or may_yet_tell(question, seen)

  prove every sign in signs_of(question) { was_foreseeable(sign, seen, later) } by {
    a_telling_sign_was_foreseeable(sign, seen, later)
  }
}

// The easiest telling clue that wasn't skipped and isn't barred. Of those that are equally easy,
// it's the strongest.
pub fn next_question(notes: Notes, thresholds: Thresholds, barred: [Question]) -> Question? {
  spec telling = telling_clues(notes, thresholds)
  claim (result is none)
    == (every question in telling { notes.skipped.has(question) or barred.has(question) })
  claim if result is some(asked) {
    telling.has(asked) and not notes.skipped.has(asked) and not barred.has(asked)
  }

  claim if result is some(asked) {
    every other in telling {
      notes.skipped.has(other) or barred.has(other) or Int(asked.effort) <= Int(other.effort)
    }
  }

  spec rivals = contenders(notes.signs(thresholds))
  claim if result is some(asked) {
    every other in telling {
      if other.effort == asked.effort and not notes.skipped.has(other) and not barred.has(other) {
        strength(other, rivals) <= strength(asked, rivals)
      }
    }
  }

  // Nothing is asked of a stretch that shows a sign of fire.
  claim if shows_fire(notes.signs(thresholds)) { result is none }

  // Nobody is sent for a spade or a jar while anything easier would tell.
  claim if result is some(:inside | :base | :jar_smell | :jar_heat) {
    every other in telling {
      notes.skipped.has(other)
        or barred.has(other)
        or other is :inside | :base | :jar_smell | :jar_heat
    }
  }

  // Short of a fire, the key never ends without having asked how hot the core is.
  claim if result is none and not shows_fire(notes.signs(thresholds)) {
    notes.has_secured(:core) or notes.skipped.has(:core) or barred.has(:core)
  }

  waiting = telling_clues(notes, thresholds)
    .filter(question => not notes.skipped.has(question) and not barred.has(question))
  easiest = try waiting.min_by(question => Int(question.effort))
  close = contenders(notes.signs(thresholds))
  waiting
    .filter(question => question.effort == easiest.effort)
    .max_by(question => strength(question, close))
}

// How far an average answer to the question moves the suspects apart. Dismissing one of a pair
// counts for four times as much as brightening it.
fn strength(question: Question, close: [Suspect]) -> Int {
  // Cooling down takes its signs from Working well, so counting both would weigh those twice.
  suspects = close.filter(suspect => suspect != :cooling or not close.has(:healthy))
  signs = signs_of(question)
  total = signs.sum(sign => {
    dismissed = suspects.count(suspect => fit(sign, suspect) == :rules_out)
    brightened = suspects.count(suspect => fit(sign, suspect).points > 0)
    left = suspects.size - dismissed
    4 * dismissed * left + brightened * (left - brightened)
  })

  100 * total / signs.size
}
