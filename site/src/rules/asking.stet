// What the key asks for and offers on one stretch, given all the cases of its row. A warning
// anywhere in the row bars some questions. Nothing is noted of that, so they return when it lifts.
import ../key/profiles { fit }
import ../key/questions { Question }
import ../key/signs { signs_of }
import ./cases { Case }
import ./diagnosis { is_confirmed, shows_fire, verdict }
import ./inquiry { next_question, telling_clues }
import ./lamps { Lamp, lamp_for }
import ./warning { is_red }

pub fn barred_questions(cases: [Case]) -> List<Question> {
  claim every question: Question {
    result.has(question) == match lamp_for(cases) {
      :fire => true
      lamp if not lamp.is_red => false
      else => question is :squeeze | :texture | :acidity | :inside | :base | :jar_smell | :jar_heat
    }
  }

  if not is_red(cases) { return [] }
  is_burning = cases.any(case => shows_fire(case.signs()))
  Question.all.filter(question => is_burning or question.reaches_in())
}

pub fn question_to_ask(case: Case, cases: [Case]) -> Question? {
  // It asks for an easiest telling clue that's neither skipped nor barred, until there are none.
  spec waiting = telling_clues(case.notes, case.thresholds).filter(
    question => not case.notes.skipped.has(question) and not barred_questions(cases).has(question)
  )
  claim (result is none) == waiting.is_empty()
  claim if result is some(asked) {
    waiting.has(asked) and (every other in waiting { Int(asked.effort) <= Int(other.effort) })
  }

  // Short of a fire in the row, it never ends without having asked how hot the core is.
  claim if result is none and lamp_for(cases) != :fire and not shows_fire(case.signs()) {
    case.notes.has_secured(:core) or case.notes.skipped.has(:core)
  }

  next_question(case.notes, case.thresholds, barred_questions(cases))
}

// What the key offers once it has nothing more to ask.
pub data Offers { skipped: List<Question>, long_shots: List<Question> }

pub fn offers(case: Case, cases: [Case]) -> Offers {
  // A barred question is in neither list, and nothing else is left out.
  spec wanted = telling_clues(case.notes, case.thresholds)
  claim every question: Question {
    result.skipped.has(question)
      == (wanted.has(question)
        and case.notes.skipped.has(question)
        and not barred_questions(cases).has(question))
  }

  claim every question: Question {
    result.long_shots.has(question)
      == (case.clues_at_risk().has(question)
        and not wanted.has(question)
        and not barred_questions(cases).has(question))
  }

  barred = barred_questions(cases)
  telling = telling_clues(case.notes, case.thresholds)
  Offers {
    skipped: telling.filter(
      question => case.notes.skipped.has(question) and not barred.has(question)
    ),
    long_shots: case.clues_at_risk()
      .filter(question => not telling.has(question) and not barred.has(question)),
  }
}

// The unanswered observations that could show a telltale sign of a leader that has none yet. It's
// none if there's no such leader, and under a red lamp, where nobody is to be sent after one.
pub fn could_confirm(case: Case, lamp: Lamp) -> List<Question>? {
  spec own = verdict(case.signs()).suspect()
  claim (result is not none)
    == (not lamp.is_red
      and own is some(leader)
      and (every sign in case.signs() { fit(sign, leader) != :telltale }))
  claim if result is some(named) and own is some(leader) {
    every question: Question {
      named.has(question)
        == (not case.notes.answers.has(question)
          and (any sign in signs_of(question) { fit(sign, leader) == :telltale }))
    }
  }

  found = try verdict(case.signs()).suspect()
  if is_confirmed(case.signs(), found) or lamp.is_red { return none }
  Question.all.filter(
    question => not case.notes.answers.has(question) and is_confirmed(signs_of(question), found)
  )
}
