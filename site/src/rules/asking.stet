// What the key asks for and offers on one stretch, given all the cases of its row.
import ../key/questions { Question }
import ./inquiry { next_question, telling_clues }
import ./yard { Case }

pub fn question_to_ask(case: Case, cases: [Case]) -> Question? {
  next_question(case.notes, case.thresholds)
}

// What the key offers once it has nothing more to ask.
pub data Offers { skipped: List<Question>, long_shots: List<Question> }

pub fn offers(case: Case, cases: [Case]) -> Offers {
  telling = telling_clues(case.notes, case.thresholds)
  Offers {
    skipped: telling.filter(question => case.notes.skipped.has(question)),
    long_shots: case.clues_at_risk().filter(question => not telling.has(question)),
  }
}
