// A row's rounds, cut into the cases that the rest of the rules reason about.
import ../key/questions { Question }
import ../key/signs { Sign }
import ./inquiry
import ./notes { Notes }
import ./row { Place, Stretch }
import ./thresholds { Thresholds }
import ./warning { a_warning_is_raised_or_carried, ends_under_warning, is_red }
import ./yard { Windrow }

// One stretch in one round, which is all that a diagnosis ever gets to see. `follows_warning` says
// that the round before leaves a warning, and `was_red` that this one was turned under a red lamp.
// Both bear on the lamp, and on no suspect.
pub data Case {
  windrow_id: Int,
  place: Place,
  notes: Notes,
  thresholds: Thresholds,
  follows_warning: Bool,
  was_red: Bool,
}

pub fn Case.signs(self) -> List<Sign> { @notes.signs(@thresholds) }

pub fn Case.clues_at_risk(self) -> List<Question> { inquiry.clues_at_risk(@notes, @thresholds) }

// There is a case for each stretch, with that stretch's notes and no others.
spec fn are_cases_of(cases: [Case], id: Int, round: Size, stretches: [Stretch]) -> Bool {
  cases.size == stretches.size
    and (every i, case in cases {
      case.windrow_id == id
        and case.place.round == round
        and case.place.span == stretches[i].span
        and identical(case.notes, stretches[i].notes)
    })
}

pub fn open_cases(windrow: Windrow, thresholds: Thresholds) -> List<Case> {
  claim are_cases_of(result, windrow.id, windrow.row.turns.size, windrow.row.stretches)
  claim every case in result { identical(case.thresholds, thresholds) }
  claim every case in result {
    case.follows_warning == ends_under_warning(windrow.row.turns)
  }

  claim every case in result { not case.was_red }

  row = windrow.row
  cases_of(windrow.id, row.round(), row.stretches, thresholds, ends_under_warning(row.turns), false)
}

// The cases of each round that has ended, from the earliest.
pub fn ended_rounds(windrow: Windrow) -> List<List<Case>> {
  spec turns = windrow.row.turns
  claim result.size == turns.size
  claim every round, cases in result {
    are_cases_of(cases, windrow.id, round, turns[round].stretches)
      and (every case in cases { identical(case.thresholds, turns[round].thresholds) })
      and (every case in cases { case.was_red == (turns[round].was_red == true) })
  }

  // A round follows a warning just if the one before it ended under a red lamp.
  claim every round, cases in result {
    every case in cases {
      case.follows_warning == (round > 0 and is_red(result[round - 1]))
    }
  }

  // The open round's shortcut gives the same answer as going through them all.
  claim ends_under_warning(turns) == (result.last() is some(last) and is_red(last))

  var rounds = List<List<Case>>()
  for round, turn in windrow.row.turns {
    invariant ends_under_warning(turns[..round]) == (rounds.last() is some(last) and is_red(last))

    proof a_warning_is_raised_or_carried(turns[..round + 1])
    follows_warning = rounds.last() is some(before) and is_red(before)
    rounds.push(
      cases_of(
        windrow.id,
        round,
        turn.stretches,
        turn.thresholds,
        follows_warning,
        turn.was_red == true,
      )
    )
  }

  rounds
}

fn cases_of(
  windrow_id: Int,
  round: Size,
  stretches: [Stretch],
  thresholds: Thresholds,
  follows_warning: Bool,
  was_red: Bool,
) -> List<Case> {
  stretches.map(stretch => Case {
    windrow_id,
    place: Place { round, span: stretch.span },
    notes: stretch.notes,
    thresholds,
    follows_warning,
    was_red,
  })
}
