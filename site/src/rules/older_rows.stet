// Reading a row that an earlier build saved, without its turns' lamps. It's a part of row.stet,
// since no other module can make a Row.
part of row

// Fills in `was_red` where it wasn't saved. A round that leaves a warning is taken to have been
// turned under it, unless it takes a late jar to raise it. So every lamp stays as it is.
pub fn Row.with_lamps(self) -> Row {
  claim identical(result.stretches, @stretches) and result.turns.size == @turns.size
  claim every i, turn in result.turns { is_filled_in(@turns[i], turn) }
  claim ends_under_warning(result.turns) == ends_under_warning(@turns)

  var turns = List<Turn>()
  for turn in @turns {
    was_red = turn.was_red
      else (is_red_at_turn(turn.stretches, turn.thresholds, turns)
        and is_red_at_turn(without_late_results(turn), turn.thresholds, turns))
    turns.push(Turn { ..turn, was_red })
    proof a_warning_is_raised_or_carried(turns)
  }

  Row { ..self, turns }
}

spec fn is_filled_in(saved: Turn, turn: Turn) -> Bool {
  turn.was_red is some(was_red)
    and identical(turn, Turn { ..saved, was_red: saved.was_red else was_red })
}

// A time on the minute may have been given, and recorded long after, so no result is surely late.
fn without_late_results(turn: Turn) -> List<Stretch> {
  var stretches = turn.stretches
  if turn.at == turn.at.round_down(1m) { return stretches }

  for edit stretch in stretches {
    for jar in stretch.notes.jars.keys() {
      if stretch.notes.answers.get(jar) is some(answer) and answer.at > turn.at {
        stretch.notes.enter(:withdraw(jar), turn.at)
      }
    }
  }

  stretches
}
