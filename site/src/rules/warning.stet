// The fire warning, which is what makes the lamp red. A stretch's signs raise it, a turn carries it
// into the next round, and a Core reading on every stretch lifts it.
import ../key/signs { Sign }
import ./cases { Case }
import ./diagnosis { keeps_out, verdict }
import ./notes { Notes }
import ./row { Stretch, Turn }
import ./thresholds { Thresholds }

// There's a sign of fire, or Smoldering leads.
pub fn raises_warning(signs: [Sign]) -> Bool {
  verdict(signs).suspect() is some(found) and keeps_out(found)
}

fn is_probed(notes: Notes) -> Bool { notes.answers.has(:core) }

fn are_all_probed(stretches: [Stretch]) -> Bool {
  stretches.all(stretch => is_probed(stretch.notes))
}

// `follows_warning` says that the round before this one left a warning.
pub fn awaits_probe(notes: Notes, follows_warning: Bool) -> Bool {
  follows_warning and not is_probed(notes)
}

// This is the rule. The two functions below only apply it to each stretch of a round.
fn stretch_is_red(notes: Notes, thresholds: Thresholds, follows_warning: Bool) -> Bool {
  awaits_probe(notes, follows_warning) or raises_warning(notes.signs(thresholds))
}

// The machine turns the whole row, so one red stretch speaks for them all. A round that was turned
// under a warning stays red, whatever its jars say later.
pub fn is_red(cases: [Case]) -> Bool {
  cases.any(case => {
    case.was_red or stretch_is_red(case.notes, case.thresholds, case.follows_warning)
  })
}

// What a turn files as `was_red`, for a round of these stretches that follows the earlier turns.
pub fn is_red_at_turn(stretches: [Stretch], thresholds: Thresholds, earlier: [Turn]) -> Bool {
  // Once every core is probed, there's no need to look back.
  follows_warning = not are_all_probed(stretches) and ends_under_warning(earlier)
  stretches.any(stretch => stretch_is_red(stretch.notes, thresholds, follows_warning))
}

// Whether the last of these rounds leaves a warning. One that has no warning of its own, and left a
// core unprobed, ends as the one before it did. The panel asks this of every row, so it looks no
// further back than it has to.
pub fn ends_under_warning(turns: [Turn]) -> Bool {
  turns.last_where(turn => has_own_warning(turn) or are_all_probed(turn.stretches))
      is some(deciding)
    and has_own_warning(deciding)
}

// A late jar can raise a warning, but can't lift one that the row was turned under.
fn has_own_warning(turn: Turn) -> Bool {
  turn.was_red == true
    or turn.stretches.any(stretch => raises_warning(stretch.notes.signs(turn.thresholds)))
}

// That shortcut agrees with the rule.
pub proof fn a_warning_is_raised_or_carried(turns: [Turn]) {
  require turns.size > 0

  spec last = turns[turns.size - 1]
  claim ends_under_warning(turns)
    == (last.was_red == true
      or is_red_at_turn(last.stretches, last.thresholds, turns[..turns.size - 1]))
}

// After a turn under a warning, one stretch's Core reading may not come to stand for another's.
pub fn join_would_lift_warning(head: Notes, tail: Notes, earlier: [Turn]) -> Bool {
  is_probed(head) != is_probed(tail) and ends_under_warning(earlier)
}
