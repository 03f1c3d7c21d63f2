// Everything that the page saves.
import json { Json }
import ../key/profiles { fit }
import ../key/questions { Question }
import ../key/remedies { remedy }
import ../key/signs { Sign }
import ../key/suspects { Suspect }
import ./diagnosis { keeps_out, points, shows_fire, stands, treatable, verdict }
import ./edited { Edited }
import ./inquiry
import ./notes { Notes }
import ./row { Change, Place, Refusal, Row, Stretch, keeps_ended_rounds }
import ./thresholds { Thresholds }
import ./units { Units }
import ./warning { a_warning_is_raised_or_carried, ends_under_warning, is_red, raises_warning }

pub data Windrow { key id: Int, name: Text, contents: Text, row: Row }

pub type Yard {
  pub readonly units: Units = :metric,
  pub readonly thresholds: Thresholds = Thresholds.usual(),
  pub readonly windrows: List<Windrow> = [],
  next_id: Int = 1,
}
  claim every windrow in @windrows { windrow.id < @next_id }
  // allow(slow-guard): A yard has tens of rows, each added by hand.
  claim every later in 0..@windrows.size {
    every earlier in 0..later { @windrows[earlier].id != @windrows[later].id }
  }

  // So not even a removed row's id is used again.
  claim every method { @next_id >= old @next_id }

  claim every method except [set_thresholds] {
    identical(@thresholds, old @thresholds) and @units == old @units
  }
  claim every method {
    every before in old @windrows {
      every after in @windrows {
        after.id != before.id or keeps_ended_rounds(before.row.turns, after.row.turns)
      }
    }
  }

pub Yard is Json

// This isn't a new version with an `upgrade`, since a tab that still has an earlier build couldn't
// read that, and would save the sample rows over it.
pub fn read_yard(saved: Str) -> Yard? {
  yard = try json.try_decode<Yard>(saved)
  windrows = yard.windrows.map(windrow => Windrow { ..windrow, row: windrow.row.with_lamps() })
  Yard { ..yard, windrows }
}

pub fn Yard.new() -> Yard { Yard {} }

// Returns the new row's id. No id is used twice, so a stale entry can't land on a newer row.
pub fn Yard.add(edit self, name: Str, contents: Str, row: Row) -> ignorable Int {
  claim result == old @next_id
  claim identical(@windrows, old @windrows + [Windrow { id: result, name, contents, row }])

  @windrows.push(Windrow { id: @next_id, name, contents, row })
  @next_id += 1
  @next_id - 1
}

pub fn Yard.describe(edit self, id: Int, name: Edited<Text>, contents: Edited<Text>) {
  claim @windrows.size == old @windrows.size
  claim every i, was in old @windrows {
    identical(
      @windrows[i],
      if was.id == id {
        Windrow { ..was, name: name.over(was.name), contents: contents.over(was.contents) }
      } else {
        was
      },
    )
  }

  index = @index_of(id)
  @windrows[index].name = name.over(@windrows[index].name)
  @windrows[index].contents = contents.over(@windrows[index].contents)
}

pub fn Yard.remove(edit self, id: Int) {
  claim identical(@windrows, (old @windrows).filter(windrow => windrow.id != id))

  @windrows.retain(windrow => windrow.id != id)
}

pub fn Yard.set_thresholds(edit self, thresholds: Edited<Thresholds>, units: Edited<Units>) {
  claim if fails { identical(self, old self) }
  claim if (old @thresholds).after(thresholds) returns merged {
    succeeds
      and identical(self, Yard { ..old self, thresholds: merged, units: units.over(old @units) })
  } else {
    fails
  }

  @thresholds = @thresholds.after(thresholds)
  @units = units.over(@units)
}

pub fn Yard.change_row(edit self, id: Int, change: Change, now: Moment) {
  claim if fails { identical(self, old self) }
  claim if succeeds {
    any windrow in old @windrows { windrow.id == id }
  }

  claim (fails Refusal.row_gone) == (every windrow in old @windrows { windrow.id != id })

  // A change reaches no other row.
  claim @windrows.size == old @windrows.size
  claim every i, was in old @windrows { was.id == id or identical(@windrows[i], was) }

  // Its own row takes it, unless that row refuses it.
  claim every i, was in old @windrows {
    if was.id == id {
      match was.row.after(change, @thresholds, now) {
        some(row) => succeeds and identical(@windrows[i], Windrow { ..was, row })
        none => fails
      }
    }
  }

  // A turn files the thresholds that are in force as it's recorded, whatever its time.
  claim every windrow in @windrows {
    if succeeds and windrow.id == id and change is :turn(round, _) {
      windrow.row.turns.size == round + 1
        and identical(windrow.row.turns[round].thresholds, @thresholds)
    }
  }

  index = @index_of(id)
  @windrows[index].row.apply(change, @thresholds, now)
}

fn Yard.index_of(self, id: Int) -> Size {
  @windrows.find_where(windrow => windrow.id == id) else fail Refusal.row_gone
}

// One stretch in one round, which is all that a diagnosis ever gets to see. `follows_warning` says
// that the round before leaves a warning, and `was_red` that this one was turned under a red
// lamp. Both bear on the lamp, and on no suspect.
pub data Case {
  windrow_id: Int,
  place: Place,
  notes: Notes,
  thresholds: Thresholds,
  follows_warning: Bool,
  was_red: Bool,
}

pub fn Case.signs(self) -> List<Sign> { @notes.signs(@thresholds) }

pub fn Case.clues_at_risk(self) -> List<Question> { inquiry.clues_at_risk(@notes, @thresholds) }

// There is a case for each stretch, with that stretch's notes and no others.
spec fn are_cases_of(cases: [Case], id: Int, round: Size, stretches: [Stretch]) -> Bool {
  cases.size == stretches.size
    and (every i, case in cases {
      case.windrow_id == id
        and case.place.round == round
        and case.place.span == stretches[i].span
        and identical(case.notes, stretches[i].notes)
    })
}

pub fn Windrow.open_cases(self, thresholds: Thresholds) -> List<Case> {
  claim are_cases_of(result, @id, @row.turns.size, @row.stretches)
  claim every case in result { identical(case.thresholds, thresholds) }
  claim every case in result { case.follows_warning == ends_under_warning(@row.turns) }
  claim every case in result { not case.was_red }

  @cases(@row.round(), @row.stretches, thresholds, ends_under_warning(@row.turns), false)
}

// The cases of each round that has ended, from the earliest.
pub fn Windrow.ended_rounds(self) -> List<List<Case>> {
  claim result.size == @row.turns.size
  claim every round, cases in result {
    are_cases_of(cases, @id, round, @row.turns[round].stretches)
      and (every case in cases { identical(case.thresholds, @row.turns[round].thresholds) })
      and (every case in cases { case.was_red == (@row.turns[round].was_red == true) })
  }

  // A round follows a warning just if the one before it ended under a red lamp.
  claim every round, cases in result {
    every case in cases {
      case.follows_warning == (round > 0 and is_red(result[round - 1]))
    }
  }

  // The open round's shortcut gives the same answer as going through them all.
  claim ends_under_warning(@row.turns) == (result.last() is some(last) and is_red(last))

  var rounds = List<List<Case>>()
  for round, turn in @row.turns {
    invariant ends_under_warning(@row.turns[..round])
      == (rounds.last() is some(last) and is_red(last))

    proof a_warning_is_raised_or_carried(@row.turns[..round + 1])
    follows_warning = rounds.last() is some(before) and is_red(before)
    rounds.push(
      @cases(round, turn.stretches, turn.thresholds, follows_warning, turn.was_red == true)
    )
  }

  rounds
}

fn Windrow.cases(
  self,
  round: Size,
  stretches: [Stretch],
  thresholds: Thresholds,
  follows_warning: Bool,
  was_red: Bool,
) -> List<Case> {
  stretches.map(stretch => Case {
    windrow_id: @id,
    place: Place { round, span: stretch.span },
    notes: stretch.notes,
    thresholds,
    follows_warning,
    was_red,
  })
}

pub table Lamp | is_red: Bool | label: Str {
  out          | false        | "Lamp out"
  lit          | false        | "Lamp lit"
  carried      | true         | "Turned under a warning"
  smoldering   | true         | "Smoldering suspected"
  fire         | true         | "Fire warning"
}

pub fn lamp_for(cases: [Case]) -> Lamp {
  spec is_burning = any case in cases { shows_fire(case.signs()) }
  spec is_suspected = any case in cases { verdict(case.signs()).suspect() == :smoldering }
  spec is_carried = any case in cases {
    case.was_red or (case.follows_warning and case.notes.reading(:core) is none)
  }

  claim result.is_red == (is_burning or is_suspected or is_carried)
  claim (result == :fire) == is_burning
  claim (result == :smoldering) == (is_suspected and not is_burning)
  claim (result == :carried) == (is_carried and not is_suspected and not is_burning)
  claim (result == :out)
    == (not is_suspected
      and not is_carried
      and (every case in cases {
        case.clues_at_risk().is_empty() and not shows_fire(case.signs())
      }))

  if not is_red(cases) {
    return if cases.any(case => not case.clues_at_risk().is_empty()) { :lit } else { :out }
  }

  if cases.any(case => shows_fire(case.signs())) { return :fire }
  if cases.any(case => raises_warning(case.signs())) { :smoldering } else { :carried }
}

// The stretches to caution about, where Smoldering isn't ruled out. A red lamp says more than that.
pub fn cautioned(cases: [Case]) -> List<Case> {
  claim if lamp_for(cases).is_red {
    result.is_empty()
  } else {
    identical(result, cases.filter(case => case.may_smolder()))
  }

  if is_red(cases) { return [] }
  cases.filter(case => case.may_smolder())
}

fn Case.may_smolder(self) -> Bool {
  claim result
    == (stands(@signs(), :smoldering)
      and (any sign in @signs() { fit(sign, :smoldering) is :telltale | :typical }))

  signs = @signs()
  stands(signs, :smoldering) and points(signs, :smoldering) > 0
}

// Whether to highlight Record a turn.
pub fn is_ready_to_turn(cases: [Case]) -> Bool {
  lamp_for(cases) == :out and cautioned(cases).is_empty()
}

pub fn may_suggest(suspect: Suspect, cases: [Case]) -> Bool {
  claim result == (suspect == :smoldering or not lamp_for(cases).is_red)

  keeps_out(suspect) or not is_red(cases)
}

// The suspects whose remedies to give for a case, given all the cases of its row.
pub fn suspects_to_treat(case: Case, cases: [Case]) -> List<Suspect> {
  // A fire in one stretch is never fed by the remedy for another.
  claim if (any other in cases { shows_fire(other.signs()) }) {
    every treated in result { treated == :smoldering }
  }

  // A burning stretch always has "Do not turn it", and during a fire only a burning one has a
  // remedy.
  claim if shows_fire(case.signs()) {
    result == [Suspect.smoldering] and remedy(:smoldering).order == :keep_out
  }

  claim if lamp_for(cases) == :fire and not shows_fire(case.signs()) { result.is_empty() }

  // Without a warning, nothing is withheld. A suspicion doesn't withhold its own remedy.
  claim if not lamp_for(cases).is_red { result == treatable(case.signs()) }
  claim if lamp_for(cases) != :fire and verdict(case.signs()).suspect() == :smoldering {
    result == [Suspect.smoldering]
  }

  // Under any red lamp, there's no remedy but "Do not turn it".
  claim if lamp_for(cases).is_red {
    every treated in result { treated == :smoldering }
  }

  // No stretch is given the remedy for a suspect that it wasn't found to have.
  claim result.is_empty() or result == treatable(case.signs())

  found = treatable(case.signs())
  if found.is_empty() or shows_fire(case.signs()) { return found }
  if cases.any(other => shows_fire(other.signs())) { return [] }
  if raises_warning(case.signs()) or not is_red(cases) { found } else { [] }
}
