// Which lamp a round's cases light: red under a warning, or else amber while a clue is at risk.
import ./cases { Case }
import ./diagnosis { shows_fire, verdict }
import ./warning { is_red, raises_warning }

// These go from the mildest to the gravest.
pub table Lamp | is_red: Bool | label: Str {
  out          | false        | "Lamp out"
  lit          | false        | "Lamp lit"
  carried      | true         | "Turned under a warning"
  smoldering   | true         | "Smoldering suspected"
  fire         | true         | "Fire warning"
}

pub fn lamp_for(cases: [Case]) -> Lamp {
  spec is_burning = any case in cases { shows_fire(case.signs()) }
  spec is_suspected = any case in cases { verdict(case.signs()).suspect() == :smoldering }
  spec is_carried = any case in cases {
    case.was_red or (case.follows_warning and case.notes.reading(:core) is none)
  }

  claim result.is_red == (is_burning or is_suspected or is_carried)
  claim (result == :fire) == is_burning
  claim (result == :smoldering) == (is_suspected and not is_burning)
  claim (result == :carried) == (is_carried and not is_suspected and not is_burning)
  claim (result == :out)
    == (not is_suspected
      and not is_carried
      and (every case in cases {
        case.clues_at_risk().is_empty() and not shows_fire(case.signs())
      }))

  // So code that only asks whether it's red can use `is_red`, which weighs no clues.
  claim result.is_red == is_red(cases)

  if not is_red(cases) {
    return if cases.any(case => not case.clues_at_risk().is_empty()) { :lit } else { :out }
  }

  if cases.any(case => shows_fire(case.signs())) { return :fire }
  if cases.any(case => raises_warning(case.signs())) { :smoldering } else { :carried }
}

pub fn graver(one: Lamp, other: Lamp) -> Lamp {
  claim result.is_red == (one.is_red or other.is_red)
  claim (result == :fire) == (one == :fire or other == :fire)

  if Int(one) >= Int(other) { one } else { other }
}
