// Which remedies may be given, since a warning anywhere in a row withholds most of them.
import ../key/remedies { remedy }
import ../key/suspects { Suspect }
import ./cases { Case }
import ./diagnosis { keeps_out, shows_fire, treatable, verdict }
import ./lamps { lamp_for }
import ./warning { is_red, raises_warning }

pub fn may_suggest(suspect: Suspect, cases: [Case]) -> Bool {
  claim result == (suspect == :smoldering or not lamp_for(cases).is_red)

  keeps_out(suspect) or not is_red(cases)
}

// The suspects whose remedies to give for a case, given all the cases of its row.
pub fn suspects_to_treat(case: Case, cases: [Case]) -> List<Suspect> {
  // A fire in one stretch is never fed by the remedy for another.
  claim if (any other in cases { shows_fire(other.signs()) }) {
    every treated in result { treated == :smoldering }
  }

  // A burning stretch always has "Do not turn it", and during a fire only a burning one has a
  // remedy.
  claim if shows_fire(case.signs()) {
    result == [Suspect.smoldering] and remedy(:smoldering).order == :keep_out
  }

  claim if lamp_for(cases) == :fire and not shows_fire(case.signs()) { result.is_empty() }

  // Without a warning, nothing is withheld. A suspicion doesn't withhold its own remedy.
  claim if not lamp_for(cases).is_red { result == treatable(case.signs()) }
  claim if lamp_for(cases) != :fire and verdict(case.signs()).suspect() == :smoldering {
    result == [Suspect.smoldering]
  }

  // Under any red lamp, there's no remedy but "Do not turn it".
  claim if lamp_for(cases).is_red {
    every treated in result { treated == :smoldering }
  }

  // No stretch is given the remedy for a suspect that it wasn't found to have.
  claim result.is_empty() or result == treatable(case.signs())

  found = treatable(case.signs())
  if found.is_empty() or shows_fire(case.signs()) { return found }
  if cases.any(other => shows_fire(other.signs())) { return [] }
  if raises_warning(case.signs()) or not is_red(cases) { found } else { [] }
}
