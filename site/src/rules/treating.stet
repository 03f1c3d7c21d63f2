// Which remedies may be given, since a warning anywhere in a row withholds most of them.
import ../key/remedies { remedy }
import ../key/suspects { Suspect }
import ./cases { Case }
import ./diagnosis { keeps_out, shows_fire, treatable, verdict }
import ./lamps { Lamp }
import ./warning { raises_warning }

pub fn may_suggest(suspect: Suspect, lamp: Lamp) -> Bool {
  claim result == (suspect == :smoldering or not lamp.is_red)

  keeps_out(suspect) or not lamp.is_red
}

// The suspects whose remedies to give for a case, under the lamp of its whole row.
pub fn suspects_to_treat(case: Case, lamp: Lamp) -> List<Suspect> {
  // A burning stretch always has "Do not turn it", and during a fire only a burning one has a
  // remedy.
  claim if shows_fire(case.signs()) {
    result == [Suspect.smoldering] and remedy(:smoldering).order == :keep_out
  }

  claim if lamp == :fire and not shows_fire(case.signs()) { result.is_empty() }

  // Without a warning, nothing is withheld. A suspicion doesn't withhold its own remedy.
  claim if not lamp.is_red { result == treatable(case.signs()) }
  claim if lamp != :fire and verdict(case.signs()).suspect() == :smoldering {
    result == [Suspect.smoldering]
  }

  // Under any red lamp, there's no remedy but "Do not turn it". So a fire in one stretch is never
  // fed by the remedy for another.
  claim if lamp.is_red {
    every treated in result { treated == :smoldering }
  }

  // No stretch is given the remedy for a suspect that it wasn't found to have.
  claim result.is_empty() or result == treatable(case.signs())

  found = treatable(case.signs())
  if found.is_empty() or shows_fire(case.signs()) { return found }
  if lamp == :fire { return [] }
  if raises_warning(case.signs()) or not lamp.is_red { found } else { [] }
}
