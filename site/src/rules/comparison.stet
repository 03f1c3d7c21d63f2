// How two suspects differ.
import ../key/profiles { fit }
import ../key/questions { Question }
import ../key/signs { Sign, signs_of }
import ../key/suspects { Suspect }
import ./diagnosis { objections, points }

spec fn is_no_worse(signs: [Sign], suspect: Suspect, rival: Suspect) -> Bool {
  (against, against_rival) = (objections(signs, suspect).size, objections(signs, rival).size)
  against < against_rival
    or (against == against_rival and points(signs, suspect) >= points(signs, rival))
}

// The two best suspects. If fewer than two stand, the nearest misses make up the pair.
pub fn closest_pair(signs: [Sign]) -> (Suspect, Suspect) {
  claim result.0 != result.1 and is_no_worse(signs, result.0, result.1)
  claim every other: Suspect { other == result.0 or is_no_worse(signs, result.1, other) }

  first = best_of(Suspect.all, signs)
  (first, best_of(Suspect.all.filter(other => other != first), signs))
}

fn best_of(suspects: [Suspect], signs: [Sign]) -> Suspect {
  claim suspects.has(result)
  claim every other: Suspect {
    if suspects.has(other) { is_no_worse(signs, result, other) }
  }

  suspects.min_by(suspect => (objections(signs, suspect).size, -points(signs, suspect)))
    else panic("there is a suspect to pick")
}

// The answers that speak for or against a suspect, and don't say the same of its rival.
pub fn distinctive(suspect: Suspect, rival: Suspect, question: Question) -> List<Sign> {
  signs_of(question)
    .filter(sign => fit(sign, suspect) != :possible and fit(sign, suspect) != fit(sign, rival))
    .sorted_by(sign => Int(fit(sign, suspect)))
}

expect closest_pair([:ammonia, :steady_steam]) == (:excess_nitrogen, :overheating)
expect distinctive(:waterlogged, :dry, :squeeze) == [:streams, :drips, :falls_apart]
expect distinctive(:waterlogged, :dry, :vapor) == []

test "a comparison doesn't open on a dismissed suspect, however much speaks for it" {
  (first, second) = closest_pair([:earthy, :dark_seepage, :streams])
  expect first == :oversized and second != :waterlogged
}
