// How two suspects differ.
import ../key/profiles { fit }
import ../key/questions { Question }
import ../key/signs { Sign, signs_of }
import ../key/suspects { Suspect }
import ./diagnosis { objections, points }

// The two best suspects. If fewer than two stand, the nearest misses make up the pair.
pub fn closest_pair(signs: [Sign]) -> (Suspect, Suspect) {
  ranked =
    Suspect.all.sorted_by(suspect => (objections(signs, suspect).size, -points(signs, suspect)))
  (ranked[0], ranked[1])
}

// The answers that suit a suspect better than they suit its rival.
pub fn answers_favoring(suspect: Suspect, rival: Suspect, question: Question) -> List<Sign> {
  signs_of(question).filter(sign => Int(fit(sign, suspect)) < Int(fit(sign, rival)))
}

expect closest_pair([:ammonia, :steady_steam]) == (:excess_nitrogen, :overheating)
expect answers_favoring(:waterlogged, :dry, :squeeze) == [:drips, :streams]
expect answers_favoring(:dry, :waterlogged, :squeeze) == [:falls_apart]
