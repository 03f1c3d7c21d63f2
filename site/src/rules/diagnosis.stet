// What a stretch's signs say about each suspect. Nothing here is ever stored, so it can't fall
// behind the answers.
import ../key/profiles { fit }
import ../key/signs { Sign }
import ../key/suspects { Suspect }

// The signs that dismiss a suspect. It stands for as long as there are none.
pub fn objections(signs: [Sign], suspect: Suspect) -> List<Sign> {
  signs.filter(sign => fit(sign, suspect) == :rules_out)
}

pub fn stands(signs: [Sign], suspect: Suspect) -> Bool {
  claim result == objections(signs, suspect).is_empty()

  signs.all(sign => fit(sign, suspect) != :rules_out)
}

pub fn support(signs: [Sign], suspect: Suspect) -> List<Sign> {
  signs.filter(sign => fit(sign, suspect).points > 0)
}

pub fn points(signs: [Sign], suspect: Suspect) -> Int {
  signs.sum(sign => fit(sign, suspect).points)
}

// Being the last one left isn't enough to name a suspect. One of its telltale signs has to show.
pub fn is_confirmed(signs: [Sign], suspect: Suspect) -> Bool {
  signs.any(sign => fit(sign, suspect) == :telltale)
}

// The suspects that stand, with the best supported first.
pub fn ranking(signs: [Sign]) -> List<Suspect> {
  claim every suspect: Suspect { result.has(suspect) == stands(signs, suspect) }
  claim every i in 1..result.size { points(signs, result[i - 1]) >= points(signs, result[i]) }

  Suspect.all
    .filter(suspect => stands(signs, suspect))
    .sorted_by(suspect => -points(signs, suspect))
}

// A suspect that trails the leader by this many points is a long shot.
const clear_lead = 5

// The suspects that stand and aren't long shots, with the best supported first.
pub fn contenders(signs: [Sign]) -> List<Suspect> {
  ranked = ranking(signs)
  best = points(signs, ranked.first() else return [])
  ranked.filter(suspect => points(signs, suspect) > best - clear_lead)
}

// The suspects that the fewest answers count against, with the best supported first.
pub fn nearest(signs: [Sign]) -> List<Suspect> {
  fewest = Suspect.all.map(suspect => objections(signs, suspect).size).min()
  Suspect.all
    .filter(suspect => objections(signs, suspect).size == fewest)
    .sorted_by(suspect => -points(signs, suspect))
}

pub fn shows_fire(signs: [Sign]) -> Bool { signs.any(sign => sign.warns_of_fire()) }

pub type Verdict =
  | unkeyed
  | fire
  | nothing_fits
  | tied(List<Suspect>)
  | leading(Suspect)
  | identified(Suspect)

pub fn verdict(signs: [Sign]) -> Verdict {
  // No other answer can hide a sign of fire.
  claim (result == :fire) == (any sign in signs { sign.warns_of_fire() })
  claim if result is :identified(named) {
    every suspect: Suspect { stands(signs, suspect) == (suspect == named) }
  }

  if shows_fire(signs) { return :fire }
  if signs.is_empty() { return :unkeyed }

  ranked = ranking(signs)
  best = ranked.first() else return :nothing_fits
  if ranked.size == 1 and is_confirmed(signs, best) { return :identified(best) }

  level = ranked.filter(suspect => points(signs, suspect) == points(signs, best))
  if level.size == 1 { :leading(best) } else { :tied(level) }
}

// The suspect whose remedy to suggest.
pub fn Verdict.suspect(self) -> Suspect? {
  match self {
    :fire => :smoldering
    :leading(suspect) | :identified(suspect) => suspect
    :unkeyed | :nothing_fits | :tied(_) => none
  }
}

// A leader isn't at its brightest until it has this many points, so one weak sign can't dazzle.
const convincing_points = 6

// How brightly a suspect shows, in percent. Only one that's dismissed is dark.
pub fn brightness(signs: [Sign], suspect: Suspect) -> Int {
  if not stands(signs, suspect) { return 0 }

  best = points(signs, ranking(signs)[0])
  10 + 90 * points(signs, suspect) / max(best, convincing_points)
}
