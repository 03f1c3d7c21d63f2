// What a stretch's signs say about each suspect. Nothing here is ever stored, so it can't fall
// behind the answers.
import ../key/profiles { fit }
import ../key/remedies { remedy }
import ../key/signs { Sign }
import ../key/suspects { Suspect }

// The signs that dismiss a suspect. It stands for as long as there are none.
pub fn objections(signs: [Sign], suspect: Suspect) -> List<Sign> {
  signs.filter(sign => fit(sign, suspect) == :rules_out)
}

pub fn stands(signs: [Sign], suspect: Suspect) -> Bool {
  claim result == objections(signs, suspect).is_empty()

  signs.all(sign => fit(sign, suspect) != :rules_out)
}

pub fn support(signs: [Sign], suspect: Suspect) -> List<Sign> {
  signs.filter(sign => fit(sign, suspect).points > 0)
}

pub fn points(signs: [Sign], suspect: Suspect) -> Int {
  claim result
    == 3 * signs.count(sign => fit(sign, suspect) == :telltale)
      + signs.count(sign => fit(sign, suspect) == :typical)

  signs.sum(sign => fit(sign, suspect).points)
}

// Being the last one left isn't enough to name a suspect. One of its telltale signs has to show.
pub fn is_confirmed(signs: [Sign], suspect: Suspect) -> Bool {
  signs.any(sign => fit(sign, suspect) == :telltale)
}

pub fn shows(signs: [Sign], suspect: Suspect) -> Bool {
  claim result
    == (suspect is not :smoldering | :starting | :healthy | :cooling | :mature
      and (every sign in signs { fit(sign, suspect) != :rules_out })
      and (any sign in signs { fit(sign, suspect) == :telltale }))

  suspect.is_fault() and is_confirmed(signs, suspect) and stands(signs, suspect)
}

pub spec fn has_no_repeats(suspects: [Suspect]) -> Bool {
  every later in 0..suspects.size {
    every earlier in 0..later { suspects[earlier] != suspects[later] }
  }
}

// The suspects that stand, with the best supported first.
pub fn ranking(signs: [Sign]) -> List<Suspect> {
  claim every suspect: Suspect { result.has(suspect) == stands(signs, suspect) }
  claim every i in 1..result.size { points(signs, result[i - 1]) >= points(signs, result[i]) }
  claim if result.first() is some(best) { is_unbeaten(signs, best) }
  claim has_no_repeats(result)

  Suspect.all
    .filter(suspect => stands(signs, suspect))
    .sorted_by(suspect => -points(signs, suspect))
}

// A suspect that trails the leader by this many points is a long shot.
const clear_lead = 5

pub spec fn is_close(signs: [Sign], suspect: Suspect) -> Bool {
  opaque
  stands(signs, suspect)
    and (every rival: Suspect {
      if stands(signs, rival) { points(signs, rival) - points(signs, suspect) < 5 }
    })
}

// The suspects that stand and aren't long shots, with the best supported first.
pub fn contenders(signs: [Sign]) -> List<Suspect> {
  claim every suspect: Suspect { result.has(suspect) == is_close(signs, suspect) }
  claim result.is_empty() == ranking(signs).is_empty()
  claim has_no_repeats(result)

  ranked = ranking(signs)
  best = points(signs, ranked.first() else return [])
  ranked.filter(suspect => points(signs, suspect) > best - clear_lead)
}

// The suspects that the fewest answers count against, with the best supported first.
pub fn nearest(signs: [Sign]) -> List<Suspect> {
  claim every suspect: Suspect {
    result.has(suspect) == (every rival: Suspect {
      objections(signs, suspect).size <= objections(signs, rival).size
    })
  }

  fewest = Suspect.all.map(suspect => objections(signs, suspect).size).min()
  Suspect.all
    .filter(suspect => objections(signs, suspect).size == fewest)
    .sorted_by(suspect => -points(signs, suspect))
}

pub fn shows_fire(signs: [Sign]) -> Bool { signs.any(sign => sign.warns_of_fire()) }

pub type Verdict =
  | unkeyed
  | fire
  | nothing_fits
  | tied(List<Suspect>)
  | leading(Suspect)
  | identified(Suspect)

// The suspect stands, and no other that stands has more points.
spec fn is_unbeaten(signs: [Sign], suspect: Suspect) -> Bool {
  stands(signs, suspect)
    and (every rival: Suspect {
      if stands(signs, rival) { points(signs, rival) <= points(signs, suspect) }
    })
}

// The suspect stands, and every other that stands has fewer points.
pub spec fn leads(signs: [Sign], suspect: Suspect) -> Bool {
  stands(signs, suspect)
    and (every rival: Suspect {
      if rival != suspect and stands(signs, rival) { points(signs, rival) < points(signs, suspect) }
    })
}

pub fn verdict(signs: [Sign]) -> Verdict {
  // No other answer can hide a sign of fire.
  claim (result == :fire) == (any sign in signs { sign.warns_of_fire() })
  claim if result is :identified(named) {
    every suspect: Suspect { stands(signs, suspect) == (suspect == named) }
  }

  // Short of a fire, a suspect is named exactly if it leads.
  spec is_weighed = not signs.is_empty() and result != :fire
  claim if is_weighed {
    every suspect: Suspect { (result.suspect() == suspect) == leads(signs, suspect) }
  }

  // A leader is identified once it has no rival, and one of its telltale signs has shown.
  claim if result is :identified(named) {
    any sign in signs { fit(sign, named) == :telltale }
  }

  claim if result is :leading(named) {
    (any rival: Suspect { rival != named and stands(signs, rival) })
      or (every sign in signs { fit(sign, named) != :telltale })
  }

  claim (result == :unkeyed) == signs.is_empty()
  claim (result == :nothing_fits)
    == (is_weighed and (every suspect: Suspect { not stands(signs, suspect) }))
  claim if result is :tied(named) {
    named.size >= 2
      and has_no_repeats(named)
      and (every suspect: Suspect { named.has(suspect) == is_unbeaten(signs, suspect) })
  }

  if shows_fire(signs) { return :fire }
  if signs.is_empty() { return :unkeyed }

  ranked = ranking(signs)
  best = ranked.first() else return :nothing_fits
  prove is_unbeaten(signs, best)
  if ranked.size == 1 and is_confirmed(signs, best) { return :identified(best) }

  level = ranked.filter(suspect => points(signs, suspect) == points(signs, best))
  prove every suspect: Suspect { level.has(suspect) == is_unbeaten(signs, suspect) }
  prove level.has(best) and has_no_repeats(level)
  prove level.size == 1 or (is_unbeaten(signs, level[1]) and level[0] != level[1])
  if level.size == 1 { :leading(best) } else { :tied(level) }
}

// The suspect that's named, if there's just one.
pub fn Verdict.suspect(self) -> Suspect? {
  match self {
    :fire => :smoldering
    :leading(suspect) | :identified(suspect) => suspect
    :unkeyed | :nothing_fits | :tied(_) => none
  }
}

pub fn keeps_out(suspect: Suspect) -> Bool { remedy(suspect).order == :keep_out }

// Whether Smoldering shares the lead, with at least a point.
pub fn smoldering_ties(signs: [Sign]) -> Bool {
  claim result
    == (not shows_fire(signs)
      and points(signs, :smoldering) >= 1
      and is_unbeaten(signs, :smoldering)
      and not leads(signs, :smoldering))

  stands(signs, :smoldering)
    and points(signs, :smoldering) > 0
    and verdict(signs) is :tied(level)
    and level.has(:smoldering)
}

// The suspects whose remedies a stretch calls for, if no warning in its row withholds them.
pub fn treatable(signs: [Sign]) -> List<Suspect> {
  claim every suspect: Suspect {
    result.has(suspect) == match verdict(signs).suspect() {
      some(:smoldering) => suspect == :smoldering
      some(:starting | :healthy | :cooling | :mature) =>
        leads(signs, suspect) and is_confirmed(signs, suspect)
      else => shows(signs, suspect) and not smoldering_ties(signs)
    }
  }

  // They go by points, and then in the tiles' order.
  claim has_no_repeats(result)
  claim every i in 1..result.size {
    (ahead, behind) = (result[i - 1], result[i])
    points(signs, ahead) > points(signs, behind)
      or (points(signs, ahead) == points(signs, behind) and Int(ahead) <= Int(behind))
  }

  if verdict(signs).suspect() is some(leader) and not leader.is_fault() {
    return if keeps_out(leader) or is_confirmed(signs, leader) { [leader] } else { [] }
  }

  if smoldering_ties(signs) { return [] }
  showing = Suspect.all.filter(suspect => shows(signs, suspect))
  prove has_no_repeats(showing)
  showing.sorted_by(suspect => (-points(signs, suspect), Int(suspect)))
}

// A leader isn't at its brightest until it has this many points, so one weak sign can't dazzle.
const convincing_points = 6

// How brightly a suspect shows, in percent. Only one that's dismissed is dark.
pub fn brightness(signs: [Sign], suspect: Suspect) -> Int {
  claim if stands(signs, suspect) { 10 <= result <= 100 } else { result == 0 }

  if not stands(signs, suspect) { return 0 }

  best = points(signs, ranking(signs)[0])
  10 + 90 * points(signs, suspect) / max(best, convincing_points)
}
