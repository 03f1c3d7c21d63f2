// Short of a red lamp, a row doesn't look ready to turn too soon.
part of promises

// Whatever is answered later, the key never wants a fragile clue that the lamp hadn't warned of,
// unless those answers leave no suspect standing.
pub proof fn the_lamp_foresees_every_clue(
  notes: Notes,
  later: Notes,
  thresholds: Thresholds,
  wanted: Question,
) {
  require every sign in notes.signs(thresholds) { later.signs(thresholds).has(sign) }
  require any suspect: Suspect { stands(later.signs(thresholds), suspect) }
  require wanted.is_fragile and not notes.has_secured(wanted)
  require telling_clues(later, thresholds).has(wanted)
  claim clues_at_risk(notes, thresholds).has(wanted)

  a_telling_clue_was_foreseeable(wanted, notes.signs(thresholds), later.signs(thresholds))
}

// No row looks safe to turn while an answer speaks for Smoldering on a stretch, and none there
// speaks against it.
pub proof fn a_row_that_may_smolder_never_looks_safe(cases: [Case], index: Size, sign: Sign) {
  require index < cases.size and stands(cases[index].signs(), :smoldering)
  require cases[index].signs().has(sign) and fit(sign, :smoldering) is :telltale | :typical
  claim not is_ready_to_turn(cases)
}
