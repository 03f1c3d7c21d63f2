// Which remedies a stretch is never given.
part of promises

// Nobody is told to turn or amend a stretch for a suspect that's dismissed, or that nothing is
// wrong with it unless that suspect leads.
pub proof fn no_dismissed_suspect_is_treated(case: Case, lamp: Lamp) {
  claim every treated in suspects_to_treat(case, lamp) {
    remedy(treated).order == :keep_out
      or (stands(case.signs(), treated) and (treated.is_fault() or leads(case.signs(), treated)))
  }
}

// Apart from "Do not turn it", no remedy is given without a telltale sign of its suspect.
pub proof fn no_remedy_is_a_guess(case: Case, lamp: Lamp) {
  claim every treated in suspects_to_treat(case, lamp) {
    remedy(treated).order == :keep_out
      or (any sign in case.signs() { fit(sign, treated) == :telltale })
  }
}

// No stretch is both watered and dried out, or both fed nitrogen and starved of it.
pub proof fn no_stretch_gets_opposite_remedies(signs: [Sign]) {
  claim not (treatable(signs).has(:dry) and treatable(signs).has(:waterlogged))
  claim not (treatable(signs).has(:low_nitrogen) and treatable(signs).has(:excess_nitrogen))

  prove every sign: Sign {
    fit(sign, :dry) != :telltale or fit(sign, :waterlogged) == :rules_out
  }

  prove every sign: Sign {
    fit(sign, :excess_nitrogen) != :telltale or fit(sign, :low_nitrogen) == :rules_out
  }
}
