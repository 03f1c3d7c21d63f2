import ./questions { Question }
import ./signs { signs_of }

test "a profile lists no sign twice, and leaves the signs of fire to their own rule" {
  for profile in profiles {
    listed = profile.telltale + profile.typical + profile.rules_out
    expect Set.of(listed).size == listed.size
    expect not listed.any(sign => sign.warns_of_fire())
  }
}

test "no question dismisses a suspect whatever the answer" {
  for suspect in Suspect.all {
    for question in Question.all {
      expect signs_of(question).any(sign => fit(sign, suspect) != :rules_out)
    }
  }
}

test "no sign dismisses every suspect" {
  for sign in Sign.all {
    expect Suspect.all.any(suspect => fit(sign, suspect) != :rules_out)
  }
}

test "every suspect has a telltale sign" {
  for suspect in Suspect.all { expect Sign.all.any(sign => fit(sign, suspect) == :telltale) }
}

test "for any two suspects, some sign dismisses the second and spares the first" {
  for kept in Suspect.all {
    for rival in Suspect.all.filter(other => other != kept) {
      expect Sign.all.any(sign => fit(sign, kept) != :rules_out and fit(sign, rival) == :rules_out)
    }
  }
}
