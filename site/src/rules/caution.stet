// The caution against turning while Smoldering isn't ruled out, short of a red lamp.
import ../key/profiles { fit }
import ./cases { Case }
import ./diagnosis { points, stands }
import ./lamps { lamp_for }
import ./warning { is_red }

// The stretches to caution about. There are none under a red lamp, which says more than that.
pub fn cautioned(cases: [Case]) -> List<Case> {
  claim if lamp_for(cases).is_red {
    result.is_empty()
  } else {
    identical(result, cases.filter(case => may_smolder(case)))
  }

  if is_red(cases) { return [] }
  cases.filter(case => may_smolder(case))
}

fn may_smolder(case: Case) -> Bool {
  claim result
    == (stands(case.signs(), :smoldering)
      and (any sign in case.signs() { fit(sign, :smoldering) is :telltale | :typical }))

  signs = case.signs()
  stands(signs, :smoldering) and points(signs, :smoldering) > 0
}

// Whether to highlight Record a turn.
pub fn is_ready_to_turn(cases: [Case]) -> Bool {
  lamp_for(cases) == :out and cautioned(cases).is_empty()
}
