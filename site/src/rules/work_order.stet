// The one order for a row's driver. The machine turns the whole row, so this settles what the
// remedies of its stretches disagree on. It's handed the cases of the open round.
import ../key/remedies { Order, remedy }
import ../key/suspects { Suspect }
import ./diagnosis { smoldering_ties, treatable }
import ./yard { Case, lamp_for, must_not_turn, suspects_to_treat }

// There's no order yet if Smoldering ties for a stretch's lead, or if one has no remedy.
pub type Heading = given(Order) | smoldering_ties | lacks_remedy

spec fn is_called_for(order: Order, cases: [Case]) -> Bool {
  any case in cases {
    any treated in suspects_to_treat(case, cases) { remedy(treated).order == order }
  }
}

pub fn heading(cases: [Case]) -> Heading {
  claim result == if lamp_for(cases) is not :out | :lit {
    Heading.given(:keep_out)
  } else if (any case in cases { smoldering_ties(case.signs()) }) {
    Heading.smoldering_ties
  } else if is_called_for(:rebuild, cases) {
    Heading.given(:rebuild)
  } else if is_called_for(:amend, cases) {
    Heading.given(:amend)
  } else if is_called_for(:turn, cases) {
    Heading.given(:turn)
  } else if (any case in cases { suspects_to_treat(case, cases).is_empty() }) {
    Heading.lacks_remedy
  } else if is_called_for(:routine, cases) {
    Heading.given(:routine)
  } else {
    Heading.given(:leave)
  }

  if must_not_turn(cases) { return :given(:keep_out) }
  seen = cases.map(case => case.signs())
  if seen.any(signs => smoldering_ties(signs)) { return :smoldering_ties }

  treated = seen.map(signs => treatable(signs))
  if calls_for(:rebuild, treated) { return :given(:rebuild) }
  if calls_for(:amend, treated) { return :given(:amend) }
  if calls_for(:turn, treated) { return :given(:turn) }
  if treated.any(suspects => suspects.is_empty()) { return :lacks_remedy }
  if calls_for(:routine, treated) { :given(:routine) } else { :given(:leave) }
}

fn calls_for(order: Order, treated: [List<Suspect>]) -> Bool {
  treated.any(suspects => suspects.any(suspect => remedy(suspect).order == order))
}

pub fn Heading.label(self) -> Text {
  if self is :given(order) { order.label } else { "No order yet" }
}
