// What the driver is to do, at the top of the open round's finding.
import ../rules/diagnosis { smoldering_ties, treatable }
import ../rules/work_order { Heading, heading }
import ../rules/yard { Case, lamp_for }
import ../state
import ../wording { carried_warning, spans_text }

pub view WorkOrderBox(cases: List<Case>) {
  live found = heading(cases)

  <section class="work-order" aria-label="Work order">
    <header>
      <p class="caption">"Work order"</p>
      <h3>{@found.label()}</h3>
      <p class="overrules">"This order overrules the steps below, wherever they differ."</p>
    </header>
    if reason(@found, cases) is some(text) { <p class="reason">{text}</p> }
  </section>
}

// Why the machine stays out.
fn reason(found: Heading, cases: [Case]) -> Text? {
  match found {
    :given(_) => match lamp_for(cases) {
      :fire => "The row shows signs of fire."
      :smoldering => "Smoldering is suspected."
      :carried => carried_warning
      :lit | :out => none
    }
    :smoldering_ties => {
      tied = cases.filter(case => smoldering_ties(case.signs()))
      "Smoldering shares the lead at {spans_text(tied, state.units)}."
    }
    :lacks_remedy => {
      waiting = cases.filter(case => treatable(case.signs()).is_empty())
      "There's no remedy yet for {spans_text(waiting, state.units)}."
    }
  }
}
