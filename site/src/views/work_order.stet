// What the driver is to do, at the top of the open round's finding.
import ../rules/diagnosis { smoldering_ties, treatable }
import ../rules/work_order { Heading, WorkOrder, work_order }
import ../rules/yard { Case, lamp_for }
import ../state
import ../wording { carried_warning, spans_text }

pub view WorkOrderBox(cases: List<Case>) {
  live order = work_order(cases)
  live first = first_jobs(@order)

  <section class="work-order" aria-label="Work order">
    <header>
      <p class="caption">"Work order"</p>
      <h3>{@order.heading.label()}</h3>
      <p class="overrules">"This order overrules the steps below, wherever they differ."</p>
    </header>
    if reason(@order.heading, cases) is some(text) { <p class="reason">{text}</p> }
    if not @first.is_empty() {
      <div class="part">
        <h4 class="caption">"First"</h4>
        <ol class="first">
          for job in @first { <li>{job}</li> }
        </ol>
      </div>
    }
    if @order.repeat is some(repeat) {
      <div class="part">
        <h4 class="caption">"Afterward"</h4>
        <p class="repeat">
          match repeat {
            :daily => "Turn the row again daily."
            :every_other_day => "Turn the row again every other day."
          }
        </p>
      </div>
    }
  </section>
}

fn first_jobs(order: WorkOrder) -> List<Text> {
  var jobs = List<Text>()
  if not order.to_probe.is_empty() {
    jobs.push("Probe {spans_text(order.to_probe, state.units)} for hot spots.")
  }

  if order.clues_to_collect > 0 {
    jobs.push(
      "Collect the {order.clues_to_collect.with_noun("clue", "clues")} that turning would lose."
    )
  }

  if not order.to_cure.is_empty() {
    jobs.push("Move {spans_text(order.to_cure, state.units)} to the curing pile.")
  }

  if order.timing == :mild_day { jobs.push("Wait for a mild day.") }
  if order.timing == :at_once { jobs.push("Don't wait for a mild day.") }
  jobs
}

// Why the machine stays out.
fn reason(found: Heading, cases: [Case]) -> Text? {
  match found {
    :given(_) => match lamp_for(cases) {
      :fire => "The row shows signs of fire."
      :smoldering => "Smoldering is suspected."
      :carried => carried_warning
      :lit | :out => none
    }
    :smoldering_ties => {
      tied = cases.filter(case => smoldering_ties(case.signs()))
      "Smoldering shares the lead at {spans_text(tied, state.units)}."
    }
    :lacks_remedy => {
      waiting = cases.filter(case => treatable(case.signs()).is_empty())
      "There's no remedy yet for {spans_text(waiting, state.units)}."
    }
  }
}
