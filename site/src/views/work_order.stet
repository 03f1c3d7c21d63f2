// What the driver is to do, at the top of the open round's finding.
import ../key/remedies { remedy }
import ../rules/cases { Case }
import ../rules/diagnosis { smoldering_ties, treatable }
import ../rules/lamps { lamp_for }
import ../rules/work_order { Heading, Line, Treatment, WorkOrder, volume_to_add, work_order }
import ../state
import ../wording { clue_text, order_warning, span_text, spans_text }

pub view WorkOrderBox(cases: List<Case>) {
  live order = work_order(cases)
  live first = first_jobs(@order)

  // An order with more treatments than this is printed closer, so that it fits the first page.
  live is_crowded = @order.lines.sum(line => line.treatments.size) > 6

  <section class="work-order" class.crowded={@is_crowded} aria-label="Work order">
    <header>
      <p class="caption">"Work order"</p>
      <h3>{@order.heading.label()}</h3>
      <p class="overrules">"This order overrules the steps below, wherever they differ."</p>
    </header>
    if reason(@order.heading, cases) is some(text) { <p class="reason">{text}</p> }
    if not @first.is_empty() {
      <div class="part">
        <h4 class="caption">"First"</h4>
        <ol class="first">
          for job in @first { <li>{job}</li> }
        </ol>
      </div>
    }
    for line in @order.lines key line.case.place.span.from { <StretchLine line={line}/> }
    if @order.repeat is some(repeat) {
      <div class="part">
        <h4 class="caption">"Afterward"</h4>
        <p class="repeat">
          match repeat {
            :daily => "Turn the row again daily."
            :every_other_day => "Turn the row again every other day."
          }
        </p>
      </div>
    }
  </section>
}

view StretchLine(line: Line) {
  <div class="part line">
    <h4>
      {span_text(line.case.place.span, state.units)}
      if line.adds_anything() { <small>" Add to this stretch alone"</small> }
    </h4>
    <div>
      for treatment in line.treatments key treatment.suspect {
        answers = treatment.telltales.map(sign => clue_text(line.case, sign, state.units))
        <p>
          <strong>{treatment.suspect.title}</strong>
          <span class="muted">" ({answers.join("; ")}). "</span>
          <Additions case={line.case} treatment={treatment}/>
        </p>
      }
      if line.says_to_cure { <p>{curing_job([line.case])}</p> }
      if line.treatments.is_empty() {
        <p>"It has no remedy. Add nothing."</p>
      } else if not line.adds_anything() {
        <p>"Add nothing."</p>
      } else if line.wants_height() {
        <p>"Measure this stretch's Height, and the order will give the amount."</p>
      }
    </div>
  </div>
}

view Additions(case: Case, treatment: Treatment) {
  found = remedy(treatment.suspect)

  if found.load is some(load) {
    if treatment.ratio is some(ratio) {
      if volume_to_add(case, ratio, state.units) is some(volume) {
        "Add about "
        <strong class="amount">"{volume.with_commas()} {state.units.volume_symbol()}"</strong>
        " of {load.material}"
      } else {
        "Add {load.material}, about {ratio.label}"
      }
      if found.extra is some(extra) { ", and {extra}" }
      "."
      if ratio != load.ratio { " With the other load, that makes {load.ratio.label}." }
    } else {
      "The other load is enough, so add nothing more for it."
    }
  } else if found.extra is some(extra) {
    "Add {extra}."
  }
}

fn first_jobs(order: WorkOrder) -> List<Text> {
  var jobs = List<Text>()
  if not order.to_probe.is_empty() {
    jobs.push(
      "Probe {spans_text(order.to_probe, state.units)} for hot spots, and stop if one reaches the fire threshold."
    )
  }

  if order.clues_to_collect > 0 {
    jobs.push(
      "Collect the {order.clues_to_collect.with_noun("clue", "clues")} that turning would lose."
    )
  }

  if not order.to_cure.is_empty() { jobs.push(curing_job(order.to_cure)) }
  if order.timing == :mild_day { jobs.push("Wait for a mild day.") }
  if order.timing == :at_once { jobs.push("Don't wait for a mild day.") }
  jobs
}

fn curing_job(cases: [Case]) -> Text { "Move {spans_text(cases, state.units)} to the curing pile." }

// Why the machine stays out.
fn reason(found: Heading, cases: [Case]) -> Text? {
  match found {
    :given(_) => order_warning(lamp_for(cases))
    :smoldering_ties => {
      tied = cases.filter(case => smoldering_ties(case.signs()))
      "Smoldering shares the lead at {spans_text(tied, state.units)}."
    }
    :lacks_remedy => {
      waiting = cases.filter(case => treatable(case.signs()).is_empty())
      "There's no remedy yet for {spans_text(waiting, state.units)}."
    }
  }
}
