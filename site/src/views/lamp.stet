// The lamp that warns against turning. The machine turns the whole row, so it heeds every stretch.
import ../state
import ../wording { carried_warning, caution_text, loss_text, span_text }
import ../rules/cases { Case }
import ../rules/lamps { Lamp, lamp_for }

pub view Bulb(lamp: Lamp) {
  <span
    class="lamp"
    class.lit={lamp == :lit}
    class.carried={lamp == :carried}
    class.smoldering={lamp == :smoldering}
    class.fire={lamp == :fire}
    role="img"
    aria-label={lamp.label}
  ></span>
}

pub view LampReadout(cases: List<Case>) {
  live lamp = lamp_for(cases)

  <div class="readout" role="status">
    <Bulb lamp={@lamp}/>
    <div>
      match @lamp {
        :fire => {
          <strong class="danger">"Do not turn this row"</strong>
          <small>"It shows signs of fire, which air would feed."</small>
        }
        :smoldering | :carried => {
          <strong class="danger">"Do not turn this row"</strong>
          if @lamp == :carried {
            <small>{carried_warning}</small>
          } else {
            <small>"Smoldering is suspected, and air could set it alight."</small>
          }
          if cases.any(case => not case.clues_at_risk().is_empty()) {
            <small>"{loss_text(cases)}: {breakdown(cases)}"</small>
          }
        }
        :lit => {
          <strong class="amber">{loss_text(cases)}</strong>
          <small>{breakdown(cases)}</small>
        }
        :out => {
          <strong>"Turning would lose no useful clue"</strong>
          <small>"The fragile evidence is in."</small>
        }
      }
      if caution_text(cases, state.units) is some(caution) {
        <span class="caution danger">{caution}</span>
      }
    </div>
  </div>
}

fn breakdown(cases: [Case]) -> Text {
  if cases is [only] {
    return only.clues_at_risk().map(question => question.title).join(", ")
  }

  cases
    .map(case => "{case.clues_at_risk().size} at {span_text(case.place.span, state.units)}")
    .join(", ")
}
