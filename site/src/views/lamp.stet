// The lamp that warns against turning. The machine turns the whole row, so it heeds every stretch.
import ../rules/cases { Case }
import ../rules/lamps { Lamp, lamp_for }
import ../state
import ../wording { caution_text, readout_heading, readout_lines }

pub view Bulb(lamp: Lamp) {
  <span
    class="lamp"
    class.lit={lamp == :lit}
    class.carried={lamp == :carried}
    class.smoldering={lamp == :smoldering}
    class.fire={lamp == :fire}
    role="img"
    aria-label={lamp.label}
  ></span>
}

pub view LampReadout(cases: List<Case>) {
  live lamp = lamp_for(cases)

  <div class="readout" role="status">
    <Bulb lamp={@lamp}/>
    <div>
      <strong class.danger={@lamp.is_red} class.amber={@lamp == :lit}>
        {readout_heading(@lamp, cases)}
      </strong>
      for index, line in readout_lines(@lamp, cases, state.units) key index {
        <small>{line}</small>
      }
      if caution_text(cases, state.units) is some(caution) {
        <span class="caution danger">{caution}</span>
      }
    </div>
  </div>
}
