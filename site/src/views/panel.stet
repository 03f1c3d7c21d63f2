// The yard at a glance, with each row in cross-section.
import ../rules/cases { open_cases }
import ../rules/diagnosis { verdict }
import ../rules/lamps { lamp_for }
import ../rules/work_order { heading }
import ../rules/yard { Windrow }
import ../state
import ../wording { card_warning, headline }
import ./lamp { Bulb }
import ./section { Section }

pub view Panel() {
  <ul class="panel" aria-label="Rows">
    for windrow in state.windrows {
      count = windrow.row.stretches.size
      <li style.width="{4 + 8 * count}rem" style.max-width="{7 + 12 * count}rem">
        <Bay windrow={windrow}/>
      </li>
    }
  </ul>
}

view Bay(windrow: Windrow) {
  live cases = open_cases(windrow, state.thresholds)
  live lamp = lamp_for(@cases)
  live order = heading(@cases)

  <button
    class="plain bay"
    aria-pressed={state.picked?.id == windrow.id}
    on.click={state.pick(windrow.id)}
  >
    <span class="bay-title">
      <strong>{windrow.name}</strong>
      <small>{windrow.contents}</small>
      <Bulb lamp={@lamp}/>
    </span>
    <span class="sections">
      for case in @cases key case.place.span.from {
        found = verdict(case.signs())
        <Section notes={case.notes} thresholds={case.thresholds}/>
        <span class="bay-verdict" class.muted={found == :unkeyed} class.danger={found == :fire}>
          {headline(found)}
        </span>
      }
    </span>
    <span
      class="bay-order"
      class.muted={@order is not :given(_)}
      class.danger={@order == :given(:keep_out)}
    >
      {@order.label()}
    </span>
    if card_warning(@lamp) is some(warning) { <span class="bay-warning danger">{warning}</span> }
  </button>
}
