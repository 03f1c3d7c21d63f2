// The yard at a glance, with each row in cross-section.
import ../rules/diagnosis { verdict }
import ../rules/inquiry { clues_at_risk }
import ../rules/yard { Windrow }
import ../state
import ../wording { headline }
import ./section { Section }

pub view Panel() {
  <ul class="panel" aria-label="Rows">
    for windrow in state.windrows { <li><Bay windrow={windrow}/></li> }
  </ul>
}

view Bay(windrow: Windrow) {
  live is_lit = windrow.row.stretches.any(
    stretch => not clues_at_risk(stretch.notes, state.thresholds).is_empty()
  )

  <button
    class="plain bay"
    aria-pressed={state.picked?.id == windrow.id}
    on.click={state.pick(windrow.id)}
  >
    <span class="bay-title">
      <strong>{windrow.name}</strong>
      <small>{windrow.contents}</small>
      <span
        class="lamp"
        class.lit={@is_lit}
        role="img"
        aria-label={if @is_lit { "Lamp lit" } else { "Lamp out" }}
      ></span>
    </span>
    <span class="sections">
      for i, stretch in windrow.row.stretches key i {
        <Section notes={stretch.notes} thresholds={state.thresholds}/>
      }
    </span>
    for i, stretch in windrow.row.stretches key i {
      found = verdict(stretch.notes.signs(state.thresholds))
      <span class="bay-verdict" class.muted={found == :unkeyed} class.danger={found == :fire}>
        {headline(found)}
      </span>
    }
  </button>
}
