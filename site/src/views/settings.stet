// The form for the yard's units and thresholds.
import widgets/dialog
import ../rules/draft { Draft, Unreadable }
import ../rules/edited { Edited }
import ../rules/thresholds { Gauge, Limit, OutOfOrder, Thresholds }
import ../rules/units { Units, symbol }
import ../state
import ../wording { expected_number }

pub view Settings(on.close) {
  var opened = Draft { base: state.thresholds, units: state.units }
  var edited = @opened
  var problem: Text? = none

  // Reads what's been typed and shows it in the given units, or else says what's wrong with it.
  fn settle(wanted: Units) {
    @problem = none
    @edited = @edited.in_units(wanted) catch error {
      @problem = match error {
        Unreadable(bad) => "{name_of(bad.limit)}: {expected_number(bad.limit.gauge, @edited.units)}"
        OutOfOrder(bad) =>
          "{name_of(bad.limit)} has to be above {bad.below.band.label.lower_ascii()}."
      }

      return
    }
  }

  fn save() {
    settle(@edited.units)
    if @problem is not none { return }
    state.set_thresholds(
      Edited { from: @opened.base, to: @edited.base },
      Edited { from: @opened.units, to: @edited.units },
    ) catch clash {
      @problem = "Another tab has changed the figures for {clash.limit.gauge.question().title}, and yours clash with them. Cancel, and open the thresholds again."
      return
    }

    on.close()
  }

  fn restore() {
    (@edited, @problem) = (Draft { base: Thresholds.usual(), units: @edited.units }, none)
  }

  <dialog.AlertDialog class="roomy" aria-label="Yard thresholds" on.close={on.close()}>
    <form on.submit={save()}>
      <h2>"Yard thresholds"</h2>
      <p class="muted">
        "Each figure is where a band begins. A change applies to the readings you've taken since each row's last turn. Earlier rounds keep the thresholds of their day."
      </p>
      <select aria-label="Units" value={@edited.units} on.change={settle(value)}>
        for choice in Units.all { <option value={choice.name}>{choice.label}</option> }
      </select>
      <div class="gauges">
        for gauge in Gauge.all { <Limits gauge={gauge} edited={edit @edited}/> }
      </div>
      if @problem is some(message) { <p class="danger" role="alert">{message}</p> }
      <footer>
        <button type="button" class="ghost" on.click={restore()}>"Use the usual figures"</button>
        <button type="button" on.click={on.close()}>"Cancel"</button>
        <button class="primary">"Save"</button>
      </footer>
    </form>
  </dialog.AlertDialog>
}

view Limits(gauge: Gauge, edit edited: Draft) {
  <div class="gauge">
    <h3 class="caption">{gauge.question().title}</h3>
    for limit in gauge.limits() {
      <label>
        {limit.band.label}
        <span class="input">
          <input
            aria-label={name_of(limit)}
            inputmode="decimal"
            autocomplete="off"
            value={@edited.text(limit)}
            on.input={@edited.typed[limit] = value}
          />
          <span>{symbol(gauge.quantity, @edited.units)}</span>
        </span>
      </label>
    }
  </div>
}

fn name_of(limit: Limit) -> Text {
  "{limit.gauge.question().title} {limit.band.label.lower_ascii()}"
}
