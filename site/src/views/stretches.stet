// The row from the side, where a stretch is picked, split or joined to its neighbor.
import icons { Icon }
import widgets/dialog
import ../rules/cases { Case }
import ../rules/lamps { lamp_for }
import ../rules/row { Side, Span }
import ../rules/units { Amount, Units, symbol }
import ../state
import ../wording { span_text }
import ./lamp { Bulb }

pub view Stretches(cases: List<Case>, picked: Case, on.pick: Amount) {
  <div class="stretches" role="group" aria-label="Stretches" tabindex="-1">
    for index, case in cases key case.place.span.from {
      span = case.place.span
      if index > 0 {
        label = "Join at {state.units.show(:length, span.from)}"
        <button
          class="ghost icon small"
          aria-label={label}
          data-tip={label}
          on.click={state.join(case)}
        >
          <Icon name={icons.fold_horizontal}/>
        </button>
      }
      <button
        class="plain stretch"
        style.flex-grow="{span.to - span.from}"
        aria-pressed={case.place == picked.place}
        on.click={on.pick(span.from)}
      >
        <Bulb lamp={lamp_for([case])}/>
        {span_text(span, state.units)}
      </button>
    }
  </div>
}

pub view SplitDialog(case: Case, on.close) {
  // The cut is read in the units that the form opened with, whatever another tab saves.
  var units = state.units
  var typed =
    @units.figure(:length, case.place.span.from + (case.place.span.to - case.place.span.from) / 2)
  var observed_on = Side.head
  var was_refused = false

  live span = case.place.span

  fn submit() {
    if @units.read(:length, @typed) is some(cut) and is_inside(cut, @span, @units) {
      state.split(case, cut, @observed_on)
      on.close()
    } else {
      @was_refused = true
    }
  }

  <dialog.Dialog aria-label="Split a stretch" on.close={on.close()}>
    <form on.submit={submit()}>
      <h2>"Split {span_text(@span, @units)}"</h2>
      <p class="muted">"Where one part of a row differs from the rest, key each by itself."</p>
      <label>
        "Cut at ({symbol(:length, @units)})"
        <input inputmode="decimal" autocomplete="off" value={edit @typed}/>
      </label>
      if case.notes.has_evidence() {
        <label>
          "The observations so far were made"
          <select value={edit @observed_on}>
            <option value="head">"Before the cut"</option>
            <option value="tail">"Beyond the cut"</option>
          </select>
        </label>
      }
      if @was_refused {
        <p class="danger" role="alert">
          "Enter a distance inside {span_text(@span, @units)}, with one decimal at most."
        </p>
      }
      <footer>
        <button type="button" on.click={on.close()}>"Cancel"</button>
        <button class="primary">"Split it"</button>
      </footer>
    </form>
  </dialog.Dialog>
}

// An end that was set in other units is shown rounded, and a cut at that figure would leave a
// sliver.
fn is_inside(cut: Amount, span: Span, units: Units) -> Bool {
  ends = [units.figure(:length, span.from), units.figure(:length, span.to)]
  span.from < cut < span.to and not ends.has(units.figure(:length, cut))
}
