// Adding a row, renaming one and removing one.
import unicode
import widgets/dialog
import ../rules/edited { Edited }
import ../rules/units { symbol }
import ../rules/yard { Windrow }
import ../state

// `existing` is none for a new row.
pub view RowForm(existing: Windrow? = none, on.close) {
  // These stay as they were when the form opened, whatever another tab saves.
  var opened = existing
  var units = state.units

  var name: Text = existing?.name else ""
  var contents: Text = existing?.contents else ""
  var length = ""
  var problem: Text? = none

  fn submit() {
    @problem = name_problem(unicode.trim(@name), existing?.id, state.windrows)
    if @problem is not none { return }

    if @opened is some(windrow) {
      state.describe_row(
        windrow.id,
        Edited { from: windrow.name, to: unicode.trim(@name) },
        Edited { from: windrow.contents, to: unicode.trim(@contents) },
      )
    } else if @units.read(:length, @length) is some(amount) and amount > 0 {
      state.add_row(unicode.trim(@name), unicode.trim(@contents), amount)
    } else {
      @problem = "Enter a length above zero, with one decimal at most."
      return
    }

    on.close()
  }

  <dialog.AlertDialog aria-label="Row" on.close={on.close()}>
    <form on.submit={submit()}>
      <h2>
        if existing is none { "A new row" } else { "Edit this row" }
      </h2>
      <label>"Name" <input maxlength="40" value={edit @name}/></label>
      <label>"What's in it" <input maxlength="80" value={edit @contents}/></label>
      if existing is none {
        <label>
          "Length ({symbol(:length, @units)})"
          <input inputmode="decimal" value={edit @length}/>
        </label>
      }
      if @problem is some(message) { <p class="danger" role="alert">{message}</p> }
      <footer>
        if existing is some(windrow) {
          <button type="button" class="ghost danger" on.click={ask_to_remove(windrow)}>
            "Remove"
          </button>
        }
        <button type="button" on.click={on.close()}>"Cancel"</button>
        <button class="primary">"Save"</button>
      </footer>
    </form>
  </dialog.AlertDialog>
}

// A finding names its row, so two rows with one name could send the machine to the wrong one.
fn name_problem(name: Str, id: Int?, windrows: [Windrow]) -> Text? {
  if name.is_empty() { return "Give the row a name." }

  is_taken =
    windrows.any(other => other.id != id and unicode.name_key(other.name) == unicode.name_key(name))
  if is_taken { "Another row has that name." } else { none }
}

action ask_to_remove(windrow: Windrow) {
  skip if running

  if await dialog.confirm(
    "Remove {windrow.name}?",
    detail: "Its observations and its earlier turns go with it.",
    accept: "Remove it",
    decline: "Keep it",
    is_destructive: true,
  ) {
    state.remove_row(windrow.id)
  }
}
