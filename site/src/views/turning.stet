// Recording a turn, which ends the round, and undoing one.
import icons { Icon }
import locale
import widgets/dialog
import ../rules/yard { Case, Windrow, is_ready_to_turn, lamp_for }
import ../state
import ../wording { carried_warning, caution_text, loss_text }

pub view TurnButton(windrow: Windrow, cases: List<Case>) {
  <button class.primary={is_ready_to_turn(cases)} on.click={ask_to_turn(windrow, cases)}>
    <Icon name={icons.tractor}/>"Record a turn"
  </button>
}

action ask_to_turn(windrow: Windrow, cases: List<Case>) {
  skip if running

  is_safe = lamp_for(cases) == :out
  accept = if is_safe { "It's been turned" } else { "It's been turned anyway" }
  caution = caution_text(cases, state.units).map(text => "{text} ") else ""
  if await dialog.confirm(
    "Record a turn of {windrow.name}?",
    detail: caution + warning(cases),
    accept: accept,
    decline: "Not yet",
    is_destructive: not is_safe,
  ) {
    _ = state.turn(windrow, none)
  }
}

fn warning(cases: [Case]) -> Text {
  filing = "What you've observed is filed under earlier turns, and the key starts afresh."
  match lamp_for(cases) {
    :fire => "This row shows signs of fire, and turning could set it alight. {filing}"
    :smoldering =>
      "Do not turn this row. Smoldering is suspected, and turning could set it alight. {filing}"
    :carried => "Do not turn this row. {carried_warning} {filing}"
    :lit => "{loss_text(cases)}. {filing}"
    :out => filing
  }
}

pub view UndoButton(windrow: Windrow) {
  <button class="small" on.click={ask_to_undo(windrow)}>"Undo the last turn"</button>
}

action ask_to_undo(windrow: Windrow) {
  skip if running

  last = windrow.row.turns.last() else panic("there is a turn to undo")
  if await dialog.confirm(
    "Undo the turn of {windrow.name} on {locale.date_time(last.at)}?",
    detail: "Do this only if the row wasn't really turned, since what you observed before will count again. Any splits, joins and skips made since are dropped.",
    accept: "Undo it",
    decline: "Keep it",
    is_destructive: true,
  ) {
    state.undo_turn(windrow)
  }
}
