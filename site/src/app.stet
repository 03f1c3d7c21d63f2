// A key that finds what is wrong with a compost windrow, before turning it wipes out the clues.
import icons { Icon }
import widgets/dialog
import widgets/toasts
import widgets/tooltips
import ./rules/yard { Yard }
import ./state
import ./views/bench { Bench }
import ./views/panel { Panel }
import ./views/row_form { RowForm }
import ./views/settings { Settings }
import ./views/turning { TurnDialog }

// No turn is recorded or undone, and no row removed, without asking first.
claim before state.turn(_, _) { turning.confirm_turn returned some(_) }
claim before state.undo_turn(_, _) { dialog.confirm returned true }
claim before state.remove_row(_) { dialog.confirm returned true }

// Nor can other code go around those three, and have the yard do it.
claim before Yard.change_row(_, _, change, _) {
  (change is not :turn(_, _) or turning.confirm_turn returned some(_))
    and (change is not :undo_turn(_, _) or dialog.confirm returned true)
}

claim before Yard.remove(_, _) { dialog.confirm returned true }

view Page() {
  var is_adding = false
  var shows_settings = false

  <div class="dark desk">
    <header class="masthead">
      <hgroup>
        <h1>"Windrow Fault Key"</h1>
        <p>"Turning a row wipes out its clues. Pick one, and read it first."</p>
      </hgroup>
      <button class="ghost" on.click={@is_adding = true}>
        <Icon name={icons.plus}/>"Add a row"
      </button>
      <button class="ghost" on.click={@shows_settings = true}>
        <Icon name={icons.sliders_horizontal}/>"Thresholds"
      </button>
    </header>
    <main>
      if state.is_unreadable {
        <p class="alert warning" role="alert">
          "The saved yard couldn't be read, so this is an older copy of it, or the sample rows."
        </p>
      }
      <Panel/>
      if state.picked is some(windrow) {
        <Bench key={windrow.id} windrow={windrow}/>
      } else {
        <p class="plate empty">"The yard is empty. Add a row to start keying."</p>
      }
    </main>
    if @is_adding { <RowForm on.close={@is_adding = false}/> }
    if @shows_settings { <Settings on.close={@shows_settings = false}/> }
    <TurnDialog/>
    <dialog.ConfirmDialog/>
    <toasts.ToastList/>
    <tooltips.Tooltips/>
  </div>
}
