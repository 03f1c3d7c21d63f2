// A key that finds what is wrong with a compost windrow, before turning it wipes out the clues.
import icons { Icon }
import widgets/dialog
import widgets/toasts
import widgets/tooltips
import ./state
import ./views/bench { Bench }
import ./views/panel { Panel }
import ./views/settings { Settings }

// A turn is never recorded without asking first.
claim before state.turn(_) { dialog.confirm returned true }

view Page() {
  var shows_settings = false

  <div class="dark desk">
    <header class="masthead">
      <hgroup>
        <h1>"Windrow Fault Key"</h1>
        <p>"Turning a row wipes out its clues. Pick one, and read it first."</p>
      </hgroup>
      <button class="ghost" on.click={@shows_settings = true}>
        <Icon name={icons.sliders_horizontal}/>"Thresholds"
      </button>
    </header>
    <main>
      <Panel/>
      if state.picked is some(windrow) { <Bench key={windrow.id} windrow={windrow}/> }
    </main>
    if @shows_settings { <Settings on.close={@shows_settings = false}/> }
    <dialog.ConfirmDialog/>
    <toasts.ToastList/>
    <tooltips.Tooltips/>
  </div>
}
