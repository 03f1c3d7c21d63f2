// Recording a turn, which ends the round, and undoing one.
import icons { Icon }
import locale
import widgets/dialog
import ../local_time { TimeField }
import ../rules/cases { Case }
import ../rules/caution { is_ready_to_turn }
import ../rules/lamps { lamp_for }
import ../rules/row { Span }
import ../rules/turn_time { Observation, WrongTime }
import ../rules/yard { Windrow }
import ../state
import ../wording { caution_text, span_text, turn_warning }
import ./clicks { is_first_click }

const filing = "What you've observed is filed under earlier turns, and the key starts afresh."

type Reply = not_yet | turned(TimeField)

// The dialog of Record a turn. `problem` is why its last time was refused, and `reply` is none
// until it's answered.
data Asking {
  title: Text,
  detail: Text,
  is_safe: Bool,
  problem: Text? = none,
  reply: Reply? = none,
}

var asking: Asking? = none

pub view TurnButton(windrow: Windrow, cases: List<Case>) {
  <button class.primary={is_ready_to_turn(cases)} on.click={ask_to_turn(windrow, cases)}>
    <Icon name={icons.tractor}/>"Record a turn"
  </button>
}

action ask_to_turn(windrow: Windrow, cases: List<Case>) {
  skip if running

  lamp = lamp_for(cases)
  warnings = [caution_text(cases, state.units), turn_warning(lamp, cases)].filter_map(text => text)
  var question = Asking {
    title: "Record a turn of {windrow.name}?",
    detail: (warnings + [filing]).join(" "),
    is_safe: lamp == :out,
  }

  on_exit(() => @asking = none)

  loop {
    time = await confirm_turn(question) else break
    problem = record_turn(windrow, time) else break
    question.problem = problem
  }
}

// Shows the dialog, and waits for its next answer. A yes comes with the field as it then stands.
fn confirm_turn(question: Asking) -> TimeField? {
  @asking = question
  await until @asking?.reply is not none
  if @asking?.reply is some(:turned(time)) { time } else { none }
}

fn answer(reply: Reply) {
  if edit @asking is some(open) { open.reply = reply }
}

// Returns what's wrong with the time, if that's why the turn wasn't recorded.
fn record_turn(windrow: Windrow, time: TimeField) -> Text? {
  given = time.given() catch unread { return unread.reason }
  wrong_time_text(try state.turn(windrow, given))
}

// The page draws this once, so that it stays even if another tab removes the row.
pub view TurnDialog() {
  if @asking is some(shown) {
    <TurnForm shown={shown} on.reply={answer(value)}/>
  }
}

view TurnForm(shown: Asking, on.reply: Reply) {
  var time = TimeField(Clock.now())

  <dialog.AlertDialog
    aria-labelledby="turn-title"
    aria-describedby="turn-detail"
    on.close={on.reply(:not_yet)}
  >
    <form novalidate on.submit={on.reply(:turned(@time))} on.keydown={@time.note_key()}>
      <h2 id="turn-title">{shown.title}</h2>
      <p id="turn-detail" class="muted">{shown.detail}</p>

      // Without a `max`, the year takes six digits, and swallows the hour that's typed after it.
      <label>
        "When it was turned"
        <input
          type="datetime-local"
          max="9999-12-31T23:59"
          value={@time.text()}
          on.input={@time.note_input(value)}
        />
      </label>
      if shown.problem is some(message) { <p class="danger" role="alert">{message}</p> }
      <footer>
        <button type="button" autofocus on.click={on.reply(:not_yet)}>"Not yet"</button>

        // A double click's second half mustn't take a figure that its first half had filled in.
        <button
          class={if shown.is_safe { "primary" } else { "danger" }}
          on.mousedown={if is_first_click(event) { @time.note_press() }}
        >
          if shown.is_safe { "It's been turned" } else { "It's been turned anyway" }
        </button>
      </footer>
    </form>
  </dialog.AlertDialog>
}

fn wrong_time_text(wrong: WrongTime) -> Text {
  match wrong {
    :in_future => "That time is in the future."
    :too_soon(previous) =>
      "It has to be later than the row's previous turn, on {locale.date_time(previous)}."
    :observed_since(later) => observed_since_text(later)
  }
}

fn observed_since_text(later: [Observation]) -> Text {
  var titles = Map<Span, List<Text>>()
  for seen in later {
    titles.get_or_insert(seen.span, []).push(seen.question.title)
  }

  listed = titles.map((span, named) => "{named.join(", ")} at {span_text(span, state.units)}")
  last = later.map(seen => seen.at).max() else panic("something was observed")
  "The row was observed after that time, as late as {locale.date_time(last)}: {listed.join("; ")}. If the time is right, withdraw what came after it, record the turn, and enter that again."
}

pub view UndoButton(windrow: Windrow) {
  <button class="small" on.click={ask_to_undo(windrow)}>"Undo the last turn"</button>
}

action ask_to_undo(windrow: Windrow) {
  skip if running

  last = windrow.row.turns.last() else panic("there is a turn to undo")
  if await dialog.confirm(
    "Undo the turn of {windrow.name} on {locale.date_time(last.at)}?",
    detail: "Do this only if the row wasn't really turned, or to record the turn again, since what you observed before will count again. Any splits, joins and skips made since are dropped.",
    accept: "Undo it",
    decline: "Keep it",
    is_destructive: true,
  ) {
    state.undo_turn(windrow, last)
  }
}
