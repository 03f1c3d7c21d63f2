// Recording a turn, which ends the round, and undoing one.
import icons { Icon }
import locale
import widgets/dialog
import ../local_time { BadEntry, field_text, read_time }
import ../rules/cases { Case }
import ../rules/caution { is_ready_to_turn }
import ../rules/lamps { lamp_for }
import ../rules/row { Span }
import ../rules/turn_time { Observation, WrongTime }
import ../rules/yard { Windrow }
import ../state
import ../wording { caution_text, span_text, turn_warning }
import ./answer { is_first_click }

const filing = "What you've observed is filed under earlier turns, and the key starts afresh."

data Asking { title: Text, detail: Text, is_safe: Bool, opened_at: Moment }

var asking: Asking? = none
var reply: Bool? = none
var problem: Text? = none

// This is none while the time has been left alone.
var typed: Text? = none

// Whether the time was half typed as the latest click or tap on the button began, with no key
// since. The click itself is too late to ask, since the browser fills in a lone 0 as the focus
// leaves it.
var was_half_typed = false

pub view TurnButton(windrow: Windrow, cases: List<Case>) {
  <button class.primary={is_ready_to_turn(cases)} on.click={ask_to_turn(windrow, cases)}>
    <Icon name={icons.tractor}/>"Record a turn"
  </button>
}

action ask_to_turn(windrow: Windrow, cases: List<Case>) {
  skip if running

  lamp = lamp_for(cases)
  warnings = [caution_text(cases, state.units), turn_warning(lamp, cases)].filter_map(text => text)
  @asking = Asking {
    title: "Record a turn of {windrow.name}?",
    detail: (warnings + [filing]).join(" "),
    is_safe: lamp == :out,
    opened_at: Clock.now(),
  }

  (@typed, @was_half_typed, @problem) = (none, false, none)
  on_exit(() => @asking = none)

  while await is_confirmed() {
    if @was_half_typed {
      @problem = BadEntry.incomplete.reason
      continue
    }

    given = @typed.map(text => read_time(text)) catch unread {
      @problem = unread.reason
      continue
    }

    wrong = state.turn(windrow, given) else break
    @problem = wrong_time_text(wrong)
  }
}

// Waits for the dialog's next answer.
fn is_confirmed() -> Bool {
  @reply = none
  await until @reply is not none
  @reply == true
}

// The page draws this once, so that it stays even if another tab removes the row.
pub view TurnDialog() {
  shown = @asking else return

  <dialog.AlertDialog
    aria-labelledby="turn-title"
    aria-describedby="turn-detail"
    on.close={@reply = false}
  >
    <form novalidate on.submit={@reply = true} on.keydown={@was_half_typed = false}>
      <h2 id="turn-title">{shown.title}</h2>
      <p id="turn-detail" class="muted">{shown.detail}</p>

      // Without a `max`, the year takes six digits, and swallows the hour that's typed after it.
      <label>
        "When it was turned"
        <input
          type="datetime-local"
          max="9999-12-31T23:59"
          value={@typed else field_text(shown.opened_at)}
          on.input={@typed = value}
        />
      </label>
      if @problem is some(message) { <p class="danger" role="alert">{message}</p> }
      <footer>
        <button type="button" autofocus on.click={@reply = false}>"Not yet"</button>
        <button
          class={if shown.is_safe { "primary" } else { "danger" }}
          on.mousedown={if is_first_click(event) { @was_half_typed = @typed == "" }}
        >
          if shown.is_safe { "It's been turned" } else { "It's been turned anyway" }
        </button>
      </footer>
    </form>
  </dialog.AlertDialog>
}

fn wrong_time_text(wrong: WrongTime) -> Text {
  match wrong {
    :in_future => "That time is in the future."
    :too_soon(previous) =>
      "It has to be later than the row's previous turn, on {locale.date_time(previous)}."
    :observed_since(later) => observed_since_text(later)
  }
}

fn observed_since_text(later: [Observation]) -> Text {
  var titles = Map<Span, List<Text>>()
  for seen in later {
    titles.get_or_insert(seen.span, []).push(seen.question.title)
  }

  listed = titles.map((span, named) => "{named.join(", ")} at {span_text(span, state.units)}")
  last = later.map(seen => seen.at).max() else panic("something was observed")
  "The row was observed after that time, as late as {locale.date_time(last)}: {listed.join("; ")}. If the time is right, withdraw what came after it, record the turn, and enter that again."
}

pub view UndoButton(windrow: Windrow) {
  <button class="small" on.click={ask_to_undo(windrow)}>"Undo the last turn"</button>
}

action ask_to_undo(windrow: Windrow) {
  skip if running

  last = windrow.row.turns.last() else panic("there is a turn to undo")
  if await dialog.confirm(
    "Undo the turn of {windrow.name} on {locale.date_time(last.at)}?",
    detail: "Do this only if the row wasn't really turned, or to record the turn again, since what you observed before will count again. Any splits, joins and skips made since are dropped.",
    accept: "Undo it",
    decline: "Keep it",
    is_destructive: true,
  ) {
    state.undo_turn(windrow, last)
  }
}
