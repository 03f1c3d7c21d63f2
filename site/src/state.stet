// The yard, which is saved in the browser, and the row and the stretch that this tab is keying.
import json { Json }
import storage
import widgets/toasts
import ./rules/cases { Case }
import ./rules/edited { Edited }
import ./rules/notes { Entry }
import ./rules/row { Change, Refusal, Row, Side, Turn }
import ./rules/thresholds { Thresholds }
import ./rules/turn_time { WrongTime }
import ./rules/units { Amount, Units }
import ./rules/yard { Windrow, read_yard }
import ./samples { sample_yard }

var opened_at = Clock.now()

// Only the area `:unsent` outlasts a browser that's killed. Earlier builds saved in `:local`, and
// their yard stands in until the first change. It's never written or erased.
live earlier = storage.slot("yard", sample_yard(@opened_at), from_text: read_yard)
live store = storage.slot("yard", @earlier.value, from_text: read_yard, area: :unsent)

// The stretch is picked by a point in it, which a split or a join can't take away.
data Pick { windrow_id: Int? = none, point: Amount = 0 }
pub Pick is Json

// A pick that can't be saved loses no work, so it gets no notice.
live last_pick = storage.slot("pick", Pick {}, area: :session, shows_notice: false)

pub live is_unreadable = @store.is_unreadable or (@store.found is none and @earlier.is_unreadable)
pub live units = @store.value.units
pub live thresholds = @store.value.thresholds
pub live windrows = @store.value.windrows

pub live picked =
  @windrows.first_where(windrow => windrow.id == @last_pick.value.windrow_id) else @windrows.first()

// A point in a row that has gone says nothing about the row that takes its place.
pub live picked_point = if @picked?.id == @last_pick.value.windrow_id {
  @last_pick.value.point
} else {
  0
}

pub fn pick(id: Int) {
  if id != @picked?.id { pick_at(id, 0) }
}

pub fn pick_at(windrow_id: Int, point: Amount) { @last_pick.set(Pick { windrow_id, point }) }

pub fn add_row(name: Str, contents: Str, length: Amount) {
  pick_at(@store.change(yard => yard.add(name, contents, Row(length))), 0)
}

pub fn describe_row(id: Int, name: Edited<Text>, contents: Edited<Text>) {
  @store.change(yard => yard.describe(id, name, contents)) catch refusal { report(refusal) }
}

pub fn remove_row(id: Int) { @store.change(yard => yard.remove(id)) }

pub fn set_thresholds(chosen: Edited<Thresholds>, shown_in: Edited<Units>) {
  @store.change(yard => yard.set_thresholds(chosen, shown_in))
}

// An entry, a turn or an undo names the round that the person was looking at, so it's refused if
// another tab has turned the row, or undone a turn, in the meantime.
pub fn enter(case: Case, entry: Entry) { change_row(case.windrow_id, :enter(case.place, entry)) }

// Returns what's wrong with the time, if that's why the turn was refused.
pub fn turn(windrow: Windrow, at: Moment?) -> WrongTime? {
  change_row(windrow.id, :turn(windrow.row.round(), at))
}

pub fn undo_turn(windrow: Windrow, last: Turn) {
  change_row(windrow.id, :undo_turn(windrow.row.round(), last.serial))
}

pub fn split(case: Case, cut: Amount, observed_on: Side) {
  change_row(case.windrow_id, :split(case.place.span, cut, observed_on))
}

// Joins the case's stretch to the one before it.
pub fn join(case: Case) { change_row(case.windrow_id, :join(case.place.span.from)) }

// Only a turn has a time that can be wrong.
fn change_row(id: Int, change: Change) -> ignorable WrongTime? {
  now = Clock.now()
  @store.change(yard => yard.change_row(id, change, now)) catch error {
    match error {
      Refusal(refusal) => report(refusal)
      WrongTime(wrong) => return wrong
    }
  }

  none
}

fn report(refusal: Refusal) {
  toasts.show("Nothing was changed. {refusal.reason}", kind: :error)
}
