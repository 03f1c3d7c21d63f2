// The yard, which is saved in the browser, and the row that's being keyed.
import storage
import widgets/toasts
import ./rules/notes { Entry }
import ./rules/row { Refusal, Row, Side }
import ./rules/thresholds { Thresholds }
import ./rules/units { Amount, Units }
import ./rules/yard { Case, Windrow }
import ./samples { sample_yard }

var opened_at = Clock.now()
live store = storage.slot("yard", sample_yard(@opened_at))

var picked_id: Int? = none

pub live is_unreadable = @store.is_unreadable
pub live units = @store.value.units
pub live thresholds = @store.value.thresholds
pub live windrows = @store.value.windrows
pub live picked = @windrows.first_where(windrow => windrow.id == @picked_id) else @windrows.first()

pub fn pick(id: Int) { @picked_id = id }

pub fn add_row(name: Str, contents: Str, length: Amount) {
  @picked_id = @store.change(yard => yard.add(name, contents, Row(length)))
}

pub fn describe_row(id: Int, name: Str, contents: Str) {
  @store.change(yard => {
    edit windrow = yard.windrow(id)
    windrow.name = name
    windrow.contents = contents
  }) catch refusal {
    report(refusal)
  }
}

pub fn remove_row(id: Int) {
  @store.change(yard => yard.windrows.retain(windrow => windrow.id != id))
}

pub fn set_thresholds(chosen: Thresholds, shown_in: Units) {
  @store.change(yard => (yard.thresholds, yard.units) = (chosen, shown_in))
}

// An entry or a turn names the round that the person was looking at, so it's refused if another tab
// has turned the row in the meantime.
pub fn enter(case: Case, entry: Entry) {
  now = Clock.now()
  change_row(case.windrow_id, row => row.enter(case.place, entry, now))
}

pub fn turn(windrow: Windrow) {
  (now, in_force) = (Clock.now(), @thresholds)
  change_row(windrow.id, row => row.turn(windrow.row.round(), in_force, now))
}

pub fn undo_turn(windrow: Windrow) { change_row(windrow.id, row => row.undo_turn()) }

pub fn split(case: Case, cut: Amount, observed_on: Side) {
  change_row(case.windrow_id, row => row.split(case.place.span, cut, observed_on))
}

// Joins the case's stretch to the one before it.
pub fn join(case: Case) {
  change_row(case.windrow_id, row => row.join(case.place.span.from))
}

fn change_row(id: Int, change: pure fn(edit Row) fails Refusal) {
  @store.change(yard => change(edit yard.windrow(id).row)) catch refusal { report(refusal) }
}

fn report(refusal: Refusal) {
  toasts.show("Nothing was changed. {refusal.reason}", kind: :error)
}
