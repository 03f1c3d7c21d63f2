// The yard, which is saved in the browser, and the row that's being keyed.
import storage
import widgets/toasts
import ./rules/notes { Entry }
import ./rules/row { Refusal }
import ./rules/yard { Case }
import ./samples { sample_yard }

var opened_at = Clock.now()
live store = storage.slot("yard", sample_yard(@opened_at))

var picked_id: Int? = none

pub live units = @store.value.units
pub live thresholds = @store.value.thresholds
pub live windrows = @store.value.windrows
pub live picked = @windrows.first_where(windrow => windrow.id == @picked_id) else @windrows.first()

pub fn pick(id: Int) { @picked_id = id }

// The entry is made in the case that the person was looking at. If another tab has turned the row
// in the meantime, it's refused.
pub fn enter(case: Case, entry: Entry) {
  now = Clock.now()
  @store.change(
    yard => yard.windrow(case.windrow_id).row.enter(case.place, entry, now)
  ) catch refusal {
    report(refusal)
  }
}

fn report(refusal: Refusal) {
  toasts.show("Nothing was changed. {refusal.reason}", kind: :error)
}
