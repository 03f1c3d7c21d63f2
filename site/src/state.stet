// The yard, which is saved in the browser, and the row that's being keyed.
import storage
import ./samples { sample_yard }

var opened_at = Clock.now()
live store = storage.slot("yard", sample_yard(@opened_at))

var picked_id: Int? = none

pub live units = @store.value.units
pub live thresholds = @store.value.thresholds
pub live windrows = @store.value.windrows
pub live picked = @windrows.first_where(windrow => windrow.id == @picked_id) else @windrows.first()

pub fn pick(id: Int) { @picked_id = id }
