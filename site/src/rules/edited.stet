// A value as a form first showed it, and as the person left it.
pub data Edited<T> { from: T, to: T }

// What they didn't change stays as it's saved now, since another tab may have changed it.
pub fn Edited.over<T: Equal + Copy>(self, saved: T) -> T {
  claim result == saved or @to != @from
  claim result == @to or @to == @from

  if @to == @from { saved } else { @to }
}
