// A date and a time as a field holds them: to the minute, in the browser's own time zone.
import locale
import time

pub table BadEntry | reason: Str {
  incomplete       | "Enter the whole date and time."
  skipped          | "There was no such time that day, since the clocks went forward."
}

// `typed` is none while the field has been left alone. `was_half_typed` says that it was half typed
// as the latest click or tap on the form's button began, with no key since. The click itself is too
// late to ask, since the browser fills in a lone 0 as the focus leaves it.
pub type TimeField { opened_at: Moment, typed: Text? = none, was_half_typed: Bool = false }

pub fn TimeField.new(opened_at: Moment) -> TimeField { TimeField { opened_at } }

pub fn TimeField.text(self) -> Text { @typed else field_text(@opened_at) }

pub fn TimeField.note_input(edit self, text: Str) { @typed = text }

pub fn TimeField.note_key(edit self) { @was_half_typed = false }

pub fn TimeField.note_press(edit self) { @was_half_typed = @is_half_typed() }

// While any part of the time is missing, the browser gives "" for the whole of it.
fn TimeField.is_half_typed(self) -> Bool { @typed == "" }

// The time that was given, or none if the field was left alone.
pub fn TimeField.given(self) -> Moment? {
  if @was_half_typed { fail BadEntry.incomplete }
  read_time(try @typed)
}

// The moment at which a clock in UTC shows what the browser's shows at this one.
fn on_the_wall(at: Moment) -> Moment {
  at + (locale.utc_offset(at) else panic("a browser knows its own zone"))
}

// As in "2027-03-01T11:30".
fn field_text(at: Moment) -> Text {
  (day, of_day) = (time.date(on_the_wall(at)), time.time_of_day(on_the_wall(at)))
  "{day}T{of_day.hour.zero_pad(2)}:{of_day.minute.zero_pad(2)}"
}

fn read_time(text: Str) -> Moment {
  (day_text, some(time_text)) = text.cut('T') else fail BadEntry.incomplete
  day = time.Date.parse(day_text) else fail BadEntry.incomplete
  of_day = time.TimeOfDay.parse(time_text) else fail BadEntry.incomplete

  // The field is blank while any part is missing, but it takes a year of "27" for 0027.
  if day.year < 1000 { fail BadEntry.incomplete }

  at = locale.moment_at(day, of_day) else panic("a browser knows its own zone")
  if on_the_wall(at) != day.at(of_day) { fail BadEntry.skipped }
  at
}
