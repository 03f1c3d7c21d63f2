// Thresholds as they're being edited.
import ./thresholds { Limit, Thresholds }
import ./units { Amount, Units }

// Only the fields that were typed in are read. The others keep their exact values, which the form
// may be showing rounded.
pub data Draft { base: Thresholds, units: Units, typed: Map<Limit, Text> = Map() }

pub data Unreadable { limit: Limit }

pub fn Draft.text(self, limit: Limit) -> Text {
  quantity = limit.gauge.quantity
  @typed.get(limit) else @units.figure(quantity, @units.round_up(quantity, @base.at(limit)))
}

pub fn Draft.thresholds(self) -> Thresholds {
  var values = Map<Limit, Amount>()
  for limit in Limit.all { values[limit] = @base.at(limit) }
  for limit, text in @typed {
    values[limit] = limit.gauge.read(text, @units) else fail Unreadable { limit }
  }

  Thresholds(values)
}

pub fn Draft.in_units(self, units: Units) -> Draft { Draft { base: @thresholds(), units } }

test "changing units moves no threshold" {
  draft = Draft { base: Thresholds.usual(), units: :metric }.in_units(:imperial)
  expect draft.text(:usual_height) == "4"
  for limit in Limit.all {
    expect draft.thresholds().at(limit) == Thresholds.usual().at(limit)
  }
}
