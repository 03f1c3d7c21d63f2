// Measurements, and how they're typed and shown in either system of units.

pub table Units | label: Str {
  metric        | "Celsius and meters"
  imperial      | "Fahrenheit and feet"
}

pub type Quantity = temperature | length | weeks | percent | ph

// An amount is a count of steps so fine that a tenth of a unit is a whole number of them in both
// systems. So 131 °F is exactly 55 °C, and changing units never moves a reading past a threshold.
pub type Amount = i32

// A number as a person writes it, with one decimal place.
pub type Figure = Decimal(1)

// `zero` is the figure, in tenths, that's written for an amount of nothing.
data Scale { steps_per_tenth: Int, zero: Int = 0 }

table scale(quantity: Quantity, units: Units) -> Scale {
  :temperature              | :metric   => Scale { steps_per_tenth: 9 }
  :temperature              | :imperial => Scale { steps_per_tenth: 5, zero: 320 }
  :length                   | :metric   => Scale { steps_per_tenth: 1250 }
  :length                   | :imperial => Scale { steps_per_tenth: 381 }
  :weeks or :percent or :ph | _         => Scale { steps_per_tenth: 1 }
}

pub table symbol(quantity: Quantity, units: Units) -> Str {
  :temperature | :metric   => "°C"
  :temperature | :imperial => "°F"
  :length      | :metric   => "m"
  :length      | :imperial => "ft"
  :weeks       | _         => "wk"
  :percent     | _         => "%"
  :ph          | _         => ""
}

// This is none if the figure is too large to be an amount.
fn Units.amount(self, quantity: Quantity, figure: Figure) -> Amount? {
  Scale { steps_per_tenth, zero } = scale(quantity, self)
  tenths = try figure.units.checked_sub(zero)
  i32.of(try tenths.checked_mul(steps_per_tenth))
}

// The amount for a metric figure that's written in the source.
pub fn metric(quantity: Quantity, figure: Figure) -> Amount {
  Units.metric.amount(quantity, figure) else panic("the figure is too large")
}

// Reads what a person typed, which may have a comma as its decimal mark.
pub fn Units.read(self, quantity: Quantity, typed: Str) -> Amount? {
  (_, decimals) = typed.trim().cut(',')

  // In "1,000" the comma may just as well separate the thousands.
  if decimals is some(digits) and digits.size > 2 { return none }
  @amount(quantity, try Figure.read(typed.trim().replace(",", ".")))
}

// Writes an amount to the nearest tenth, without its unit.
pub fn Units.figure(self, quantity: Quantity, amount: Amount) -> Text {
  Scale { steps_per_tenth, zero } = scale(quantity, self)
  tenths = (2 * Int(amount) + steps_per_tenth).floor_div(2 * steps_per_tenth) + zero
  if tenths % 10 == 0 { "{tenths / 10}" } else { "{Figure.units(tenths)}" }
}

// The least amount that can be typed and isn't below this one. A threshold is shown in this way, so
// that typing the figure that's shown for it always reaches it.
pub fn Units.round_up(self, quantity: Quantity, amount: Amount) -> Amount {
  spec tenth = scale(quantity, self).steps_per_tenth
  claim amount <= result < amount + tenth and result % tenth == 0

  step = scale(quantity, self).steps_per_tenth
  i32(Int(amount).ceil_div(step) * step)
}

pub fn Units.show(self, quantity: Quantity, amount: Amount) -> Text {
  "{@figure(quantity, amount)} {symbol(quantity, self)}".trim()
}

// The steps in a cubic meter or a cubic yard.
pub fn Units.cube(self) -> Int {
  claim result == if self == :metric { 12500 * 12500 * 12500 } else { 11430 * 11430 * 11430 }

  side = scale(:length, self).steps_per_tenth * if self == :metric { 10 } else { 30 }
  side * side * side
}

pub fn Units.volume_symbol(self) -> Str {
  if self == :metric { "m³" } else { "yd³" }
}
