// What can be the matter with a row, including the cases in which nothing is.

pub table Suspect | title: Str {
  waterlogged     | "Waterlogged"
  dry             | "Too dry"
  wet_foot        | "Wet foot"
  capped          | "Sealed crust"

  compacted       | "Compacted"
  coarse          | "Too coarse"
  oversized       | "Built too big"
  unmixed         | "Poorly mixed"

  excess_nitrogen | "Excess nitrogen"
  low_nitrogen    | "Low nitrogen"
  soured          | "Soured"
  alkaline        | "Too alkaline"
  exposed_food    | "Exposed food"

  undersized      | "Built too small"
  chilled         | "Chilled"
  overheating     | "Overheating"
  smoldering      | "Smoldering"

  starting        | "Still starting"
  healthy         | "Working well"
  cooling         | "Cooling down"
  mature          | "Simply mature"
}

// Smoldering is a danger, and has rules of its own. With the other four, nothing is wrong.
pub fn Suspect.is_fault(self) -> Bool {
  self is not :smoldering | :starting | :healthy | :cooling | :mature
}
