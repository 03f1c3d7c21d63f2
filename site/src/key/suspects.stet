// What can be the matter with a row, including the cases in which nothing is.

pub type Family = water | air | feed | heat | no_fault

pub table Suspect | title: Str        | family: Family {
  waterlogged     | "Waterlogged"     | :water
  dry             | "Too dry"         | :water
  wet_foot        | "Wet foot"        | :water
  capped          | "Sealed crust"    | :water

  compacted       | "Compacted"       | :air
  coarse          | "Too coarse"      | :air
  oversized       | "Built too big"   | :air
  unmixed         | "Poorly mixed"    | :air

  excess_nitrogen | "Excess nitrogen" | :feed
  low_nitrogen    | "Low nitrogen"    | :feed
  soured          | "Soured"          | :feed
  alkaline        | "Too alkaline"    | :feed
  exposed_food    | "Exposed food"    | :feed

  undersized      | "Built too small" | :heat
  chilled         | "Chilled"         | :heat
  overheating     | "Overheating"     | :heat
  smoldering      | "Smoldering"      | :heat

  starting        | "Still starting"  | :no_fault
  healthy         | "Working well"    | :no_fault
  mature          | "Simply mature"   | :no_fault
}
