test "the two systems agree exactly" {
  expect Units.imperial.read(:temperature, "131") == metric(:temperature, 55)
  expect Units.imperial.read(:temperature, "-40") == metric(:temperature, -40)
  expect Units.imperial.read(:length, "125") == metric(:length, 38.1)
}

test "an amount is shown to the nearest tenth" {
  expect Units.imperial.show(:temperature, metric(:temperature, 21)) == "69.8 °F"
  expect Units.imperial.show(:length, metric(:length, 2)) == "6.6 ft"
  expect Units.metric.show(:temperature, metric(:temperature, -0.5)) == "-0.5 °C"
  expect Units.metric.show(:ph, metric(:ph, 7)) == "7"
}

test "a comma can be the decimal mark" {
  expect Units.metric.read(:length, " 1,5 ") == metric(:length, 1.5)
}

test "what isn't plainly a number isn't read" {
  typed = each("", "hot", "1,000", "1.25", "1.2.3", "99999999999", "900000000000000000")
  expect Units.metric.read(:length, typed) is none
}

test "whatever is typed reads back from how it's shown" (
  units: Units,
  quantity: Quantity,
  tenths: i16,
) {
  amount = units.amount(quantity, Figure.units(tenths)) else panic("it fits")
  expect units.read(quantity, units.figure(quantity, amount)) == amount
}
