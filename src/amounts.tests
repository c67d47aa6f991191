test "an allowance is rounded down to the cent" {
  expect allowance_on(1000, 5) == 50
  expect allowance_on(199.99, 5) == 9.99
  expect allowance_on(1000, 2.125) == 21.25
  expect allowance_on(1000, 0) == 0
}

test "a fee is rounded to the nearest cent, and a half goes up" {
  expect fee_on(0.04, 10) == 0
  expect fee_on(0.05, 10) == 0.01
  expect fee_on(80, 15) == 12
}

test "a percentage of the largest amount doesn't overflow" {
  most = Money.units(Int.max_value())
  expect allowance_on(most, 100) == most
  expect fee_on(most, 100) == most
}
