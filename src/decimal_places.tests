test "an amount goes to the nearest step, and a half to the even one" {
  expect round(1.1811, 2, :nearest, 0.0) == 1.18 and round(-1.1851, 2, :nearest, 0.0) == -1.19
  expect [0.5, 1.5, 2.5, -1.5, -2.5].map(half => round(half, 0, :nearest, 0.0))
    == [0.0, 2.0, 2.0, -2.0, -2.0]
}

test "an amount can be sent to the step below it or above it" {
  expect round(1.19, 1, :below, 0.0) == 1.1 and round(1.11, 1, :above, 0.0) == 1.2
  expect round(-1.11, 1, :below, 0.0) == -1.2 and round(-1.19, 1, :above, 0.0) == -1.1
  expect round(1.5, 1, each(Way.all), 0.0) == 1.5
  expect round(-0.09, 1, :above, 0.0).bits() == 0
}

test "an amount that's within the margin of a half is one" {
  expect round(0.2500001, 1, :nearest, 1e-6) == 0.2 and round(0.3499999, 1, :nearest, 1e-6) == 0.4
  expect round(0.2500001, 1, :nearest, 1e-8) == 0.3 and round(0.3499999, 1, :nearest, 1e-8) == 0.3
}

test "a wide margin doesn't make a half of everything" {
  expect [0.3, 0.33, 0.27].all(amount => round(amount, 1, :nearest, 1.0) == 0.3)
}

test "a zero has no minus sign" {
  expect round(each(-0.0, -5e-324, -0.004, -0.005), 2, :nearest, 1e-16).bits() == 0
}

test "the result is the float that's nearest to the rounded decimal" (digits: i32, extra: u8) {
  places = each(0..=9)
  amount = F64.from_decimal(Int(digits) * 1000 + extra, -places - 3)
  expect round(amount, places, :nearest, 0.0) == F64.from_decimal(digits, -places)
}

test "an amount that's already rounded stays as it is, however long" (drawn: u16) {
  places = each(0..=9)
  for start in [10.pow(14), 42 * 10.pow(14), 44 * 10.pow(14), 1 << 52, (1 << 53) - 9, 1 << 62] {
    amount = F64.from_decimal(start + drawn, -places)
    expect round(amount, places, :nearest, 1e-14 * amount) == amount
    expect round(-amount, places, :nearest, 1e-14 * amount) == -amount
  }

  expect round(F64.max_value(), places, :nearest, 1e294) == F64.max_value()
}
