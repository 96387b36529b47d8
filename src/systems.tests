import ./catalog { Factor, built_in }

test "each standard unit exists, and each SI unit is its dimension's base" {
  for (dimension, si_unit, customary_unit) in standard_units {
    expect built_in(si_unit) == Factor { dimension, times: 1.0 }
    expect built_in(customary_unit)?.dimension == dimension
  }
}
