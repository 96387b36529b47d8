// Units of the caller's own whose zero isn't the base unit's.

import units { Factor, Measured, as_declared, convert, si, unit }

data Water { heat: F64, setting: Int }

Water is Measured {
  heat as unit(:temperature, "degC").between(0.0, 100.0)
  setting as unit(:temperature, "degC")
}

// No F64 is exactly 273.15, so this zero is a hair from that of the built-in degC.
table old_scales(name: Str) -> Factor? {
  "degRe" => Factor { dimension: :temperature, times: 1.25, plus: 273.15 }
  else    => none
}

test "water freezes at zero on both of two scales that share a zero" {
  reaumur = si.using(:temperature, "degRe")
  freezing = Water { heat: 0.0, setting: 0 }
  expect convert(freezing, reaumur, reaumur, old_scales) == freezing
  expect convert(freezing, reaumur, as_declared, old_scales) == freezing
  expect convert(freezing, as_declared, reaumur, old_scales) == freezing
}
