// Units of the caller's own whose zero isn't the base unit's.

import units { Factor, Measured, as_declared, convert, si, unit }
import ./helpers { reported_paths }

data Water { heat: F64, setting: Int }

Water is Measured {
  heat as unit(:temperature, "degC").between(0.0, 100.0)
  setting as unit(:temperature, "degC")
}

// No F64 is exactly 273.15, so this zero is a hair from that of the built-in degC.
table old_scales(name: Str) -> Factor? {
  "degRe" => Factor { dimension: :temperature, times: 1.25, plus: 273.15 }
  else    => none
}

test "water freezes at zero on both of two scales that share a zero" {
  reaumur = si.using(:temperature, "degRe")
  freezing = Water { heat: 0.0, setting: 0 }
  expect convert(freezing, reaumur, reaumur, old_scales) == freezing
  expect convert(freezing, reaumur, as_declared, old_scales) == freezing
  expect convert(freezing, as_declared, reaumur, old_scales) == freezing
}

data Gauge { level: F64, mark: Int }

Gauge is Measured {
  level as unit(:pressure, "own").between(0.0, 100.0)
  mark as unit(:pressure, "own")
}

// Both are in hundredths of a pascal, so that whole numbers give the right answers.
type Step = Int where 1 <= it <= 100_000
type Zero = Int where -20_000_000 <= it <= 20_000_000

// A caller might write the same scale in any of these ways. Only the first is exact.
fn spellings(step: Step, zero: Int) -> [Factor; 3] {
  [
    Factor { dimension: :pressure, times: F64(step), plus: F64(zero), over: 100.0 },
    Factor { dimension: :pressure, times: F64(step) / 100.0, plus: F64(zero) / 100.0 },
    Factor { dimension: :pressure, times: F64(step) * 0.09, plus: F64(zero) * 0.09, over: 9.0 },
  ]
}

// Checks two scales, where 0 on the field's own is exactly `gap` on the other.
fn expect_agreement(gap: Int, lookup: readonly fn(Str) -> Factor?) {
  source = as_declared.using(:pressure, "other")
  at_end = Gauge { level: F64(gap), mark: gap }
  expect convert(at_end, source, source, lookup) == at_end
  converted = convert(at_end, source, as_declared, lookup)
  expect converted.mark == 0 and 0.0 <= converted.level < 1e-6
  if gap == 0 { expect converted.level == 0.0 }

  past = Gauge { ..at_end, level: F64(gap) - 1e-6 }
  for target in [source, as_declared] {
    expect reported_paths(() => convert(past, source, target, lookup)) == ["level"]
  }
}

test "two scales agree on a reading, however near their zeros are and however they're written" (
  own_step: Step,
  other_step: Step,
  zero: Zero,
  drawn: i8,
) {
  for gap in [0, 1, -1, Int(drawn)] {
    for own in spellings(own_step, zero) {
      for other in spellings(other_step, zero - gap * other_step) {
        expect_agreement(gap, name => if name == "own" { own } else { other })
      }
    }
  }
}
