// Values that their fields can't hold once they're converted.

import units { BadValue, Measured, as_declared, convert, si, unit, us_customary }
import ./helpers { refusal, reported, reported_paths }

data Leg { ends: (F64, F64), marks: List<F64?> }
Leg is Measured { ends as unit(:length, "m"), marks as unit(:length, "m") }

data Trip { legs: [Leg; 2] }

test "each value that overflows is reported with its path" {
  fine = Leg { ends: (1.0, 2.0), marks: [3.0] }
  huge = Leg { ends: (1.0, 1e308), marks: [3.0, none, -1e308] }
  expect reported(() => convert(Trip { legs: [fine, huge] }, si, us_customary)) == [
    BadValue { path: "legs[1].ends.1", problem: :does_not_fit(F64.infinity()) },
    BadValue { path: "legs[1].marks[2]", problem: :does_not_fit(-F64.infinity()) },
  ]
}

data Trace { wide: F64, narrow: F32 }
Trace is Measured { wide as unit(:length, "nm"), narrow as unit(:length, "nm") }

test "a value that would lose digits by being too near zero is reported" {
  trace = each(Trace { wide: 1e-320, narrow: 1e-37 }, Trace { wide: -1e-305, narrow: -3e-36 })
  expect reported_paths(() => convert(trace, as_declared, si)) == ["wide", "narrow"]
  expect convert(trace, si, si) == trace
}

test "a value that would vanish isn't shown as zero" {
  trace = Trace { wide: 1e-320, narrow: 0.0 }
  failure: units.Failure = :bad_values(reported(() => convert(trace, as_declared, si)))
  expect "{failure}" == "wide: the field can't hold a value so near zero"
}

test "zero, and the smallest values that keep their digits, convert" {
  expect convert(Trace { wide: 0.0, narrow: 0.0 }, as_declared, si)
    == Trace { wide: 0.0, narrow: 0.0 }
  small = convert(Trace { wide: 3e-299, narrow: 2e-29 }, as_declared, si)
  expect (small.wide / 3e-308).is_near(1.0, 1e-15)
  expect (F64(small.narrow) / 2e-38).is_near(1.0, 2e-7)
}

test "a reading that was never finite stays as it is" {
  leg = convert(Leg { ends: (F64.nan(), F64.infinity()), marks: [] }, si, us_customary)
  expect leg.ends.0.is_nan() and leg.ends.1 == F64.infinity()
}

type Short = F64 where it <= 10.0, "must be short"
type Metres = distinct F64

data Rig { arm: Short, reach: Box<Metres>, base: F64 } where base <= 20.0

Rig is Measured {
  arm as unit(:length, "m"), reach as unit(:length, "m"), base as unit(:length, "m")
}

fn rig(arm: Short, reach: F64, base: F64) -> Rig { Rig { arm, reach: Box.of(Metres(reach)), base } }

test "refined, distinct and boxed numbers are converted" {
  expect convert(rig(0.3048, 0.6096, 3.048), as_declared, us_customary) == rig(1.0, 2.0, 10.0)
}

test "a converted value that breaks its type's own rule is reported" {
  expect reported(() => convert([rig(5.0, 1.0, 1.0), rig(1.0, 1.0, 15.0)], si, us_customary)) == [
    BadValue { path: "[0].arm", problem: :breaks_rule("must be short") },
    BadValue { path: "[1].base", problem: :breaks_rule("base <= 20.0") },
  ]
}

type UnderHundred = F64 where it < 100.0
data Beam { length: UnderHundred }
Beam is Measured { length as unit(:length, "m") }

test "a type's own rule isn't converted" {
  expect convert(Beam { length: 3.048 }, as_declared, us_customary).length == 10.0
  expect refusal(() => convert(Beam { length: 50.0 }, as_declared, us_customary))
    == "length: the converted value breaks its type's rule: it < 100.0"
}

data Span { low: F64, high: F64 } where low <= high
Span is Measured { low as unit(:length, "m"), high as unit(:length, "m") }

test "a rule isn't blamed for a value that couldn't be converted" {
  expect reported(() => convert(Span { low: 5e307, high: 1e308 }, si, us_customary))
    == [BadValue { path: "high", problem: :does_not_fit(F64.infinity()) }]
}
