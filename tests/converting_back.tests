// Whatever is rounded has to be accepted on its way back.

import units { Factor, Measured, Places, System, as_declared, convert, si, unit }
import ./helpers { reported }

// The zero of "own" is generated, and so the ends can be anywhere on the other scales.
data Heat<N> { value: N }
Heat<N: Measured> is Measured { value as unit(:temperature, "own").between(0.0, 100.0) }

fn systems() -> List<System> {
  [as_declared, si, si.using(:temperature, "degC"), si.using(:temperature, "degF")]
}

// Rounds a value that's in `source`, and checks that the way back finds the result in range. A
// Decimal may have too few places for the way back.
fn round_trip<N: Measured>(
  heat: Heat<N>,
  own: Factor,
  source: System,
  target: System,
  places: Int,
) -> N fails units.Failure {
  to = target.using(:mass, "g")
  rounded = convert(heat, source, to, name => lookup(name, own), Places(places))
  for back_places in [none, some(Places(places))] {
    expect reported(() => convert(rounded, to, source, name => lookup(name, own), back_places))
      .all(bad => bad.problem is :does_not_fit(_))
  }

  rounded.value
}

fn lookup(name: Str, own: Factor) -> Factor? {
  if name == "own" { own } else { none }
}

test "an F32 at an end of its range is rounded as an F64 is, and converts back" (zero: u16) {
  set_time_limit(120s)
  own = Factor { dimension: :temperature, times: 100.0, plus: F64(zero), over: 180.0 }
  (end, target, places) = (each(0.0, 100.0), each(systems()), each(0..=9))
  wide = round_trip(Heat<F64> { value: end }, own, as_declared, target, places)
  narrow = round_trip(Heat<F32> { value: F32(end) }, own, as_declared, target, places)
  expect narrow == F32(wide)
}

type Millionths = Decimal(6)

// A rounded number can then be just outside the range, by up to a little more than any margin.
test "a number converts back, however near a round number its range ends" (
  hundredths: u16,
  drawn: i8,
) {
  set_time_limit(120s)
  (source, target) = (each(systems()), each(systems()))
  zero = F64(hundredths) / 100.0
  own = Factor { dimension: :temperature, times: 1.0, plus: zero + F64(drawn) * 1e-13 }
  for end in [0.0, 100.0] {
    start = convert(Heat<F64> { value: end }, as_declared, source, name => lookup(name, own)).value
    _ = round_trip(Heat { value: start }, own, source, target, 3)
    _ = round_trip(Heat { value: F32(start) }, own, source, target, 3)

    inside = start + if end == 0.0 { 1e-5 } else { -1e-5 }
    decimal = Millionths.from_float(inside, :half_even) else panic("it's a few hundred degrees")
    _ = round_trip(Heat { value: decimal }, own, source, target, 3)
  }
}

// In kelvin, the end of `melt` is within a conversion's error of 273.15. In degC, it isn't within
// that of 0.
data Weather { air: F32? = none, thaw: F32? = none, melt: F64? = none }

Weather is Measured {
  air as unit(:temperature, "degF").between(0.0, 100.0)
  thaw as unit(:temperature, "degC").at_least(0.0)
  melt as unit(:temperature, "degC").at_least(4e-12)
}

fn expect_in_kelvin(declared: Weather, places: Places, kelvin: Weather) {
  expect convert(declared, as_declared, si, places: places) == kelvin
  expect convert(kelvin, si, as_declared) succeeds
}

test "an F32 is rounded to a decimal that's in its range, and so converts back" {
  expect_in_kelvin(Weather { air: 0.0 }, 4, Weather { air: 255.3723 })
  expect_in_kelvin(Weather { air: 100.0 }, 4, Weather { air: 310.9277 })
}

test "an F32 at an end that's a round number stays there, though no F32 is that number" {
  expect_in_kelvin(Weather { thaw: 0.0 }, 2, Weather { thaw: 273.15 })
}

test "an F64 isn't rounded to a number that only its target unit would accept" {
  expect_in_kelvin(Weather { melt: 0.001 }, 2, Weather { melt: 273.16 })
}
