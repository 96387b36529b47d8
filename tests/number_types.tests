// Integers, Decimals and F32s.

import units { BadValue, Measured, Range, as_declared, convert, count, si, unit, us_customary }
import ./helpers { refusal, reported, reported_paths }

type Hundredths = Decimal(2)
type Dose = Decimal(3) where it >= 0

data Forgotten {
  a: Int,
  b: i8,
  c: i16,
  d: i32,
  e: i128,
  f: u8,
  g: u16,
  h: u32,
  i: u64,
  j: F32,
  k: Hundredths,
  l: Dose,
  m: Size,
}

test "every kind of number needs a declaration" {
  expect units.check<Forgotten>() fails :missing_units([
    "a", "b", "c", "d", "e", "f", "g", "h", "i", "j", "k", "l", "m",
  ])
}

data Tally { total: Int, serial: u64, wide: i128, per_shelf: List<u8?>, share: Hundredths }

Tally is Measured {
  total as count, serial as count, wide as count, per_shelf as count
  share as units.unitless
}

test "counts are untouched, even where a float couldn't hold them" (tally: Tally) {
  expect convert(tally, si, us_customary) == tally
  huge = Tally { ..tally, total: Int.max_value() - 1, serial: u64.max_value() - 1 }
  expect convert(huge, si, us_customary) == huge
}

data Batch { runs: Int }
Batch is Measured { runs as count.between(1.0, 10.0) }

test "a count can have a range" {
  expect convert(Batch { runs: 10 }, si, us_customary).runs == 10
  problem: units.ValueProblem =
    :out_of_range(value: 11.0, range: Range { low: 1.0, high: 10.0 }, unit: "")
  expect reported(() => convert(Batch { runs: 11 }, si, us_customary))
    == [BadValue { path: "runs", problem }]
}

type Share = Decimal(18)

data Long { total: Int, serial: u64, wide: i128, share: Share }

Long is Measured {
  total as count.between(-1e16, 1e16)
  serial as count.between(1e18, 1e19)
  wide as count.between(-1e22, 1e21)
  share as units.unitless.between(0.1, 0.7)
}

test "a range is exact for a number with more digits than a float has" {
  inward = each(-1000, -3, -1, 0, 1, 3, 1000)
  (total, serial, wide, share) = each(
    (-(10.pow(16)), i128(10.pow(18)), -i128(10.pow(11)) * 10.pow(11), Share(0.1)),
    (10.pow(16), i128(10.pow(18)) * 10, i128(10.pow(11)) * 10.pow(10), Share(0.7)),
  )
  step = if total < 0 { inward } else { -inward }
  long = Long {
    total: total + step,
    serial: u64(serial + step),
    wide: wide + step,
    share: share + Share.units(step),
  }

  expect reported_paths(() => convert(long, si, us_customary)).join(" ")
    == if inward < 0 { "total serial wide share" } else { "" }
}

data Limits { total: Int, serial: u64, wide: i128, share: Share }

// Each end is the float that its type's largest or smallest number rounds to.
Limits is Measured {
  total as count.between(-9223372036854775808.0, 9223372036854775808.0)
  serial as count.at_most(18446744073709551616.0)
  wide as count.between(-1.7014118346046923e38, 1.7014118346046923e38)
  share as units.unitless.between(-9.223372036854776, 9.223372036854776)
}

test "a type's own limits are inside a range that ends at their floats" {
  (total, serial, wide) = each(
    (Int.min_value(), u64(0), i128.min_value()),
    (Int.max_value(), u64.max_value(), i128.max_value()),
  )
  limits = Limits { total, serial, wide, share: Share.units(total) }
  expect convert(limits, si, us_customary) == limits
}

data Lengths<N> { values: List<N> }
Lengths<N: Measured> is Measured { values as unit(:length, "ft") }

fn in_inches<N: Measured>(take values: List<N>) -> List<N> fails units.Failure {
  convert(Lengths { values }, as_declared, si.using(:length, "in")).values
}

fn unfit(path: Str, value: F64) -> BadValue { BadValue { path, problem: :does_not_fit(value) } }

test "an integer converts if its result is whole and fits" {
  expect in_inches<Int>([-2, 0, 7]) == [-24, 0, 84]
  expect in_inches<i8>([-10]) == [-120] and in_inches<u8>([21]) == [252]
  expect in_inches<i16>([-2]) == [-24] and in_inches<u16>([2]) == [24]
  expect in_inches<i32>([-2]) == [-24] and in_inches<u32>([2]) == [24]
  expect in_inches<i128>([-2]) == [-24] and in_inches<u64>([2]) == [24]
  expect reported(() => in_inches<u8>([21, 22])) == [unfit("values[1]", 264.0)]
  expect reported_paths(() => in_inches<Int>([1 << 62])) == ["values[0]"]
}

test "an integer or a Decimal is never rounded to fit" {
  expect reported(() => convert(Lengths<Int> { values: [1250, 1] }, as_declared, si))
    == [unfit("values[1]", 0.3048)]
  expect reported(() => convert(Lengths<Hundredths> { values: [12.5, 1] }, as_declared, si))
    == [unfit("values[1]", 0.3048)]
}

data Cargo { mass: Int }
Cargo is Measured { mass as unit(:mass, "lb") }

test "a remainder past the 14th digit isn't a cut, but a larger one needs places" {
  expect convert(Cargo { mass: 23_019_135 }, as_declared, si).mass == 10_441_304
  expect refusal(() => convert(Cargo { mass: 23_019_136 }, as_declared, si))
    == "mass: the field can't hold 10441304.45359232"
  expect convert(Cargo { mass: 23_019_136 }, as_declared, si, places: 0).mass == 10_441_304
}

// What one length converts to, or none if it's reported.
fn one_length<N: Measured>(take value: N, source: Str, target: Str) -> N? {
  converted = convert(
    Lengths { values: [value] },
    si.using(:length, source),
    si.using(:length, target),
  ) catch failure {
    :bad_values([bad]) = failure else panic("refused: {failure}")
    expect bad.path == "values[0]" and bad.problem is :does_not_fit(_)
    return none
  }

  converted.values[0]
}

// Each unit, in tenths of a millimetre.
const sizes = [("mm", 10), ("in", 254), ("ft", 3048), ("yd", 9144), ("m", 10_000)]

test "an integer or a Decimal converts exactly when integer arithmetic says that it fits" (
  drawn: i16,
) {
  (source, source_size) = each(sizes)
  (target, target_size) = each(sizes)

  // The multiples of the target's size always come out whole, and their neighbours nearly do.
  for n in [
    Int(drawn),
    drawn * Int(target_size) - 1,
    drawn * Int(target_size),
    drawn * Int(target_size) + 1,
  ] {
    exact = if n * source_size % target_size == 0 {
      some(n * source_size / target_size)
    } else {
      none
    }

    expect one_length(n, source, target) == exact
    expect one_length(Hundredths.units(n), source, target)?.units == exact
    if i8.of(n) is some(small) {
      expect one_length(small, source, target) == i8.of(exact else 999)
    }

    if u16.of(n) is some(small) {
      expect one_length(small, source, target) == u16.of(exact else -1)
    }
  }
}

test "an integer whose last digit a float would lose is reported" {
  expect in_inches<Int>([123_456_789_012]) == [1_481_481_468_144]
  expect reported(() => in_inches<Int>([(1 << 53) + 1]))
    == [BadValue { path: "values[0]", problem: :too_many_digits }]

  // This is one foot more than a whole number of miles, which is all that a float would see.
  feet = Lengths<Int> { values: [5280 * (1 << 42) + 1] }
  expect reported(() => convert(feet, as_declared, si.using(:length, "mi")))
    == [BadValue { path: "values[0]", problem: :too_many_digits }]
}

test "a Decimal converts if its places can hold the result" (hundredths: i32) {
  feet = Hundredths.units(hundredths)
  expect in_inches([feet]) == [feet * 12]
  expect in_inches<Dose>([0.001]) == [0.012]
}

type Fine = Decimal(14)

test "a Decimal's trailing zeros count as digits" {
  expect refusal(() => convert(Lengths<Fine> { values: [1] }, si, si.using(:length, "cm")))
    == "values[0]: it has too many digits to convert exactly"
}

data Sensor { gap: F32, heat: F32, span: F32 = 0.0 }

Sensor is Measured {
  gap as unit(:length, "m").between(0.1, 0.7)
  heat as unit(:temperature, "degC").between(0.1, 0.7)
  span as unit(:length, "m")
}

test "an F32 at the end of its range survives a round trip" {
  sensor = each(Sensor { gap: 0.1, heat: 0.1 }, Sensor { gap: 0.7, heat: 0.7 })
  system = each(as_declared, si, us_customary)
  there = convert(sensor, as_declared, system)
  expect convert(there, system, system) == there
  back = convert(there, system, as_declared)
  expect (back.gap - sensor.gap).abs() < 1e-7 and (back.heat - sensor.heat).abs() < 2e-5
}

test "an F32 that's past its range, or overflows, is reported" {
  sensor = Sensor { gap: 0.700001, heat: 0.5, span: 3e38 }
  expect reported_paths(() => convert(sensor, as_declared, us_customary)) == ["gap", "span"]
}
