// Conversions that are given a number of decimal places.

import units { Measured, Places, System, as_declared, convert, count, si, unit, us_customary }
import ./helpers { refusal, reported_paths }

type Thousandths = Decimal(3)

const inch_bores = us_customary.using_role(:length, "bore", "in")
const celsius = si.using(:temperature, "degC")

data Job { bore: Thousandths, oven: Int, length: F64, ph: F64, passes: Int }

Job is Measured {
  bore as unit(:length, "mm").role("bore")
  oven as unit(:temperature, "degC")
  length as unit(:length, "m")
  ph as units.unitless
  passes as count
}

const job = Job { bore: 30, oven: 21, length: 1.0, ph: 7.256, passes: 3 }

test "each measurement is rounded to the places that are asked for, or to its field's own" {
  (places, expected) = each(
    (Places(2), Job { ..job, bore: 1.180, oven: 70, length: 3.28 }),
    (Places(4), Job { ..job, bore: 1.181, oven: 70, length: 3.2808 }),
    (Places(0), Job { ..job, bore: 1.000, oven: 70, length: 3.0 }),
  )
  expect convert(job, as_declared, inch_bores, places: places) == expected
  jobs: List<Job> = [job, job]
  expect convert(jobs, as_declared, inch_bores, places: places) == [expected, expected]
}

test "without places, nothing is rounded" {
  expect refusal(() => convert(job, as_declared, inch_bores))
    == "bore: the field can't hold 1.1811023622047243; oven: the field can't hold 69.8"
}

data Bores<N> { values: List<N> }
Bores<N: Measured> is Measured { values as unit(:length, "mm").role("bore") }

data Lengths<N> { values: List<N> }
Lengths<N: Measured> is Measured { values as unit(:length, "m") }

data Heats<N> { values: List<N> }
Heats<N: Measured> is Measured { values as unit(:temperature, "K") }

fn in_feet<N: Measured>(take values: List<N>, places: Places) -> List<N> fails units.Failure {
  convert(Lengths { values }, as_declared, inch_bores, places: places).values
}

// These stay in metres, though the two systems differ.
fn in_metres<N: Measured>(take values: List<N>, places: Places) -> List<N> fails units.Failure {
  convert(Lengths { values }, as_declared, si, places: places).values
}

test "a half goes to the even digit" {
  bores = Bores<F64> { values: [0.0635, 0.0636, 0.0889, -0.0635, 1.5875, 4.7625] }
  expect convert(bores, as_declared, inch_bores, places: 3).values
    == [0.002, 0.003, 0.004, -0.002, 0.062, 0.188]
}

test "a half allows for the error that comes with a scale's zero" {
  expect convert(Heats<F64> { values: [293.3, 293.4] }, as_declared, celsius, places: 1).values
    == [20.2, 20.2]
  expect convert(Heats<F64> { values: [273.2, 273.3] }, as_declared, celsius, places: 1).values
    == [0.0, 0.2]
  expect convert(Heats<F64> { values: [293.15] }, as_declared, celsius, places: 9).values == [20.0]
}

test "a half allows for an F32's fewer digits" {
  bores = Bores<F32> { values: [0.0635, 0.0636, 0.0889, -0.0635, 1.5875, 4.7625] }
  expect convert(bores, as_declared, inch_bores, places: 3).values
    == [0.002, 0.003, 0.004, -0.002, 0.062, 0.188]
  expect convert(Heats<F32> { values: [293.3, 293.4] }, as_declared, celsius, places: 1).values
    == [20.2, 20.2]
}

data Gaps { values: List<Int> }
Gaps is Measured { values as unit(:length, "cm") }

test "a field with fewer places is rounded once, straight to those" {
  expect convert(Gaps { values: [149, 150, 250, 251] }, as_declared, si, places: 1).values
    == [1, 2, 2, 3]
  expect convert(Bores<Thousandths> { values: [1.499, 2.501] }, as_declared, si, places: 4).values
    == [0.001, 0.003]
}

test "zero has no minus sign, and what isn't a finite number passes through" {
  expect "{in_feet<F64?>([-0.001, none, F64.infinity(), F64.nan()], 2)}"
    == "[some(0), none, some(Infinity), some(NaN)]"
  expect in_feet<F64>([-0.001, -0.0], 2).map(zero => zero.bits()) == [0, 0]
  expect in_metres<F32>([-0.001, -0.0, -1e-44], 2).map(zero => zero.bits()) == [0, 0, 0]
}

test "an F32 gets the F32 that's nearest to the rounded decimal" {
  expect in_feet<F32>([1.0], 2) == [3.28]
  expect in_feet<F32>([1.0], 9) == [3.280839895]
}

data Oven { oven: u8 }
Oven is Measured { oven as unit(:temperature, "degC") }

test "a number that's still too large is refused, and its report isn't rounded" {
  expect convert(Oven { oven: 124 }, as_declared, inch_bores, places: 0).oven == 255
  expect refusal(() => convert(Oven { oven: 150 }, as_declared, inch_bores, places: 0))
    == "oven: the field can't hold 302"
  expect refusal(() => convert(Oven { oven: 126 }, as_declared, inch_bores, places: 0))
    == "oven: the field can't hold 258.8"
  expect refusal(() => in_feet<F64>([1e308], 2)) == "values[0]: the field can't hold Infinity"
  expect refusal(() => in_feet<F32>([3e38], 2)).starts_with("values[0]: the field can't hold 9.8")
  expect in_feet<F64>([3.048e306], 9) == [1e307]
}

data Reel { length: u8 }
Reel is Measured { length as unit(:length, "m").at_most(78.0) }

test "an integer is refused if its nearest doesn't fit, even if the one on its other side does" {
  expect refusal(() => convert(Reel { length: 78 }, as_declared, us_customary, places: 0))
    == "length: the field can't hold 255.90551181102362"
}

type Fine = Decimal(12)

test "digits are counted down to the place that's rounded to" {
  too_long = "values[0]: it has too many digits to convert exactly"
  expect in_feet<Fine>([100_000], 2) == [328_083.99]
  expect refusal(() => in_feet<Fine>([100_000], 9)) == too_long
  expect refusal(() => in_feet<Int>([10.pow(14)], 0)) == too_long
}

test "a measurement is rounded even if its own unit doesn't change" {
  expect in_metres<F64>([1.23456, 2.675, 2.665], 2) == [1.23, 2.68, 2.66]
  expect in_metres<Thousandths>([1.234, 2.675, -2.665], 2) == [1.23, 2.68, -2.66]
  expect in_metres<F32>([9000.021, 9000.022, 9000.023], 3) == [9000.021, 9000.022, 9000.023]
}

test "a record that's converted into its own system isn't rounded" {
  odd = Job { ..job, bore: 30.125, length: 1.23456 }
  system = each(as_declared, si, inch_bores)
  expect convert(odd, system, system, places: 1) == odd

  one = System.of([(:length, "m"), (:temperature, "K")])
  same = System.of([(:temperature, "K"), (:length, "m")])
  expect convert(odd, one, same, places: 1) == odd
}

type Ph = distinct F64
Ph is units.Untouched

type Shape = point | plate(width: F64, label: Text)
Shape is Measured { plate as unit(:length, "m") }

data Rig { ph: Ph, runs: F64, shapes: [Shape; 2], by_name: Map<Text, (Bool, Box<F64>)>, job: Job? }
Rig is Measured { runs as count, by_name as unit(:length, "m") }

fn rig(length: F64, inner: Job) -> Rig {
  Rig {
    ph: 7.256,
    runs: 2.555,
    shapes: [:point, :plate(width: length, label: "lid")],
    by_name: Map.of_pairs([(Text("rail"), (true, Box.of(length)))]),
    job: inner,
  }
}

test "measurements are rounded at any depth, and nothing else is" {
  expect convert(rig(1.0, job), as_declared, inch_bores, places: 1)
    == rig(3.3, Job { ..job, bore: 1.2, oven: 70, length: 3.3 })
}

type Positive = F64 where it > 0.0

test "a type's own rule applies to the rounded number" {
  expect refusal(() => in_feet<Positive>([1.0, 0.001], 2))
    == "values[1]: the converted value breaks its type's rule: it > 0.0"
}

data Bore { bore: F64 }
Bore is Measured { bore as unit(:length, "mm").role("bore").between(25.4, 50.8) }

test "a range is checked, and reported, before rounding" {
  expect convert(Bore { bore: 40.0 }, as_declared, inch_bores, places: 1).bore == 1.6
  expect refusal(() => convert(Bore { bore: 82.55 }, as_declared, inch_bores, places: 1))
    == "bore: 3.25 in should be from 1 to 2 in"
  expect refusal(() => convert(Bore { bore: 51.59375 }, as_declared, inch_bores, places: 1))
    == "bore: 2.03125 in should be from 1 to 2 in"
}

test "a value at an end that's a round number stays there" {
  (bore, expected) = each((25.4, 1.0), (25.5, 1.0), (50.7, 2.0), (50.8, 2.0))
  expect convert(Bore { bore }, as_declared, inch_bores, places: each(0, 1, 2)).bore == expected
}

// In inches, these are from 1.024 to 1.969, from 1.1811 to 1.1831, and just 1.1811023622047243.
data Fits<N> { loose: N? = none, close: N? = none, exact: N? = none }

Fits<N: Measured> is Measured {
  loose as unit(:length, "mm").role("bore").between(26.0, 50.0)
  close as unit(:length, "mm").role("bore").between(30.0, 30.05)
  exact as unit(:length, "mm").role("bore").between(30.0, 30.0)
}

// Whatever is returned has to be accepted on its way back.
fn fitted<N: Measured>(fits: Fits<N>, places: Places) -> Fits<N> fails units.Failure {
  converted = convert(fits, as_declared, inch_bores, places: places)
  expect convert(converted, inch_bores, inch_bores) succeeds
  expect convert(converted, inch_bores, as_declared, places: 9) succeeds
  converted
}

test "a value that would round out of its range is rounded the other way" {
  expect fitted(Fits<F64> { loose: 50.0 }, 1).loose == 1.9
  expect fitted(Fits<F64> { loose: 26.0 }, 1).loose == 1.1
  expect fitted(Fits<F32> { loose: 50.0 }, 2).loose == 1.96
  expect fitted(Fits<Thousandths> { loose: 50 }, 9).loose == 1.968
}

test "a range that has no number with so few places gets the fewest that it needs" {
  expect fitted(Fits<F64> { loose: 40.0 }, 0).loose == 1.6
  expect fitted(Fits<F64> { close: 30.0 }, 1).close == 1.182
  expect fitted(Fits<Thousandths> { close: 30.05 }, 2).close == 1.183
  expect fitted(Fits<F64> { exact: 30.0 }, 2).exact == 1.1811023622047243
}

test "a field that can hold no number in its range is refused as it is without places" {
  expect refusal(() => fitted(Fits<Int> { loose: 30 }, 2))
    == "loose: the field can't hold 1.1811023622047243"
  expect refusal(() => fitted(Fits<Thousandths> { exact: 30 }, 2))
    == "exact: the field can't hold 1.1811023622047243"
}

// No margin applies to this field in metres, and its low end is a hair above 0.3.
data Rail { length: F64 }
Rail is Measured { length as unit(:length, "m").at_least(0.30000000000000004) }

test "a rounded number gets no margin that its own system wouldn't give it" {
  expect convert(Rail { length: 1.0 }, inch_bores, as_declared, places: 1).length == 0.4
}

test "an integer or a Decimal whose unit doesn't change is rounded exactly, however long it is" {
  expect in_metres<Int>([Int.max_value(), -(1 << 53) - 1], 2) == [Int.max_value(), -(1 << 53) - 1]
  expect in_metres<u64>([u64.max_value()], 0) == [u64.max_value()]
  expect in_metres<Thousandths>([1_000_000_000_000_000.125, 1_000_000_000_000_000.126], 2)
    == [1_000_000_000_000_000.12, 1_000_000_000_000_000.13]
  expect refusal(() => in_metres([Thousandths.units(Int.max_value())], 2))
    == "values[0]: the field can't hold 9223372036854776"
}

data Narrow { gap: Thousandths, play: Thousandths, fit: Thousandths }

Narrow is Measured {
  gap as unit(:length, "mm").at_least(0.11)
  play as unit(:length, "mm").at_most(0.19)
  fit as unit(:length, "mm").between(0.11, 0.19)
}

test "a Decimal that's rounded exactly stays in its range" {
  in_mm = si.using(:length, "mm")
  expect convert(Narrow { gap: 0.111, play: 0.189, fit: 0.134 }, as_declared, in_mm, places: 1)
    == Narrow { gap: 0.2, play: 0.1, fit: 0.13 }
}

data Film { free: F64, depth: F64 }

Film is Measured {
  free as unit(:length, "nm"), depth as unit(:length, "nm").at_least(0.0)
}

test "a float that's too small for its new unit rounds to zero, unless it may be out of range" {
  tiny = each(5e-324, 1e-305)
  film = convert(Film { free: -tiny, depth: tiny }, as_declared, si, places: 9)
  expect film.free.bits() == 0 and film.depth.bits() == 0

  wrong = Film { free: 0.0, depth: -tiny }
  expect reported_paths(() => convert(wrong, as_declared, si, places: 9)) == ["depth"]
}

data Gap<N> { gap: N }
Gap<N: Measured> is Measured { gap as unit(:length, "mm").at_least(1.0) }

data Clearances { free: List<F64>, overlap: F64, dose: F64 }

Clearances is Measured {
  free as unit(:length, "mm").at_least(0.0)
  overlap as unit(:length, "mm").at_most(-1.0)
  dose as unit(:mass, "mg").at_least(1.0)
}

const gaps: List<F64> = [2.0, 2.6, 40.0, 500.0, 700.0]

test "a value that would round to a zero that's out of range gets the places that it needs" {
  expect convert(Gap { gap: gaps }, as_declared, si, places: 0).gap
    == [0.002, 0.003, 0.04, 0.5, 1.0]
  expect convert(Gap<Thousandths> { gap: 2 }, as_declared, si, places: 0).gap == 0.002

  clearances = Clearances { free: gaps, overlap: -2.0, dose: 5.0 }
  expect convert(clearances, as_declared, si, places: 0)
    == Clearances { free: [0.0, 0.0, 0.0, 0.0, 1.0], overlap: -0.002, dose: 0.000005 }
  expect convert(clearances, as_declared, si, places: 2).dose == 0.000005
}

data Trace { size: F64 }
Trace is Measured { size as unit(:length, "nm").at_least(0.1) }

test "if its field has too few places for that, it's converted as it is without places" {
  expect refusal(() => convert(Gap { gap: 2 }, as_declared, si, places: 0))
    == "gap: the field can't hold 0.002"
  expect convert(Trace { size: 0.375 }, as_declared, si, places: 9)
    == convert(Trace { size: 0.375 }, as_declared, si)
}

data Shim { width: F64 }
Shim is Measured { width as unit(:length, "mm").at_most(50.0) }

test "a value that would round past its only end still goes the other way" {
  expect convert(Shim { width: 50.0 }, as_declared, si.using(:length, "in"), places: 1).width == 1.9
}
