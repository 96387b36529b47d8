// Conversions that are given a number of decimal places, for fields that have no range.

import units { Measured, Places, System, as_declared, convert, count, si, unit }
import ./helpers { refusal }
import ./workshop { inch_bores }

type Thousandths = Decimal(3)

const celsius = si.using(:temperature, "degC")

data Job { bore: Thousandths, oven: Int, length: F64, ph: F64, passes: Int }

Job is Measured {
  bore as unit(:length, "mm").role("bore")
  oven as unit(:temperature, "degC")
  length as unit(:length, "m")
  ph as units.unitless
  passes as count
}

const job = Job { bore: 30, oven: 21, length: 1.0, ph: 7.256, passes: 3 }

test "each measurement is rounded to the places that are asked for, or to its field's own" {
  (places, expected) = each(
    (Places(2), Job { ..job, bore: 1.180, oven: 70, length: 3.28 }),
    (Places(4), Job { ..job, bore: 1.181, oven: 70, length: 3.2808 }),
    (Places(0), Job { ..job, bore: 1.000, oven: 70, length: 3.0 }),
  )
  expect convert(job, as_declared, inch_bores, places: places) == expected
  jobs: List<Job> = [job, job]
  expect convert(jobs, as_declared, inch_bores, places: places) == [expected, expected]
}

test "without places, nothing is rounded" {
  expect refusal(() => convert(job, as_declared, inch_bores))
    == "bore: the field can't hold 1.1811023622047243; oven: the field can't hold 69.8"
}

// A test fills in just the field that it needs.
data Sheet<N> {
  values: List<N> = [],
  bores: List<N> = [],
  gaps: List<N> = [],
  heats: List<N> = [],
  oven: N? = none,
}

Sheet<N: Measured> is Measured {
  values as unit(:length, "m")
  bores as unit(:length, "mm").role("bore")
  gaps as unit(:length, "cm")
  heats as unit(:temperature, "K")
  oven as unit(:temperature, "degC")
}

fn in_feet<N: Measured>(take values: List<N>, places: Places) -> List<N> fails units.Failure {
  convert(Sheet { values }, as_declared, inch_bores, places: places).values
}

// These stay in metres, though the two systems differ.
fn in_metres<N: Measured>(take values: List<N>, places: Places) -> List<N> fails units.Failure {
  convert(Sheet { values }, as_declared, si, places: places).values
}

test "a half goes to the even digit" {
  sheet = Sheet<F64> { bores: [0.0635, 0.0636, 0.0889, -0.0635, 1.5875, 4.7625] }
  expect convert(sheet, as_declared, inch_bores, places: 3).bores
    == [0.002, 0.003, 0.004, -0.002, 0.062, 0.188]
}

test "a half allows for the error that comes with a scale's zero" {
  expect convert(Sheet<F64> { heats: [293.3, 293.4] }, as_declared, celsius, places: 1).heats
    == [20.2, 20.2]
  expect convert(Sheet<F64> { heats: [273.2, 273.3] }, as_declared, celsius, places: 1).heats
    == [0.0, 0.2]
  expect convert(Sheet<F64> { heats: [293.15] }, as_declared, celsius, places: 9).heats == [20.0]
}

test "a half allows for an F32's fewer digits" {
  sheet = Sheet<F32> { bores: [0.0635, 0.0636, 0.0889, -0.0635, 1.5875, 4.7625] }
  expect convert(sheet, as_declared, inch_bores, places: 3).bores
    == [0.002, 0.003, 0.004, -0.002, 0.062, 0.188]
  expect convert(Sheet<F32> { heats: [293.3, 293.4] }, as_declared, celsius, places: 1).heats
    == [20.2, 20.2]
}

test "a field with fewer places is rounded once, straight to those" {
  expect convert(Sheet<Int> { gaps: [149, 150, 250, 251] }, as_declared, si, places: 1).gaps
    == [1, 2, 2, 3]
  expect convert(Sheet<Thousandths> { bores: [1.499, 2.501] }, as_declared, si, places: 4).bores
    == [0.001, 0.003]
}

test "zero has no minus sign, and what isn't a finite number passes through" {
  expect "{in_feet<F64?>([-0.001, none, F64.infinity(), F64.nan()], 2)}"
    == "[some(0), none, some(Infinity), some(NaN)]"
  expect in_feet<F64>([-0.001, -0.0], 2).map(zero => zero.bits()) == [0, 0]
  expect in_metres<F32>([-0.001, -0.0, -1e-44], 2).map(zero => zero.bits()) == [0, 0, 0]
}

test "an F32 gets the F32 that's nearest to the rounded decimal" {
  expect in_feet<F32>([1.0], 2) == [3.28]
  expect in_feet<F32>([1.0], 9) == [3.280839895]
}

test "a number that's still too large is refused, and its report isn't rounded" {
  expect convert(Sheet<u8> { oven: 124 }, as_declared, inch_bores, places: 0).oven == 255
  expect refusal(() => convert(Sheet<u8> { oven: 150 }, as_declared, inch_bores, places: 0))
    == "oven: the field can't hold 302"
  expect refusal(() => convert(Sheet<u8> { oven: 126 }, as_declared, inch_bores, places: 0))
    == "oven: the field can't hold 258.8"
  expect refusal(() => in_feet<F64>([1e308], 2)) == "values[0]: the field can't hold Infinity"
  expect refusal(() => in_feet<F32>([3e38], 2)).starts_with("values[0]: the field can't hold 9.8")
  expect in_feet<F64>([3.048e306], 9) == [1e307]
}

type Fine = Decimal(12)

test "digits are counted down to the place that's rounded to" {
  too_long = "values[0]: it has too many digits to convert exactly"
  expect in_feet<Fine>([100_000], 2) == [328_083.99]
  expect refusal(() => in_feet<Fine>([100_000], 9)) == too_long
  expect refusal(() => in_feet<Int>([10.pow(14)], 0)) == too_long
}

test "a measurement is rounded even if its own unit doesn't change" {
  expect in_metres<F64>([1.23456, 2.675, 2.665], 2) == [1.23, 2.68, 2.66]
  expect in_metres<Thousandths>([1.234, 2.675, -2.665], 2) == [1.23, 2.68, -2.66]
  expect in_metres<F32>([9000.021, 9000.022, 9000.023], 3) == [9000.021, 9000.022, 9000.023]
}

test "a record that's converted into its own system isn't rounded" {
  odd = Job { ..job, bore: 30.125, length: 1.23456 }
  system = each(as_declared, si, inch_bores)
  expect convert(odd, system, system, places: 1) == odd

  one = System.of([(:length, "m"), (:temperature, "K")])
  same = System.of([(:temperature, "K"), (:length, "m")])
  expect convert(odd, one, same, places: 1) == odd
}

type Ph = distinct F64
Ph is units.Untouched

type Shape = point | plate(width: F64, label: Text)
Shape is Measured { plate as unit(:length, "m") }

data Rig { ph: Ph, runs: F64, shapes: [Shape; 2], by_name: Map<Text, (Bool, Box<F64>)>, job: Job? }
Rig is Measured { runs as count, by_name as unit(:length, "m") }

fn rig(length: F64, inner: Job) -> Rig {
  Rig {
    ph: 7.256,
    runs: 2.555,
    shapes: [:point, :plate(width: length, label: "lid")],
    by_name: Map.of_pairs([(Text("rail"), (true, Box.of(length)))]),
    job: inner,
  }
}

test "measurements are rounded at any depth, and nothing else is" {
  expect convert(rig(1.0, job), as_declared, inch_bores, places: 1)
    == rig(3.3, Job { ..job, bore: 1.2, oven: 70, length: 3.3 })
}

type Positive = F64 where it > 0.0

test "a type's own rule applies to the rounded number" {
  expect refusal(() => in_feet<Positive>([1.0, 0.001], 2))
    == "values[1]: the converted value breaks its type's rule: it > 0.0"
}

test "an integer or a Decimal whose unit doesn't change is rounded exactly, however long it is" {
  expect in_metres<Int>([Int.max_value(), -(1 << 53) - 1], 2) == [Int.max_value(), -(1 << 53) - 1]
  expect in_metres<u64>([u64.max_value()], 0) == [u64.max_value()]
  expect in_metres<Thousandths>([1_000_000_000_000_000.125, 1_000_000_000_000_000.126], 2)
    == [1_000_000_000_000_000.12, 1_000_000_000_000_000.13]
  expect refusal(() => in_metres([Thousandths.units(Int.max_value())], 2))
    == "values[0]: the field can't hold 9223372036854776"
}
