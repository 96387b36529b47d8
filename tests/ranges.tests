// Declared ranges.

import units { BadValue, Measured, Range, System, as_declared, convert, si, unit, us_customary }
import ./helpers { reported, reported_paths }

data Bath { depth: F64?, temperatures: List<F64>, ph: F64 = 7.0 }

Bath is Measured {
  depth as unit(:length, "in").between(6.0, 120.0)
  temperatures as unit(:temperature, "degC").at_least(0.0).at_most(100.0)
  ph as units.unitless.at_most(14.0)
}

data Lab { baths: List<Bath> }

fn outside(path: Str, value: F64, range: Range, unit_name: Str) -> BadValue {
  BadValue { path, problem: :out_of_range(value: value, range: range, unit: unit_name) }
}

test "a range is converted along with its value" {
  bath = Bath { depth: 6.0, temperatures: [0.0, 100.0] }
  expect convert(bath, as_declared, us_customary)
    == Bath { depth: 0.5, temperatures: [32.0, 212.0] }
}

test "each value outside its range is reported with its path, in the converted unit" {
  fine = Bath { depth: none, temperatures: [20.0] }
  wrong = Bath { depth: 132.0, temperatures: [20.0, -5.0, 105.0], ph: 15.0 }
  expect reported(() => convert(Lab { baths: [fine, wrong] }, as_declared, us_customary)) == [
    outside("baths[1].depth", 11.0, Range { low: 0.5, high: 10.0 }, "ft"),
    outside("baths[1].temperatures[1]", 23.0, Range { low: 32.0, high: 212.0 }, "degF"),
    outside("baths[1].temperatures[2]", 221.0, Range { low: 32.0, high: 212.0 }, "degF"),
    outside("baths[1].ph", 15.0, Range { high: 14.0 }, ""),
  ]
}

test "a range stays in its declared unit whatever system the record comes from" {
  bath = Bath { depth: none, temperatures: [200.0, 23.0] }
  expect reported(() => convert(bath, us_customary, si))
    == [outside("temperatures[1]", 268.15, Range { low: 273.15, high: 373.15 }, "K")]
}

test "where nothing is converted, the smallest step past an end is reported" {
  depth = each(F64(120).nextafter(121.0), F64(6).nextafter(0.0))
  expect reported(() => convert(Bath { depth, temperatures: [] }, as_declared, as_declared))
    == [outside("depth", depth, Range { low: 6.0, high: 120.0 }, "in")]
}

test "a value that isn't finite is outside a range with two ends" {
  bath = Bath { depth: each(F64.nan(), F64.infinity(), -F64.infinity()), temperatures: [] }
  expect reported_paths(() => convert(bath, as_declared, each(as_declared, si))) == ["depth"]
}

// No F64 can hold these ends in feet.
data Extreme { finite: F64, above_zero: F64, below_zero: F64 }

Extreme is Measured {
  finite as unit(:length, "m").between(-F64.max_value(), F64.max_value())
  above_zero as unit(:length, "mm").at_least(5e-324)
  below_zero as unit(:length, "mm").at_most(-5e-324)
}

test "an end that overflows or vanishes still keeps out the infinities and zero" {
  source = each(as_declared, si, us_customary)
  target = each(as_declared, si, us_customary)
  finite = each(F64.infinity(), -F64.infinity())
  wrong = Extreme { finite, above_zero: 0.0, below_zero: 0.0 }
  expect reported_paths(() => convert(wrong, source, target))
    == ["finite", "above_zero", "below_zero"]
  fine = Extreme { finite: 1e307, above_zero: 1e-300, below_zero: -1e-300 }
  expect convert(fine, source, target) succeeds
}

// These ends are inexact in binary, and some lie near the zero of another scale.
data Awkward { length: F64, cold: F64, thaw: F64 }

Awkward is Measured {
  length as unit(:length, "m").between(0.1, 100.3)
  cold as unit(:temperature, "K").between(0.001, 255.37)
  thaw as unit(:temperature, "degF").between(0.1, 32.01)
}

fn systems() -> List<System> {
  [
    as_declared,
    si,
    us_customary,
    System.of([(:length, "mi"), (:temperature, "degC")]),
    System.of([(:length, "um"), (:temperature, "degR")]),
  ]
}

const ends = [
  Awkward { length: 0.1, cold: 0.001, thaw: 0.1 },
  Awkward { length: 100.3, cold: 255.37, thaw: 32.01 },
]

test "a value at the end of its range survives any chain of conversions" {
  var record = each(ends), system = as_declared
  for next in [each(systems()), each(systems()), each(systems()), as_declared, as_declared] {
    record = convert(record, system, next)
    system = next
  }

  expect 0.1 <= record.length <= 100.3 and 0.001 <= record.cold <= 255.37
}

test "a value just past the end of its range is reported in every system" {
  past = each(
    Awkward { length: 0.1 - 1e-13, cold: 0.001 - 1e-10, thaw: 0.1 - 1e-10 },
    Awkward { length: 100.3 + 1e-10, cold: 255.37 + 1e-10, thaw: 32.01 + 1e-10 },
  )
  expect reported_paths(() => convert(past, as_declared, each(systems())))
    == ["length", "cold", "thaw"]
}

test "a report's message has the path, the value and the range" {
  bath = Bath { depth: 132.0, temperatures: [], ph: 15.0 }
  failure: units.Failure = :bad_values(reported(() => convert(bath, as_declared, us_customary)))
  expect "{failure}" == "depth: 11 ft should be from 0.5 to 10 ft; ph: 15 should be at most 14"
}

// The claims about ranges leave out a record with more than 8 fields.
data Wide { a: F64, b: F64, c: F64, d: F64, e: Text, f: Int, g: F64, h: F64, i: F64?, j: List<F64> }

Wide is Measured {
  a as unit(:length, "yd").at_most(1.0), b as unit(:length, "in"), c as unit(:length, "mi")
  d as unit(:mass, "oz"), f as units.count, g as unit(:time, "min"), h as unit(:time, "h")
  i as unit(:temperature, "degC").at_least(0.0), j as unit(:length, "yd").at_most(4.0)
}

test "each field of a wide record has its own unit and range" {
  wide = Wide { a: 1.0, b: 6.0, c: 1.0, d: 4.0, e: "e", f: 7, g: 2.0, h: 2.0, i: 0.0, j: [4.0] }
  expect convert(wide, as_declared, us_customary)
    == Wide { ..wide, a: 3.0, b: 0.5, c: 5280.0, d: 0.25, g: 120.0, h: 7200.0, i: 32.0, j: [12.0] }
  wrong = Wide { ..wide, a: 2.0, i: -1.0, j: [2.0, 5.0] }
  expect reported_paths(() => convert(wrong, as_declared, us_customary)) == ["a", "i", "j[1]"]
}
