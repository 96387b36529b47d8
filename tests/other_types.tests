// Variants, maps, private fields and types that hold no measurement.

import time
import units { Measured, Untouched, as_declared, convert, unit, us_customary }
import ./helpers { refusal, reported_paths }

type Shape =
  | point
  | circle(F64)
  | plate(width: F64, height: F64)
  | tagged(Text, F64)
  | group(List<Shape>)

Shape is Measured {
  circle as unit(:length, "in").at_least(0.0)
  plate as unit(:length, "in").at_least(0.0)
  tagged as unit(:mass, "oz").at_least(0.0)
}

fn group(size: F64, mass: F64) -> Shape {
  :group([:point, :circle(size), :plate(width: 0.0, height: size), :tagged("lid", mass)])
}

test "a variant keeps its case, and has its numbers converted" {
  expect convert(group(24.0, 8.0), as_declared, us_customary) == group(2.0, 0.5)
  expect reported_paths(() => convert(group(-1.0, -1.0), as_declared, us_customary))
    == ["group[1].circle", "group[2].plate.height", "group[3].tagged.1"]
}

type Loose = empty | one(F64) | named(x: F64, label: Text) | pair(Bool, Int) | more(Box<Loose>)
data Holder { loose: Loose, by_name: Map<Text, F64> }

test "a number in a case or a map needs a unit" {
  expect units.check<Holder>() fails :missing_units([
    "loose.one", "loose.named.x", "loose.pair.1", "by_name[]",
  ])
}

type Switch = on | off
Switch is Measured { on as units.count }

test "a declaration on a case with no number is refused" {
  expect units.check<Switch>() fails :bad_fields([
    units.BadField { path: "on", problem: :nothing_to_measure },
  ])
}

data Rooms { heights: Map<Text, F64> }
Rooms is Measured { heights as unit(:length, "yd").at_most(4.0) }

fn rooms(hall: F64, cellar: F64) -> Rooms {
  Rooms { heights: Map.of_pairs([(Text("hall"), hall), (Text("cellar"), cellar)]) }
}

test "a map keeps its keys in their order" {
  heights = convert(rooms(4.0, 2.0), as_declared, us_customary).heights
  expect heights.keys() == ["hall", "cellar"] and heights.values() == [12.0, 6.0]
  expect reported_paths(() => convert(rooms(1.0, 5.0), as_declared, us_customary))
    == ["heights[cellar]"]
}

type Serial = distinct Int
Serial is Untouched

data Soundings { depths: Map<Serial, F64> }
Soundings is Measured { depths as unit(:length, "yd").at_most(4.0) }

test "a map's values are reported by their keys, in the map's order" {
  depths = Map.of_pairs([(Serial(12), 5.0), (Serial(3), 2.0), (Serial(7), 6.0)])
  expect refusal(() => convert(Soundings { depths }, as_declared, us_customary))
    == "depths[12]: 15 ft should be at most 12 ft; depths[7]: 18 ft should be at most 12 ft"
}

type Code = Text where it.size <= 8
type Shift = day | night

data Stamp {
  serial: Serial,
  code: Code,
  grade: Char,
  shift: Shift,
  tags: Set<Text>,
  at: Moment,
  took: Duration,
}

test "a type that holds no measurement needs no unit, and is copied" (stamp: Stamp) {
  expect convert(stamp, as_declared, us_customary) == stamp
}

// Each type of std's that's a date, a time or a length of time, but for a Timestamp, which can't be
// generated.
data Times {
  dates: (time.Date, time.YearMonth),
  times: (Moment, MonotonicTime, time.TimeOfDay),
  unix: (time.UnixSeconds, time.UnixMilliseconds),
  lengths: (Duration, time.NanoDuration, time.Seconds, time.Milliseconds),
}

test "no date, time or duration needs a declaration, and each is copied" (times: Times) {
  expect convert(times, as_declared, us_customary) == times
  units.check<time.Timestamp>()
}

data Bill { month: time.YearMonth, length: F64 }
Bill is Measured { length as unit(:length, "yd") }

test "a month needs no declaration" {
  month = time.YearMonth { year: 2026, month: 2 }
  expect convert(Bill { month, length: 1.0 }, as_declared, us_customary)
    == Bill { month, length: 3.0 }
}

type Sealed { length: F64 }

Sealed is Measured {
  may read, build
  length as unit(:length, "yd")
}

test "a record can lend its private fields" {
  expect convert(Sealed { length: 1.0 }, as_declared, us_customary).length == 3.0
}
