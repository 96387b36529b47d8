// The list of each field's unit.

import units {
  FieldUnit, Measured, Range, System, Untouched, as_declared, convert, count, list_units, si, unit,
  us_customary,
}
import ./helpers { refusal, reported }
import ./workshop { Shaft, shaft, shaft_a, shop, with_thou }

fn headings<T: Measured>(system: System) -> List<Text> {
  list_units<T>(system, with_thou).map(entry => "{entry}")
}

test "each field is listed with its unit and its range in the system" {
  expect headings<Shaft>(shop) == [
    "length: ft",
    "holes[].bore: in, from 1 to 2",
    "holes[].wear: thou",
    "twist: deg",
    "passes: no unit, at most 12",
  ]

  expect headings<Shaft>(as_declared) == [
    "length: m",
    "holes[].bore: mm, from 25.4 to 50.8",
    "holes[].wear: mm",
    "twist: deg",
    "passes: no unit, at most 12",
  ]

  expect headings<List<Shaft>>(shop)[0] == "[].length: ft"
}

test "an entry has its parts as data" {
  bare = FieldUnit { path: "", dimension: none, role: none, unit: none, range: none }
  length = FieldUnit { ..bare, dimension: :length }
  bores = Range { low: 1.0, high: 2.0 }
  expect list_units<Shaft>(shop, with_thou) == [
    FieldUnit { ..length, path: "length", unit: "ft" },
    FieldUnit { ..length, path: "holes[].bore", role: "bore", unit: "in", range: bores },
    FieldUnit { ..length, path: "holes[].wear", role: "fine", unit: "thou" },
    FieldUnit { ..bare, path: "twist", dimension: :angle, role: "fine", unit: "deg" },
    FieldUnit { ..bare, path: "passes", range: Range { high: 12.0 } },
  ]
}

test "an entry's range is the one in the report of a bad value" {
  system = each(as_declared, si, us_customary, shop)
  [bad] = reported(() => convert(shaft(1.0, (63.5, 30.0), 0.0), as_declared, system, with_thou))
    else panic("one bad value")
  entry = list_units<Shaft>(system, with_thou)[1]
  expect bad.problem is :out_of_range(_, range, name)
    and entry.range == range
    and entry.unit == name
}

data LooseHole { bore: F64, wear: F64? }
LooseHole is Measured { bore as unit(:length, "mm").role("bore") }

data LooseShaft { holes: List<LooseHole> }

test "the list is refused for a unit that's unknown or missing" {
  expect refusal(() => list_units<Shaft>(shop)) == "holes[].wear: there's no unit called thou"
  expect list_units<LooseShaft>(shop, with_thou) fails :missing_units(["holes[].wear"])
}

test "the list is refused just as a conversion to the system is" {
  system = each(System.of([]), shop.using(:angle, "m"), si.using_role(:length, "fien", "mm"))
  message = refusal(() => convert(shaft_a, as_declared, system, with_thou))
  expect message != "accepted" and refusal(() => list_units<Shaft>(system, with_thou)) == message
}

data Note { title: Text, lines: List<Text> }

test "a record of only text has an empty list" {
  expect list_units<Note>(each(shop, System.of([]))).is_empty()
}

data Tally { dips: Int, gain: F64 }
Tally is Measured { dips as count, gain as units.unitless }

type Ph = distinct F64
data Sealed { tally: Tally }
data Sheet { sealed: Sealed, ph: Ph, tally: Tally }

Ph is Untouched
Sealed is Untouched

test "a count or a pure number is listed, unless it's inside a mark" {
  expect headings<Sheet>(si) == ["tally.dips: no unit", "tally.gain: no unit"]
}

// This has each kind of member, and contains itself. N is a number, with or without a unit.
data Maze<N> {
  pair: (N, Text, N?),
  grid: List<[N; 2]>,
  by_name: Map<Text, Box<N>>,
  turn: Turn<N>,
  mazes: List<Maze<N>>,
}

type Turn<N> = straight | left(N) | fork(near: N, far: Box<Maze<N>>)

data Yards { size: F64 }
Yards is Measured { size as unit(:length, "yd") }

data Bare { size: F64 }

data Spans { pair: (F64, Text, F32?), grid: List<[F32; 2]> }
Spans is Measured { pair as unit(:length, "yd").at_least(1.0), grid as count }

test "the paths and their order are those of a refusal for missing units" {
  paths = list_units<Maze<Yards>>(si).map(entry => entry.path)
  expect paths.size == 6
    and refusal(() => list_units<Maze<Bare>>(si)) == "no unit is declared for {paths.join(", ")}"
  expect headings<Spans>(us_customary)
    == ["pair.0: ft, at least 3", "pair.2: ft, at least 3", "grid[][]: no unit"]
}
