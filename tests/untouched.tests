// What the mark `Untouched` covers, and what it doesn't.

import units { Measured, Untouched, as_declared, convert, count, unit, us_customary }
import ./helpers { refusal }

data Probe { depth: F64 }
Probe is Measured { depth as unit(:length, "m").between(0.0, 30.48) }

data Header { site: Text, ambient: F64 }
Header is Untouched

data Fixture { name: Text, probe: Probe }
Fixture is Untouched

data Run<H, F> { header: H, fixture: F, travel: F64 }
Run<H: Measured, F: Measured> is Measured { travel as unit(:length, "m") }

test "a mark doesn't cover a float that has no unit" {
  run = Run {
    header: Header { site: "North", ambient: 20.0 },
    fixture: Fixture { name: "A", probe: Probe { depth: 3.048 } },
    travel: 3.048,
  }

  expect convert(run, as_declared, us_customary) fails :missing_units(["header.ambient"])
  expect units.check<Run<Header, Fixture>>() fails :missing_units(["header.ambient"])
}

data Site { site: Text }
Site is Untouched

test "a mark doesn't cover a field that has a unit" {
  run = Run {
    header: Site { site: "North" },
    fixture: Fixture { name: "A", probe: Probe { depth: each(3.048, 500.0) } },
    travel: 3.048,
  }

  field = units.BadField { path: "fixture.probe.depth", problem: :inside_untouched("Fixture") }
  failure: units.Failure = :bad_fields([field])
  expect convert(run, as_declared, us_customary) fails :bad_fields([field])
  expect units.check<Run<Site, Fixture>>() fails :bad_fields([field])
  expect "{failure}"
    == "fixture.probe.depth: its declaration would be ignored, as Fixture is marked Untouched"
}

data Tray { probe: Probe }
data Crate { tray: Tray, spare: Probe }

Tray is Untouched
Crate is Untouched

test "a field inside two marks is told the nearer one" {
  ignored = "its declaration would be ignored"
  in_tray = "tray.probe.depth: {ignored}, as Tray is marked Untouched"
  in_crate = "spare.depth: {ignored}, as Crate is marked Untouched"
  expect refusal(() => units.check<Crate>()) == "{in_tray}; {in_crate}"
}

data OpenFixture { name: Text, probe: Probe }
OpenFixture is Measured

fn open_run(length: F64) -> Run<Site, OpenFixture> {
  fixture = OpenFixture { name: "A", probe: Probe { depth: length } }
  Run { header: Site { site: "North" }, fixture, travel: length }
}

test "without the mark, that field converts" {
  expect convert(open_run(3.048), as_declared, us_customary) == open_run(10.0)
}

type Cents = Decimal(2)

data Logbook { notes: List<Text>, extra: List<F32?>, fee: Cents }
Logbook is Untouched

data Sheet { log: Logbook?, span: F64 }
Sheet is Measured

test "what a mark doesn't cover is listed with the rest, even if the record has none of it" {
  expect convert(Sheet { log: none, span: 1.0 }, as_declared, us_customary) fails :missing_units([
    "log.extra[]", "log.fee", "span",
  ])
}

data SmallTray { wells: Int }
SmallTray is Measured { wells as count.at_most(96.0) }

data AnyTray { wells: Int }
AnyTray is Measured { wells as count }

data Rack<T> { tray: T }
Rack<T: Measured> is Untouched

data Bench<T> { rack: Rack<T> }
Bench<T: Measured> is Measured

test "a mark covers a count, unless it has a range" {
  limited = Bench { rack: Rack { tray: SmallTray { wells: 12 } } }
  expect convert(limited, as_declared, us_customary) fails :bad_fields([
    units.BadField { path: "rack.tray.wells", problem: :inside_untouched("Rack") },
  ])

  plain = Bench { rack: Rack { tray: AnyTray { wells: 12 } } }
  expect convert(plain, as_declared, us_customary) == plain
}

type Serial = distinct Int
type Ph = distinct F64
data Cell { row: Int, column: Int }

Serial is Untouched
Ph is Untouched
Cell is Untouched

data Plate { serial: Serial, ph: Ph, depths: Map<Cell, F64> }
Plate is Measured { depths as unit(:length, "yd") }

fn plate(depth: F64) -> Plate {
  Plate { serial: 7, ph: 6.5, depths: Map.of_pairs([(Cell { row: 1, column: 2 }, depth)]) }
}

test "a mark covers whole numbers, and a name for one number" {
  expect convert(plate(1.0), as_declared, us_customary) == plate(3.0)
}

type Fee = Decimal(2)
type Tip = distinct Cents
type Ratio = F32 where 0.0 <= it <= 1.0
type Acid = Ph where it < 7.0
type Price = Decimal(2) where it > 0
type Gain = distinct F64 where it > 0.0

Fee is Untouched
Tip is Untouched
Ratio is Untouched
Price is Untouched
Gain is Untouched

test "a name for one number can be a Decimal or refined, and needs no other declaration" {
  units.check<(Fee, Tip, Ratio, Acid, Price, Gain)>()
  units.check<Rack<(Fee, Tip, Ratio, Acid, Price, Gain)>>()
}

type Dollars = Decimal(0) where it > 0
type Metres = distinct F64 where it > 0.0
type Maybe = distinct F64?
data Single { value: F64 }

Maybe is Untouched
Single is Untouched

test "that takes a mark of the number's own, on nothing more than the number" {
  expect units.check<(Rack<Dollars>, Rack<Metres>, Maybe, Single)>() fails :missing_units([
    "0.tray", "1.tray", "2", "3.value",
  ])
}

type Shallow = Probe where it.depth < 1.0
type Renamed = distinct Probe

Shallow is Untouched
Renamed is Untouched

test "a marked name for a record doesn't cover its fields" {
  expect units.check<(Shallow, Renamed)>() fails :bad_fields([
    units.BadField { path: "0.depth", problem: :inside_untouched("Shallow") },
    units.BadField { path: "1.depth", problem: :inside_untouched("Renamed") },
  ])
}

data Odd { label: Text, tally: Text, remark: Text = "" }

Odd is Measured {
  label as unit(:length, "m"), tally as count
  skip remark
}

test "inside a mark, a declaration is refused only if it has a unit or a range" {
  expect units.check<Rack<Odd>>() fails :bad_fields([
    units.BadField { path: "tray.label", problem: :inside_untouched("Rack") },
  ])
}
