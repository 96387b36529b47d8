// This file is only here for its proofs, and the package's users can't import it. Generic code is
// proved for the types that it's given, so this gives it a record with each kind of member.

part proofs/hole, proofs/site

import ./src/declaration { Unit }
import ./src/measured
import ./src/promises { converts_to, is_outside }
import ./src/ranges { Range }
import ./src/routes { Route, Routes, link_of, no_unit, route_of }
import ./src/scope { is_reported }
import ./src/systems { name_in }
import ./units {
  BadValue, Factor, Failure, FieldUnit, Measured, Places, System, Untouched, as_declared, count,
  no_custom_units, unit,
}

pub data Probe { label: Text, is_live: Bool, depth: F64?, readings: List<F64?> }

Probe is Measured {
  depth as unit(:length, "mm").between(0.0, 900.0)
  readings as unit(:temperature, "degC").at_least(-273.15)
}

pub type Cover = open | lid(maker: Text, width: Positive)
pub type Positive = F64 where it > 0.0

Cover is Measured { lid as unit(:length, "in").at_most(36.0) }

pub data Site {
  name: Text,
  visits: Int,
  masses: [F32; 2],
  gauge: (Text, F64),
  cover: Cover,
  spare: Probe?,
  probes: List<Probe>,
}

Site is Measured {
  visits as count.at_least(1.0)
  masses as unit(:mass, "g")
  gauge as unit(:pressure, "kPa").between(50.0, 200.0)
}

// These spell out by hand what has to stay the same, and share nothing with the walk.
spec fn are_alike(a: Probe, b: Probe) -> Bool {
  a.label == b.label
    and a.is_live == b.is_live
    and (a.depth is none) == (b.depth is none)
    and a.readings.size == b.readings.size
    and every i in 0..a.readings.size { (a.readings[i] is none) == (b.readings[i] is none) }
}

spec fn maker_of(cover: Cover) -> Text? {
  if cover is :lid(maker, _) { maker } else { none }
}

// Whether a site in its declared units is in range. This shares nothing with the package, and has
// no margin.
spec fn is_in_range(site: Site) -> Bool {
  site.visits >= 1
    and 50.0 <= site.gauge.1 <= 200.0
    and (if site.cover is :lid(_, width) { width <= 36.0 } else { true })
    and (if site.spare is some(probe) { is_probe_in_range(probe) } else { true })
    and every probe in site.probes { is_probe_in_range(probe) }
}

spec fn is_probe_in_range(probe: Probe) -> Bool {
  (if probe.depth is some(depth) { 0.0 <= depth <= 900.0 } else { true })
    and every reading in probe.readings {
      if reading is some(value) { value >= -273.15 }
    }
}

pub fn convert_site(
  site: Site,
  from: System,
  to: System,
  factors: Map<Text, Factor>,
  places: Places?,
) -> Site fails Failure {
  claim never (fails :missing_units(_))
  claim if succeeds { result.name == site.name and result.gauge.0 == site.gauge.0 }
  claim if succeeds { result.visits == site.visits }
  claim if succeeds and identical(from, to) { identical(result, site) }
  claim if succeeds { maker_of(result.cover) == maker_of(site.cover) }
  claim if succeeds { (result.spare is none) == (site.spare is none) }
  claim if succeeds and site.spare is some(before) and result.spare is some(after) {
    are_alike(before, after)
  }

  claim if succeeds {
    result.probes.size == site.probes.size
      and every i in 0..site.probes.size { are_alike(site.probes[i], result.probes[i]) }
  }

  convert_numbers(site, from, to, name => factors.get(name), places)
}

// The routes of Site's units from one system to another.
spec data SiteRoutes { mm: Route, celsius: Route, inch: Route, gram: Route, kilopascal: Route }

spec fn site_routes(
  from: System,
  to: System,
  lookup: readonly fn(Str) -> Factor?,
  places: Places?,
) -> SiteRoutes? {
  SiteRoutes {
    mm: try route_of(Unit { dimension: :length, name: "mm" }, from, to, lookup, places),
    celsius: try route_of(Unit { dimension: :temperature, name: "degC" }, from, to, lookup, places),
    inch: try route_of(Unit { dimension: :length, name: "in" }, from, to, lookup, places),
    gram: try route_of(Unit { dimension: :mass, name: "g" }, from, to, lookup, places),
    kilopascal: try route_of(Unit { dimension: :pressure, name: "kPa" }, from, to, lookup, places),
  }
}

// The declared ranges again, so that the claims don't rely on the walk to find them.
const depths = Range { low: 0.0, high: 900.0 }
const temperatures = Range { low: -273.15 }
const lid_widths = Range { high: 36.0 }
const pressures = Range { low: 50.0, high: 200.0 }
const visit_counts = Range { low: 1.0 }

// Each number of `b` is a right answer for the one in `a`, by that field's own unit and range.
spec fn is_converted(a: Site, b: Site, via: SiteRoutes) -> Bool {
  converts_to(a.visits, b.visits, no_unit, visit_counts)
    and (every i in 0..2 { converts_to(a.masses[i], b.masses[i], via.gram, Range {}) })
    and converts_to(a.gauge.1, b.gauge.1, via.kilopascal, pressures)
    and is_optional_converted(width_of(a.cover), width_of(b.cover), via.inch, lid_widths)
    and (a.spare is none) == (b.spare is none)
    and (if a.spare is some(x) and b.spare is some(y) {
      is_probe_converted(x, y, via)
    } else {
      true
    })
    and a.probes.size == b.probes.size
    and every i in 0..a.probes.size { is_probe_converted(a.probes[i], b.probes[i], via) }
}

spec fn is_probe_converted(a: Probe, b: Probe, via: SiteRoutes) -> Bool {
  is_optional_converted(a.depth, b.depth, via.mm, depths)
    and a.readings.size == b.readings.size
    and every i in 0..a.readings.size {
      is_optional_converted(a.readings[i], b.readings[i], via.celsius, temperatures)
    }
}

spec fn is_optional_converted(a: F64?, b: F64?, route: Route, range: Range) -> Bool {
  if a is some(x) { b is some(y) and converts_to(x, y, route, range) } else { b is none }
}

spec fn width_of(cover: Cover) -> F64? {
  if cover is :lid(_, width) { F64(width) } else { none }
}

// Whether `path` is that of a number that's outside its range. The paths are written out by hand.
spec fn is_outside_at(site: Site, via: SiteRoutes, path: [u8]) -> Bool {
  (path == "visits" and is_outside(site.visits, no_unit, visit_counts))
    or (path == "gauge.1" and is_outside(site.gauge.1, via.kilopascal, pressures))
    or (path == "cover.lid.width"
      and width_of(site.cover) is some(width)
      and is_outside(width, via.inch, lid_widths))
    or (site.spare is some(probe) and is_probe_outside_at(probe, via, "spare", path))
    or any i in 0..site.probes.size {
      is_probe_outside_at(site.probes[i], via, "probes[" + "{i}" + "]", path)
    }
}

spec fn is_probe_outside_at(probe: Probe, via: SiteRoutes, outer: [u8], path: [u8]) -> Bool {
  (path == outer + ".depth" and probe.depth is some(depth) and is_outside(depth, via.mm, depths))
    or any i in 0..probe.readings.size {
      path == outer + ".readings[" + "{i}" + "]"
        and probe.readings[i] is some(reading)
        and is_outside(reading, via.celsius, temperatures)
    }
}

spec fn are_reported(site: Site, via: SiteRoutes, bad: [BadValue]) -> Bool {
  every path: Text {
    if is_outside_at(site, via, path) { is_reported(path, bad) }
  }
}

// This takes the lookup as a parameter, since the prover can't tell that two closures are the same.
fn convert_numbers(
  site: Site,
  from: System,
  to: System,
  lookup: readonly fn(Str) -> Factor?,
  places: Places?,
) -> Site fails Failure {
  claim if succeeds {
    site_routes(from, to, lookup, places) is some(via) and is_converted(site, result, via)
  }

  claim if succeeds and identical(to, as_declared) { is_in_range(result) }
  claim if fails and site_routes(from, to, lookup, places) is some(via) {
    fails :bad_values(bad) and are_reported(site, via, bad)
  }

  converted = units.convert(site, from, to, lookup, places) catch failure {
    proof if routes.plan(measured.survey_of<Site>, from, to, lookup, places) returns planned {
      has_site_routes(planned, from, to, lookup, places)
      if site_routes(from, to, lookup, places) is some(via) and failure is :bad_values(bad) {
        site_is_reported(site, planned, via, bad)
      }
    }

    fail failure
  }

  proof if routes.plan(measured.survey_of<Site>, from, to, lookup, places) returns planned {
    has_site_routes(planned, from, to, lookup, places)
    if site_routes(from, to, lookup, places) is some(via) {
      site_is_converted(site, converted, planned, via)
      if identical(to, as_declared) { site_ends_in_range(site, converted, via) }
    }
  }

  converted
}

// Unlike the claims above, this one can't be met by refusing every site.
pub fn keep_site(site: Site, places: Places?) -> Site fails Failure {
  claim succeeds == is_in_range(site)
  claim if succeeds { identical(result, site) }

  keep_site_with(site, no_custom_units, places)
}

fn keep_site_with(site: Site, lookup: readonly fn(Str) -> Factor?, places: Places?) -> Site
    fails Failure {
  claim if site_routes(as_declared, as_declared, lookup, places) is not none {
    succeeds == is_in_range(site)
  }

  claim if succeeds { identical(result, site) }

  proof if routes.plan(
    measured.survey_of<Site>,
    as_declared,
    as_declared,
    lookup,
    places,
  ) returns planned {
    has_site_routes(planned, as_declared, as_declared, lookup, places)
    if site_routes(as_declared, as_declared, lookup, places) is some(via) and is_in_range(site) {
      site_has_no_stray(site, planned, via)
    }
  }

  convert_numbers(site, as_declared, as_declared, lookup, places)
}

// These three fields declare the same unit, so only their roles tell them apart.
pub data Hole { bore: F64, wear: F64?, depth: F64 }

Hole is Measured {
  bore as unit(:length, "mm").role("bore").between(25.4, 50.8)
  wear as unit(:length, "mm").role("fine")
  depth as unit(:length, "mm")
}

const bores = Range { low: 25.4, high: 50.8 }

// The route of a field that's declared in mm, from one entry's unit to another's. It doesn't ask
// any system.
spec fn listed_route(
  from: FieldUnit,
  to: FieldUnit,
  lookup: readonly fn(Str) -> Factor?,
) -> Route? {
  target = Unit { dimension: :length, name: try to.unit }
  Route {
    target_unit: target.name,
    for_values: try link_of(Unit { dimension: :length, name: try from.unit }, target, lookup),
    for_range: try link_of(Unit { dimension: :length, name: "mm" }, target, lookup),
  }
}

// Each number was read in the unit that one list gives, and left in the one that the other gives.
spec fn follows_lists(
  a: Hole,
  b: Hole,
  from: [FieldUnit],
  to: [FieldUnit],
  lookup: readonly fn(Str) -> Factor?,
) -> Bool {
  from.size == 3
    and to.size == 3
    and listed_route(from[0], to[0], lookup) is some(for_bore)
    and listed_route(from[1], to[1], lookup) is some(for_wear)
    and listed_route(from[2], to[2], lookup) is some(for_depth)
    and converts_to(a.bore, b.bore, for_bore, bores)
    and is_optional_converted(a.wear, b.wear, for_wear, Range {})
    and converts_to(a.depth, b.depth, for_depth, Range {})
}

pub fn convert_hole(hole: Hole, from: System, to: System, factors: Map<Text, Factor>) -> Hole
    fails Failure {
  convert_hole_with(hole, from, to, name => factors.get(name))
}

fn convert_hole_with(
  hole: Hole,
  from: System,
  to: System,
  lookup: readonly fn(Str) -> Factor?,
) -> Hole fails Failure {
  claim if succeeds
      and units.list_units<Hole>(from, lookup) returns before
      and units.list_units<Hole>(to, lookup) returns after {
    follows_lists(hole, result, before, after, lookup)
      and (before[0].unit != after[0].unit or identical(result.bore, hole.bore))
      and (before[1].unit != after[1].unit or identical(result.wear, hole.wear))
      and (before[2].unit != after[2].unit or identical(result.depth, hole.depth))
  }

  converted = units.convert(hole, from, to, lookup)
  proof if routes.plan(measured.survey_of<Hole>, from, to, lookup) returns planned
      and units.list_units<Hole>(from, lookup) returns before
      and units.list_units<Hole>(to, lookup) returns after {
    hole_follows_lists(hole, converted, planned, before, after, from, to, lookup)
  }

  converted
}

pub fn list_hole(system: System) -> List<FieldUnit> fails Failure {
  claim if succeeds { result.map(entry => entry.path) == ["bore", "wear", "depth"] }

  units.list_units<Hole>(system)
}

// Whatever the slip in spelling "fine", the wear is never put in some other unit.
pub fn convert_misspelt(hole: Hole, role: Str, other: System, is_source: Bool) -> Hole
    fails Failure {
  require role != "fine"

  claim fails

  system = units.us_customary.using_role(:length, "bore", "in").using_role(:length, role, "um")
  if is_source { units.convert(hole, system, other) } else { units.convert(hole, other, system) }
}

pub type Hundredths = Decimal(2)

// This has each kind of number, so that the claims about one number are proved for them all.
pub data Widths {
  floats: (F32, F64),
  signed: (i8, i16, i32, Int, i128),
  unsigned: (u8, u16, u32, u64),
  decimal: Hundredths,
}

Widths is Measured {
  floats as unit(:length, "ft")
  signed as unit(:length, "ft")
  unsigned as unit(:length, "ft")
  decimal as unit(:length, "ft")
}

pub fn convert_widths(widths: Widths, from: System, to: System, places: Places?) -> Widths
    fails Failure {
  claim if succeeds and identical(from, to) { identical(result, widths) }

  units.convert(widths, from, to, places: places)
}

pub data Draft { title: Text, width: F64, height: F64?, copies: List<Int>, probe: Probe }

Draft is Measured { width as unit(:length, "m") }

pub fn convert_draft(draft: Draft, from: System, to: System) -> Draft fails Failure {
  claim fails :missing_units(["height", "copies[]"])

  units.convert(draft, from, to)
}

// Batch reaches numbers through each kind of member. Some have units, and mustn't be listed.
pub data Sample { label: Text, mass: F64, volume: F64?, trace: List<[F32?; 2]>, counts: List<u8> }

Sample is Measured { mass as unit(:mass, "g"), counts as count }

pub type Outline = point | circle(F64) | plate(label: Text, width: F64) | wedge(Bool, Hundredths)

Outline is Measured { circle as unit(:length, "m") }

pub data Batch {
  is_done: Bool,
  first: Sample,
  spare: Sample?,
  racks: List<[Sample; 2]>,
  by_name: Map<Text, Box<Sample>>,
  pair: (Probe, Outline),
  site: Site,
  size: Positive,
  earlier: List<Batch>,
}

pub fn convert_batch(batch: Batch, from: System, to: System) -> Batch fails Failure {
  claim fails :missing_units([
    "first.volume", "first.trace[][]",
    "spare.volume", "spare.trace[][]",
    "racks[][].volume", "racks[][].trace[][]",
    "by_name[].volume", "by_name[].trace[][]",
    "pair.1.plate.width", "pair.1.wedge.1",
    "size",
  ])

  units.convert(batch, from, to)
}

// Nothing is missing but one field, three records down, which a value needn't even have.
pub data Valve { bore: F64, travel: F64? }
pub data Line { length: F64, valves: List<Valve> }
pub data Plant { sites: List<Site>, lines: [Line?; 2] }

Valve is Measured { bore as unit(:length, "mm") }
Line is Measured { length as unit(:length, "m") }

pub fn convert_plant(plant: Plant, from: System, to: System) -> Plant fails Failure {
  claim fails :missing_units(["lines[].valves[].travel"])

  units.convert(plant, from, to)
}

pub fn check_plant() fails Failure {
  claim fails :missing_units(["lines[].valves[].travel"])

  units.check<Plant>()
}

// A mark covers the text and the whole numbers here, and the pH that has a mark of its own.
pub type Ph = distinct F64
pub data Cell { row: Int, fee: Hundredths }
pub data Logbook { notes: List<Text>, pages: Int, ph: Ph, extra: List<F32?>, outline: Outline? }
pub data Shift { log: Logbook?, cells: Map<Cell, Text>, span: F64 }

Ph is Untouched
Cell is Untouched
Logbook is Untouched

pub fn convert_shift(shift: Shift, from: System, to: System) -> Shift fails Failure {
  claim fails :missing_units([
    "log.extra[]", "log.outline.plate.width", "log.outline.wedge.1", "cells.keys[].fee", "span",
  ])

  units.convert(shift, from, to)
}

// No unit is missing here, but a probe in the fixture could only be left in its old units.
pub data Fixture { name: Text, probes: List<Probe> }
pub data Run { probe: Probe, fixture: Fixture? }

Fixture is Untouched

pub fn convert_run(run: Run, from: System, to: System) -> Run fails Failure {
  claim fails
  claim never (fails :missing_units(_))

  units.convert(run, from, to)
}

// Nothing says that these pieces are a count, so no conversion may treat them as a length.
pub type Step = rest | cut(pieces: Int, length: F64)

Step is Measured { cut as unit(:length, "m") }

pub fn convert_steps(steps: List<Step>, from: System, to: System, places: Places?) -> List<Step>
    fails Failure {
  claim fails :bad_fields(_)

  units.convert(steps, from, to, places: places)
}
