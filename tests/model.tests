// Generated records, compared with a conversion that's written out by hand.

import units { Measured, as_declared, convert, count, si, unit, us_customary }
import ./helpers { reported, reported_paths }

data Probe { label: Text, is_live: Bool, depth: F64?, temperatures: List<F64?> }

Probe is Measured {
  depth as unit(:length, "mm")
  temperatures as unit(:temperature, "degC")
}

data Site { name: Text, visits: Int, masses: [F64; 2], spare: Probe?, probes: List<Probe> }

Site is Measured {
  visits as count
  masses as unit(:mass, "g")
}

// The same site with every measurement rewritten by `change`, which is told the declared unit.
fn rewritten(site: Site, change: fn(F64, Str) -> F64) -> Site {
  Site {
    ..site,
    masses: [change(site.masses[0], "g"), change(site.masses[1], "g")],
    spare: site.spare.map(probe => rewritten_probe(probe, change)),
    probes: site.probes.map(probe => rewritten_probe(probe, change)),
  }
}

fn rewritten_probe(probe: Probe, change: fn(F64, Str) -> F64) -> Probe {
  Probe {
    ..probe,
    depth: probe.depth.map(depth => change(depth, "mm")),
    temperatures: probe.temperatures.map(reading => reading.map(value => change(value, "degC"))),
  }
}

fn measurements(site: Site) -> List<F64> {
  var values = List<F64>()
  _ = rewritten(site, (value, _) => {
    values.push(value)
    value
  })

  values
}

fn blanked(site: Site) -> Site { rewritten(site, (_, _) => 0.0) }

table textbook(value: F64, declared_unit: Str) -> F64 {
  _ | "mm"   => value / 304.8
  _ | "degC" => value * 1.8 + 32.0
  _ | _      => value / 453.59237
}

fn underflows(site: Site) -> Int {
  var total = 0
  _ = rewritten(site, (value, declared_unit) => {
    is_tiny = textbook(value, declared_unit).abs() < F64.smallest_normal()
    if is_tiny and value != 0.0 and declared_unit != "degC" { total += 1 }
    value
  })

  total
}

fn is_close(a: F64, b: F64) -> Bool {
  a == b or (a.is_nan() and b.is_nan()) or (a - b).abs() <= 1e-14 * a.abs() + 1e-12
}

test "a conversion matches the textbook, and changes nothing else" (site: Site) {
  before = measurements(site)
  expected = measurements(rewritten(site, textbook))
  overflows =
    expected.count(value => not value.is_finite()) - before.count(value => not value.is_finite())
  unfit = overflows + underflows(site)
  expect reported(() => convert(site, as_declared, us_customary)).size == unfit
  if unfit > 0 { return }

  converted = convert(site, as_declared, us_customary)
  expect blanked(converted) == blanked(site)
  for i, value in measurements(converted) { expect is_close(expected[i], value) }
}

test "converting into the same system changes no bit" (site: Site) {
  system = each(as_declared, si, us_customary, si.using(:temperature, "degC"))
  same = convert(site, system, system)
  expect blanked(same) == blanked(site)
  expect measurements(same).map(value => value.bits())
    == measurements(site).map(value => value.bits())
}

data Gauge { depth: F64?, heats: List<F32>, marks: List<Int>, runs: u8 }

Gauge is Measured {
  depth as unit(:length, "in").between(12.0, 120.0)
  heats as unit(:temperature, "degC").between(0.0, 100.0)
  marks as unit(:length, "yd").at_least(0.0)
  runs as count
}

// Each row has a system, and then the ranges of `depth` and `heats` in it.
const own_systems = [
  (as_declared, (12.0, 120.0), (0.0, 100.0)),
  (si, (0.3048, 3.048), (273.15, 373.15)),
  (us_customary, (1.0, 10.0), (32.0, 212.0)),
  (si.using(:length, "mm").using(:temperature, "degR"), (304.8, 3048.0), (491.67, 671.67)),
]

// The number that's `step` 255ths of the way along a range.
fn along(range: (F64, F64), step: u8) -> F64 { range.0 + (range.1 - range.0) * (F64(step) / 255.0) }

test "a record that's in range is returned from its own system" (
  depth: u8?,
  heats: List<u8>,
  marks: List<Size>,
  runs: u8,
) {
  (system, depth_range, heat_range) = each(own_systems)
  gauge = Gauge {
    depth: depth.map(step => along(depth_range, step)),
    heats: heats.map(step => F32(along(heat_range, step))),
    marks: marks.map(mark => Int(mark)),
    runs,
  }

  expect convert(gauge, system, system) == gauge
}

data Heat { values: List<F64> }
Heat is Measured { values as unit(:temperature, "degC").between(-40.0, 100.0) }

test "exactly the values outside the range are reported, in any system" (tenths: List<i16>) {
  heat = Heat { values: tenths.map(n => F64(n) / 10.0) }
  var expected = List<Text>()
  for i, n in tenths {
    if n < -400 or n > 1000 { expected.push("values[{i}]") }
  }

  target = each(as_declared, si, us_customary)
  expect reported_paths(() => convert(heat, as_declared, target)) == expected
}
