// What the mark `Untouched` covers, and what it doesn't.

import units { Measured, Untouched, as_declared, convert, unit, us_customary }

data Probe { depth: F64 }
Probe is Measured { depth as unit(:length, "m").between(0.0, 30.48) }

data Header { site: Text, ambient: F64 }
Header is Untouched

data Fixture { name: Text, probe: Probe }
Fixture is Untouched

data Run<H, F> { header: H, fixture: F, travel: F64 }
Run<H: Measured, F: Measured> is Measured { travel as unit(:length, "m") }

test "a mark doesn't cover a float that has no unit" {
  run = Run {
    header: Header { site: "North", ambient: 20.0 },
    fixture: Fixture { name: "A", probe: Probe { depth: 3.048 } },
    travel: 3.048,
  }

  expect convert(run, as_declared, us_customary) fails :missing_units(["header.ambient"])
  expect units.check<Run<Header, Fixture>>() fails :missing_units(["header.ambient"])
}

data Site { site: Text }
Site is Untouched

test "a mark doesn't cover a field that has a unit" {
  run = Run {
    header: Site { site: "North" },
    fixture: Fixture { name: "A", probe: Probe { depth: each(3.048, 500.0) } },
    travel: 3.048,
  }

  expect convert(run, as_declared, us_customary) fails :bad_fields([
    units.BadField { path: "fixture.probe.depth", .. },
  ])
}
