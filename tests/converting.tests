// Converting whole records.

import units { BadField, Measured, System, as_declared, convert, si, unit, us_customary }

data Probe { label: Text, depth: F64, readings: List<F64?> }

Probe is Measured {
  depth as unit(:length, "m")
  readings as unit(:temperature, "degC")
}

data Well {
  name: Text,
  is_capped: Bool,
  ph: F64,
  bore: (F64, F64),
  spare: Probe?,
  probes: [Probe; 2],
}

Well is Measured {
  ph as units.unitless
  bore as unit(:length, "mm")
}

fn well(bore: (F64, F64), depth: F64, cold: F64, hot: F64) -> Well {
  probe = Probe { label: "3 m down", depth, readings: [cold, none, hot] }
  idle = Probe { label: "", depth: 0.0, readings: [] }
  Well { name: "North", is_capped: true, ph: 6.5, bore, spare: probe, probes: [idle, probe] }
}

test "a nested record is converted field by field" {
  declared = well((152.4, 609.6), 3.048, 0.0, 100.0)
  customary = well((0.5, 2.0), 10.0, 32.0, 212.0)
  expect convert(declared, from: as_declared, to: us_customary) == customary
  expect convert(customary, from: us_customary, to: as_declared) == declared
  expect convert(customary, from: us_customary, to: si)
    == well((0.1524, 0.6096), 3.048, 273.15, 373.15)
}

test "a system can have other units for some dimensions" {
  declared = well((25.4, 50.8), 0.254, 0.0, 100.0)
  inches = well((1.0, 2.0), 10.0, 32.0, 212.0)
  expect convert(declared, as_declared, us_customary.using(:length, "in")) == inches
  expect convert(declared, as_declared, System.of([(:length, "in"), (:temperature, "degF")]))
    == inches
  expect convert(declared, as_declared, as_declared.using(:temperature, "degF"))
    == well((25.4, 50.8), 0.254, 32.0, 212.0)
}

test "a system that lacks one of the record's dimensions is refused" {
  lengths = System.of([(:length, "ft")])
  probe = Probe { label: "a", depth: 1.0, readings: [] }
  expected = [BadField { path: "readings[]", problem: :not_in_system(:temperature) }].list()
  expect convert(probe, as_declared, lengths) fails :bad_fields(expected)
  expect convert(probe, lengths, si) fails :bad_fields(expected)
}

test "a system whose unit measures something else is refused" {
  probe = Probe { label: "a", depth: 1.0, readings: [] }
  expect convert(probe, as_declared, si.using(:length, "lb")) fails :bad_fields([
    BadField {
      path: "depth",
      problem: :wrong_dimension(unit: "lb", expected: :length, actual: :mass),
    },
  ])
}
