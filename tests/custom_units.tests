// Units that the caller adds.

import units { BadField, Factor, Measured, as_declared, convert, si, unit }
import ./workshop { Registry, ShopRegistry }

table shop_units(name: Str) -> Factor? {
  "thou"  => Factor { dimension: :length, times: 254.0, over: 1e7 }
  "degRe" => Factor { dimension: :temperature, times: 125.0, plus: 27315.0, over: 100.0 }
  "V"     => Factor { dimension: :other("voltage"), times: 1.0 }
  "mV"    => Factor { dimension: :other("voltage"), times: 1.0, over: 1000.0 }
  "kV"    => Factor { dimension: :other("voltage"), times: 1000.0 }
  else    => none
}

data Shim { thickness: F64, oven: F64 }

Shim is Measured {
  thickness as unit(:length, "thou")
  oven as unit(:temperature, "degC")
}

const shim = Shim { thickness: 500.0, oven: 100.0 }

test "a field and a system can both use the caller's units" {
  target = si.using(:length, "in").using(:temperature, "degRe")
  expect convert(shim, as_declared, target, shop_units) == Shim { thickness: 0.5, oven: 80.0 }
  units.check<Shim>(shop_units)
  expect units.check<Shim>() fails :bad_fields([
    BadField { path: "thickness", problem: :unknown_unit("thou") },
  ])
}

data Signal { level: F64 }
Signal is Measured { level as unit(:other("voltage"), "mV") }

test "the caller can add a dimension" {
  signal = Signal { level: 1500.0 }
  expect convert(signal, as_declared, si.using(:other("voltage"), "V"), shop_units).level == 1.5
  expect convert(signal, as_declared, si, shop_units) fails :bad_fields([
    BadField { path: "level", problem: :not_in_system(:other("voltage")) },
  ])
}

data Supply { line: F64, ripple: F64 }

Supply is Measured {
  line as unit(:other("voltage"), "V")
  ripple as unit(:other("voltage"), "V").role("fine").at_most(0.5)
}

test "the caller's dimension can have roles, ranges and places" {
  grid = si.using(:other("voltage"), "kV").using_role(:other("voltage"), "fine", "mV")
  supply = Supply { line: 11250.0, ripple: 0.01234 }
  expect convert(supply, as_declared, grid, shop_units, places: 1)
    == Supply { line: 11.2, ripple: 12.3 }
  expect units.list_units<Supply>(grid, shop_units).map(entry => "{entry}")
    == ["line: kV", "ripple: mV, at most 500"]
}

test "the lookup can read the caller's data, and comes before the built-in units" {
  survey_foot = Factor { dimension: :length, times: 1200.0, over: 3937.0 }
  factors = Map.of_pairs([(Text("ft"), survey_foot)])
  feet = Shim { thickness: 3937.0, oven: 0.0 }
  metres =
    convert(feet, si.using(:length, "ft"), si, name => factors.get(name) else shop_units(name))
  expect metres.thickness == 1200.0
}

test "the lookup is asked about each name once" with Registry = ShopRegistry {} {
  _ = convert([shim, shim], as_declared, as_declared, name => Registry.find(name))
  expect Registry.find.calls.map(call => call.args.name) == ["thou", "degC"]
}

test "a factor that isn't positive and finite is refused" {
  bad = each(0.0, -1.0, F64.nan(), F64.infinity())
  good = Factor { dimension: :other("voltage"), times: 1.0 }
  factor = each(
    Factor { ..good, times: bad },
    Factor { ..good, over: bad },
    Factor { ..good, plus: F64.nan() },
  )
  expect units.check<Signal>(_ => factor) fails :bad_fields([
    BadField { path: "level", problem: :bad_factor("mV") },
  ])
}

test "two units whose ratio no float can hold are refused" {
  target = si.using(:other("voltage"), "V")
  expect convert(Signal { level: 1.0 }, as_declared, target, name => Factor {
    dimension: :other("voltage"),
    times: if name == "V" { 1e300 } else { 1e-300 },
  }) fails :bad_fields([BadField { path: "level", problem: :too_far_apart("mV", "V") }])
}
