import ./catalog { built_in }

fn converted(value: F64, source: Str, target: Str) -> F64 {
  source_factor = built_in(source) else panic("no {source}")
  target_factor = built_in(target) else panic("no {target}")
  expect source_factor.dimension == target_factor.dimension
  (between(source_factor, target_factor) else panic("no conversion")).apply(value)
}

test "round numbers stay round" {
  expect converted(12.0, "in", "ft") == 1.0
  expect converted(1.0, "mi", "ft") == 5280.0
  expect converted(1.0, "ft", "m") == 0.3048
  expect converted(100.0, "degC", "degF") == 212.0
  expect converted(32.0, "degF", "degC") == 0.0
  expect converted(-40.0, "degF", "degC") == -40.0
  expect converted(20.0, "degC", "K") == 293.15
  expect converted(0.0, "K", "degF") == -459.67
  expect converted(-459.67, "degF", "K") == 0.0
}

test "a temperature difference has no offset" {
  expect converted(10.0, "delta_degC", "delta_degF") == 18.0
}

// Each row is a unit's definition in terms of another, which the catalog's numbers have to match.
const definitions = [
  ("km", 1000.0, "m"),
  ("m", 100.0, "cm"),
  ("cm", 10.0, "mm"),
  ("mm", 1000.0, "um"),
  ("um", 1000.0, "nm"),
  ("in", 2.54, "cm"),
  ("ft", 12.0, "in"),
  ("yd", 3.0, "ft"),
  ("mi", 1760.0, "yd"),
  ("m2", 10000.0, "cm2"),
  ("cm2", 100.0, "mm2"),
  ("in2", 2.54 * 2.54, "cm2"),
  ("ft2", 144.0, "in2"),
  ("m3", 1000.0, "L"),
  ("L", 1000.0, "mL"),
  ("in3", 2.54 * 2.54 * 2.54, "mL"),
  ("ft3", 1728.0, "in3"),
  ("gal_us", 231.0, "in3"),
  ("gal_uk", 4.54609, "L"),
  ("kg", 1000.0, "g"),
  ("g", 1000.0, "mg"),
  ("lb", 453.59237, "g"),
  ("lb", 16.0, "oz"),
  ("s", 1000.0, "ms"),
  ("min", 60.0, "s"),
  ("h", 60.0, "min"),
  ("rad", 57.29577951308232, "deg"),
  ("K", 1.8, "degR"),
  ("delta_K", 1.0, "delta_degC"),
  ("delta_K", 1.8, "delta_degF"),
  ("m/s", 3.6, "km/h"),
  ("ft/s", 0.3048, "m/s"),
  ("mph", 5280.0 / 3600.0, "ft/s"),
  ("ft/s2", 0.3048, "m/s2"),
  ("m3/s", 60000.0, "L/min"),
  ("ft3/s", 0.3048 * 0.3048 * 0.3048, "m3/s"),
  ("ft3/s", 60.0 * 1728.0 / 231.0, "gal_us/min"),
  ("g/cm3", 1000.0, "kg/m3"),
  ("lb/ft3", 0.45359237 / (0.3048 * 0.3048 * 0.3048), "kg/m3"),
  ("kN", 1000.0, "N"),
  ("lbf", 0.45359237 * 9.80665, "N"),
  ("lbf*ft", 0.45359237 * 9.80665 * 0.3048, "N*m"),
  ("kPa", 1000.0, "Pa"),
  ("MPa", 10.0, "bar"),
  ("bar", 100.0, "kPa"),
  ("atm", 1.01325, "bar"),
  ("psi", 0.45359237 * 9.80665 / (0.0254 * 0.0254), "Pa"),
  ("kJ", 1000.0, "J"),
  ("kWh", 3600.0, "kJ"),
  ("Btu", 4.1868 * 453.59237 / 1.8, "J"),
  ("kW", 1000.0, "W"),
  ("hp", 550.0 * 0.3048 * 0.45359237 * 9.80665, "W"),
]

test "each unit matches its definition" {
  for (unit, size, other) in definitions {
    expect (converted(1.0, unit, other) / size).is_near(1.0, 1e-15)
    expect converted(size, other, unit).is_near(1.0, 1e-15)
  }
}

test "any two built-in units of a dimension convert both ways" {
  var names = Set.of([Text("degC"), Text("degF")])
  for (unit, _, other) in definitions { names.extend([Text(unit), Text(other)]) }
  for source in names {
    for target in names {
      if built_in(source)?.dimension != built_in(target)?.dimension { continue }
      expect converted(converted(777.0, source, target), target, source).is_near(777.0, 1e-12)
    }
  }
}

test "a unit converts to itself without rounding" (value: F64) {
  expect converted(value, "psi", "psi").bits() == value.bits()
  expect converted(value, "degF", "degF").bits() == value.bits()
}

test "a huge value converts if its result fits" {
  expect (converted(1e308, "ft", "m") / 3.048e307).is_near(1.0, 1e-15)
  expect not converted(1e308, "m", "ft").is_finite()
}

test "factors whose ratio no float can hold have no conversion" {
  huge = Factor { dimension: :length, times: 1e300 }
  tiny = Factor { dimension: :length, times: 1e-300 }
  expect between(huge, tiny) is none and between(tiny, huge) is none
}

test "a tiny value keeps its digits on the way to a larger one" {
  expect (converted(1e-318, "mi", "nm") / (1e-318 * 1609344e6)).is_near(1.0, 1e-15)
}

// Halving and doubling round nothing, so the answer at an ordinary size is a model for the others.
test "a value converts as accurately at any size, unless it's reported as lost" (
  digits: u16,
  source_size: u32,
  target_size: u32,
) {
  source = Factor { dimension: :length, times: F64(source_size) + 1.0, over: 7.0 }
  target = Factor { dimension: :length, times: F64(target_size) + 1.0, over: 3.0 }
  conversion = between(source, target) else panic("no conversion")
  ordinary = conversion.apply(F64(digits))
  for exponent in [-1074, -1060, -1045, -1030, -1022, -500, 500, 975, 990, 1007] {
    value = F64(digits).ldexp(exponent)
    expected = ordinary.ldexp(exponent)
    if is_normal(expected) {
      expect (conversion.apply(value) / expected).is_near(1.0, 1e-15)
    } else if digits > 0 and conversion is not :unchanged {
      expect conversion.loses(value)
    }
  }
}

test "an inverse gives just what the conversion the other way round does" (
  value: i32,
  sizes: (u32, u32),
  zeros: (i32, i32),
) {
  one = Factor { dimension: :length, times: F64(sizes.0) + 0.1, plus: F64(zeros.0), over: 7.0 }
  other = Factor { dimension: :length, times: F64(sizes.1) + 0.1, plus: F64(zeros.1), over: 0.3 }
  inverse = (between(one, other) else panic("no conversion")).inverse()
  back = between(other, one) else panic("no conversion")
  expect inverse.apply(F64(value) / 100.0) == back.apply(F64(value) / 100.0)
  expect (inverse.shared() - back.shared()).abs() <= 1e-15 * back.shared()
}
