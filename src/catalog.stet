// Dimensions, and the units that the package knows without being told.

import math { pi }

// What a number measures. A temperature is a reading on a scale, and a temperature difference is
// the gap between two readings: 10 degC is 50 degF, but a rise of 10 is a rise of 18.
pub type Dimension =
  | length
  | area
  | volume
  | mass
  | time
  | angle
  | temperature
  | temperature_difference
  | speed
  | acceleration
  | flow
  | density
  | force
  | torque
  | pressure
  | energy
  | power
  | other(Text)

Dimension is Shown {
  fn text(self) -> Text {
    match self {
      :length => "length"
      :area => "area"
      :volume => "volume"
      :mass => "mass"
      :time => "time"
      :angle => "angle"
      :temperature => "temperature"
      :temperature_difference => "temperature difference"
      :speed => "speed"
      :acceleration => "acceleration"
      :flow => "flow"
      :density => "density"
      :force => "force"
      :torque => "torque"
      :pressure => "pressure"
      :energy => "energy"
      :power => "power"
      :other(name) => name
    }
  }
}

// Defines a unit: a value in it is `(value * times + plus) / over` in the dimension's SI unit.
// A ratio of whole numbers avoids rounding the definition, so that 12 in is exactly 1 ft.
pub data Factor { dimension: Dimension, times: F64, over: F64 = 1.0, plus: F64 = 0.0 }

// Any other factor would lose the values, or turn a range upside down.
internal fn Factor.is_valid(self) -> Bool {
  0.0 < @times < F64.infinity() and 0.0 < @over < F64.infinity() and @plus.is_finite()
}

fn ratio(dimension: Dimension, times: F64, over: F64 = 1.0) -> Factor {
  Factor { dimension, times, over }
}

// These follow from the 1959 yard and pound, standard gravity and the International Table Btu.
pub table built_in(name: Str) -> Factor? {
  "m"          => ratio(:length, 1.0)
  "km"         => ratio(:length, 1e3)
  "cm"         => ratio(:length, 1.0, 1e2)
  "mm"         => ratio(:length, 1.0, 1e3)
  "um"         => ratio(:length, 1.0, 1e6)
  "nm"         => ratio(:length, 1.0, 1e9)
  "in"         => ratio(:length, 254.0, 1e4)
  "ft"         => ratio(:length, 3048.0, 1e4)
  "yd"         => ratio(:length, 9144.0, 1e4)
  "mi"         => ratio(:length, 1609344.0, 1e3)
  "m2"         => ratio(:area, 1.0)
  "cm2"        => ratio(:area, 1.0, 1e4)
  "mm2"        => ratio(:area, 1.0, 1e6)
  "in2"        => ratio(:area, 64516.0, 1e8)
  "ft2"        => ratio(:area, 9290304.0, 1e8)
  "m3"         => ratio(:volume, 1.0)
  "L"          => ratio(:volume, 1.0, 1e3)
  "mL"         => ratio(:volume, 1.0, 1e6)
  "in3"        => ratio(:volume, 16387064.0, 1e12)
  "ft3"        => ratio(:volume, 28316846592.0, 1e12)
  "gal_us"     => ratio(:volume, 3785411784.0, 1e12)
  "gal_uk"     => ratio(:volume, 454609.0, 1e8)
  "kg"         => ratio(:mass, 1.0)
  "g"          => ratio(:mass, 1.0, 1e3)
  "mg"         => ratio(:mass, 1.0, 1e6)
  "lb"         => ratio(:mass, 45359237.0, 1e8)
  "oz"         => ratio(:mass, 45359237.0, 16e8)
  "s"          => ratio(:time, 1.0)
  "ms"         => ratio(:time, 1.0, 1e3)
  "min"        => ratio(:time, 60.0)
  "h"          => ratio(:time, 3600.0)
  "rad"        => ratio(:angle, 1.0)
  "deg"        => ratio(:angle, pi, 180.0)
  "K"          => ratio(:temperature, 1.0)
  "degC"       => Factor { dimension: :temperature, times: 100.0, plus: 27315.0, over: 100.0 }
  "degF"       => Factor { dimension: :temperature, times: 100.0, plus: 45967.0, over: 180.0 }
  "degR"       => ratio(:temperature, 5.0, 9.0)
  "delta_K"    => ratio(:temperature_difference, 1.0)
  "delta_degC" => ratio(:temperature_difference, 1.0)
  "delta_degF" => ratio(:temperature_difference, 5.0, 9.0)
  "m/s"        => ratio(:speed, 1.0)
  "km/h"       => ratio(:speed, 1e3, 3600.0)
  "ft/s"       => ratio(:speed, 3048.0, 1e4)
  "mph"        => ratio(:speed, 44704.0, 1e5)
  "m/s2"       => ratio(:acceleration, 1.0)
  "ft/s2"      => ratio(:acceleration, 3048.0, 1e4)
  "m3/s"       => ratio(:flow, 1.0)
  "L/min"      => ratio(:flow, 1.0, 6e4)
  "ft3/s"      => ratio(:flow, 28316846592.0, 1e12)
  "gal_us/min" => ratio(:flow, 3785411784.0, 6e13)
  "kg/m3"      => ratio(:density, 1.0)
  "g/cm3"      => ratio(:density, 1e3)
  "lb/ft3"     => ratio(:density, 453592370000.0, 28316846592.0)
  "N"          => ratio(:force, 1.0)
  "kN"         => ratio(:force, 1e3)
  "lbf"        => ratio(:force, 44482216152605.0, 1e13)
  "N*m"        => ratio(:torque, 1.0)
  "lbf*ft"     => ratio(:torque, 1.3558179483314004)
  "Pa"         => ratio(:pressure, 1.0)
  "kPa"        => ratio(:pressure, 1e3)
  "MPa"        => ratio(:pressure, 1e6)
  "bar"        => ratio(:pressure, 1e5)
  "atm"        => ratio(:pressure, 101325.0)
  "psi"        => ratio(:pressure, 44482216152605.0, 64516e5)
  "J"          => ratio(:energy, 1.0)
  "kJ"         => ratio(:energy, 1e3)
  "kWh"        => ratio(:energy, 36e5)
  "Btu"        => ratio(:energy, 105505585262.0, 1e8)
  "W"          => ratio(:power, 1.0)
  "kW"         => ratio(:power, 1e3)
  "hp"         => ratio(:power, 745.69987158227022)
  else         => none
}
