// A lab that works in metric sends a record to a workshop that works in feet and thousandths of an
// inch.

import units { Factor, Measured, count, unit }

data Probe { label: Text, depth: F64, readings: List<F64> }

Probe is Measured {
  depth as unit(:length, "m").between(0.0, 30.48)
  readings as unit(:temperature, "degC")
}

data Well { name: Text, visits: Int, casing: F64?, probes: List<Probe> }

Well is Measured {
  visits as count
  casing as unit(:length, "thou")
}

// Someone forgot two of this record's units.
data Pump { power: F64, flow: F64?, stages: List<(Text, F64)> }

Pump is Measured { power as unit(:power, "kW") }

table workshop_units(name: Str) -> Factor? {
  "thou" => Factor { dimension: :length, times: 254.0, over: 1e7 }
  else   => none
}

fn for_workshop<T: Measured + Shown>(record: T) -> Text {
  converted = units.convert(
    record, units.as_declared, units.us_customary, workshop_units,
  ) catch failure {
    return "refused: {failure}"
  }

  "{converted}"
}

fn north_well(depth: F64) -> Well {
  probe = Probe { label: "A", depth, readings: [0.0, 100.0] }
  Well { name: "North", visits: 3, casing: 6000.0, probes: [probe] }
}

fn main() {
  Console.print("{north_well(3.048)}")
  Console.print(for_workshop(north_well(3.048)))
  Console.print(for_workshop(north_well(45.72)))
  Console.print(for_workshop(Pump { power: 1.5, flow: none, stages: [] }))
}
