// Unit systems.

import ./catalog { Dimension }
import ./declaration { Unit }

// Says which unit the values of each dimension are in, and those of some roles within it.
pub type System {
  units: Map<Dimension, Text>,
  role_units: Map<Dimension, Map<Text, Text>> = Map(),
  falls_back_to_declared: Bool,
}

// A system with just these units. A field of any other dimension is refused.
pub fn System.of(units: [(Dimension, Str)]) -> System {
  System {
    units: Map.of(units, ((dimension, name)) => (dimension, Text(name))),
    falls_back_to_declared: false,
  }
}

// Returns the same system, but with the unit `name` for one dimension. Its roles keep their units.
pub fn System.using(self, take dimension: Dimension, name: Str) -> System {
  claim every field: Unit {
    is_moved = field.dimension == dimension and not @goes_by_role(field)
    name_in(result, field) == if is_moved { some(name) } else { name_in(self, field) }
  }

  var system = copy self
  system.units[dimension] = name
  system
}

// Returns the same system, but with the unit `name` for the fields of one dimension that have
// `role`. It then refuses a field of that dimension that has a role which it hasn't been given.
pub fn System.using_role(self, take dimension: Dimension, role: Str, name: Str) -> System {
  claim every field: Unit {
    if field.dimension != dimension or field.role is none {
      name_in(result, field) == name_in(self, field)
    } else if field.role == role {
      name_in(result, field) == name
    } else {
      name_in(result, field) == if @goes_by_role(field) { name_in(self, field) } else { none }
    }
  }

  var system = copy self
  edit names = system.role_units.get_or_insert(dimension, Map())
  names[role] = name
  system
}

pub spec fn name_in(system: System, field: Unit) -> Text? { system.unit_for(field)?.name }

// Whether only the system's roles can give this field a unit.
spec fn System.goes_by_role(self, field: Unit) -> Bool {
  field.role is not none and @role_units.has(field.dimension)
}

internal fn System.has_roles(self) -> Bool { not @role_units.is_empty() }

// Whether the system has roles in a dimension, but not this one, which may be misspelt.
internal fn System.lacks_role(self, dimension: Dimension, role: Str) -> Bool {
  @has_roles() and @role_units.get(dimension) is some(names) and not names.has(role)
}

// The unit that this system has for a field that's declared in `declared`.
internal fn System.unit_for(self, declared: Unit) -> Unit? {
  dimension = declared.dimension
  if @has_roles() and declared.role is some(role) and @role_units.get(dimension) is some(names) {
    return Unit { dimension, name: try names.get(role) }
  }

  if @units.get(dimension) is some(name) { return Unit { dimension, name } }
  if @falls_back_to_declared { Unit { dimension, name: declared.name } } else { none }
}

pub const as_declared = System { units: Map(), falls_back_to_declared: true }

// Each dimension, with its SI unit and its US customary unit.
const standard_units: [(Dimension, Str, Str)] = [
  (:length, "m", "ft"),
  (:area, "m2", "ft2"),
  (:volume, "m3", "ft3"),
  (:mass, "kg", "lb"),
  (:time, "s", "s"),
  (:angle, "rad", "deg"),
  (:temperature, "K", "degF"),
  (:temperature_difference, "delta_K", "delta_degF"),
  (:speed, "m/s", "ft/s"),
  (:acceleration, "m/s2", "ft/s2"),
  (:flow, "m3/s", "ft3/s"),
  (:density, "kg/m3", "lb/ft3"),
  (:force, "N", "lbf"),
  (:torque, "N*m", "lbf*ft"),
  (:pressure, "Pa", "psi"),
  (:energy, "J", "Btu"),
  (:power, "W", "hp"),
]

pub const si = System.of(standard_units.map(((dimension, name, _)) => (dimension, name)))
pub const us_customary = System.of(standard_units.map(((dimension, _, name)) => (dimension, name)))
