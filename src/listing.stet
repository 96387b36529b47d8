// Which unit each field of a type is in.

import ./catalog { Dimension, Factor }
import ./ranges { Range }
import ./routes { Routes }
import ./survey { Field }
import ./systems { System, name_in }

// A count or a pure number has no dimension, role or unit. The range is in `unit`.
pub data FieldUnit { path: Text, dimension: Dimension?, role: Text?, unit: Text?, range: Range? }

FieldUnit is Shown {
  fn text(self) -> Text {
    heading = "{@path}: {@unit else "no unit"}"
    if @range is some(range) { "{heading}, {range}" } else { heading }
  }
}

// Whether the entry has the field's declaration, with the unit and the range that a conversion from
// the declared units to the system gives it.
pub spec fn describes(
  entry: FieldUnit,
  field: Field,
  system: System,
  lookup: readonly fn(Str) -> Factor?,
) -> Bool {
  declared = field.declaration
  found = if declared.unit is some(unit) {
    routes.route_of(unit, systems.as_declared, system, lookup, none)
  } else {
    some(routes.no_unit)
  }

  route = found else return false
  has_range = declared.range.low is not none or declared.range.high is not none
  entry.path == field.path
    and entry.dimension == declared.unit?.dimension
    and entry.role == declared.unit?.role
    and entry.unit == (if declared.unit is some(unit) { name_in(system, unit) } else { none })
    and identical(
      entry.range,
      if has_range { some(declared.range.converted(route.for_range)) } else { none },
    )
}

// This takes the route that a conversion would, so that the two can't disagree.
pub fn entry(field: Field, planned: Routes) -> FieldUnit {
  declared = field.declaration
  route = planned.for_field(declared)
  FieldUnit {
    path: field.path,
    dimension: declared.unit?.dimension,
    role: declared.unit?.role,
    unit: if declared.unit is none { none } else { route.target_unit },
    range: if declared.range == Range {} {
      none
    } else {
      declared.range.converted(route.for_range)
    },
  }
}
