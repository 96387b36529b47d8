// Which unit each field of a type is in.

import ./catalog { Dimension }
import ./ranges { Range }
import ./routes { Routes }
import ./survey { Field }

// A count or a pure number has no dimension, role or unit. The range is in `unit`.
pub data FieldUnit { path: Text, dimension: Dimension?, role: Text?, unit: Text?, range: Range? }

FieldUnit is Shown {
  fn text(self) -> Text {
    heading = "{@path}: {@unit else "no unit"}"
    if @range is some(range) { "{heading}, {range}" } else { heading }
  }
}

// This takes the route that a conversion would, so that the two can't disagree.
pub fn entry(field: Field, routes: Routes) -> FieldUnit {
  declared = field.declaration
  route = routes.for_field(declared)
  FieldUnit {
    path: field.path,
    dimension: declared.unit?.dimension,
    role: declared.unit?.role,
    unit: if declared.unit is none { none } else { route.target_unit },
    range: if declared.range == Range {} {
      none
    } else {
      declared.range.converted(route.for_range)
    },
  }
}
