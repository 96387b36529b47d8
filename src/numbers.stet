// Converts the number in one field.

import ./failure { ValueProblem }
import ./ranges { Range, Slack }
import ./routes { Route }

pub trait Numeric: Plain {
  to_float(self) -> F64 uses nothing
  from_float(value: F64) -> Self uses nothing
}

F64 is Numeric {
  fn to_float(self) -> F64 { self }
  fn from_float(value: F64) -> F64 { value }
}

pub fn convert<N: Numeric>(number: N, route: Route, declared: Range) -> N fails ValueProblem {
  value = number.to_float()
  converted = route.for_values.apply(value)
  if value.is_finite() and not converted.is_finite() { fail :does_not_fit(converted) }

  range = declared.converted(route.for_range)
  admitted = range.admit(converted, slack(route))
    else fail :out_of_range(value: converted, range: range, unit: route.target_unit)

  if route.for_values is :unchanged { number } else { N.from_float(admitted) }
}

// This covers three conversions: the value's, the range's, and the one that the value came from.
// Each is off by a few parts in 1e16.
const conversion_error = 1e-14

fn slack(route: Route) -> Slack {
  is_exact = route.for_values is :unchanged and route.for_range is :unchanged
  Slack {
    fraction: if is_exact { 0.0 } else { conversion_error },
    offset: route.for_values.apply(0.0).abs() + route.for_range.apply(0.0).abs(),
  }
}
