// Converts the number in one field.

import ./failure { ValueProblem }
import ./routes { Route }

pub trait Numeric: Plain {
  to_float(self) -> F64 uses nothing
  from_float(value: F64) -> Self uses nothing
}

F64 is Numeric {
  fn to_float(self) -> F64 { self }
  fn from_float(value: F64) -> F64 { value }
}

pub fn convert<N: Numeric>(number: N, route: read Route?) -> N fails ValueProblem {
  conversion = route?.conversion else return number
  value = number.to_float()
  converted = conversion.apply(value)
  if value.is_finite() and not converted.is_finite() { fail :does_not_fit(converted) }
  N.from_float(converted)
}
