// What the claims promise about one number. The limits are written out here, and not taken from the
// code, so that widening one there breaks a proof.

import ./numeric { Numeric, Precision }
import ./ranges { Range }
import ./routes { Route }

// The number in the target unit, before it's stored.
pub spec fn amount<N: Numeric>(number: N, route: Route) -> F64 {
  route.for_values.apply(number.to_float())
}

pub spec fn is_inside<N: Numeric>(number: N, route: Route, declared: Range) -> Bool {
  declared.converted(route.for_range).has(amount(number, route))
    and not is_past_by_a_lost_digit(number, route, declared)
}

// Outside by more than rounding can explain. A number within the margin is neither this nor inside.
pub spec fn is_outside<N: Numeric>(number: N, route: Route, declared: Range) -> Bool {
  admitted(number, route, declared) is none or is_past_by_a_lost_digit(number, route, declared)
}

spec fn is_past_by_a_lost_digit<N: Numeric>(number: N, route: Route, declared: Range) -> Bool {
  value = number.to_float()
  has_one_unit(route)
    and ((declared.low == value and number.side_of_float() < 0)
      or (declared.high == value and number.side_of_float() > 0))
}

// The amount if it's in the converted range, or else an end that it's within the margin of.
spec fn admitted<N: Numeric>(number: N, route: Route, declared: Range) -> F64? {
  range = declared.converted(route.for_range)
  value = amount(number, route)
  if range.has(value) { return value }
  if range.low is some(low) and value < low {
    return if low - value < margin(low, route, N.precision()) { low } else { none }
  }

  high = try range.high
  if value > high and value - high < margin(high, route, N.precision()) { high } else { none }
}

// Whether `stored` is a right answer for `number`.
pub spec fn converts_to<N: Numeric>(number: N, stored: N, route: Route, declared: Range) -> Bool {
  if is_outside(number, route, declared) { return false }
  if rounds_to(number, stored, route, declared) { return true }
  if route.for_values is :unchanged { return identical(stored, number) }
  not is_lost(number.to_float(), route)
    and admitted(number, route, declared) is some(value)
    and holds(stored, value, route)
}

// Whether the route has places, and `stored` is less than the last of them from the amount, apart
// from a conversion's error. It also has to be in range in its new unit. This doesn't say which
// number it is, or that it has no more places.
pub spec fn rounds_to<N: Numeric>(number: N, stored: N, route: Route, declared: Range) -> Bool {
  asked = route.places else return false
  step = 1.0 / power_of_ten(min(Int(asked), N.max_places()))
  value = amount(number, route)
  error = error_at(value.abs() + step, route, storage_error(N.precision()) + 1e-14)
  staying = Route { target_unit: "", for_values: :unchanged, for_range: route.for_range }
  (stored.to_float() - value).abs() < step + 2.0 * error
    and not is_outside(stored, staying, declared)
}

spec fn power_of_ten(places: Int) -> F64 {
  match places {
    0 => 1e0
    1 => 1e1
    2 => 1e2
    3 => 1e3
    4 => 1e4
    5 => 1e5
    6 => 1e6
    7 => 1e7
    8 => 1e8
    else => 1e9
  }
}

// Whether the arithmetic overflows, or gets too near zero to keep its digits.
pub spec fn is_lost(value: F64, route: Route) -> Bool {
  :linear(_, plus, _, _) = route.for_values else return false
  converted = route.for_values.apply(value)
  (value.is_finite() and not converted.is_finite())
    or (value != 0.0 and plus == 0.0 and converted.abs() < F64.smallest_normal())
}

// Whether `stored` is the value, and wasn't cut to fit its type.
spec fn holds<N: Numeric>(stored: N, value: F64, route: Route) -> Bool {
  error = (stored.to_float() - value).abs()
  match N.precision() {
    :rounds(fraction) => is_rounded(stored.to_float(), value, fraction)
    :steps(step) => error <= margin(value, route, :steps(step)) and error <= step / 10.0
  }
}

// An F64 is stored exactly, and an F32 to about 7 digits.
pub spec fn is_rounded(stored: F64, value: F64, fraction: F64) -> Bool {
  stored == value
    or (stored.is_nan() and value.is_nan())
    or (fraction > 0.0 and value.is_finite() and (stored - value).abs() <= 2e-7 * value.abs())
}

spec fn margin(value: F64, route: Route, precision: Precision) -> F64 {
  storage = storage_error(precision)
  error_at(value, route, if has_one_unit(route) { storage } else { storage + 1e-14 })
}

spec fn storage_error(precision: Precision) -> F64 {
  if precision is :rounds(fraction) and fraction > 0.0 { 6e-8 } else { 0.0 }
}

spec fn error_at(value: F64, route: Route, fraction: F64) -> F64 {
  zeros = route.for_values.apply(0.0).abs() + route.for_range.apply(0.0).abs()
  fraction * (value.abs() + zeros) + 2e-15 * (route.for_values.shared() + route.for_range.shared())
}

// Whether the declared, source and target units are the same. The route may still have places.
spec fn has_one_unit(route: Route) -> Bool {
  route.for_values is :unchanged and route.for_range is :unchanged
}
