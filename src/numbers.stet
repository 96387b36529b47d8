// Converts the number in one field.

import ./conversion { Conversion, is_normal }
import ./decimal_places { FieldPlaces, Way }
import ./failure { ValueProblem }
import ./numeric { Numeric, Precision }
import ./promises
import ./ranges { Range, Slack }
import ./routes { Route }

pub fn convert<N: Numeric>(number: N, route: Route, declared: Range) -> N fails ValueProblem {
  spec is_inside = promises.is_inside(number, route, declared)
  spec is_f64 = N.precision() == :rounds(0.0)

  claim if is_inside { never (fails :out_of_range(_, _, _)) }
  claim if is_inside and route.is_still() { succeeds }
  claim if is_inside and is_f64 and not promises.is_lost(number.to_float(), route) { succeeds }
  claim if succeeds { promises.converts_to(number, result, route, declared) }
  claim if fails :out_of_range(value, range, unit) {
    identical(value, promises.amount(number, route))
      and identical(range, declared.converted(route.for_range))
      and unit == route.target_unit
  }

  value = number.to_float()
  converted = route.for_values.apply(value)
  if not is_normal(converted) and route.for_values.loses(value) and route.places is none {
    fail :does_not_fit(converted)
  }

  // A number with no places and no range pays for just one test.
  var admitted = converted
  if (route.places is not none) | (declared.low is not none) | (declared.high is not none) {
    // The compiler takes a `catch` to be rare. Under a plain `if`, this call would stop it from
    // converting a range once for a whole list, which would take 25% longer even without places.
    ensure_no_places(route) catch _ {
      if rounded(number, route, declared) is some(stored) { return stored }
      if route.for_values.loses(value) { fail :does_not_fit(converted) }
    }

    admitted = admit(number, converted, route, declared.converted(route.for_range))
  }

  if route.for_values is :unchanged { return number }
  stored = N.nearest(admitted) else fail :does_not_fit(converted)
  if N.precision() is :steps(step) {
    // An exact type promises every digit, so none may be lost in the float arithmetic or dropped.
    slack = slack_for(route, N.precision())
    margin = slack.at(admitted)
    if not (slack.at(value) <= step / 10.0 and margin <= step / 10.0) { fail :too_many_digits }
    if not ((stored.to_float() - admitted).abs() <= margin) { fail :does_not_fit(converted) }
  }

  stored
}

type HasPlaces {}

fn ensure_no_places(route: Route) fails HasPlaces {
  if route.places is not none { fail HasPlaces {} }
}

// Returns none if the number has to be converted as it would be without places.
fn rounded<N: Numeric>(number: N, route: Route, declared: Range) -> N? fails ValueProblem {
  spec is_inside = promises.is_inside(number, route, declared)

  claim if is_inside { never (fails :out_of_range(_, _, _)) }
  claim if is_inside and N.precision() == :rounds(0.0) { succeeds }
  claim if succeeds and result is some(stored) {
    not promises.is_outside(number, route, declared)
      and promises.rounds_to(number, stored, route, declared)
  }

  claim if fails :out_of_range(value, range, unit) {
    identical(value, promises.amount(number, route))
      and identical(range, declared.converted(route.for_range))
      and unit == route.target_unit
  }

  asked = try route.places
  value = number.to_float()
  converted = route.for_values.apply(value)
  if not converted.is_finite() { return none }
  if route.for_values.loses(value) and not is_surely_inside(value, route, declared) { return none }
  range = declared.converted(route.for_range)
  admitted = admit(number, converted, route, range)

  // The first try is the answer unless it leaves the range. Only a range that lies between two
  // steps, or leaves out a zero that the amount is nearest to, needs more places.
  first: FieldPlaces = min(Int(asked), N.max_places())
  for places in first..=N.max_places() {
    for way in Way.all {
      (decimal, stored) =
        round_once(number, admitted, route, places, way) else fail :does_not_fit(converted)
      is_in_range = range.includes(decimal) or only_seems_outside(decimal, route, declared)
      if not (is_in_range and stays_in_range(stored, route, range)) {
        // The step on the amount's other side could be many times its size.
        if way is :nearest and decimal == 0.0 { break }
        continue
      }

      if not is_near(stored, converted, route, first) { panic("rounding moves less than a place") }
      return stored
    }
  }

  none
}

// `amount` is the number in its target unit. Returns the rounded decimal as an F64 and as an N, or
// none if it's beyond the type's limits.
inline fn round_once<N: Numeric>(
  number: N,
  amount: F64,
  route: Route,
  places: FieldPlaces,
  way: Way,
) -> (F64, N)? fails ValueProblem {
  has_steps = N.precision() is :steps(_)
  if has_steps and route.for_values is :unchanged {
    exact = try number.round_exactly(places, way)
    return (exact.to_float(), exact)
  }

  slack = rounding_slack(route, N.precision())
  decimal = decimal_places.round(amount, places, way, slack.at(amount))
  stored = try N.nearest(decimal)
  error = max(slack.at(number.to_float()), slack.at(amount))
  if has_steps and error > decimal_places.step(places) / 10.0 { fail :too_many_digits }
  (decimal, stored)
}

// A value that has all but vanished has too few digits left to be compared with an end near zero.
fn is_surely_inside(vanishing: F64, route: Route, declared: Range) -> Bool {
  range = declared.converted(route.for_range)
  range.includes(0.0) and range.includes(F64.smallest_normal().copysign(vanishing))
}

// The slack counts twice: once for taking an end in place of the amount, and once for storing it.
fn is_near<N: Numeric>(stored: N, amount: F64, route: Route, places: FieldPlaces) -> Bool {
  step = decimal_places.step(places)
  slack = rounding_slack(route, N.precision()).at(amount.abs() + step)
  (stored.to_float() - amount).abs() < step + 2.0 * slack
}

// Whether a result would be accepted by a conversion from the target system to itself.
inline fn stays_in_range<N: Numeric>(stored: N, route: Route, range: Range) -> Bool {
  staying = Route { target_unit: "", for_values: :unchanged, for_range: route.for_range }
  _ = admit(stored, stored.to_float(), staying, range) catch _ { return false }
  true
}

// Whether a rounded decimal that's outside the range only misses it by a conversion's error. That's
// an F64's margin, since storing the decimal can use up an F32's. On a scale with an offset, the
// way back to the source can allow just half as much as the target does.
fn only_seems_outside(decimal: F64, route: Route, declared: Range) -> Bool {
  if not stays_in_range(decimal, route, declared.converted(route.for_range)) { return false }
  for_range = route.for_range_back else return true
  back = Route { target_unit: "", for_values: route.for_values.inverse(), for_range }
  _ = admit(decimal, back.for_values.apply(decimal), back, declared.converted(for_range)) catch _ {
    return false
  }

  true
}

// Returns the converted value if it's in the converted range, or an end that it only misses by
// rounding. Without `inline`, a list with a range takes longer.
inline fn admit<N: Numeric>(number: N, converted: F64, route: Route, range: Range) -> F64
    fails ValueProblem {
  if not (route.is_exact() and only_rounds_into(number, range)) {
    // The slack takes two divisions to work out, and few numbers need it.
    if range.includes(converted) { return converted }
    if range.admit(converted, slack_for(route, N.precision())) is some(end) { return end }
  }

  fail :out_of_range(value: converted, range: range, unit: route.target_unit)
}

// Whether the number is just outside the range, though its float is one of the ends.
fn only_rounds_into<N: Numeric>(number: N, range: Range) -> Bool {
  value = number.to_float()
  (range.low == value and number.side_of_float() < 0)
    or (range.high == value and number.side_of_float() > 0)
}

// This covers three conversions: the value's, the range's, and the one that the value came from.
// Each is off by a few parts in 1e16.
const conversion_error = 1e-14

// A zero such as 273.15 is rounded when it's written, and again when it's joined with another.
const zero_error = 2e-15

fn storage_error(precision: Precision) -> F64 {
  if precision is :rounds(fraction) { fraction } else { 0.0 }
}

fn slack_for(route: Route, precision: Precision) -> Slack {
  storage = storage_error(precision)
  Slack {
    fraction: if route.is_exact() { storage } else { storage + conversion_error },
    offset: route.for_values.apply(0.0).abs() + route.for_range.apply(0.0).abs(),
    extra: zero_error * (route.for_values.shared() + route.for_range.shared()),
  }
}

// Even in an unchanged unit, a float such as 2.675 is only near the half that it stands for.
fn rounding_slack(route: Route, precision: Precision) -> Slack {
  Slack { ..slack_for(route, precision), fraction: storage_error(precision) + conversion_error }
}
