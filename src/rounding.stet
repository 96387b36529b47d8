// Rounds one number to its route's places, without taking it out of its range.

import ./decimal_places { FieldPlaces, Way }
import ./margins { accepted, rounding_slack }
import ./numeric { Numeric }
import ./promises
import ./ranges { Range, Slack }
import ./reports { ValueProblem }
import ./routes { Route }

// Returns none if the number has to be converted as it would be without places.
pub fn rounded<N: Numeric>(number: N, route: Route, declared: Range) -> N? fails ValueProblem {
  spec is_inside = promises.is_inside(number, route, declared)

  claim if is_inside { never (fails :out_of_range(_, _, _)) }
  claim if is_inside and N.precision() == :rounds(0.0) { succeeds }
  claim if succeeds and result is some(stored) {
    not promises.is_outside(number, route, declared)
      and promises.rounds_to(number, stored, route, declared)
  }

  claim if fails :out_of_range(value, range, unit) {
    identical(value, promises.amount(number, route))
      and identical(range, declared.converted(route.for_range))
      and unit == route.target_unit
  }

  asked = try route.places
  value = number.to_float()
  converted = route.for_values.apply(value)
  if not converted.is_finite() { return none }
  range = declared.converted(route.for_range)

  // A value that has all but vanished has too few digits left to be compared with an end near zero.
  if route.for_values.loses(value) and not allows_vanishing(range, value) { return none }
  admitted = accepted(number, converted, route.for_values, route.for_range, range)
    else fail :out_of_range(value: converted, range: range, unit: route.target_unit)
  slack = rounding_slack(route.for_values, route.for_range, N.precision())

  // The first try is the answer unless it leaves the range. Only a range that lies between two
  // steps, or leaves out a zero that the amount is nearest to, needs more places.
  first: FieldPlaces = min(Int(asked), N.max_places())
  for places in first..=N.max_places() {
    for way in Way.all {
      (decimal, stored) =
        round_once(number, admitted, route, slack, places, way) else fail :does_not_fit(converted)
      if not can_round_to(decimal, stored, route, declared, range) {
        // The step on the amount's other side could be many times its size.
        if way is :nearest and decimal == 0.0 { break }
        continue
      }

      if not is_near(stored.to_float(), converted, slack, first) {
        panic("rounding moves less than a place")
      }

      return stored
    }
  }

  none
}

// `amount` is the number in its target unit. Returns the rounded decimal as an F64 and as an N, or
// none if it's beyond the type's limits.
inline fn round_once<N: Numeric>(
  number: N,
  amount: F64,
  route: Route,
  slack: Slack,
  places: FieldPlaces,
  way: Way,
) -> (F64, N)? fails ValueProblem {
  has_steps = N.precision() is :steps(_)
  if has_steps and route.for_values is :unchanged {
    exact = try number.round_exactly(places, way)
    return (exact.to_float(), exact)
  }

  decimal = decimal_places.round(amount, places, way, slack.at(amount))
  stored = try N.nearest(decimal)
  error = max(slack.at(number.to_float()), slack.at(amount))
  if has_steps and error > decimal_places.step(places) / 10.0 { fail :too_many_digits }
  (decimal, stored)
}

// Whether the range has zero, and every number of this sign that's too small to keep its digits.
fn allows_vanishing(range: Range, sign: F64) -> Bool {
  range.includes(0.0) and range.includes(F64.smallest_normal().copysign(sign))
}

// Whether later conversions will accept a rounded decimal, which its field holds as `stored`.
// `range` is the declared one in the target unit.
inline fn can_round_to<N: Numeric>(
  decimal: F64,
  stored: N,
  route: Route,
  declared: Range,
  range: Range,
) -> Bool {
  (range.includes(decimal) or is_accepted_both_ways(decimal, route, declared, range))
    and accepted(stored, stored.to_float(), :unchanged, route.for_range, range) is not none
}

// Whether both the target system and the way back to the source accept a decimal. It only gets an
// F64's margin, since storing it can use up an F32's. On a scale with an offset, the way back can
// allow just half as much as the target does.
fn is_accepted_both_ways(decimal: F64, route: Route, declared: Range, in_target: Range) -> Bool {
  if accepted(decimal, decimal, :unchanged, route.for_range, in_target) is none { return false }
  for_range = route.for_range_back else return true
  back = route.for_values.inverse()
  accepted(decimal, back.apply(decimal), back, for_range, declared.converted(for_range)) is not none
}

// The slack counts twice: once for taking an end in place of the amount, and once for storing it.
fn is_near(stored: F64, amount: F64, slack: Slack, places: FieldPlaces) -> Bool {
  step = decimal_places.step(places)
  (stored - amount).abs() < step + 2.0 * slack.at(amount.abs() + step)
}
