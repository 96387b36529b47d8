// Converts the number in one field.

import ./conversion { is_normal }
import ./margins { accepted, slack_for }
import ./numeric { Numeric }
import ./promises
import ./ranges { Range }
import ./reports { ValueProblem }
import ./rounding { rounded }
import ./routes { Route }

pub fn convert<N: Numeric>(number: N, route: Route, declared: Range) -> N fails ValueProblem {
  spec is_inside = promises.is_inside(number, route, declared)
  spec is_f64 = N.precision() == :rounds(0.0)

  claim if is_inside { never (fails :out_of_range(_, _, _)) }
  claim if is_inside and route.is_still() { succeeds }
  claim if is_inside and is_f64 and not promises.is_lost(number.to_float(), route) { succeeds }
  claim if succeeds { promises.converts_to(number, result, route, declared) }
  claim if fails :out_of_range(value, range, unit) {
    identical(value, promises.amount(number, route))
      and identical(range, declared.converted(route.for_range))
      and unit == route.target_unit
  }

  value = number.to_float()
  converted = route.for_values.apply(value)
  if not is_normal(converted) and route.for_values.loses(value) and route.places is none {
    fail :does_not_fit(converted)
  }

  // A number with no places and no range pays for just one test.
  var admitted = converted
  if (route.places is not none) | (declared.low is not none) | (declared.high is not none) {
    // The compiler takes a `catch` to be rare. Under a plain `if`, this call would stop it from
    // converting a range once for a whole list, which would take 25% longer even without places.
    ensure_no_places(route) catch _ {
      if rounded(number, route, declared) is some(stored) { return stored }
      if route.for_values.loses(value) { fail :does_not_fit(converted) }
    }

    range = declared.converted(route.for_range)
    admitted = accepted(number, converted, route.for_values, route.for_range, range)
      else fail :out_of_range(value: converted, range: range, unit: route.target_unit)
  }

  if route.for_values is :unchanged { return number }
  stored = N.nearest(admitted) else fail :does_not_fit(converted)
  if N.precision() is :steps(step) {
    // An exact type promises every digit, so none may be lost in the float arithmetic or dropped.
    slack = slack_for(route.for_values, route.for_range, N.precision())
    margin = slack.at(admitted)
    if not (slack.at(value) <= step / 10.0 and margin <= step / 10.0) { fail :too_many_digits }
    if not ((stored.to_float() - admitted).abs() <= margin) { fail :does_not_fit(converted) }
  }

  stored
}

type HasPlaces {}

fn ensure_no_places(route: Route) fails HasPlaces {
  if route.places is not none { fail HasPlaces {} }
}
