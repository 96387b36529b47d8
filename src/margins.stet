// How far float arithmetic can move a number, and which numbers count as in range because of that.
// `for_values` and `for_range` are the two conversions of a Route.

import ./conversion { Conversion }
import ./numeric { Numeric, Precision }
import ./ranges { Range, Slack }

// This is the one test of whether a conversion accepts a number. `converted` is that number in the
// target unit, which `range` is in too. Returns it, or an end that it misses by less than the
// margin, or else none. Without `inline`, a list with a range takes longer.
pub inline fn accepted<N: Numeric>(
  number: N,
  converted: F64,
  for_values: Conversion,
  for_range: Conversion,
  range: Range,
) -> F64? {
  if has_one_unit(for_values, for_range) and is_just_past_an_end(number, range) { return none }

  // The slack takes two divisions to work out, and few numbers need it.
  if range.includes(converted) { return converted }
  range.nearest_within(converted, slack_for(for_values, for_range, N.precision()))
}

// Whether the declared, source and target units are the same, so that no arithmetic is done.
fn has_one_unit(for_values: Conversion, for_range: Conversion) -> Bool {
  for_values is :unchanged and for_range is :unchanged
}

// Whether the number is outside the range, though its float is one of the ends.
fn is_just_past_an_end<N: Numeric>(number: N, range: Range) -> Bool {
  value = number.to_float()
  if range.low != value and range.high != value { return false }
  side = number.side_of_float()

  // With the side first, all of this compiles to nothing for a type whose side is always 0.
  (side < 0 and range.low == value) or (side > 0 and range.high == value)
}

// This covers three conversions: the value's, the range's, and the one that the value came from.
// Each is off by a few parts in 1e16.
const conversion_error = 1e-14

// A zero such as 273.15 is rounded when it's written, and again when it's joined with another.
const zero_error = 2e-15

fn storage_error(precision: Precision) -> F64 {
  if precision is :rounds(fraction) { fraction } else { 0.0 }
}

pub fn slack_for(for_values: Conversion, for_range: Conversion, precision: Precision) -> Slack {
  storage = storage_error(precision)
  Slack {
    fraction: if has_one_unit(for_values, for_range) {
      storage
    } else {
      storage + conversion_error
    },
    offset: for_values.apply(0.0).abs() + for_range.apply(0.0).abs(),
    extra: zero_error * (for_values.shared() + for_range.shared()),
  }
}

// Even in an unchanged unit, a float such as 2.675 is only near the half that it stands for.
pub fn rounding_slack(
  for_values: Conversion,
  for_range: Conversion,
  precision: Precision,
) -> Slack {
  Slack {
    ..slack_for(for_values, for_range, precision),
    fraction: storage_error(precision) + conversion_error,
  }
}
