// The range that a field declares, and how a converted value is held to it.

import ./conversion { Conversion, is_normal }

// Both ends are inside the range. None means that there's no limit on that side.
pub data Range { low: F64? = none, high: F64? = none }

Range is Shown {
  fn text(self) -> Text {
    match (@low, @high) {
      (some(low), some(high)) => "from {low} to {high}"
      (some(low), none) => "at least {low}"
      (none, some(high)) => "at most {high}"
      (none, none) => "any number"
    }
  }
}

// This allows no margin. To ask whether a conversion accepts a number, use `margins.accepted`.
internal fn Range.includes(self, value: F64) -> Bool {
  not (@low is some(low) and not (low <= value))
    and not (@high is some(high) and not (value <= high))
}

internal spec fn Range.has(self, value: F64) -> Bool {
  (if @low is some(low) { low <= value } else { true })
    and (if @high is some(high) { value <= high } else { true })
}

internal spec fn Range.nearly_has(self, value: F64, slack: Slack) -> Bool {
  (@low is some(low) and value < low and low - value < slack.at(low))
    or (@high is some(high) and value > high and value - high < slack.at(high))
}

// Without `inline`, rounding takes 7% longer.
internal inline fn Range.converted(self, conversion: Conversion) -> Range {
  claim if conversion is :unchanged { identical(result, self) }
  claim (result.low is none) == (@low is none) and (result.high is none) == (@high is none)

  Range {
    low: @low.map(end => converted_end(end, conversion, inward: 1.0)),
    high: @high.map(end => converted_end(end, conversion, inward: -1.0)),
  }
}

// `inward` is the sign of a step into the range.
fn converted_end(end: F64, conversion: Conversion, inward: F64) -> F64 {
  converted = conversion.apply(end)
  if end == 0.0 or is_normal(converted) { converted } else { extreme_end(end, conversion, inward) }
}

// An end that overflows or vanishes would let in an infinity or a zero that the declared range
// keeps out, so it stops one float short.
fn extreme_end(end: F64, conversion: Conversion, inward: F64) -> F64 {
  converted = conversion.apply(end)
  if not conversion.loses(end) { return converted }
  if converted == -inward * F64.infinity() { return -inward * F64.max_value() }
  if converted == 0.0 and end * inward > 0.0 { inward * 5e-324 } else { converted }
}

// How far rounding may have moved a number: `fraction` of its size plus `offset`. The offset is for
// scales with different zeros, since a value near 0 degC has the rounding of one near 273 K.
// `extra` is for the rounding of the zeros themselves.
pub data Slack { fraction: F64, offset: F64, extra: F64 }

pub fn Slack.at(self, value: F64) -> F64 { @fraction * (value.abs() + @offset) + @extra }

// Returns the value if it's in the range, or an end that it misses by less than the slack. Without
// that, a value at the very end of its range could be refused on its way back from another system.
internal fn Range.nearest_within(self, value: F64, slack: Slack) -> F64? {
  claim if @has(value) { identical(result, some(value)) }
  claim if not @has(value) and result is not none {
    (identical(result, @low) or identical(result, @high)) and @nearly_has(value, slack)
  }

  if @low is some(low) and not (value >= low) {
    return if low - value < slack.at(low) { low } else { none }
  }

  if @high is some(high) and not (value <= high) {
    return if value - high < slack.at(high) { high } else { none }
  }

  value
}
