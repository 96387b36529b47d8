// The arithmetic that takes one number from one unit to another.

import ./catalog { Factor }

// `plus` is the difference of two zeros, and keeps the rounding of the part that they have in
// common. `shared` is the size of that part, in the target unit.
pub type Conversion = unchanged | linear(times: F64, plus: F64, over: F64, shared: F64)

// Returns none if the factors are so far apart that an F64 can't hold their ratio.
pub fn between(source: Factor, target: Factor) -> Conversion? {
  // Joining the factors first, and dividing last, keeps round numbers round: 100 degC is exactly
  // 212 degF, where going by way of kelvin would give 211.99999999999994.
  times = source.times * target.over
  over = source.over * target.times
  (plus, common) = compare_zeros(source.plus * target.over, target.plus * source.over)
  if not is_usable(times) or not is_usable(over) { return none }
  if times == over and plus == 0.0 { return :unchanged }

  // Dividing all three by a power of two rounds nothing. It brings `over` to just below 1, so that
  // a value can't overflow or lose its digits on the way to a result that fits.
  (fraction, exponent) = over.frexp()
  scaled_plus = plus.ldexp(-exponent)
  scaled_times = times.ldexp(-exponent)
  shared = common / over
  if not scaled_plus.is_finite() or not shared.is_finite() or not is_usable(scaled_times) {
    return none
  }

  :linear(times: scaled_times, plus: scaled_plus, over: fraction, shared: shared)
}

// Returns the difference of two zeros, and how much they have in common. Two that agree to 15
// digits are one zero that was written in two ways, such as 273.15 and 27315 / 100, so no rounding
// is left.
fn compare_zeros(source: F64, target: F64) -> (F64, F64) {
  common = min(source.abs(), target.abs())
  if (source - target).abs() < 1e-15 * common { (0.0, 0.0) } else { (source - target, common) }
}

// Gives the same answers as the conversion between the same two factors the other way round.
pub fn Conversion.inverse(self) -> Conversion {
  :linear(times, plus, over, shared) = self else return :unchanged
  :linear(times: over, plus: -plus, over: times, shared: shared * over / times)
}

pub fn Conversion.shared(self) -> F64 {
  if self is :linear(_, _, _, shared) { shared } else { 0.0 }
}

fn is_usable(multiplier: F64) -> Bool { F64.smallest_normal() <= multiplier <= F64.max_value() }

pub fn is_normal(value: F64) -> Bool { is_usable(value.abs()) }

// Whether a value overflows, or ends up so near zero that an F64 would drop some of its digits. A
// scale with an offset gets near zero by subtracting, which drops nothing.
pub fn Conversion.loses(self, value: F64) -> Bool {
  :linear(_, plus, _, _) = self else return false
  converted = @apply(value)
  if not converted.is_finite() { return value.is_finite() }
  plus == 0.0 and value != 0.0 and converted.abs() < F64.smallest_normal()
}

pub fn Conversion.apply(self, value: F64) -> F64 {
  match self {
    :unchanged => value
    :linear(times, plus, over, _) => (value * times + plus) / over
  }
}
