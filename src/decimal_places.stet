// The arithmetic that rounds one amount to a number of decimal places.

// It's distinct so that a number which hasn't been checked can't be passed for one.
pub type Places = distinct Int where 0 <= it <= 9

// A Decimal can have more places than can be asked for.
pub type FieldPlaces = Int where 0 <= it <= 18

const powers_of_ten: [F64; 19] = [
  1e0, 1e1, 1e2, 1e3, 1e4, 1e5, 1e6, 1e7, 1e8, 1e9, 1e10, 1e11, 1e12, 1e13, 1e14, 1e15, 1e16, 1e17,
  1e18,
]

// The nearest rounded number, or the one that's below or above the amount.
pub table Way | mode: Round {
  nearest     | :half_even
  below       | :floor
  above       | :ceiling
}

// The size of the last place.
pub fn step(places: FieldPlaces) -> F64 { 1.0 / powers_of_ten[places] }

// From here up, floats are more than a step apart, so each is the nearest to its own rounding.
const max_steps = 9007199254740992.0

// Returns the float that's nearest to the rounded decimal. An amount that's within `margin` of half
// way counts as half way.
pub fn round(amount: F64, places: FieldPlaces, way: Way, margin: F64) -> F64 {
  scale = powers_of_ten[places]
  if amount.abs() * scale >= max_steps { return amount }

  // Scaling the whole part by itself rounds nothing, and leaves the fraction all of its digits.
  whole = amount.trunc()
  steps = (amount - whole) * scale
  below = whole * scale + steps.floor()
  excess = steps - steps.floor()

  // This is 0 or 1. Testing `excess > 0.5` instead can become a branch, which a processor can't
  // predict for real readings, so that a list of them takes up to half as long again.
  steps_up = match way {
    :nearest if is_half_way(excess, margin * scale) => below.floor_mod(2.0)
    :nearest => excess.round_half_even()
    :below => 0.0
    :above => excess.ceil()
  }

  // Adding 0 takes the minus sign off a zero.
  (below + steps_up) / scale
}

// Both are in steps. A long number's margin may reach a whole step as well, and it could then be
// rounded already.
fn is_half_way(excess: F64, margin: F64) -> Bool {
  excess == 0.5 or (excess - 0.5).abs() <= min(margin, 0.5 - margin)
}
