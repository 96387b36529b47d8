// What the package needs to know about each type of number.

import ./decimal_places { FieldPlaces, Way }
import ./promises
import ./reports { Quoted }

// A float rounds a value by up to a fraction of it. An integer or a Decimal goes in exact steps.
pub type Precision = rounds(F64) | steps(F64)

pub trait Numeric: Plain + Quoted {
  precision() -> Precision uses nothing { :steps(1.0) }
  is_integer() -> Bool uses nothing { true }
  to_float(self) -> F64 uses nothing

  // The most places that a number of this type is rounded to.
  max_places() -> FieldPlaces uses nothing { 0 }

  // Rounds an integer or a Decimal without going through a float. Returns none if that overflows.
  round_exactly(self, _places: FieldPlaces, _way: Way) -> Self? uses nothing { self }

  // 1 if the number is above its float, and -1 if it's below. It's 0 unless the number has more
  // digits than an F64 can hold.
  side_of_float(self) -> Int uses nothing { 0 }

  // Returns none if the value is beyond the type's limits.
  nearest(value: F64) -> Self? uses nothing
    claim if result is some(stored) and Self.precision() is :rounds(fraction) {
      promises.is_rounded(stored.to_float(), value, fraction)
    }
}

F64 is Numeric {
  fn precision() -> Precision { :rounds(0.0) }
  fn is_integer() -> Bool { false }
  fn to_float(self) -> F64 { self }
  fn max_places() -> FieldPlaces { 9 }
  fn nearest(value: F64) -> F64? { value }
}

F32 is Numeric {
  fn precision() -> Precision { :rounds(6e-8) }
  fn is_integer() -> Bool { false }
  fn to_float(self) -> F64 { F64(self) }
  fn max_places() -> FieldPlaces { 9 }

  fn nearest(value: F64) -> F32? {
    if 0.0 < value.abs() < F64(F32.smallest_normal()) { return none }
    rounded = F32(value)
    if value.is_finite() and not rounded.is_finite() { none } else { rounded }
  }
}

every Decimal is Numeric {
  fn precision() -> Precision { :steps(F64(Self.units(1))) }
  fn is_integer() -> Bool { false }
  fn to_float(self) -> F64 { F64(self) }
  fn max_places() -> FieldPlaces { Self.places }
  fn nearest(value: F64) -> Self? { Self.from_float(value, :half_even) }
  fn round_exactly(self, places: FieldPlaces, way: Way) -> Self? { @round(places, way.mode) }

  // A float stands for the digits that it prints as, so a range's 0.1 is exactly one tenth.
  fn side_of_float(self) -> Int {
    if fits_a_float(@units) { return 0 }
    printed = Self.from_float(F64(self), :half_even) else return -@units.sign()
    if self == printed { 0 } else if self > printed { 1 } else { -1 }
  }
}

// An F64 keeps any 15 digits.
pub fn fits_a_float(digits: i128) -> Bool {
  -1_000_000_000_000_000 < digits < 1_000_000_000_000_000
}

Int is Numeric {
  fn to_float(self) -> F64 { F64(self) }
  fn nearest(value: F64) -> Int? { value.round().to_int() }
  fn side_of_float(self) -> Int { integer_side(self) }
}

i8 is Numeric {
  fn to_float(self) -> F64 { F64(self) }
  fn nearest(value: F64) -> i8? { i8.of(try Int.nearest(value)) }
}

i16 is Numeric {
  fn to_float(self) -> F64 { F64(self) }
  fn nearest(value: F64) -> i16? { i16.of(try Int.nearest(value)) }
}

i32 is Numeric {
  fn to_float(self) -> F64 { F64(self) }
  fn nearest(value: F64) -> i32? { i32.of(try Int.nearest(value)) }
}

u8 is Numeric {
  fn to_float(self) -> F64 { F64(self) }
  fn nearest(value: F64) -> u8? { u8.of(try Int.nearest(value)) }
}

u16 is Numeric {
  fn to_float(self) -> F64 { F64(self) }
  fn nearest(value: F64) -> u16? { u16.of(try Int.nearest(value)) }
}

u32 is Numeric {
  fn to_float(self) -> F64 { F64(self) }
  fn nearest(value: F64) -> u32? { u32.of(try Int.nearest(value)) }
}

u64 is Numeric {
  fn to_float(self) -> F64 { F64(self) }
  fn nearest(value: F64) -> u64? { u64.of(try Int.nearest(value)) }
  fn side_of_float(self) -> Int { integer_side(self) }
}

i128 is Numeric {
  fn to_float(self) -> F64 { F64(self) }
  fn nearest(value: F64) -> i128? { i128(try Int.nearest(value)) }
  fn side_of_float(self) -> Int { integer_side(self) }
}

fn integer_side(number: i128) -> Int {
  // A float holds an integer exactly once all but its first 53 bits are cleared.
  var below = number
  for dropped in 0..75 {
    if -(1 << 53) <= (below >> dropped) <= 1 << 53 { break }
    below &= ~(i128(1) << dropped)
  }

  if below == number { 0 } else if F64(below) == F64(number) { 1 } else { -1 }
}
