// How a report that a value is out of range quotes that value.

import units { Measured, as_declared, convert, count, si, unit, unitless }
import ./helpers { refusal, reported }

type Thousandths = Decimal(3)

data Short<N> { x: N }
Short<N: Measured> is Measured { x as unit(:length, "m").at_most(1.0) }

data Gain<N> { x: N }
Gain<N: Measured> is Measured { x as unitless.at_least(1.0) }

test "an F32 is quoted as it was written, and a Decimal without its trailing zeros" {
  expect refusal(() => convert(Short<F32> { x: 1.1 }, as_declared, si))
    == "x: 1.1 m should be at most 1 m"
  expect refusal(() => convert(Gain<F32> { x: 0.9999998 }, as_declared, si))
    == "x: 0.9999998 should be at least 1"
  expect refusal(() => convert(Short<Thousandths> { x: 1.500 }, as_declared, si))
    == "x: 1.5 m should be at most 1 m"
}

test "a number that an F32's margin lets through is quoted in full as an F64" {
  expect convert(Gain<F32> { x: 0.99999994 }, as_declared, si).x == 0.99999994
  expect refusal(() => convert(Gain<F64> { x: 0.99999994 }, as_declared, si))
    == "x: 0.99999994 should be at least 1"
}

data Tally { n: Int }
Tally is Measured { n as count.at_most(9007199254740992.0) }

test "a count that's too long for a float is quoted in full" {
  expect refusal(() => convert(Tally { n: 9007199254740993 }, as_declared, si))
    == "n: 9007199254740993 should be at most 9007199254740992"
}

data Serial { n: u64 }
Serial is Measured { n as count.at_most(9223372036854775808.0) }

test "the range's end beside it is still printed as a float" {
  expect refusal(() => convert(Serial { n: 9223372036854775809 }, as_declared, si))
    == "n: 9223372036854775809 should be at most 9223372036854776000"
}

// No finite number is in any of these ranges. The last is converted, though its values aren't.
data Never<N> { pure: N, same: N, other: N }

Never<N: Measured> is Measured {
  pure as unitless.at_least(F64.infinity())
  same as unit(:length, "m").at_least(F64.infinity())
  other as unit(:length, "ft").at_least(F64.infinity())
}

// What each report says that the number is. They all have to agree.
fn quoted<N: Measured>(number: N) -> Text {
  never_in = Never { pure: number, same: number, other: number }
  to = si.using(:mass, "g")
  message = refusal(() => convert(never_in, si, to))
  expect refusal(() => convert(never_in, si, to, places: 2)) == message

  text = message.words().get(1) else panic("no value")
  rest = "m should be at least Infinity m"
  expect message
    == "pure: {text} should be at least Infinity; same: {text} {rest}; other: {text} {rest}"
  text
}

test "a float is quoted as its own type prints it" (narrow: F32, wide: F64) {
  if narrow.is_finite() { expect quoted(narrow) == "{narrow}" }
  if wide.is_finite() { expect quoted(wide) == "{wide}" }
}

test "a whole number is quoted with all of its digits" (
  drawn: (i8, u32, Int, u64, i128),
  bits: u8,
) {
  expect quoted(drawn.0) == "{drawn.0}" and quoted(drawn.1) == "{drawn.1}"
  expect quoted(drawn.2) == "{drawn.2}" and quoted(drawn.3) == "{drawn.3}"
  expect quoted(drawn.4) == "{drawn.4}"

  // A float holds a power of two exactly, but only prints its first 17 digits.
  for step in [-1, 0, 1] {
    wide = (i128(1) << (bits % 127)) + step
    expect quoted(wide) == "{wide}" and quoted(-wide) == "{-wide}"
    if Int.of(wide) is some(n) { expect quoted(n) == "{n}" }
    if u64.of(wide) is some(n) { expect quoted(n) == "{n}" }
  }
}

type Share = Decimal(18)

test "a Decimal is quoted with the fewest digits that name it" (drawn: Int, digits: u8) {
  for n in [drawn, 10.pow(digits % 19), -(10.pow(digits % 19)) - 1, Int.min_value()] {
    expect quoted(Thousandths.units(n)) == Thousandths.units(n).text().without_trailing_zeros()

    // As with a float, one that's under a millionth is written with an exponent.
    text = quoted(Share.units(n))
    if -(10.pow(12)) < n < 10.pow(12) {
      expect text == "{F64.from_decimal(n, -18)}"
    } else {
      expect text == Share.units(n).text().without_trailing_zeros()
    }
  }
}

test "a caller that takes a report apart gets an F32's shortest number too" {
  [bad] = reported(() => convert(Short<F32> { x: 1.1 }, as_declared, si)) else panic("one report")
  expect bad.problem is :out_of_range(value, _, _) and value == 1.1
}

test "a value whose unit changes is quoted as it was converted" {
  expect refusal(() => convert(Short<F32> { x: 1.1 }, as_declared, si.using(:length, "mm")))
    == "x: 1100.000023841858 mm should be at most 1000 mm"
  expect refusal(() => convert(Short { x: (1 << 53) + 1 }, as_declared, si.using(:length, "km")))
    == "x: 9007199254740.992 km should be at most 0.001 km"
}

test "a report only has digits of its own if its F64 would misquote them" {
  counts = [Tally { n: 10.pow(16) }, Tally { n: 10.pow(16) + 1 }]
  expect reported(() => convert(counts, as_declared, si)).map(bad => bad.digits)
    == [none, "10000000000000001"]
}
