// How a report that a value is out of range quotes that value.

import units { Measured, as_declared, convert, count, si, unit, unitless }
import ./helpers { refusal }

type Thousandths = Decimal(3)

data Short<N> { x: N }
Short<N: Measured> is Measured { x as unit(:length, "m").at_most(1.0) }

data Gain { x: F32 }
Gain is Measured { x as unitless.at_least(1.0) }

test "an F32 is quoted as it was written, and a Decimal without its trailing zeros" {
  expect refusal(() => convert(Short<F32> { x: 1.1 }, as_declared, si))
    == "x: 1.1 m should be at most 1 m"
  expect refusal(() => convert(Gain { x: 0.9999998 }, as_declared, si))
    == "x: 0.9999998 should be at least 1"
  expect refusal(() => convert(Short<Thousandths> { x: 1.500 }, as_declared, si))
    == "x: 1.5 m should be at most 1 m"
}

data Tally { n: Int }
Tally is Measured { n as count.at_most(9007199254740992.0) }

test "a count that's too long for a float is quoted in full" {
  expect refusal(() => convert(Tally { n: 9007199254740993 }, as_declared, si))
    == "n: 9007199254740993 should be at most 9007199254740992"
}
