// Rounding to places in a field that has a range.

import units { Measured, Places, as_declared, convert, si, unit, us_customary }
import ./helpers { refusal, reported_paths }
import ./workshop { inch_bores }

type Thousandths = Decimal(3)

// These ranges have two ends. A test fills in just the field that it needs.
data Fits<N> { bore: N? = none, loose: N? = none, close: N? = none, exact: N? = none }

Fits<N: Measured> is Measured {
  bore as unit(:length, "mm").role("bore").between(25.4, 50.8)    // 1 to 2 in
  loose as unit(:length, "mm").role("bore").between(26.0, 50.0)   // 1.024 to 1.969 in
  close as unit(:length, "mm").role("bore").between(30.0, 30.05)  // 1.1811 to 1.1831 in
  exact as unit(:length, "mm").role("bore").between(30.0, 30.0)   // 1.1811023622047243 in
}

test "a range is checked, and reported, before rounding" {
  expect convert(Fits<F64> { bore: 40.0 }, as_declared, inch_bores, places: 1).bore == 1.6
  expect refusal(() => convert(Fits<F64> { bore: 82.55 }, as_declared, inch_bores, places: 1))
    == "bore: 3.25 in should be from 1 to 2 in"
  expect refusal(() => convert(Fits<F64> { bore: 51.59375 }, as_declared, inch_bores, places: 1))
    == "bore: 2.03125 in should be from 1 to 2 in"
}

test "a value at an end that's a round number stays there" {
  (bore, expected) = each((25.4, 1.0), (25.5, 1.0), (50.7, 2.0), (50.8, 2.0))
  expect convert(Fits<F64> { bore }, as_declared, inch_bores, places: each(0, 1, 2)).bore
    == expected
}

// Whatever is returned has to be accepted on its way back.
fn fitted<N: Measured>(fits: Fits<N>, places: Places) -> Fits<N> fails units.Failure {
  converted = convert(fits, as_declared, inch_bores, places: places)
  expect convert(converted, inch_bores, inch_bores) succeeds
  expect convert(converted, inch_bores, as_declared, places: 9) succeeds
  converted
}

test "a value that would round out of its range is rounded the other way" {
  expect fitted(Fits<F64> { loose: 50.0 }, 1).loose == 1.9
  expect fitted(Fits<F64> { loose: 26.0 }, 1).loose == 1.1
  expect fitted(Fits<F32> { loose: 50.0 }, 2).loose == 1.96
  expect fitted(Fits<Thousandths> { loose: 50 }, 9).loose == 1.968
}

test "a range that has no number with so few places gets the fewest that it needs" {
  expect fitted(Fits<F64> { loose: 40.0 }, 0).loose == 1.6
  expect fitted(Fits<F64> { close: 30.0 }, 1).close == 1.182
  expect fitted(Fits<Thousandths> { close: 30.05 }, 2).close == 1.183
  expect fitted(Fits<F64> { exact: 30.0 }, 2).exact == 1.1811023622047243
}

test "a field that can hold no number in its range is refused as it is without places" {
  expect refusal(() => fitted(Fits<Int> { loose: 30 }, 2))
    == "loose: the field can't hold 1.1811023622047243"
  expect refusal(() => fitted(Fits<Thousandths> { exact: 30 }, 2))
    == "exact: the field can't hold 1.1811023622047243"
}

data Narrow { gap: Thousandths, play: Thousandths, fit: Thousandths }

Narrow is Measured {
  gap as unit(:length, "mm").at_least(0.11)
  play as unit(:length, "mm").at_most(0.19)
  fit as unit(:length, "mm").between(0.11, 0.19)
}

test "a Decimal that's rounded exactly stays in its range" {
  in_mm = si.using(:length, "mm")
  expect convert(Narrow { gap: 0.111, play: 0.189, fit: 0.134 }, as_declared, in_mm, places: 1)
    == Narrow { gap: 0.2, play: 0.1, fit: 0.13 }
}

// These have one end, apart from `dust`, which has no range.
data Stock<N> {
  rail: N? = none,
  reel: N? = none,
  shim: N? = none,
  gap: N? = none,
  overlap: N? = none,
  free: N? = none,
  dose: N? = none,
  trace: N? = none,
  film: N? = none,
  dust: N? = none,
}

Stock<N: Measured> is Measured {
  rail as unit(:length, "m").at_least(0.30000000000000004)
  reel as unit(:length, "m").at_most(78.0)
  shim as unit(:length, "mm").at_most(50.0)
  gap as unit(:length, "mm").at_least(1.0)
  overlap as unit(:length, "mm").at_most(-1.0)
  free as unit(:length, "mm").at_least(0.0)
  dose as unit(:mass, "mg").at_least(1.0)
  trace as unit(:length, "nm").at_least(0.1)
  film as unit(:length, "nm").at_least(0.0)
  dust as unit(:length, "nm")
}

// No margin applies to a rail in metres, and its low end is a hair above 0.3.
test "a rounded number gets no margin that its own system wouldn't give it" {
  expect convert(Stock<F64> { rail: 1.0 }, inch_bores, as_declared, places: 1).rail == 0.4
}

test "a float that's too small for its new unit rounds to zero, unless it may be out of range" {
  tiny = each(5e-324, 1e-305)
  stock = convert(Stock<F64> { dust: -tiny, film: tiny }, as_declared, si, places: 9)
  expect stock.dust?.bits() == 0 and stock.film?.bits() == 0

  wrong = Stock<F64> { dust: 0.0, film: -tiny }
  expect reported_paths(() => convert(wrong, as_declared, si, places: 9)) == ["film"]
}

test "a value that would round to a zero that's out of range gets the places that it needs" {
  gaps = [2.0, 2.6, 40.0, 500.0, 700.0]
  expect convert(Stock<[F64; 5]> { gap: gaps, free: gaps }, as_declared, si, places: 0)
    == Stock { gap: [0.002, 0.003, 0.04, 0.5, 1.0], free: [0.0, 0.0, 0.0, 0.0, 1.0] }
  expect convert(Stock<Thousandths> { gap: 2 }, as_declared, si, places: 0).gap == 0.002

  small = Stock<F64> { overlap: -2.0, dose: 5.0 }
  expect convert(small, as_declared, si, places: 0) == Stock { overlap: -0.002, dose: 0.000005 }
  expect convert(small, as_declared, si, places: 2).dose == 0.000005
}

test "if its field has too few places for that, it's converted as it is without places" {
  expect refusal(() => convert(Stock<Int> { gap: 2 }, as_declared, si, places: 0))
    == "gap: the field can't hold 0.002"
  expect convert(Stock<F64> { trace: 0.375 }, as_declared, si, places: 9)
    == convert(Stock<F64> { trace: 0.375 }, as_declared, si)
}

test "a value that would round past its only end still goes the other way" {
  expect convert(Stock<F64> { shim: 50.0 }, as_declared, si.using(:length, "in"), places: 1).shim
    == 1.9
}

test "an integer is refused if its nearest doesn't fit, even if the one on its other side does" {
  expect refusal(() => convert(Stock<u8> { reel: 78 }, as_declared, us_customary, places: 0))
    == "reel: the field can't hold 255.90551181102362"
}
