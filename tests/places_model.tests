// Generated values, rounded by the package and by exact arithmetic on fractions.

import units { Factor, Measured, Places, as_declared, convert, si, unit }
import ./helpers { reported }

type Thousandths = Decimal(3)

// The amount `top / bottom`, whose bottom is positive.
data Exact { top: Int, bottom: Int }

fn Exact.in_steps(self, places: Int, mode: Round) -> Int {
  @top.mul_div(10.pow(places), @bottom, mode) else panic("the amounts are small")
}

// A value in one of these is `(value * times + plus) / over` in the SI unit.
data Scale { name: Str, times: Int, plus: Int = 0, over: Int }

const lengths = [
  Scale { name: "mm", times: 1, over: 1000 },
  Scale { name: "in", times: 254, over: 10_000 },
  Scale { name: "ft", times: 3048, over: 10_000 },
  Scale { name: "m", times: 1, over: 1 },
]

const temperatures = [
  Scale { name: "K", times: 1, over: 1 },
  Scale { name: "degC", times: 100, plus: 27_315, over: 100 },
  Scale { name: "degF", times: 100, plus: 45_967, over: 180 },
]

fn exactly(thousandths: Int, source: Scale, target: Scale) -> Exact {
  base = Exact { top: thousandths * source.times + 1000 * source.plus, bottom: 1000 * source.over }
  Exact {
    top: base.top * target.over - target.plus * base.bottom,
    bottom: base.bottom * target.times,
  }
}

data Length<N> { value: N }
data Heat<N> { value: N }

Length<N: Measured> is Measured { value as unit(:length, "m") }
Heat<N: Measured> is Measured { value as unit(:temperature, "K") }

fn as_lengths(numbers: (F64, Thousandths, Int)) -> (Length<(F64, Thousandths)>, Length<Int>) {
  (Length { value: (numbers.0, numbers.1) }, Length { value: numbers.2 })
}

fn as_heats(numbers: (F64, Thousandths, Int)) -> (Heat<(F64, Thousandths)>, Heat<Int>) {
  (Heat { value: (numbers.0, numbers.1) }, Heat { value: numbers.2 })
}

// The float and the Decimal are `n` thousandths, and the whole number is `n`.
fn given(n: Int) -> (F64, Thousandths, Int) { (F64.from_decimal(n, -3), Thousandths.units(n), n) }

fn expected(n: Int, source: Scale, target: Scale, places: Int) -> (F64, Thousandths, Int) {
  amount = exactly(n, source, target)
  kept = min(places, 3)
  (
    F64.from_decimal(amount.in_steps(places, :half_even), -places),
    Thousandths.units(amount.in_steps(kept, :half_even) * 10.pow(3 - kept)),
    exactly(n * 1000, source, target).in_steps(0, :half_even),
  )
}

// With more places, a length this long can be within a conversion's error of a half that it isn't.
test "a length is rounded as exact arithmetic rounds it" (drawn: i16) {
  (source, target, places) = (each(lengths), each(lengths), each(0..=8))
  from = si.using(:length, source.name)
  to = si.using(:length, target.name).using(:mass, "g")

  // Multiples of 127 often come out as halves in inches and feet.
  for n in [Int(drawn), drawn / 127 * 127] {
    expect convert(as_lengths(given(n)), from, to, places: Places(places))
      == as_lengths(expected(n, source, target, places))
  }
}

test "a temperature is rounded as exact arithmetic rounds it" (drawn: i16) {
  (source, target, places) = (each(temperatures), each(temperatures), each(0..=9))
  from = si.using(:temperature, source.name)
  to = si.using(:temperature, target.name).using(:mass, "g")
  for n in [Int(drawn), Int(drawn) * 50, 273_150 + Int(drawn)] {
    expect convert(as_heats(given(n)), from, to, places: Places(places))
      == as_heats(expected(n, source, target, places))
  }
}

data Floats { wide: F64, narrow: F32 }
Floats is Measured { wide as unit(:length, "m"), narrow as unit(:length, "m") }

test "a float of any size ends up less than a place from its amount" (floats: Floats) {
  (places, target) = (each(0..=9), si.using(:length, each("m", "km", "mi")))
  rounded = convert(floats, as_declared, target, places: Places(places))
  size = if target == si { 1.0 } else if target == si.using(:length, "km") { 1e3 } else { 1609.344 }
  for (before, after, error) in [
    (floats.wide, rounded.wide, 1e-14),
    (F64(floats.narrow), F64(rounded.narrow), 2e-7),
  ] {
    amount = before / size
    if not amount.is_finite() {
      expect "{after}" == "{amount}"
      continue
    }

    expect (after - amount).abs() < F64.from_decimal(1, -places) + error * amount.abs()
    expect after.bits() != (-0.0).bits()
  }

  // What's been rounded once doesn't move again.
  again = convert(rounded, target, target.using(:mass, "g"), places: Places(places))
  expect "{again}" == "{rounded}"
}

// The size of "own" is generated, and so the range can be anywhere in the target unit.
data Gap<N> { width: N }
Gap<N: Measured> is Measured { width as unit(:length, "own").between(-1.2, -1.0) }

// The number in the range that's nearest to the amount, among those with the fewest places from
// `first` to `last`. Places at which the amount is nearest to a zero that's out of range don't
// count. It's returned as its digits and its places.
fn nearest_inside(amount: Exact, low: Exact, high: Exact, first: Int, last: Int) -> (Int, Int)? {
  for places in first..=last {
    (least, most) = (low.in_steps(places, :ceiling), high.in_steps(places, :floor))
    nearest = amount.in_steps(places, :half_even)
    if nearest == 0 and not (least <= 0 <= most) { continue }
    if least <= most { return (nearest.clamp(least, most), places) }
  }

  none
}

type Millimetres = Int where 1 <= it <= 5000

test "a value is reported if it's outside its range, and otherwise stays inside" (
  size: Millimetres,
  drawn: u8,
) {
  (target, places) = (each(lengths), each(0..=4))
  own = Scale { name: "own", times: size, over: 1000 }
  factor = Factor { dimension: :length, times: F64(size), over: 1000.0 }
  to = si.using(:length, target.name)
  (low, high) = (exactly(-1200, own, target), exactly(-1000, own, target))
  for n in [-1201, -1200, -1000, -999, Int(drawn) - 1228] {
    float = Gap { width: F64.from_decimal(n, -3) }
    decimal = Gap { width: Thousandths.units(n) }
    if not (-1200 <= n <= -1000) {
      expect reported(() => converted((float, decimal), to, factor, places))
          .count(bad => bad.problem is :out_of_range(_, _, _))
        == 2
      continue
    }

    amount = exactly(n, own, target)
    (digits, kept) = try nearest_inside(amount, low, high, places, 9)
    expect converted(float, to, factor, places).width == F64.from_decimal(digits, -kept)
    if nearest_inside(amount, low, high, min(places, 3), 3) is some((units_of, held)) {
      expect converted(decimal, to, factor, places).width.units == units_of * 10.pow(3 - held)
    } else {
      expect reported(() => converted(decimal, to, factor, places))[0].problem is :does_not_fit(_)
    }
  }
}

// Only one of these has a number at a time.
data Spans<N> { above: N? = none, below: N? = none, tight: N? = none, free: N? = none }

Spans<N: Measured> is Measured {
  above as unit(:length, "own").between(1.0, 1000.0)
  below as unit(:length, "own").between(-1000.0, -1.0)
  tight as unit(:length, "own").between(1.0, 5.0)
  free as unit(:length, "own").between(0.0, 1000.0)
}

table Span | low: Int | high: Int {
  above    | 1        | 1000
  below    | -1000    | -1
  tight    | 1        | 5
  free     | 0        | 1000
}

// Returns none if the number is refused.
fn in_span<N: Measured>(take number: N, span: Span, own: Scale, target: Scale, places: Int?) -> N? {
  spans: Spans<N> = match span {
    :above => Spans { above: number }
    :below => Spans { below: number }
    :tight => Spans { tight: number }
    :free => Spans { free: number }
  }

  factor = Factor { dimension: :length, times: F64(own.times), over: F64(own.over) }
  answer = convert(
    spans,
    as_declared,
    si.using(:length, target.name),
    name => if name == "own" { factor } else { none },
    places.map(asked => Places(asked)),
  ) catch _ {
    return none
  }

  answer.above else answer.below else answer.tight else answer.free
}

test "a value that's small in its new unit is rounded as the model says, and never doubles" (
  size: Millimetres,
  drawn: u16,
) {
  own = Scale { name: "own", times: size, over: each(1000, 10.pow(7), 10.pow(11)) }
  (span, target, places) = (each(Span.all), each(lengths), each(0, 2))
  (low, high) = (exactly(span.low * 1000, own, target), exactly(span.high * 1000, own, target))
  n = span.low + drawn % (span.high - span.low + 1)
  amount = exactly(n * 1000, own, target)

  float = in_span(F64(n), span, own, target, places) else panic("a float is never refused")
  unrounded = in_span(F64(n), span, own, target, none) else panic("a float is never refused")
  expect float.abs() <= 2.0 * unrounded.abs()
  expect float
    == if nearest_inside(amount, low, high, places, 9) is some((digits, kept)) {
      F64.from_decimal(digits, -kept)
    } else {
      unrounded
    }

  expect in_span(Thousandths.units(n * 1000), span, own, target, places)?.units
    == nearest_inside(amount, low, high, places, 3)
      .map(((digits, kept)) => digits * 10.pow(3 - kept))
  expect in_span(n, span, own, target, places) == nearest_inside(amount, low, high, 0, 0)?.0
}

fn converted<T: Measured>(record: T, to: units.System, own: Factor, places: Int) -> T
    fails units.Failure {
  convert(record, as_declared, to, name => if name == "own" { own } else { none }, Places(places))
}
