// A whole number that shares a unit's declaration with a float or a Decimal may be a count.

import units { Measured, Untouched, as_declared, convert, list_units, si, unit }
import ./helpers { refusal, verdict_on }

const millimetres = si.using(:length, "mm")
const shared_unit = "a whole number can't share a unit with a float or a Decimal"

type Step<P, L> = rest | cut(pieces: P, length: L)
Step<P: Measured, L: Measured> is Measured { cut as unit(:length, "m") }

data Job { steps: List<Step<Int, F64>> }

test "a count beside a length in a case is refused, even if the record has no such case" {
  message = "steps[].cut.pieces: {shared_unit}"
  job = each(Job { steps: [:rest, :cut(pieces: 3, length: 1.0)] }, Job { steps: [] })
  expect refusal(() => convert(job, as_declared, millimetres)) == message
  expect refusal(() => units.check<Job>()) == message
  expect refusal(() => list_units<Job>(millimetres)) == message
}

data Metres<T> { cut: T }
Metres<T: Measured> is Measured { cut as unit(:length, "m") }

test "so is one in a tuple" {
  expect refusal(() => convert(Metres { cut: (3, 1.0) }, as_declared, millimetres))
    == "cut.0: {shared_unit}"
}

data Misspelt { cut: (Int, F64) }
Misspelt is Measured { cut as unit(:length, "meter") }

test "it's listed again if the unit can't be used" {
  unknown = "there's no unit called meter"
  expect refusal(() => convert(Misspelt { cut: (3, 1.0) }, as_declared, si))
    == "cut.0: {shared_unit}; cut.0: {unknown}; cut.1: {unknown}"
}

fn in_millimetres<P: Measured, L: Measured>(take pieces: P, take length: L) -> (P, L)
    fails units.Failure {
  step: Step<P, L> = :cut(pieces: pieces, length: length)
  :cut(first, second) = convert(step, as_declared, millimetres) else panic("the case is kept")
  (first, second)
}

test "floats alone, or whole numbers alone, share their case's unit" {
  expect in_millimetres(1.0, 2.0) == (1000.0, 2000.0)
  expect in_millimetres(1, 2) == (1000, 2000)
}

data Cut { pieces: Int, length: F64 }
Cut is Measured { pieces as units.count, length as unit(:length, "m") }

type Order = rest | cut(Cut)

type Pieces = distinct Int
Pieces is Untouched

test "a count is kept beside a length by a record, or by a marked type of its own" {
  expect convert(Order.cut(Cut { pieces: 3, length: 1.0 }), as_declared, millimetres)
    == :cut(Cut { pieces: 3, length: 1000.0 })
  expect in_millimetres(Pieces(3), 1.0) == (Pieces(3), 1000.0)
}

data Pure<T> { cut: T }
Pure<T: Measured> is Measured { cut as units.unitless }

test "a declaration with no unit can reach both kinds of number" {
  expect convert(Pure { cut: (3, 1.5) }, as_declared, millimetres).cut == (3, 1.5)
}

data Counted<T> { cut: T }
Counted<T: Measured> is Measured { cut as units.count.at_least(0.0) }

// `path` leads from a `Whole` to its number. A `Fraction` has a float or a Decimal.
fn try_side_by_side<Whole: Measured, Fraction: Measured>(path: Str) {
  expect verdict_on<Step<Whole, Fraction>>() == :shared_unit(["cut.pieces{path}"])
  expect verdict_on<Step<Fraction, Whole>>() == :shared_unit(["cut.length{path}"])
  expect verdict_on<Metres<(Whole, Text, Fraction, Whole)>>()
    == :shared_unit(["cut.0{path}", "cut.3{path}"])

  expect verdict_on<(Step<Whole, Whole>, Step<Fraction, Fraction>)>() == :accepted
  expect verdict_on<(Pure<(Whole, Fraction)>, Counted<(Whole, Fraction)>)>() == :accepted
}

type Hundredths = Decimal(2)
type Ones = Decimal(0)

test "each kind of whole number is refused beside each kind of float or Decimal" {
  try_side_by_side<Int, F64>("")
  try_side_by_side<Int, F32>("")
  try_side_by_side<Size, Hundredths>("")
  try_side_by_side<Int, Ones>("")
  expect verdict_on<Metres<(F64, i8, i16, i32, i128, u8, u16, u32, u64)>>()
    == :shared_unit(List.filled_by(8, index => "cut.{index + 1}"))
  expect verdict_on<Metres<(F64, F32, Hundredths, Ones)>>() == :accepted
}

type Wrapped<T> = distinct T

test "that holds through each kind of member that a declaration reaches through" {
  try_side_by_side<Int?, F64?>("")
  try_side_by_side<List<Int>, List<F64>>("[]")
  try_side_by_side<[Int; 2], [F64; 2]>("[]")
  try_side_by_side<Map<Text, Int>, Map<Text, F64>>("[]")
  try_side_by_side<(Bool, Int), (F64, Bool)>(".1")
  try_side_by_side<Box<Int>, Box<F64>>("")
  try_side_by_side<Frozen<Int>, Frozen<F64>>("")
  try_side_by_side<Wrapped<Int>, Wrapped<F64>>("")
}

type Chain = distinct List<(Int, Chain, F64)>
type Tree = leaf(Int) | fork(left: Box<Tree>, length: F64) | knot(Int, Box<Tree>, F64)

Tree is Measured {
  leaf as unit(:length, "m"), fork as unit(:length, "m"), knot as unit(:length, "m")
}

test "a type that contains itself has each such number listed once" {
  expect verdict_on<Metres<Chain>>() == :shared_unit(["cut[].0"])
  expect verdict_on<Tree>() == :shared_unit(["knot.0"])
}

data Apart { teeth: Int, pitch: F64 }
Apart is Measured { teeth as unit(:length, "m"), pitch as unit(:length, "m") }

test "numbers that have declarations of their own don't share one" {
  expect verdict_on<Apart>() == :accepted
  expect verdict_on<(Step<Int, Metres<F64>>, Step<Metres<Int>, F64>)>() == :accepted
  expect verdict_on<Metres<(Int, Apart, F64)>>() == :shared_unit(["cut.0"])
  expect verdict_on<Metres<(F64, Step<Int, F64>)>>() == :shared_unit(["cut.1.cut.pieces"])
}

type Ph = distinct F64
type Sealed<T> = distinct List<T>
data Crate<T> { held: T }

Ph is Untouched
Sealed<T: Measured> is Untouched
Crate<T: Measured> is Untouched

fn ignored(path: Str, mark: Str) -> Text {
  "{path}: its declaration would be ignored, as {mark} is marked Untouched"
}

test "a marked number only counts if the declaration reaches it" {
  expect verdict_on<(Step<Int, Ph>, Step<Sealed<Int>, F64>, Metres<Map<Pieces, F64>>)>()
    == :accepted
  expect refusal(() => units.check<Step<Int, Sealed<F64>>>())
    == "{ignored("cut.length[]", "Sealed")}; cut.pieces: {shared_unit}"
  expect refusal(() => units.check<Crate<Step<Int, F64>>>())
    == "{ignored("held.cut.pieces", "Crate")}; {ignored("held.cut.length", "Crate")}"
}
