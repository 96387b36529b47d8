// A whole number that shares a unit's declaration with a float or a Decimal may be a count.

import units { Measured, Untouched, as_declared, convert, list_units, si, unit }
import ./helpers { refusal }

const millimetres = si.using(:length, "mm")
const shared_unit = "a whole number can't share a unit with a float or a Decimal"

type Step<P, L> = rest | cut(pieces: P, length: L)
Step<P: Measured, L: Measured> is Measured { cut as unit(:length, "m") }

data Job { steps: List<Step<Int, F64>> }

test "a count beside a length in a case is refused, even if the record has no such case" {
  message = "steps[].cut.pieces: {shared_unit}"
  job = each(Job { steps: [:rest, :cut(pieces: 3, length: 1.0)] }, Job { steps: [] })
  expect refusal(() => convert(job, as_declared, millimetres)) == message
  expect refusal(() => units.check<Job>()) == message
  expect refusal(() => list_units<Job>(millimetres)) == message
}

data Metres<T> { cut: T }
Metres<T: Measured> is Measured { cut as unit(:length, "m") }

test "so is one in a tuple" {
  expect refusal(() => convert(Metres { cut: (3, 1.0) }, as_declared, millimetres))
    == "cut.0: {shared_unit}"
}

fn in_millimetres<P: Measured, L: Measured>(take pieces: P, take length: L) -> (P, L)
    fails units.Failure {
  step: Step<P, L> = :cut(pieces: pieces, length: length)
  :cut(first, second) = convert(step, as_declared, millimetres) else panic("the case is kept")
  (first, second)
}

test "floats alone, or whole numbers alone, share their case's unit" {
  expect in_millimetres(1.0, 2.0) == (1000.0, 2000.0)
  expect in_millimetres(1, 2) == (1000, 2000)
}

data Cut { pieces: Int, length: F64 }
Cut is Measured { pieces as units.count, length as unit(:length, "m") }

type Order = rest | cut(Cut)

type Pieces = distinct Int
Pieces is Untouched

test "a count is kept beside a length by a record, or by a marked type of its own" {
  expect convert(Order.cut(Cut { pieces: 3, length: 1.0 }), as_declared, millimetres)
    == :cut(Cut { pieces: 3, length: 1000.0 })
  expect in_millimetres(Pieces(3), 1.0) == (Pieces(3), 1000.0)
}

data Pure<T> { cut: T }
Pure<T: Measured> is Measured { cut as units.unitless }

test "a declaration with no unit can reach both kinds of number" {
  expect convert(Pure { cut: (3, 1.5) }, as_declared, millimetres).cut == (3, 1.5)
}
