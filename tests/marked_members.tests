// Each kind of number, inside each kind of member, inside each kind of marked type. The paths are
// worked out by hand.

import units { Measured, Untouched, count, unit }
import ./helpers { Verdict, verdict_on }

data Bare<T> { inner: T }
type Wrapped<T> = distinct T
type Choice<T> = nothing | two(flag: Bool, value: T)

data Lined<T> { inner: T }
Lined<T: Measured> is Measured

data MarkedRecord<T> { held: T }
type MarkedVariant<T> = empty | held(T)
type MarkedWrapper<T> = distinct List<T>

MarkedRecord<T: Measured> is Untouched
MarkedVariant<T: Measured> is Untouched
MarkedWrapper<T: Measured> is Untouched

type Cents = Decimal(2)
type Ph = distinct F64
Ph is Untouched

// Only the first three of these need a unit.
data Undeclared { wide: F64, narrow: F32, fee: Cents, serial: Int, ph: Ph, label: Text }

// Only the first four of these would lose anything by being copied.
data Declared { depth: F64, teeth: Int, wells: u8, ratio: F32, dips: Int, gain: F64, serial: Int }

Declared is Measured {
  depth as unit(:length, "m")
  teeth as unit(:angle, "deg")
  wells as count.at_most(96.0)
  ratio as units.unitless.at_least(0.0)
  dips as count
  gain as units.unitless
}

// The verdict on a type that holds this one at `step`.
fn under(step: Str, verdict: Verdict) -> Verdict {
  match verdict {
    :accepted => :accepted
    :no_unit(paths) => :no_unit(paths.map(path => step + path))
    :inside_mark(paths) => :inside_mark(paths.map(path => step + path))
    :shared_unit(paths) => :shared_unit(paths.map(path => step + path))
  }
}

fn try_in_each_mark<T: Measured>(expected: Verdict) {
  expect verdict_on<MarkedRecord<T>>() == under("held", expected)
  expect verdict_on<MarkedVariant<T>>() == under("held", expected)
  expect verdict_on<MarkedWrapper<T>>() == under("[]", expected)

  // A type that has a line for Measured is walked by other code than one that hasn't.
  expect verdict_on<MarkedRecord<Bare<T>>>() == under("held.inner", expected)
  expect verdict_on<MarkedRecord<Lined<T>>>() == under("held.inner", expected)
}

fn try_in_each<T: Measured>(expected: Verdict) {
  try_in_each_mark<T>(expected)
  try_in_each_mark<T?>(expected)
  try_in_each_mark<List<T>>(under("[]", expected))
  try_in_each_mark<[T; 2]>(under("[]", expected))
  try_in_each_mark<Map<Text, T>>(under("[]", expected))
  try_in_each_mark<(Bool, T)>(under(".1", expected))
  try_in_each_mark<Box<T>>(expected)
  try_in_each_mark<Frozen<T>>(expected)
  try_in_each_mark<Wrapped<T>>(expected)
  try_in_each_mark<Choice<T>>(under(".two.value", expected))
  try_in_each_mark<MarkedRecord<T>>(under(".held", expected))
}

test "a float or a Decimal with no declaration is listed, wherever it is inside a mark" {
  try_in_each<Undeclared>(:no_unit([".wide", ".narrow", ".fee"]))
  try_in_each<List<F64>>(:no_unit(["[]"]))
}

test "a field with a unit or a range is listed, wherever it is inside a mark" {
  try_in_each<Declared>(:inside_mark([".depth", ".teeth", ".wells", ".ratio"]))
}

data Harmless { serial: Int, ph: Ph, label: Text, at: Moment, dips: Int, gain: F64 }
Harmless is Measured { dips as count, gain as units.unitless }

test "what the mark covers is accepted, wherever it is inside a mark" {
  try_in_each<Harmless>(:accepted)
}

data Tray { wells: Int }
Tray is Measured { wells as count.at_most(96.0) }

data Collections<T: Key> { queue: Deque<T>, heap: Heap<T>, set: Set<T>, map: Map<T, Text> }
data Priced { all: Collections<Cents> }
data Racked { all: Collections<Tray> }
data Numbered { all: Collections<Int> }

Priced is Untouched
Racked is Untouched
Numbered is Untouched

test "the same goes for the collections that only a marked type can hold" {
  paths: List<Text> = ["all.queue[]", "all.heap[]", "all.set[]", "all.map.keys[]"]
  expect verdict_on<Priced>() == :no_unit(paths)
  expect verdict_on<Racked>() == :inside_mark(paths.map(path => "{path}.wells"))
  expect verdict_on<Numbered>() == :accepted
}

fn try_as_key<K: Untouched + Key + Shown>(expected: Verdict) {
  expect verdict_on<Bare<Map<K, Text>>>() == under("inner.keys[]", expected)
  expect verdict_on<Bare<Set<K>>>() == under("inner[]", expected)
}

test "the same goes for a marked key" {
  try_as_key<MarkedRecord<Cents>>(:no_unit([".held"]))
  try_as_key<MarkedRecord<Tray>>(:inside_mark([".held.wells"]))
  try_as_key<MarkedRecord<Int>>(:accepted)
}

data Tree<T> { value: T, archive: MarkedWrapper<Tree<T>> }
type Chain<T> = distinct (T, MarkedWrapper<Chain<T>>)
data Yards { length: F64 }
Yards is Measured { length as unit(:length, "yd") }

test "the same goes for a type that contains itself through a mark" {
  expect verdict_on<Tree<Yards>>() == :inside_mark(["archive[].value.length"])
  expect verdict_on<Chain<Yards>>() == :inside_mark(["1[].0.length"])

  // As in any other cycle, a field with no unit is listed once.
  expect verdict_on<Tree<F64>>() == :no_unit(["value"])
  expect verdict_on<Chain<F64>>() == :no_unit(["0"])
}

data InYards<T> { inner: T }
InYards<T: Measured> is Measured { inner as unit(:length, "yd") }

test "the same goes for a unit that reaches into a mark from outside" {
  expect verdict_on<InYards<(F64, MarkedWrapper<F64>)>>() == :inside_mark(["inner.1[]"])
  expect verdict_on<InYards<(F64, MarkedWrapper<Int>, Ph)>>() == :accepted
}

// These ten all contain each other, so there are about a million paths through them.
data KnotA { rest: List<Knots> }
data KnotB { rest: List<Knots> }
data KnotC { rest: List<Knots> }
data KnotD { rest: List<Knots> }
data KnotE { rest: List<Knots> }
data KnotF { rest: List<Knots> }
data KnotG { rest: List<Knots> }
data KnotH { rest: List<Knots> }
data KnotI { rest: List<Knots> }
data KnotJ { rest: List<Knots> }
type Knots = (KnotA, KnotB, KnotC, KnotD, KnotE, KnotF, KnotG, KnotH, KnotI, KnotJ)

test "a marked type that hides nothing can have any number of paths" {
  expect verdict_on<MarkedRecord<Knots>>() == :accepted
}

data Hub<T> { spoke: Spoke<T>, value: T }
data Spoke<T> { hubs: List<Hub<T>> }
data Wheel { hub: Hub<F64>, spoke: Spoke<F64> }
data Cart { store: MarkedRecord<(List<Cart>, Bare<F64>)>, load: Bare<F64> }

test "a type that seemed harmless on one path is still walked on the next" {
  expect verdict_on<MarkedRecord<Wheel>>()
    == :no_unit(["held.hub.value", "held.spoke.hubs[].value"])
  expect verdict_on<MarkedRecord<(Hub<Yards>, Spoke<Yards>)>>()
    == :inside_mark(["held.0.value.length", "held.1.hubs[].value.length"])
  expect verdict_on<Cart>() == :no_unit(["store.held.1.inner", "load.inner"])
}
