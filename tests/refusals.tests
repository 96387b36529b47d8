// Which types are refused, and which paths a refusal names.

import units { Measured, unit }
import ./helpers { refusal }

data Declared { name: Text, depth: F64, spare: F64?, trace: List<[F64; 2]>, ph: F64 }

Declared is Measured {
  depth as unit(:length, "m")
  spare as unit(:length, "m")
  trace as unit(:temperature, "K")
  ph as units.unitless
}

test "a type whose numbers all have units is accepted" {
  units.check<Declared>()
  units.check<List<Declared?>>()
}

data Inner { label: Text, good: F64, bad: F64 }
Inner is Measured { good as unit(:mass, "kg") }

// It has no line of its own, so none of its numbers has a unit.
data Bare { is_on: Bool, level: F64? }

data Outer {
  plain: F64,
  good: F64,
  maybe: F64?,
  many: List<F64>,
  grid: [[F64?; 2]; 2],
  pair: (Text, F64),
  inner: Inner,
  maybe_inner: Inner?,
  inners: List<List<Inner>>,
  bare: Bare,
  declared: Declared,
}

Outer is Measured { good as unit(:length, "m") }

test "a refusal lists exactly the numeric fields that have no unit" {
  expect units.check<Outer>() fails :missing_units([
    "plain", "maybe", "many[]", "grid[][]", "pair.1", "inner.bad", "maybe_inner.bad",
    "inners[][].bad", "bare.level",
  ])
}

data Covering { bare: Bare }
Covering is Measured { bare as unit(:length, "m") }

test "a unit on a record doesn't excuse the fields inside it" {
  expect units.check<Covering>() fails :missing_units(["bare.level"])
}

data Assembly { mass: F64, parts: List<Assembly>, crates: List<Crate> }
data Crate { width: F64, contents: List<Assembly> }

test "a type that contains itself has each field listed once" {
  expect units.check<Assembly>() fails :missing_units(["mass", "crates[].width"])
}

test "a refusal's message names each path" {
  failure: units.Failure = :missing_units(["a", "b[].c"])
  expect "{failure}" == "no unit is declared for a, b[].c"
}

data Absent { good: F64, maybe: F64?, many: List<Inner> }
Absent is Measured { good as unit(:length, "m") }

test "a type is refused even if the value has none of the fields at fault" {
  record = Absent { good: 1.0, maybe: none, many: [] }
  expect units.convert(record, units.si, each(units.si, units.us_customary)) fails :missing_units([
    "maybe", "many[].bad",
  ])
}

data Misspelled { depth: F64, good: F64, rise: F64? }

Misspelled is Measured {
  depth as unit(:length, "meter")
  good as unit(:temperature, "degC")
  rise as unit(:temperature_difference, "degC")
}

test "each unit has to exist, and to measure its field's dimension" {
  expect refusal(() => units.check<Misspelled>())
    == "depth: there's no unit called meter; rise: degC measures temperature, not temperature difference"
}

type Positive = F64 where it > 0.0
type Chain = distinct List<(F64, Chain)>
data Wrapped { size: Positive, first: Box<Inner>, second: Frozen<Inner>, chain: Chain }

test "a wrapper doesn't hide a number" {
  expect units.check<Wrapped>() fails :missing_units([
    "size", "first.bad", "second.bad", "chain[].0",
  ])
}

data Misplaced { label: Text, inner: Declared?, pair: (Text, F64) }

Misplaced is Measured {
  label as unit(:length, "yd")
  inner as unit(:length, "mi").at_most(1.0)
  pair as unit(:length, "m")
}

test "a declaration that would be ignored is refused" {
  expect refusal(() => units.check<Misplaced>())
    == "label: its declaration applies to no number; inner: its declaration applies to no number"
}

data Skipping { name: Text, remark: Text = "" }
Skipping is Measured { skip remark }

test "a skipped field is refused, since it would be reset" {
  expect refusal(() => units.check<List<Skipping>>())
    == "[].remark: a skipped field would lose its value"
}

data Link { next: Box<(F64, Link)>? }
data Anchor { first: Box<(F64, Link)> }
Anchor is Measured { first as unit(:length, "m") }

test "a wrapper that has a unit in one field still needs one in a field inside it" {
  expect units.check<Anchor>() fails :missing_units(["first.1.next.0"])
}
