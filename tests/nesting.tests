// Each kind of member inside each other kind, with the paths worked out by hand.

import units { Measured, as_declared, convert, unit, us_customary }
import ./helpers { reported_paths, verdict_on }

data Bare<T> { inner: T }

data Yards<T> { inner: T }
Yards<T: Measured> is Measured { inner as unit(:length, "yd").at_most(4.0) }

type Wrapped<T> = distinct T
type Choice<T> = nothing | one(T) | two(flag: Bool, value: T)

// A number in some members, at 2 yd, at the same length in feet, and at a length that's too long.
// `type_path` is how a refusal names its place, and `value_path` is how a report does.
data Nest<T> { yards: T, feet: T, too_long: T, type_path: Text, value_path: Text }

fn Nest.inside<T, U>(self, type_step: Str, value_step: Str, wrap: fn(T) -> U) -> Nest<U> {
  Nest {
    yards: wrap(@yards),
    feet: wrap(@feet),
    too_long: wrap(@too_long),
    type_path: type_step + @type_path,
    value_path: value_step + @value_path,
  }
}

fn try_alone<T: Measured + Equal>(nest: Nest<T>) {
  // With no unit, the number is named, however its record is held.
  path = "inner{nest.type_path}"
  expect verdict_on<Bare<T>>() == :no_unit([path])
  expect verdict_on<List<Bare<Bare<T>?>>>() == :no_unit(["[].inner.{path}"])
  expect verdict_on<Choice<T>>() == :no_unit(["one{nest.type_path}", "two.value{nest.type_path}"])
  expect verdict_on<Yards<(F64, Bare<T>)>>() == :no_unit(["inner.1.{path}"])

  // With one, it's converted and held to its range.
  expect verdict_on<Bare<Yards<T>>>() == :accepted
  expect convert(Yards { inner: nest.yards }, as_declared, us_customary).inner == nest.feet
  wrong = Yards { inner: nest.too_long }
  expect reported_paths(() => convert(wrong, as_declared, us_customary))
    == ["inner{nest.value_path}"]
}

fn try_in_each<T: Measured + Equal>(nest: Nest<T>) {
  try_alone(nest)
  try_alone(nest.inside("", "", x => some(x)))
  try_alone(nest.inside("[]", "[0]", x => [x].list()))
  try_alone(nest.inside("[]", "[0]", x => [x]))
  try_alone(nest.inside("[]", "[k]", x => Map.of_pairs([(Text("k"), x)])))
  try_alone(nest.inside(".1", ".1", x => (true, x)))
  try_alone(nest.inside("", "", x => Box.of(x)))
  try_alone(nest.inside("", "", x => Frozen.of(x)))
  try_alone(nest.inside("", "", x => Wrapped(x)))
}

fn try_in_each_pair<T: Measured + Equal>(nest: Nest<T>) {
  try_in_each(nest)
  try_in_each(nest.inside("", "", x => some(x)))
  try_in_each(nest.inside("[]", "[0]", x => [x].list()))
  try_in_each(nest.inside("[]", "[0]", x => [x]))
  try_in_each(nest.inside("[]", "[k]", x => Map.of_pairs([(Text("k"), x)])))
  try_in_each(nest.inside(".1", ".1", x => (true, x)))
  try_in_each(nest.inside("", "", x => Box.of(x)))
  try_in_each(nest.inside("", "", x => Frozen.of(x)))
  try_in_each(nest.inside("", "", x => Wrapped(x)))
}

test "a number is found, converted and checked inside any two kinds of member" {
  try_in_each_pair(Nest<F64> {
    yards: 2.0,
    feet: 6.0,
    too_long: 5.0,
    type_path: "",
    value_path: "",
  })
}
