// How a failure's message names its paths.

import units { BadField, BadValue, Failure, Measured, as_declared, convert, unit, us_customary }
import ./helpers { refusal, reported_paths }

data Slot { width: F64, depth: F64 } where @width + @depth <= 10.0
Slot is Measured { width as unit(:length, "m"), depth as unit(:length, "m") }

test "a broken rule of the record that was passed has no path, and no colon before it" {
  slot = Slot { width: 2.0, depth: 2.0 }
  message = "the converted value breaks its type's rule: @width + @depth <= 10.0"
  expect reported_paths(() => convert(slot, as_declared, us_customary)) == [""]
  expect refusal(() => convert([slot].list(), as_declared, us_customary)) == "[0]: {message}"
  expect refusal(() => convert(slot, as_declared, us_customary)) == message
}

test "a bare number is called the value" {
  expect units.check<F64>() fails :missing_units([""])
  expect refusal(() => convert<List<F64>>([1.0], as_declared, us_customary))
    == "no unit is declared for []"
  expect refusal(() => convert<F64>(1.0, as_declared, us_customary))
    == "no unit is declared for the value"
}

// `failure_at` gives a failure that has the same problem at each of some paths.
fn try_paths(problem: Str, failure_at: fn(List<Text>) -> Failure) {
  expect "{failure_at([""])}" == problem
  expect "{failure_at(["a[0].b"])}" == "a[0].b: {problem}"
  expect "{failure_at(["a", "", "b"])}" == "a: {problem}; {problem}; b: {problem}"
}

test "any problem with a field follows its path, or stands alone" (problem: units.FieldProblem) {
  try_paths("{problem}", paths => :bad_fields(paths.map(path => BadField { path, problem })))
}

test "any problem with a value follows its path, or stands alone" (problem: units.ValueProblem) {
  try_paths("{problem}", paths => :bad_values(paths.map(path => BadValue { path, problem })))
}

test "a refusal for missing units has a name for each path" (lengths: List<u8>) {
  failure: Failure = :missing_units(lengths.map(length => "x".repeat(Int(length) % 3)))
  names =
    "{failure}".trim_prefix("no unit is declared for ").split_text(", ").map(name => Text(name))
  expect lengths.is_empty() or (names.size == lengths.size and not names.has(""))
}
