// Why a record wasn't converted.

import ./catalog { Dimension }
import ./reports { BadValue }

// Only the first of these that applies is given, with every path that it applies to.
pub type Failure =
  | missing_units(List<Text>)   // The paths of the numeric fields that declare no unit.
  | bad_fields(List<BadField>)  // These fields can't be converted, whatever their values.
  | bad_values(List<BadValue>)  // The type is fine, but these values aren't.

pub data BadField { path: Text, problem: FieldProblem }

pub type FieldProblem =
  | nothing_to_measure  // The field has a declaration, but no number that it applies to.
  | skipped  // The type's line skips the field, so a converted record would lose its value.
  | unknown_unit(Text)
  | wrong_dimension(unit: Text, expected: Dimension, actual: Dimension)
  | not_in_system(Dimension)
  | bad_factor(Text)  // The lookup's factor for this unit isn't positive and finite.
  | too_far_apart(Text, Text)  // No F64 can hold the ratio of these two units.
  | inside_untouched(Text)  // The field has a unit or a range, but is in this marked type.
  | unknown_role(dimension: Dimension, role: Text)  // A system has roles there, but not this one.
  | may_be_a_count  // It's a whole number, and its unit also reaches a float or a Decimal.

Failure is Shown {
  fn text(self) -> Text {
    match self {
      :missing_units(paths) => "no unit is declared for {paths.map(name_of).join(", ")}"
      :bad_fields(fields) => fields.map(field => located(field.path, field.problem)).join("; ")
      :bad_values(values) => values.map(bad => located(bad.path, bad.complaint())).join("; ")
    }
  }
}

// The value that was passed has an empty path.
fn name_of(path: Str) -> Str {
  if path.is_empty() { "the value" } else { path }
}

fn located(path: Str, problem: any Shown) -> Text {
  if path.is_empty() { "{problem}" } else { "{path}: {problem}" }
}

FieldProblem is Shown {
  fn text(self) -> Text {
    match self {
      :nothing_to_measure => "its declaration applies to no number"
      :skipped => "a skipped field would lose its value"
      :unknown_unit(name) => "there's no unit called {name}"
      :wrong_dimension(unit, expected, actual) => "{unit} measures {actual}, not {expected}"
      :not_in_system(dimension) => "one of the systems has no unit of {dimension}"
      :bad_factor(name) => "the factor for {name} isn't positive and finite"
      :too_far_apart(one, other) => "the ratio of {one} to {other} is too large or too small"
      :inside_untouched(name) => "its declaration would be ignored, as {name} is marked Untouched"
      :unknown_role(dimension, role) =>
        "one of the systems has roles for {dimension}, but none called \"{role}\""
      :may_be_a_count => "a whole number can't share a unit with a float or a Decimal"
    }
  }
}
