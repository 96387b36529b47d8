// Why a record wasn't converted.

import ./catalog { Dimension }

// Only the first of these that applies is given, with every path that it applies to.
pub type Failure =
  | missing_units(List<Text>)   // The paths of the numeric fields that declare no unit.
  | bad_fields(List<BadField>)  // These fields can't be converted, whatever their values.

pub data BadField { path: Text, problem: FieldProblem }

pub type FieldProblem =
  | unknown_unit(Text)
  | wrong_dimension(unit: Text, expected: Dimension, actual: Dimension)
  | not_in_system(Dimension)
  | bad_factor(Text)           // The lookup's factor for this unit isn't positive and finite.
  | too_far_apart(Text, Text)  // No F64 can hold the ratio of these two units.

Failure is Shown {
  fn text(self) -> Text {
    match self {
      :missing_units(paths) => "no unit is declared for {paths.join(", ")}"
      :bad_fields(fields) => fields.map(field => "{field.path}: {field.problem}").join("; ")
    }
  }
}

FieldProblem is Shown {
  fn text(self) -> Text {
    match self {
      :unknown_unit(name) => "there's no unit called {name}"
      :wrong_dimension(unit, expected, actual) => "{unit} measures {actual}, not {expected}"
      :not_in_system(dimension) => "one of the systems has no unit of {dimension}"
      :bad_factor(name) => "the factor for {name} isn't positive and finite"
      :too_far_apart(one, other) => "the ratio of {one} to {other} is too large or too small"
    }
  }
}
