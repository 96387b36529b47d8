// Converts whole nested records between unit systems, field by field.

pub module

import ./src/catalog
import ./src/declaration
import ./src/failure
import ./src/measured

// A record declares its fields' units in a line for this, as in
// `Probe is Measured { depth as unit(:length, "m") }`.
pub trait Measured = measured.Measured

pub type Declaration = declaration.Declaration
pub type Dimension = catalog.Dimension
pub type Failure = failure.Failure

// Declares that a field measures `dimension`, in the unit called `name`.
pub fn unit(take dimension: Dimension, name: Str) -> Declaration {
  declaration.of(declaration.Unit { dimension, name })
}

// Declares a field that counts things, and is left as it is.
pub const count: Declaration = declaration.of(none)

// Declares a pure number, such as a ratio or a pH, which is left as it is.
pub const unitless: Declaration = declaration.of(none)

// Checks a type without converting anything.
pub fn check<T: Measured>() fails Failure {
  found = measured.survey_of<T>
  if not found.undeclared.is_empty() { fail :missing_units(found.undeclared) }
}
