// Converts whole nested records between unit systems, field by field.

pub module

import ./src/catalog
import ./src/decimal_places
import ./src/declaration
import ./src/failure
import ./src/listing
import ./src/measured
import ./src/ranges
import ./src/reports
import ./src/routes
import ./src/scope
import ./src/spot
import ./src/systems
import ./src/untouched

// A record declares its fields' units in a line for this, as in
// `Probe is Measured { depth as unit(:length, "m") }`.
pub trait Measured = measured.Measured

// A type that holds no measurement can say `Serial is Untouched`, and is then copied as it is.
// It's refused if it turns out to hold a float with no declaration, a unit or a range.
pub trait Untouched = untouched.Untouched

// Every type meets this, but a type parameter has to ask for it, as in
// `Tagged<T: units.Inspected + Owned + Copy> is Untouched`.
pub trait Inspected = untouched.Inspected

pub type Declaration = declaration.Declaration
pub type Dimension = catalog.Dimension
pub type Factor = catalog.Factor
pub type Range = ranges.Range
pub type Places = decimal_places.Places
pub type System = systems.System
pub type FieldUnit = listing.FieldUnit
pub type Failure = failure.Failure
pub type BadField = failure.BadField
pub type FieldProblem = failure.FieldProblem
pub type BadValue = reports.BadValue
pub type ValueProblem = reports.ValueProblem

// Declares that a field measures `dimension`, in the unit called `name`.
pub fn unit(take dimension: Dimension, name: Str) -> Declaration {
  declaration.of(declaration.Unit { dimension, name })
}

// Declares a field that counts things, and is left as it is.
pub const count: Declaration = declaration.of(none)

// Declares a pure number, such as a ratio or a pH, which is left as it is.
pub const unitless: Declaration = declaration.of(none)

// Each field is in the unit that it declares.
pub const as_declared: System = systems.as_declared

// Metres, kilograms, kelvin and so on.
pub const si: System = systems.si

// Feet, pounds, degrees Fahrenheit and so on.
pub const us_customary: System = systems.us_customary

// The lookup that adds no units.
pub fn no_custom_units(_name: Str) -> Factor? { none }

// Checks a type's declarations without converting anything.
pub fn check<T: Measured>(lookup: readonly fn(Str) -> Factor? = no_custom_units) fails Failure {
  spec undeclared = measured.survey_of<T>.undeclared

  claim (fails :missing_units(_)) == (undeclared.size > 0)
  claim if fails :missing_units(paths) { paths == undeclared }

  _ = routes.plan(measured.survey_of<T>, as_declared, as_declared, lookup)
}

// Lists the unit that each numeric field has in `system`. It fails as a conversion from the
// declared units to that system would, if that would fail whatever the record held.
pub fn list_units<T: Measured>(
  system: System,
  lookup: readonly fn(Str) -> Factor? = no_custom_units,
) -> List<FieldUnit> fails Failure {
  spec survey = measured.survey_of<T>

  claim succeeds == (routes.plan(survey, as_declared, system, lookup) returns _)
  claim (fails :missing_units(_)) == (survey.undeclared.size > 0)
  claim if fails :missing_units(paths) { paths == survey.undeclared }
  claim if succeeds {
    result.size == survey.declared.size and every i in 0..result.size {
      listing.describes(result[i], survey.declared[i], system, lookup)
    }
  }

  planned = routes.plan(measured.survey_of<T>, as_declared, system, lookup)
  measured.survey_of<T>.declared.map(field => listing.entry(field, planned))
}

// Returns a record, whose numbers are in the system `from`, with its numbers in the system `to`.
// A record doesn't remember which system it's in, so `from` has no default that could be wrong.
// `lookup` defines units of the caller's own, and returns none for any other name.
// `places`, from 0 to 9, rounds each measurement in the result, unless `from` and `to` are equal.
pub fn convert<T: Measured>(
  record: T,
  from: System,
  to: System,
  lookup: readonly fn(Str) -> Factor? = no_custom_units,
  places: Places? = none,
) -> T fails Failure {
  spec survey = measured.survey_of<T>
  spec undeclared = survey.undeclared

  claim (fails :missing_units(_)) == (undeclared.size > 0)
  claim if fails :missing_units(paths) { paths == undeclared and measured.convert never called }
  claim if succeeds and identical(from, to) { identical(result, record) }
  claim if succeeds { routes.plan(survey, from, to, lookup, places) returns _ }

  // Each number is converted by its own field's unit and range, or else is reported with its path.
  claim if routes.plan(survey, from, to, lookup, places) returns planned
      and not measured.has_large_type(record, scope.root(planned)) {
    if succeeds {
      measured.is_conversion(record, result, scope.root(planned))
    } else {
      fails :bad_values(bad) and measured.is_range_report(record, scope.root(planned), bad)
    }
  }

  // A record that's in range is never refused by its own system.
  claim if routes.plan(survey, from, to, lookup, places) returns planned
      and not measured.has_large_type(record, scope.root(planned)) {
    if identical(from, to) and measured.is_in_range(record, scope.root(planned)) { succeeds }
  }

  planned = routes.plan(measured.survey_of<T>, from, to, lookup, places)
  measured.convert(record, spot.root(planned))
}
