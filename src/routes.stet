// Works out, before any value is touched, how each declared unit gets from one system to another.

import ./catalog { Factor }
import ./conversion { Conversion }
import ./declaration { Unit }
import ./failure { BadField, Failure, FieldProblem }
import ./survey { Survey }
import ./systems { System }

// Values come from the source system's unit, but a range always comes from the declared one.
pub data Route { target_unit: Text, for_values: Conversion, for_range: Conversion }

// Whether a value can be compared with its range without converting either.
pub fn Route.is_exact(self) -> Bool { @for_values is :unchanged and @for_range is :unchanged }

// The route of a count or a pure number.
pub const no_unit = Route { target_unit: "", for_values: :unchanged, for_range: :unchanged }

// Has a route for each unit that a type declares, by the unit's name.
pub type Routes = Map<Text, Route>

pub spec fn change_nothing(routes: Routes) -> Bool {
  every _, route in routes { route.for_values is :unchanged }
}

pub fn plan(
  found: Survey,
  source: System,
  target: System,
  lookup: readonly fn(Str) -> Factor?,
) -> Routes fails Failure {
  claim if succeeds and identical(source, target) { change_nothing(result) }

  if not found.undeclared.is_empty() { fail :missing_units(found.undeclared) }

  var answers = Answers(), routes = Routes(), bad = copy found.flawed
  for field in found.declared {
    unit = field.declaration.unit else continue
    routes[unit.name] = route(unit, source, target, edit answers, lookup) catch problem {
      bad.push(BadField { path: field.path, problem })
      continue
    }
  }

  if not bad.is_empty() { fail :bad_fields(bad) }
  routes
}

// The lookup is asked about each name once, so that a unit can't change size within a record.
type Answers = Map<Text, Factor?>

fn route(
  unit: Unit,
  source: System,
  target: System,
  edit answers: Answers,
  lookup: readonly fn(Str) -> Factor?,
) -> Route fails FieldProblem {
  claim if succeeds and identical(source, target) { result.for_values is :unchanged }

  _ = factor(unit, edit answers, lookup)
  source_unit = source.unit_for(unit) else fail :not_in_system(unit.dimension)
  target_unit = target.unit_for(unit) else fail :not_in_system(unit.dimension)
  Route {
    target_unit: target_unit.name,
    for_values: link(source_unit, target_unit, edit answers, lookup),
    for_range: link(unit, target_unit, edit answers, lookup),
  }
}

fn link(
  source: Unit,
  target: Unit,
  edit answers: Answers,
  lookup: readonly fn(Str) -> Factor?,
) -> Conversion fails FieldProblem {
  source_factor = factor(source, edit answers, lookup)
  if source == target { return :unchanged }
  conversion.between(source_factor, factor(target, edit answers, lookup))
    else fail :too_far_apart(source.name, target.name)
}

fn factor(unit: Unit, edit answers: Answers, lookup: readonly fn(Str) -> Factor?) -> Factor
    fails FieldProblem {
  // The caller's units come first, so that a new built-in name can't change what theirs mean.
  answer =
    answers.get_or_insert_by(unit.name, () => lookup(unit.name) else catalog.built_in(unit.name))
  found = answer else fail :unknown_unit(unit.name)
  if found.dimension != unit.dimension {
    fail :wrong_dimension(unit: unit.name, expected: unit.dimension, actual: found.dimension)
  }

  if not found.is_valid() { fail :bad_factor(unit.name) }
  found
}
