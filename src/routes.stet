// Works out, before any value is touched, how each declared unit gets from one system to another.

import ./catalog { Factor }
import ./conversion { Conversion }
import ./decimal_places { Places }
import ./declaration { Declaration, Unit }
import ./failure { BadField, Failure, FieldProblem }
import ./survey { Survey }
import ./systems { System }

// Values come from the source system's unit, but a range always comes from the declared one.
pub data Route {
  target_unit: Text,
  for_values: Conversion,
  for_range: Conversion,
  places: Places? = none,

  // Takes the range to the source's unit, so that rounding can avoid a number that a conversion
  // back would report. It's none without places, or if the two units are too far apart.
  for_range_back: Conversion? = none,
}

// Whether values are neither converted nor rounded. Their range may still be converted.
pub spec fn Route.is_still(self) -> Bool { @for_values is :unchanged and @places is none }

// The route of a count or a pure number.
pub const no_unit = Route { target_unit: "", for_values: :unchanged, for_range: :unchanged }

// Has a route for each unit that a type declares. It's asked for every field of every record, so it
// goes by the unit's name alone unless one of the systems has roles.
pub type Routes {
  has_roles: Bool,
  by_name: Map<Text, Route> = Map(),
  by_role: Map<Unit, Route> = Map(),
}

fn Routes.goes_by_role(self, unit: Unit) -> Bool { @has_roles and unit.role is not none }

pub fn Routes.get(self, unit: Unit) -> read Route? {
  from self

  if @goes_by_role(unit) { @by_role.get(unit) } else { @by_name.get(unit.name) }
}

pub fn Routes.for_field(self, declaration: Declaration?) -> read Route {
  from self

  unit = declaration?.unit else return no_unit
  @get(unit) else panic("the survey found every declared unit")
}

fn Routes.put(edit self, unit: Unit, take route: Route) {
  if @goes_by_role(unit) { @by_role[unit] = route } else { @by_name[unit.name] = route }
}

pub spec fn Routes.are_all_still(self) -> Bool {
  (every _, route in @by_name { route.is_still() })
    and every _, route in @by_role { route.is_still() }
}

// A unit's route, or none if it has none. These three ask the lookup afresh each time, so the
// claims that use them also cover `Answers`.
pub spec fn route_of(
  unit: Unit,
  source: System,
  target: System,
  lookup: readonly fn(Str) -> Factor?,
  places: Places?,
) -> Route? {
  source_unit = try source.unit_for(unit)
  target_unit = try target.unit_for(unit)
  used_places = if source == target { none } else { places }
  Route {
    target_unit: target_unit.name,
    for_values: try link_of(source_unit, target_unit, lookup),
    for_range: try link_of(unit, target_unit, lookup),
    places: used_places,
    for_range_back: if used_places is none { none } else { link_of(unit, source_unit, lookup) },
  }
}

pub spec fn link_of(
  source: Unit,
  target: Unit,
  lookup: readonly fn(Str) -> Factor?,
) -> Conversion? {
  source_factor = try factor_of(source, lookup)
  target_factor = try factor_of(target, lookup)
  if identical(Unit { ..source, role: target.role }, target) {
    :unchanged
  } else {
    conversion.between(source_factor, target_factor)
  }
}

spec fn factor_of(unit: Unit, lookup: readonly fn(Str) -> Factor?) -> Factor? {
  found = try (lookup(unit.name) else catalog.built_in(unit.name))
  if found.dimension == unit.dimension and found.is_valid() { found } else { none }
}

pub fn plan(
  found: Survey,
  source: System,
  target: System,
  lookup: readonly fn(Str) -> Factor?,
  places: Places? = none,
) -> Routes fails Failure {
  claim if succeeds and identical(source, target) { result.are_all_still() }
  claim succeeds
    == (found.undeclared.is_empty() and found.flawed.is_empty() and every field in found.declared {
      if field.declaration.unit is some(unit) {
        route_of(unit, source, target, lookup, places) is not none
      }
    })

  claim if succeeds {
    every field in found.declared {
      if field.declaration.unit is some(unit) {
        identical(result.get(unit), route_of(unit, source, target, lookup, places))
      }
    }
  }

  if not found.undeclared.is_empty() { fail :missing_units(found.undeclared) }

  // A record that's converted into its own system has to come back equal, so it isn't rounded.
  used_places = if places is not none and source != target { places } else { none }

  var answers = Answers(), bad = copy found.flawed
  var routes = Routes { has_roles: source.has_roles() or target.has_roles() }
  for done, field in found.declared {
    // A remembered answer is as good as asking again.
    invariant are_current(answers, lookup)

    // Nothing is reported for as long as each field so far has a route.
    invariant bad.is_empty()
      == (found.flawed.is_empty() and every earlier in found.declared[..done] {
        if earlier.declaration.unit is some(unit) {
          route_of(unit, source, target, lookup, places) is not none
        }
      })

    invariant every earlier in found.declared[..done] {
      if earlier.declaration.unit is some(unit)
          and route_of(unit, source, target, lookup, places) is some(expected) {
        identical(routes.get(unit), some(expected))
      }
    }

    unit = field.declaration.unit else continue
    planned = route(unit, source, target, used_places, edit answers, lookup) catch problem {
      bad.push(BadField { path: field.path, problem })
      continue
    }

    routes.put(unit, planned)
  }

  if not bad.is_empty() { fail :bad_fields(bad) }
  routes
}

// The lookup is asked about each name once, so that a unit can't change size within a record.
type Answers = Map<Text, Factor?>

spec fn are_current(answers: Answers, lookup: readonly fn(Str) -> Factor?) -> Bool {
  every name, answer in answers { identical(answer, lookup(name) else catalog.built_in(name)) }
}

fn route(
  unit: Unit,
  source: System,
  target: System,
  places: Places?,
  edit answers: Answers,
  lookup: readonly fn(Str) -> Factor?,
) -> Route fails FieldProblem {
  proved require places is none or source != target

  claim if succeeds and identical(source, target) { result.is_still() }
  claim if are_current(old answers, lookup) {
    are_current(answers, lookup)
      and identical(
        route_of(unit, source, target, lookup, places),
        if succeeds { some(result) } else { none },
      )
  }

  if unit.role is some(role)
      and (source.lacks_role(unit.dimension, role) or target.lacks_role(unit.dimension, role)) {
    fail :unknown_role(dimension: unit.dimension, role: role)
  }

  declared_factor = factor(unit, edit answers, lookup)
  source_unit = source.unit_for(unit) else fail :not_in_system(unit.dimension)
  target_unit = target.unit_for(unit) else fail :not_in_system(unit.dimension)
  source_factor = factor(source_unit, edit answers, lookup)
  target_factor = factor(target_unit, edit answers, lookup)
  Route {
    target_unit: target_unit.name,
    for_values: link(source_unit, source_factor, target_unit, target_factor)
      else fail :too_far_apart(source_unit.name, target_unit.name),
    for_range: link(unit, declared_factor, target_unit, target_factor)
      else fail :too_far_apart(unit.name, target_unit.name),
    places,
    for_range_back: if places is none {
      none
    } else {
      link(unit, declared_factor, source_unit, source_factor)
    },
  }
}

// The two units are of one dimension.
fn link(source: Unit, source_factor: Factor, target: Unit, target_factor: Factor) -> Conversion? {
  if source.name == target.name { return :unchanged }
  conversion.between(source_factor, target_factor)
}

fn factor(unit: Unit, edit answers: Answers, lookup: readonly fn(Str) -> Factor?) -> Factor
    fails FieldProblem {
  claim if are_current(old answers, lookup) {
    are_current(answers, lookup)
      and identical(factor_of(unit, lookup), if succeeds { some(result) } else { none })
  }

  // The caller's units come first, so that a new built-in name can't change what theirs mean.
  answer =
    answers.get_or_insert_by(unit.name, () => lookup(unit.name) else catalog.built_in(unit.name))
  found = answer else fail :unknown_unit(unit.name)
  if found.dimension != unit.dimension {
    fail :wrong_dimension(unit: unit.name, expected: unit.dimension, actual: found.dimension)
  }

  if not found.is_valid() { fail :bad_factor(unit.name) }
  found
}
