// Works out, before any value is touched, how each declared unit gets from one system to another.

import ./catalog { Dimension, Factor }
import ./conversion { Conversion }
import ./declaration { Unit }
import ./failure { BadField, Failure, FieldProblem }
import ./survey { Survey }
import ./systems { System }

pub data Route { target_unit: Text, conversion: Conversion }

// Has a route for each unit that a type declares, by the unit's name.
pub type Routes = Map<Text, Route>

pub fn plan(found: Survey, source: System, target: System) -> Routes fails Failure {
  if not found.undeclared.is_empty() { fail :missing_units(found.undeclared) }

  var routes = Routes(), bad = List<BadField>()
  for field in found.declared {
    unit = field.declaration.unit else continue
    routes[unit.name] = route(unit, source, target) catch problem {
      bad.push(BadField { path: field.path, problem })
      continue
    }
  }

  if not bad.is_empty() { fail :bad_fields(bad) }
  routes
}

fn route(unit: Unit, source: System, target: System) -> Route fails FieldProblem {
  _ = factor(unit.name, unit.dimension)
  source_unit = source.unit_for(unit) else fail :not_in_system(unit.dimension)
  target_unit = target.unit_for(unit) else fail :not_in_system(unit.dimension)
  source_factor = factor(source_unit, unit.dimension)
  target_factor = factor(target_unit, unit.dimension)
  Route {
    target_unit,
    conversion: conversion.between(source_factor, target_factor)
      else panic("built-in units are close"),
  }
}

fn factor(name: Str, expected: Dimension) -> Factor fails FieldProblem {
  found = catalog.built_in(name) else fail :unknown_unit(name)
  if found.dimension != expected {
    fail :wrong_dimension(unit: name, expected: expected, actual: found.dimension)
  }

  found
}
