// How each kind of type is walked.

import time
import type_parts { Array, Optional, Rule }
import uuid
import ./declaration { Declaration }
import ./failure { BadValue, Failure, ValueProblem }
import ./numbers { Numeric }
import ./promises
import ./routes { Routes }
import ./scope { Scope, Search, is_blamed, is_reported }
import ./spot { Spot }
import ./survey { Survey, field_path, value_path }

// A type whose numbers can be converted. A field's declaration reaches through optionals, arrays,
// maps, tuples and wrappers to the numbers in them. It stops at a record or a variant, which
// declares its own.
pub trait Measured: Owned + Copy reads, builds {
  note Declaration

  // Returns true if the type has a number that the declaration reaches.
  internal survey(path: Str, declaration: Declaration?, edit found: Survey) -> Bool uses nothing

  // Carries on after a bad value, so that all of them are reported. The result is then of no use.
  internal converted(self, at: Spot, edit bad: List<BadValue>) -> Self uses nothing
    claim bad.size >= (old bad).size
    claim every path: Text {
      if is_reported(path, old bad) { is_reported(path, bad) }
    }
    claim every path: Text {
      if @has_stray(at.scope(), :outside_at(path)) { is_reported(path, bad) }
    }
    claim every path: Text {
      if is_blamed(path, bad) {
        is_blamed(path, old bad) or @has_stray(at.scope(), :not_inside_at(path))
      }
    }
    claim if bad.size == (old bad).size { @converts_to(result, at.scope()) }
    claim if at.is_still() { identical(result, self) }
    claim if at.is_still() and not @has_stray(at.scope(), :not_inside) {
      bad.size == (old bad).size
    }

  // Whether `other` has a right answer for each of this value's numbers, and differs in nothing
  // else.
  internal spec converts_to(self, other: Self, scope: Scope) -> Bool

  // Whether any of this value's numbers isn't inside its range.
  internal spec has_stray(self, scope: Scope, search: Search) -> Bool
}

// A type that holds no measurement, and is copied as it is.
pub trait Untouched: Owned + Copy {
  else "A Map's keys and a Set's items can't declare a unit, so their type has to be Untouched."
}

Text is Untouched
Char is Untouched
Bool is Untouched
Set<T: Untouched + Key> is Untouched
uuid.Uuid is Untouched

// These are the same in every system, since they aren't numbers in some unit.
Duration is Untouched
Moment is Untouched
time.Date is Untouched
time.TimeOfDay is Untouched
time.Timestamp is Untouched

// This is worked out when the program is built.
pub const survey_of<T: Measured>: Survey = make_survey<T>()

fn make_survey<T: Measured>() -> Survey {
  var found = Survey {}
  _ = T.survey("", none, edit found)
  found
}

pub spec fn is_conversion<T: Measured>(before: T, after: T, routes: Routes) -> Bool {
  before.converts_to(after, scope.root(routes))
}

pub spec fn is_in_range<T: Measured>(value: T, routes: Routes) -> Bool {
  not value.has_stray(scope.root(routes), :not_inside)
}

pub spec fn has_outside<T: Measured>(value: T, scope: Scope, path: [u8]) -> Bool {
  value.has_stray(scope, :outside_at(path))
}

// Whether `bad` has the path of each number that's outside its range, and blames none that's
// inside.
pub spec fn is_range_report<T: Measured>(value: T, scope: Scope, bad: [BadValue]) -> Bool {
  every path: Text {
    (if has_outside(value, scope, path) { is_reported(path, bad) } else { true })
      and (if is_blamed(path, bad) { value.has_stray(scope, :not_inside_at(path)) } else { true })
  }
}

pub fn convert<T: Measured>(value: T, at: Spot) -> T fails Failure {
  claim if succeeds { value.converts_to(result, at.scope()) }
  claim if succeeds and at.is_still() { identical(result, value) }
  claim if at.is_still() and not value.has_stray(at.scope(), :not_inside) { succeeds }
  claim if fails { fails :bad_values(_) }
  claim if fails :bad_values(bad) { is_range_report(value, at.scope(), bad) }

  var bad = List<BadValue>()
  converted = value.converted(at, edit bad)
  if not bad.is_empty() { fail :bad_values(bad) }
  converted
}

every Untouched is Measured {
  fn survey(_path: Str, _declaration: Declaration?, edit _found: Survey) -> Bool { false }

  fn converted(self, _at: Spot, edit _bad: List<BadValue>) -> Self { self }

  spec fn converts_to(self, other: Self, _scope: Scope) -> Bool { identical(self, other) }

  spec fn has_stray(self, _scope: Scope, _search: Search) -> Bool { false }
}

every Numeric is Measured {
  fn survey(path: Str, declaration: Declaration?, edit found: Survey) -> Bool {
    found.add_number(path, declaration)
    true
  }

  fn converted(self, at: Spot, edit bad: List<BadValue>) -> Self {
    numbers.convert(self, at.route, at.range) catch problem {
      bad.push(at.report(problem))
      self
    }
  }

  spec fn converts_to(self, other: Self, scope: Scope) -> Bool {
    promises.converts_to(self, other, scope.route, scope.range)
  }

  spec fn has_stray(self, scope: Scope, search: Search) -> Bool { scope.finds(self, search) }
}

Optional<T: Measured> is Measured {
  fn survey(path: Str, declaration: Declaration?, edit found: Survey) -> Bool {
    T.survey(path, declaration, edit found)
  }

  fn converted(self, at: Spot, edit bad: List<BadValue>) -> T? {
    if self is some(value) { some(value.converted(at, edit bad)) } else { none }
  }

  spec fn converts_to(self, other: T?, scope: Scope) -> Bool {
    if self is some(value) {
      other is some(another) and value.converts_to(another, scope)
    } else {
      other is none
    }
  }

  spec fn has_stray(self, scope: Scope, search: Search) -> Bool {
    self is some(value) and value.has_stray(scope, search)
  }
}

List<T: Measured> is Measured {
  fn survey(path: Str, declaration: Declaration?, edit found: Survey) -> Bool {
    T.survey("{path}[]", declaration, edit found)
  }

  fn converted(self, at: Spot, edit bad: List<BadValue>) -> List<T> {
    var items = List<T>()
    items.reserve(@size)
    for index, item in self { items.push(item.converted(at.item(index), edit bad)) }

    items
  }

  spec fn converts_to(self, other: List<T>, scope: Scope) -> Bool {
    @size == other.size and every i in 0..@size { self[i].converts_to(other[i], scope.item("{i}")) }
  }

  spec fn has_stray(self, scope: Scope, search: Search) -> Bool {
    any i in 0..@size { self[i].has_stray(scope.item("{i}"), search) }
  }
}

Array<T: Measured, n> is Measured {
  fn survey(path: Str, declaration: Declaration?, edit found: Survey) -> Bool {
    T.survey("{path}[]", declaration, edit found)
  }

  fn converted(self, at: Spot, edit bad: List<BadValue>) -> [T; n] {
    var items = copy self
    for index, item in self { items[index] = item.converted(at.item(index), edit bad) }

    items
  }

  spec fn converts_to(self, other: [T; n], scope: Scope) -> Bool {
    every i in 0..n { self[i].converts_to(other[i], scope.item("{i}")) }
  }

  spec fn has_stray(self, scope: Scope, search: Search) -> Bool {
    any i in 0..n { self[i].has_stray(scope.item("{i}"), search) }
  }
}

// A key can't be a number, which would have no way to declare its unit.
Map<K: Untouched + Key + Shown, V: Measured> is Measured {
  fn survey(path: Str, declaration: Declaration?, edit found: Survey) -> Bool {
    V.survey("{path}[]", declaration, edit found)
  }

  fn converted(self, at: Spot, edit bad: List<BadValue>) -> Map<K, V> {
    proof maps_go_by_entries()

    var entries = copy self
    for key, value in self {
      invariant entries.size == @size and bad.size >= (old bad).size
      invariant every other, _ in self { entries.has(other) }
      invariant if bad.size == (old bad).size {
        every done, before in self {
          _rest.has(done)
            or (entries.get(done) is some(after)
              and before.converts_to(after, at.scope().item(label_of(done))))
        }
      }

      entries[key] = value.converted(at.key(label_of(key)), edit bad)
    }

    entries
  }

  spec fn converts_to(self, other: Map<K, V>, scope: Scope) -> Bool {
    @size == other.size and every key, value in self {
      other.get(key) is some(another) and value.converts_to(another, scope.item(label_of(key)))
    }
  }

  spec fn has_stray(self, scope: Scope, search: Search) -> Bool {
    any key, value in self { value.has_stray(scope.item(label_of(key)), search) }
  }
}

fn label_of<K: Shown>(key: K) -> Text { "{key}" }

every tuple type is Measured {
  fn survey(path: Str, declaration: Declaration?, edit found: Survey) -> Bool {
    var is_reached = false
    for part<F> in Self {
      if F.survey(field_path(path, "{part.index}"), declaration, edit found) { is_reached = true }
    }

    is_reached
  }

  fn converted(self, at: Spot, edit bad: List<BadValue>) -> Self {
    Self { for part<F> => self[part].converted(at.position(part.index), edit bad) } catch _ {
      panic("a tuple has no rules")
    }
  }

  spec fn converts_to(self, other: Self, scope: Scope) -> Bool {
    for part<F> in Self {
      if not self[part].converts_to(other[part], scope.position(part.index)) { return false }
    }

    true
  }

  spec fn has_stray(self, scope: Scope, search: Search) -> Bool {
    for part<F> in Self {
      if self[part].has_stray(scope.position(part.index), search) { return true }
    }

    false
  }
}

every record of Measured is Measured {
  fn survey(path: Str, _declaration: Declaration?, edit found: Survey) -> Bool {
    if not found.enter(Self.facts.full_name) { return false }
    for name in Self.facts.skipped { found.add_flaw(field_path(path, name), :skipped) }
    for part<F> in Self {
      here = field_path(path, part.name)
      is_reached = F.survey(here, part.note, edit found)
      if part.note is not none and not is_reached { found.add_flaw(here, :nothing_to_measure) }
    }

    found.leave()
    false
  }

  fn converted(self, at: Spot, edit bad: List<BadValue>) -> Self {
    earlier = bad.size
    Self {
      for part<F> => self[part].converted(at.field(part.name, part.note), edit bad)
    } catch unmet {
      // A bad field is left in its old unit, so a rule that it then breaks means nothing.
      if bad.size == earlier { bad.push(broken(Self.facts.rules[unmet.rule], at)) }
      self
    }
  }

  spec fn converts_to(self, other: Self, scope: Scope) -> Bool {
    for part<F> in Self {
      if not self[part].converts_to(other[part], scope.field(part.name, part.note)) { return false }
    }

    true
  }

  spec fn has_stray(self, scope: Scope, search: Search) -> Bool {
    for part<F> in Self {
      if self[part].has_stray(scope.field(part.name, part.note), search) { return true }
    }

    false
  }
}

// A case's declaration is for all of its values.
every variant of Measured is Measured {
  fn survey(path: Str, _declaration: Declaration?, edit found: Survey) -> Bool {
    if not found.enter(Self.facts.full_name) { return false }
    for case in Self {
      here = field_path(path, case.name)
      var is_reached = false
      for part<F> in case {
        if F.survey(value_path(here, part.name, part.index, case.size), case.note, edit found) {
          is_reached = true
        }
      }

      if case.note is not none and not is_reached { found.add_flaw(here, :nothing_to_measure) }
    }

    found.leave()
    false
  }

  fn converted(self, at: Spot, edit bad: List<BadValue>) -> Self {
    match self {
      for case(values) => {
        here = at.field(case.name, case.note)
        case {
          for part<F> =>
            values[part].converted(here.value(part.name, part.index, case.size), edit bad)
        }
      }
    }
  }

  spec fn converts_to(self, other: Self, scope: Scope) -> Bool {
    match self {
      for case(values) => {
        case(others) = other else return false
        for part<F> in case {
          if not values[part].converts_to(
            others[part],
            scope.field(case.name, case.note).value(part.name, part.index, case.size),
          ) {
            return false
          }
        }

        true
      }
    }
  }

  spec fn has_stray(self, scope: Scope, search: Search) -> Bool {
    match self {
      for case(values) => {
        for part<F> in case {
          if values[part].has_stray(
            scope.field(case.name, case.note).value(part.name, part.index, case.size),
            search,
          ) {
            return true
          }
        }

        false
      }
    }
  }
}

// A refined or distinct type, a Box or a Frozen.
every wrapper of Measured is Measured {
  fn survey(path: Str, declaration: Declaration?, edit found: Survey) -> Bool {
    if not found.enter_wrapper(Self.facts.full_name) { return false }
    var is_reached = false
    for part<F> in Self { is_reached = F.survey(path, declaration, edit found) }
    found.leave_wrapper()
    is_reached
  }

  fn converted(self, at: Spot, edit bad: List<BadValue>) -> Self {
    earlier = bad.size
    Self { for part<F> => self[part].converted(at, edit bad) } catch unmet {
      if bad.size == earlier { bad.push(broken(Self.facts.rules[unmet.rule], at)) }
      self
    }
  }

  spec fn converts_to(self, other: Self, scope: Scope) -> Bool {
    for part<F> in Self {
      if not self[part].converts_to(other[part], scope) { return false }
    }

    true
  }

  spec fn has_stray(self, scope: Scope, search: Search) -> Bool {
    for part<F> in Self {
      if self[part].has_stray(scope, search) { return true }
    }

    false
  }
}

// A record's rule that only puts bounds on one field is reported at that field.
fn broken(rule: Rule, at: Spot) -> BadValue {
  problem = ValueProblem.breaks_rule(rule.message else rule.source)
  field = rule.range?.part else ""
  if field.is_empty() { at.report(problem) } else { at.field(field, none).report(problem) }
}
