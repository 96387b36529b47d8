// How each kind of type is walked.

import type_parts { Array, Optional, Rule }
import ./declaration { Declaration }
import ./failure { Failure }
import ./numbers
import ./numeric { Numeric }
import ./paths { field_path, key_path, value_path }
import ./promises
import ./reports { BadValue, ValueProblem }
import ./scope { Scope, Search, is_blamed, is_reported }
import ./spot { Spot }
import ./survey { Survey }
import ./type_walk { TypeWalk }
import ./untouched { Inspected, Untouched }

// A type whose numbers can be converted. A field's declaration reaches through optionals, arrays,
// maps, tuples and wrappers to the numbers in them. It stops at a record or a variant, which
// declares its own.
pub trait Measured: Inspected + Owned + Copy reads, builds {
  note Declaration

  // Returns true if the type has a number that the declaration reaches.
  internal survey(path: Str, declaration: Declaration?, edit walk: TypeWalk) -> Bool uses nothing

  // Carries on after a bad value, so that all of them are reported. The result is then of no use.
  // It builds a new value. Editing a copy would hold the inner levels again at each outer one.
  // Each user's build proves these claims again for their own types, so they have to stay cheap.
  internal converted(self, at: Spot, edit bad: List<BadValue>) -> Self uses nothing
    claim bad.size >= (old bad).size
    claim if bad.size == (old bad).size { @has_shape_of(result) }
    claim if at.is_still() { identical(result, self) }
    claim has_large_type(self, at.scope()) or adds_reports(self, at.scope(), old bad, bad)
    claim has_large_type(self, at.scope())
      or bad.size > (old bad).size
      or @converts_to(result, at.scope())
    claim if not has_large_type(self, at.scope())
        and at.is_still()
        and is_in_range(self, at.scope()) {
          bad.size == (old bad).size
        }

  // Whether two values differ in nothing but their numbers.
  internal spec has_shape_of(self, other: Self) -> Bool

  // Whether `other` has a right answer for each of this value's numbers, and differs in nothing
  // else. It's `opaque` for records, tuples and variants, or a proof about one type would be as
  // large as all the types inside it.
  internal spec converts_to(self, other: Self, scope: Scope) -> Bool

  // Whether the search finds what it's looking for anywhere in this value. It's `opaque` too.
  internal spec contains(self, scope: Scope, search: Search) -> Bool
}

// This is worked out when the program is built.
pub const survey_of<T: Measured>: Survey = make_survey<T>()

fn make_survey<T: Measured>() -> Survey {
  var walk = TypeWalk()
  _ = T.survey("", none, edit walk)
  walk.finish()
}

// The claims about a value's numbers leave out one that holds a record, a tuple or a case with more
// fields than this. At twice as many the prover can give up, which would stop the user's release.
const max_fields = 8

// They also leave out a variant whose cases hold more values than this in all. At 300 the prover
// gives up.
const max_values = 200

const values_in<V: variant of Measured>: Int = count_values<V>()

fn count_values<V: variant of Measured>() -> Int {
  var total = 0
  for case in V { total += case.size }
  total
}

// Whether the value is, or holds, one that's over either of those limits.
pub spec fn has_large_type<T: Measured>(value: T, scope: Scope) -> Bool {
  value.contains(scope, :large_type)
}

pub spec fn is_conversion<T: Measured>(before: T, after: T, scope: Scope) -> Bool {
  before.converts_to(after, scope)
}

pub spec fn is_in_range<T: Measured>(value: T, scope: Scope) -> Bool {
  not value.contains(scope, :not_inside)
}

pub spec fn has_outside<T: Measured>(value: T, scope: Scope, path: [u8]) -> Bool {
  value.contains(scope, :outside_at(path))
}

// Whether `bad` has the path of each number that's outside its range, and blames none that's
// inside.
pub spec fn is_range_report<T: Measured>(value: T, scope: Scope, bad: [BadValue]) -> Bool {
  adds_reports(value, scope, [], bad)
}

spec fn adds_reports<T: Measured>(
  value: T,
  scope: Scope,
  before: [BadValue],
  after: [BadValue],
) -> Bool {
  opaque

  every path: Text {
    is_kept_at(path, before, after)
      and (is_reported(path, after) or not has_outside(value, scope, path))
      and is_fair_at(path, value, scope, before, after)
  }
}

// No earlier report is lost, and no new one blames a number that's inside its range.
spec fn is_fair<T: Measured>(
  value: T,
  scope: Scope,
  before: [BadValue],
  after: [BadValue],
) -> Bool {
  every path: Text {
    is_kept_at(path, before, after) and is_fair_at(path, value, scope, before, after)
  }
}

spec fn is_kept_at(path: [u8], before: [BadValue], after: [BadValue]) -> Bool {
  is_reported(path, after) or not is_reported(path, before)
}

spec fn is_fair_at<T: Measured>(
  path: [u8],
  value: T,
  scope: Scope,
  before: [BadValue],
  after: [BadValue],
) -> Bool {
  is_blamed(path, before)
    or value.contains(scope, :not_inside_at(path))
    or not is_blamed(path, after)
}

spec fn reports_all<T: Measured>(value: T, scope: Scope, bad: [BadValue]) -> Bool {
  every path: Text {
    if has_outside(value, scope, path) { is_reported(path, bad) }
  }
}

pub fn convert<T: Measured>(value: T, at: Spot) -> T fails Failure {
  spec is_covered = not has_large_type(value, at.scope())

  claim if succeeds { value.has_shape_of(result) }
  claim if succeeds and at.is_still() { identical(result, value) }
  claim if fails { fails :bad_values(_) }
  claim if is_covered and succeeds { is_conversion(value, result, at.scope()) }
  claim if is_covered and fails :bad_values(bad) { is_range_report(value, at.scope(), bad) }
  claim if is_covered and at.is_still() and is_in_range(value, at.scope()) { succeeds }

  var bad = List<BadValue>()
  converted = value.converted(at, edit bad)
  if not bad.is_empty() { fail :bad_values(bad) }
  converted
}

every Untouched is Measured {
  fn survey(path: Str, declaration: Declaration?, edit walk: TypeWalk) -> Bool {
    Self.survey_inside(path, declaration, edit walk)
  }

  fn converted(self, _at: Spot, edit _bad: List<BadValue>) -> Self { self }

  spec fn has_shape_of(self, other: Self) -> Bool { identical(self, other) }

  spec fn converts_to(self, other: Self, _scope: Scope) -> Bool { identical(self, other) }

  spec fn contains(self, _scope: Scope, _search: Search) -> Bool { false }
}

every Numeric is Measured {
  fn survey(path: Str, declaration: Declaration?, edit walk: TypeWalk) -> Bool {
    walk.add_number(path, declaration, Self.is_integer())
    true
  }

  // Without `inline`, a conversion takes 30% longer.
  inline fn converted(self, at: Spot, edit bad: List<BadValue>) -> Self {
    numbers.convert(self, at.route, at.range) catch problem {
      bad.push(reports.of_number(at, problem, @quote()))
      self
    }
  }

  spec fn has_shape_of(self, _other: Self) -> Bool { true }

  spec fn converts_to(self, other: Self, scope: Scope) -> Bool {
    promises.converts_to(self, other, scope.route, scope.range)
  }

  spec fn contains(self, scope: Scope, search: Search) -> Bool { scope.finds(self, search) }
}

Optional<T: Measured> is Measured {
  fn survey(path: Str, declaration: Declaration?, edit walk: TypeWalk) -> Bool {
    T.survey(path, declaration, edit walk)
  }

  fn converted(self, at: Spot, edit bad: List<BadValue>) -> T? {
    if self is some(value) { some(value.converted(at, edit bad)) } else { none }
  }

  spec fn has_shape_of(self, other: T?) -> Bool {
    if self is some(value) {
      other is some(another) and value.has_shape_of(another)
    } else {
      other is none
    }
  }

  spec fn converts_to(self, other: T?, scope: Scope) -> Bool {
    if self is some(value) {
      other is some(another) and value.converts_to(another, scope)
    } else {
      other is none
    }
  }

  spec fn contains(self, scope: Scope, search: Search) -> Bool {
    self is some(value) and value.contains(scope, search)
  }
}

List<T: Measured> is Measured {
  fn survey(path: Str, declaration: Declaration?, edit walk: TypeWalk) -> Bool {
    T.survey("{path}[]", declaration, edit walk)
  }

  fn converted(self, at: Spot, edit bad: List<BadValue>) -> List<T> {
    var items = List<T>()
    items.reserve(@size)
    for index, item in self {
      // The prover can guess these, but not for every user's type.
      invariant has_large_type(self, at.scope()) or is_fair(self, at.scope(), old bad, bad)
      invariant has_large_type(self, at.scope())
        or every i in 0..index { reports_all(self[i], at.scope().item("{i}"), bad) }
      invariant items.size == index and bad.size >= (old bad).size
      invariant if bad.size == (old bad).size {
        every i in 0..index { self[i].has_shape_of(items[i]) }
      }

      // Pruning would remove these, which only a user's large types need
      // (test/release_300_cases_and_512_floats.sh).
      invariant if at.is_still() { identical(items[..], self[..index]) }
      invariant if not has_large_type(self, at.scope()) and bad.size == (old bad).size {
        every i in 0..index { self[i].converts_to(items[i], at.scope().item("{i}")) }
      }

      invariant if not has_large_type(self, at.scope())
          and at.is_still()
          and is_in_range(self, at.scope()) {
        bad.size == (old bad).size
      }

      items.push(item.converted(at.item(index), edit bad))
    }

    items
  }

  spec fn has_shape_of(self, other: List<T>) -> Bool {
    @size == other.size and every i in 0..@size { self[i].has_shape_of(other[i]) }
  }

  spec fn converts_to(self, other: List<T>, scope: Scope) -> Bool {
    @size == other.size and every i in 0..@size { self[i].converts_to(other[i], scope.item("{i}")) }
  }

  spec fn contains(self, scope: Scope, search: Search) -> Bool {
    any i in 0..@size { self[i].contains(scope.item("{i}"), search) }
  }
}

Array<T: Measured, n> is Measured {
  fn survey(path: Str, declaration: Declaration?, edit walk: TypeWalk) -> Bool {
    T.survey("{path}[]", declaration, edit walk)
  }

  fn converted(self, at: Spot, edit bad: List<BadValue>) -> [T; n] {
    var items = List<T>()
    items.reserve(n)
    for index, item in self {
      // The prover can guess these, but not for every user's type.
      invariant has_large_type(self, at.scope()) or is_fair(self, at.scope(), old bad, bad)
      invariant has_large_type(self, at.scope())
        or every i in 0..index { reports_all(self[i], at.scope().item("{i}"), bad) }
      invariant items.size == index and bad.size >= (old bad).size
      invariant if bad.size == (old bad).size {
        every i in 0..index { self[i].has_shape_of(items[i]) }
      }

      // Until something is reported, each item so far has its right answer.
      invariant if not has_large_type(self, at.scope()) and bad.size == (old bad).size {
        every i in 0..index { self[i].converts_to(items[i], at.scope().item("{i}")) }
      }

      items.push(item.converted(at.item(index), edit bad))
    }

    refilled(self, items)
  }

  spec fn has_shape_of(self, other: [T; n]) -> Bool {
    every i in 0..n { self[i].has_shape_of(other[i]) }
  }

  spec fn converts_to(self, other: [T; n], scope: Scope) -> Bool {
    every i in 0..n { self[i].converts_to(other[i], scope.item("{i}")) }
  }

  spec fn contains(self, scope: Scope, search: Search) -> Bool {
    any i in 0..n { self[i].contains(scope.item("{i}"), search) }
  }
}

// An array can only be made from another. This copies one after its items are converted, so that no
// copy is held while the levels below are walked.
fn refilled<T: Owned + Copy, n>(original: [T; n], take items: List<T>) -> [T; n] {
  proved require items.size == n

  claim every i in 0..n { identical(result[i], (old items)[i]) }

  var array = copy original
  for index, item in take items { array[index] = item }
  array
}

// A key can't be a number, which would have no way to declare its unit.
Map<K: Untouched + Key + Shown, V: Measured> is Measured {
  fn survey(path: Str, declaration: Declaration?, edit walk: TypeWalk) -> Bool {
    _ = K.survey_inside(key_path(path), none, edit walk)
    V.survey("{path}[]", declaration, edit walk)
  }

  fn converted(self, at: Spot, edit bad: List<BadValue>) -> Map<K, V> {
    proof maps_go_by_entries()

    var entries = Map<K, V>()
    entries.reserve(@size)
    for key, value in self {
      invariant entries.size + _rest.size() == @size and bad.size >= (old bad).size
      invariant every other: K { entries.has(other) == (@has(other) and not _rest.has(other)) }
      invariant if at.is_still() {
        identical(entries.entry_list(), @entry_list()[..entries.size])
      }

      invariant if bad.size == (old bad).size {
        every done, before in self {
          _rest.has(done) or (entries.get(done) is some(after) and before.has_shape_of(after))
        }
      }

      invariant if not has_large_type(self, at.scope()) and bad.size == (old bad).size {
        every done, before in self {
          _rest.has(done)
            or (entries.get(done) is some(after)
              and before.converts_to(after, at.scope().item(label_of(done))))
        }
      }

      invariant has_large_type(self, at.scope()) or is_fair(self, at.scope(), old bad, bad)
      invariant has_large_type(self, at.scope()) or every done, before in self {
        _rest.has(done) or reports_all(before, at.scope().item(label_of(done)), bad)
      }

      entries[key] = value.converted(at.key(label_of(key)), edit bad)
    }

    entries
  }

  spec fn has_shape_of(self, other: Map<K, V>) -> Bool {
    every key, value in self {
      other.get(key) is some(another) and value.has_shape_of(another)
    }
  }

  spec fn converts_to(self, other: Map<K, V>, scope: Scope) -> Bool {
    @size == other.size and every key, value in self {
      other.get(key) is some(another) and value.converts_to(another, scope.item(label_of(key)))
    }
  }

  spec fn contains(self, scope: Scope, search: Search) -> Bool {
    any key, value in self { value.contains(scope.item(label_of(key)), search) }
  }
}

// The code and the claims both call this, so that a proof knows that they get the same text.
fn label_of<K: Shown>(key: K) -> Text { "{key}" }

every tuple type is Measured {
  fn survey(path: Str, declaration: Declaration?, edit walk: TypeWalk) -> Bool {
    var has_number = false
    for part<F> in Self {
      if F.survey(field_path(path, "{part.index}"), declaration, edit walk) { has_number = true }
    }

    has_number
  }

  fn converted(self, at: Spot, edit bad: List<BadValue>) -> Self {
    // Without this, the prover gives up on a very wide one before it looks inside `contains`.
    prove if Self.facts.size > max_fields { has_large_type(self, at.scope()) }

    Self { for part<F> => self[part].converted(at.position(part.index), edit bad) } catch _ {
      panic("a tuple has no rules")
    }
  }

  spec fn has_shape_of(self, other: Self) -> Bool {
    for part<F> in Self {
      if not self[part].has_shape_of(other[part]) { return false }
    }

    true
  }

  spec fn converts_to(self, other: Self, scope: Scope) -> Bool {
    opaque

    for part<F> in Self {
      if not self[part].converts_to(other[part], scope.position(part.index)) { return false }
    }

    true
  }

  spec fn contains(self, scope: Scope, search: Search) -> Bool {
    opaque

    if search is :large_type and Self.facts.size > max_fields { return true }
    for part<F> in Self {
      if self[part].contains(scope.position(part.index), search) { return true }
    }

    false
  }
}

every record of Measured is Measured {
  fn survey(path: Str, _declaration: Declaration?, edit walk: TypeWalk) -> Bool {
    if not walk.enter(Self.facts.full_name) { return false }
    for name in Self.facts.skipped { walk.add_skipped(field_path(path, name)) }
    for part<F> in Self {
      here = field_path(path, part.name)
      start = walk.begin_field()
      has_number = F.survey(here, part.note, edit walk)
      walk.end_field(start)
      if not has_number and part.note is some(declaration) {
        walk.add_numberless(here, declaration)
      }
    }

    walk.leave()
    false
  }

  fn converted(self, at: Spot, edit bad: List<BadValue>) -> Self {
    // Without this, the prover gives up on a very wide one before it looks inside `contains`.
    prove if Self.facts.size > max_fields { has_large_type(self, at.scope()) }

    earlier = bad.size
    Self {
      for part<F> => self[part].converted(at.field(part.name, part.note), edit bad)
    } catch unmet {
      // A bad field is left in its old unit, so a rule that it then breaks means nothing.
      if bad.size == earlier { bad.push(broken(Self.facts.rules[unmet.rule], at)) }
      self
    }
  }

  spec fn has_shape_of(self, other: Self) -> Bool {
    for part<F> in Self {
      if not self[part].has_shape_of(other[part]) { return false }
    }

    true
  }

  spec fn converts_to(self, other: Self, scope: Scope) -> Bool {
    opaque

    for part<F> in Self {
      if not self[part].converts_to(other[part], scope.field(part.name, part.note)) { return false }
    }

    true
  }

  spec fn contains(self, scope: Scope, search: Search) -> Bool {
    opaque

    if search is :large_type and Self.facts.size > max_fields { return true }
    for part<F> in Self {
      if self[part].contains(scope.field(part.name, part.note), search) { return true }
    }

    false
  }
}

// A case's declaration is for all of its values.
every variant of Measured is Measured {
  fn survey(path: Str, _declaration: Declaration?, edit walk: TypeWalk) -> Bool {
    if not walk.enter(Self.facts.full_name) { return false }
    for case in Self {
      here = field_path(path, case.name)
      start = walk.begin_field()
      var has_number = false
      for part<F> in case {
        if F.survey(value_path(here, part.name, part.index, case.size), case.note, edit walk) {
          has_number = true
        }
      }

      walk.end_field(start)
      if not has_number and case.note is some(declaration) {
        walk.add_numberless(here, declaration)
      }
    }

    walk.leave()
    false
  }

  fn converted(self, at: Spot, edit bad: List<BadValue>) -> Self {
    match self {
      for case(values) => {
        here = at.field(case.name, case.note)
        case {
          for part<F> =>
            values[part].converted(here.value(part.name, part.index, case.size), edit bad)
        }
      }
    }
  }

  spec fn has_shape_of(self, other: Self) -> Bool {
    match self {
      for case(values) => {
        case(others) = other else return false
        for part<F> in case {
          if not values[part].has_shape_of(others[part]) { return false }
        }

        true
      }
    }
  }

  spec fn converts_to(self, other: Self, scope: Scope) -> Bool {
    opaque

    match self {
      for case(values) => {
        case(others) = other else return false
        for part<F> in case {
          if not values[part].converts_to(
            others[part],
            scope.field(case.name, case.note).value(part.name, part.index, case.size),
          ) {
            return false
          }
        }

        true
      }
    }
  }

  spec fn contains(self, scope: Scope, search: Search) -> Bool {
    (search is :large_type and values_in<Self> > max_values) or case_contains(self, scope, search)
  }

  // The test of size stays out of this, where the prover would be too slow to find it.
  spec fn case_contains(value: Self, scope: Scope, search: Search) -> Bool {
    opaque

    match value {
      for case(values) => {
        if search is :large_type and case.size > max_fields { return true }
        for part<F> in case {
          if values[part].contains(
            scope.field(case.name, case.note).value(part.name, part.index, case.size),
            search,
          ) {
            return true
          }
        }

        false
      }
    }
  }
}

// A refined or distinct type, a Box or a Frozen.
every wrapper of Measured is Measured {
  fn survey(path: Str, declaration: Declaration?, edit walk: TypeWalk) -> Bool {
    if not walk.enter_wrapper(Self.facts.full_name) { return false }
    var has_number = false
    for part<F> in Self { has_number = F.survey(path, declaration, edit walk) }
    walk.leave_wrapper()
    has_number
  }

  fn converted(self, at: Spot, edit bad: List<BadValue>) -> Self {
    earlier = bad.size
    Self { for part<F> => self[part].converted(at, edit bad) } catch unmet {
      if bad.size == earlier { bad.push(broken(Self.facts.rules[unmet.rule], at)) }
      self
    }
  }

  spec fn has_shape_of(self, other: Self) -> Bool {
    for part<F> in Self {
      if not self[part].has_shape_of(other[part]) { return false }
    }

    true
  }

  spec fn converts_to(self, other: Self, scope: Scope) -> Bool {
    for part<F> in Self {
      if not self[part].converts_to(other[part], scope) { return false }
    }

    true
  }

  spec fn contains(self, scope: Scope, search: Search) -> Bool {
    for part<F> in Self {
      if self[part].contains(scope, search) { return true }
    }

    false
  }
}

// A record's rule that only puts bounds on one field is reported at that field.
fn broken(rule: Rule, at: Spot) -> BadValue {
  problem = ValueProblem.breaks_rule(rule.message else rule.source)
  field = rule.range?.part else ""
  path = if field.is_empty() { at.path() } else { at.field(field, none).path() }
  BadValue { path, problem }
}
