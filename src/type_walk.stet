// The working state of a walk through a type, and the rules that turn what it meets into a Survey.

import ./declaration { Declaration }
import ./failure { BadField, FieldProblem }
import ./survey { Field, Survey }

pub type TypeWalk {
  found: Survey = Survey {},
  open_marks: List<Text> = [],   // The Untouched types that the walk is inside of.
  open_types: List<Visit> = [],  // The same for records and variants.
  open_wrappers: List<Visit> = [],

  // The numbers that have been given a unit by the fields that the walk is still inside of.
  given_units: List<Number> = [],

  // The records and variants that have been met inside marks. Until a mark is found to hide
  // something, there are no paths to list, so each only has to be walked once.
  marked_types: Set<Text> = Set(),
  has_hidden_field: Bool = false,
}

// A type that's met again inside a mark is walked again, since its units are flaws there.
data Visit {
  type_name: Text,
  is_marked: Bool,
  types_around: Int = 0,  // For a wrapper, the number of records and variants that were open.
}

data Number { path: Text, is_integer: Bool }

pub fn TypeWalk.new() -> TypeWalk { TypeWalk {} }

pub fn TypeWalk.finish(take self) -> Survey { take @found }

fn TypeWalk.is_marked(self) -> Bool { not @open_marks.is_empty() }

pub fn TypeWalk.add_number(edit self, path: Str, declaration: Declaration?, is_integer: Bool) {
  if @is_marked() { return @add_marked_number(path, declaration, is_integer) }
  declared = declaration else return @found.undeclared.push(path)
  @found.declared.push(Field { path, declaration: declared })
  if declared.unit is not none { @given_units.push(Number { path, is_integer }) }
}

fn TypeWalk.add_marked_number(edit self, path: Str, declaration: Declaration?, is_integer: Bool) {
  if declaration is some(declared) {
    @add_marked_declaration(path, declared)

    // A whole number outside the mark may share this float's unit. One inside isn't refused twice.
    if declared.unit is not none and not is_integer {
      @given_units.push(Number { path, is_integer })
    }
  } else if not is_integer {
    // The mark stands in for a whole number's declaration, but not for a float's or a Decimal's.
    @has_hidden_field = true
    if not @is_repeating() { @found.undeclared.push(path) }
  }
}

// Adds a field or a case that has a declaration, but no number for it to apply to.
pub fn TypeWalk.add_numberless(edit self, path: Str, declaration: Declaration) {
  if @is_marked() {
    @add_marked_declaration(path, declaration)
  } else {
    @add_flaw(path, :nothing_to_measure)
  }
}

// A conversion ignores a declaration inside a mark. A plain count or pure number loses nothing by
// that.
fn TypeWalk.add_marked_declaration(edit self, path: Str, declaration: Declaration) {
  if @open_marks.last() is some(mark) and declaration.has_unit_or_range() {
    @has_hidden_field = true
    @add_flaw(path, :inside_untouched(mark))
  }
}

// Begins a field or a case. Returns what `end_field` needs in order to find that field's numbers.
pub fn TypeWalk.begin_field(self) -> Int { @given_units.size }

// Nothing says which whole number is a count, so one that shares its field's unit with a float or a
// Decimal is refused.
pub fn TypeWalk.end_field(edit self, start: Int) {
  numbers = @given_units.split_off(start)
  if numbers.all(number => number.is_integer) { return }
  for number in numbers {
    if number.is_integer { @add_flaw(number.path, :may_be_a_count) }
  }
}

// Inside a mark, a skipped field is copied with the rest, and so isn't lost.
pub fn TypeWalk.add_skipped(edit self, path: Str) {
  if not @is_marked() { @add_flaw(path, :skipped) }
}

fn TypeWalk.add_flaw(edit self, path: Str, take problem: FieldProblem) {
  @found.flawed.push(BadField { path, problem })
}

pub fn TypeWalk.enter_mark(edit self, type_name: Str) { @open_marks.push(type_name) }

pub fn TypeWalk.leave_mark(edit self) { _ = @open_marks.pop() }

// Returns false if the walk is already inside this type. Stopping there lists each field of a type
// that contains itself once, at its shortest path.
pub fn TypeWalk.enter(edit self, type_name: Str) -> Bool {
  visit = Visit { type_name, is_marked: @is_marked() }
  if @open_types.has(visit) { return false }
  if @is_marked() and not @has_hidden_field and not @marked_types.add(type_name) { return false }
  @open_types.push(visit)
  true
}

pub fn TypeWalk.leave(edit self) { _ = @open_types.pop() }

// A wrapper takes its declaration from the field that it's in, so it only repeats itself if the
// walk comes back to it within that same field.
pub fn TypeWalk.enter_wrapper(edit self, type_name: Str) -> Bool {
  visit = Visit { type_name, is_marked: @is_marked(), types_around: @open_types.size }
  if @open_wrappers.has(visit) { return false }
  @open_wrappers.push(visit)
  true
}

pub fn TypeWalk.leave_wrapper(edit self) { _ = @open_wrappers.pop() }

// Whether the walk has come back, through a mark, to a type that it's already inside of. That
// type's missing units are listed at their shorter paths.
fn TypeWalk.is_repeating(self) -> Bool { has_repeat(@open_types) or has_repeat(@open_wrappers) }

fn has_repeat(visits: [Visit]) -> Bool {
  visits.any(visit => visit.is_marked and visits.has(Visit { ..visit, is_marked: false }))
}
