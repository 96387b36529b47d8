// What a walk through a type finds, before any value is looked at.

import ./declaration { Declaration }
import ./failure { BadField, FieldProblem }

// A path has `[]` for the items of an array, as in `probes[].depth`.
pub data Field { path: Text, declaration: Declaration }

pub data Number { path: Text, is_integer: Bool }

pub data Survey {
  declared: List<Field> = [],
  undeclared: List<Text> = [],
  flawed: List<BadField> = [],
  open_marks: List<Text> = [],   // The Untouched types that the walk is inside of.
  open_types: List<Visit> = [],  // The same for records and variants.
  open_wrappers: List<Visit> = [],
  reached: List<Number> = [],  // What the units of the fields that the walk is inside have reached.

  // The records and variants that have been met inside marks. Until a mark is found to hide
  // something, there are no paths to list, so each only has to be walked once.
  marked_types: Set<Text> = Set(),
  has_hidden_field: Bool = false,
}

// A type that's met again inside a mark is walked again, since its units are flaws there.
pub data Visit {
  type_name: Text,
  is_marked: Bool,
  types_around: Int = 0,  // For a wrapper, the number of records and variants that were open.
}

fn Survey.is_marked(self) -> Bool { not @open_marks.is_empty() }

pub fn Survey.add_number(edit self, path: Str, declaration: Declaration?, is_integer: Bool) {
  if declaration?.unit is not none and not (is_integer and @is_marked()) {
    @reached.push(Number { path, is_integer })
  }

  match declaration {
    some(found) if @is_marked() => @add_unused(path, found)
    some(found) => @declared.push(Field { path, declaration: found })
    none if not @is_marked() => @undeclared.push(path)
    none if is_integer => {}
    none => {
      @has_hidden_field = true
      if not @is_repeating() { @undeclared.push(path) }
    }
  }
}

// Ends a field or a case, which began when `reached` had `start` numbers. Nothing says which whole
// number is a count, so one that shares its unit with a float or a Decimal is refused.
pub fn Survey.end_field(edit self, start: Int) {
  numbers = @reached.split_off(start)
  if numbers.all(number => number.is_integer) { return }
  for number in numbers {
    if number.is_integer { @add_flaw(number.path, :may_be_a_count) }
  }
}

// Adds a field whose declaration the conversion wouldn't use. Inside a mark, a plain count or pure
// number loses nothing by that.
pub fn Survey.add_unused(edit self, path: Str, declaration: Declaration) {
  mark = @open_marks.last() else return @add_flaw(path, :nothing_to_measure)
  if declaration.has_unit_or_range() {
    @has_hidden_field = true
    @add_flaw(path, :inside_untouched(mark))
  }
}

// Inside a mark, a skipped field is copied with the rest, and so isn't lost.
pub fn Survey.add_skipped(edit self, path: Str) {
  if not @is_marked() { @add_flaw(path, :skipped) }
}

fn Survey.add_flaw(edit self, path: Str, take problem: FieldProblem) {
  @flawed.push(BadField { path, problem })
}

pub fn Survey.enter_mark(edit self, type_name: Str) { @open_marks.push(type_name) }

pub fn Survey.leave_mark(edit self) { _ = @open_marks.pop() }

// Returns false if the walk is already inside this type. Stopping there lists each field of a type
// that contains itself once, at its shortest path.
pub fn Survey.enter(edit self, type_name: Str) -> Bool {
  visit = Visit { type_name, is_marked: @is_marked() }
  if @open_types.has(visit) { return false }
  if @is_marked() and not @has_hidden_field and not @marked_types.add(type_name) { return false }
  @open_types.push(visit)
  true
}

pub fn Survey.leave(edit self) { _ = @open_types.pop() }

// A wrapper takes its declaration from the field that it's in, so it only repeats itself if the
// walk comes back to it within that same field.
pub fn Survey.enter_wrapper(edit self, type_name: Str) -> Bool {
  visit = Visit { type_name, is_marked: @is_marked(), types_around: @open_types.size }
  if @open_wrappers.has(visit) { return false }
  @open_wrappers.push(visit)
  true
}

pub fn Survey.leave_wrapper(edit self) { _ = @open_wrappers.pop() }

// Whether the walk has come back, through a mark, to a type that it's already inside of. That
// type's missing units are listed at their shorter paths.
fn Survey.is_repeating(self) -> Bool { has_repeat(@open_types) or has_repeat(@open_wrappers) }

fn has_repeat(visits: [Visit]) -> Bool {
  visits.any(visit => visit.is_marked and visits.has(Visit { ..visit, is_marked: false }))
}
