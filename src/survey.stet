// What a walk through a type finds, before any value is looked at.

import ./declaration { Declaration }
import ./failure { BadField, FieldProblem }

// A path has `[]` for the items of an array, as in `probes[].depth`.
pub data Field { path: Text, declaration: Declaration }

pub data Survey {
  declared: List<Field> = [],
  undeclared: List<Text> = [],
  flawed: List<BadField> = [],
  open_types: List<Text> = [],            // The records and variants that the walk is inside of.
  open_wrappers: List<(Text, Int)> = [],  // Each has the number of types that were open around it.
}

pub fn Survey.add_number(edit self, path: Str, declaration: Declaration?) {
  match declaration {
    some(found) => @declared.push(Field { path, declaration: found })
    none => @undeclared.push(path)
  }
}

pub fn Survey.add_flaw(edit self, path: Str, take problem: FieldProblem) {
  @flawed.push(BadField { path, problem })
}

// Returns false if the walk is already inside this type. Stopping there lists each field of a type
// that contains itself once, at its shortest path.
pub fn Survey.enter(edit self, type_name: Str) -> Bool {
  if @open_types.has(type_name) { return false }
  @open_types.push(type_name)
  true
}

pub fn Survey.leave(edit self) { _ = @open_types.pop() }

// A wrapper takes its declaration from the field that it's in, so it only repeats itself if the
// walk comes back to it within that same field.
pub fn Survey.enter_wrapper(edit self, type_name: Str) -> Bool {
  wrapper = (Text(type_name), @open_types.size)
  if @open_wrappers.has(wrapper) { return false }
  @open_wrappers.push(wrapper)
  true
}

pub fn Survey.leave_wrapper(edit self) { _ = @open_wrappers.pop() }

pub fn field_path(parent: Str, name: Str) -> Text {
  var path = Text(parent)
  add_field(edit path, name)
  path
}

// The only value of a case has the case's own path.
pub fn value_path(case_path: Str, name: Str, index: Int, size: Int) -> Text {
  if size == 1 { return case_path }
  field_path(case_path, if name.is_empty() { "{index}" } else { name })
}

pub fn add_field(edit path: Text, name: Str) {
  if not path.is_empty() { path.push('.') }
  path.add(name)
}
