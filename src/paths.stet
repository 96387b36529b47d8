// Writes the paths that name fields in a refusal, a report or the list of units.

pub fn field_path(parent: Str, name: Str) -> Text {
  var path = Text(parent)
  add_field(edit path, name)
  path
}

pub fn key_path(map_path: Str) -> Text { field_path(map_path, "keys[]") }

// The only value of a case has the case's own path.
pub fn value_path(case_path: Str, name: Str, index: Int, size: Int) -> Text {
  if size == 1 { return case_path }
  field_path(case_path, if name.is_empty() { "{index}" } else { name })
}

pub fn add_field(edit path: Text, name: Str) {
  if not path.is_empty() { path.push('.') }
  path.add(name)
}
