// How each kind of type is walked.

import type_parts { Array, Optional }
import ./declaration { Declaration }
import ./spot { Spot }
import ./survey { Survey, field_path }

// A type whose numbers can be converted. A field's declaration reaches through optionals, arrays
// and tuples to the numbers in them. It stops at a record, whose fields declare their own.
pub trait Measured: Owned + Copy reads, builds {
  note Declaration

  internal survey(path: Str, declaration: Declaration?, edit found: Survey) uses nothing
  internal converted(self, at: Spot) -> Self uses nothing
}

// A type that holds no measurement, and is copied as it is.
pub trait Untouched: Owned + Copy {}

Text is Untouched
Char is Untouched
Bool is Untouched

trait Numeric: Plain {
  to_float(self) -> F64 uses nothing
  from_float(value: F64) -> Self uses nothing
}

F64 is Numeric {
  fn to_float(self) -> F64 { self }
  fn from_float(value: F64) -> F64 { value }
}

// This is worked out when the program is built.
pub const survey_of<T: Measured>: Survey = make_survey<T>()

fn make_survey<T: Measured>() -> Survey {
  var found = Survey {}
  T.survey("", none, edit found)
  found
}

pub fn convert<T: Measured>(value: T, at: Spot) -> T { value.converted(at) }

every Untouched is Measured {
  fn survey(_path: Str, _declaration: Declaration?, edit _found: Survey) {}

  fn converted(self, _at: Spot) -> Self { self }
}

every Numeric is Measured {
  fn survey(path: Str, declaration: Declaration?, edit found: Survey) {
    found.add_number(path, declaration)
  }

  fn converted(self, at: Spot) -> Self { Self.from_float(at.convert(@to_float())) }
}

Optional<T: Measured> is Measured {
  fn survey(path: Str, declaration: Declaration?, edit found: Survey) {
    T.survey(path, declaration, edit found)
  }

  fn converted(self, at: Spot) -> T? {
    if self is some(value) { some(value.converted(at)) } else { none }
  }
}

List<T: Measured> is Measured {
  fn survey(path: Str, declaration: Declaration?, edit found: Survey) {
    T.survey("{path}[]", declaration, edit found)
  }

  fn converted(self, at: Spot) -> List<T> { @map(item => item.converted(at)) }
}

Array<T: Measured, n> is Measured {
  fn survey(path: Str, declaration: Declaration?, edit found: Survey) {
    T.survey("{path}[]", declaration, edit found)
  }

  fn converted(self, at: Spot) -> [T; n] {
    var items = copy self
    for index, item in self { items[index] = item.converted(at) }
    items
  }
}

every tuple type is Measured {
  fn survey(path: Str, declaration: Declaration?, edit found: Survey) {
    for part<F> in Self {
      F.survey(field_path(path, "{part.index}"), declaration, edit found)
    }
  }

  fn converted(self, at: Spot) -> Self {
    Self { for part<F> => self[part].converted(at) } catch _ { panic("a tuple has no rules") }
  }
}

every record of Measured is Measured {
  fn survey(path: Str, _declaration: Declaration?, edit found: Survey) {
    if not found.enter(Self.facts.full_name) { return }
    for part<F> in Self { F.survey(field_path(path, part.name), part.note, edit found) }
    found.leave()
  }

  fn converted(self, at: Spot) -> Self {
    Self { for part<F> => self[part].converted(at.field(part.note)) } catch _ {
      panic("a record's own rules aren't reported yet")
    }
  }
}
