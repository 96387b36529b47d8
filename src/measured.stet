// How each kind of type is walked.

import type_parts { Array, Optional }
import ./declaration { Declaration }
import ./survey { Survey, field_path }

// A type whose numbers can be converted. A field's declaration reaches through optionals, arrays
// and tuples to the numbers in them. It stops at a record, whose fields declare their own.
pub trait Measured: Owned + Copy reads, builds {
  note Declaration

  internal survey(path: Str, declaration: Declaration?, edit found: Survey) uses nothing
}

// A type that holds no measurement, and is copied as it is.
pub trait Untouched: Owned + Copy {}

Text is Untouched
Char is Untouched
Bool is Untouched

trait Numeric: Plain {}

F64 is Numeric

// This is worked out when the program is built.
pub const survey_of<T: Measured>: Survey = make_survey<T>()

fn make_survey<T: Measured>() -> Survey {
  var found = Survey {}
  T.survey("", none, edit found)
  found
}

every Untouched is Measured {
  fn survey(_path: Str, _declaration: Declaration?, edit _found: Survey) {}
}

every Numeric is Measured {
  fn survey(path: Str, declaration: Declaration?, edit found: Survey) {
    found.add_number(path, declaration)
  }
}

Optional<T: Measured> is Measured {
  fn survey(path: Str, declaration: Declaration?, edit found: Survey) {
    T.survey(path, declaration, edit found)
  }
}

List<T: Measured> is Measured {
  fn survey(path: Str, declaration: Declaration?, edit found: Survey) {
    T.survey("{path}[]", declaration, edit found)
  }
}

Array<T: Measured, n> is Measured {
  fn survey(path: Str, declaration: Declaration?, edit found: Survey) {
    T.survey("{path}[]", declaration, edit found)
  }
}

every tuple type is Measured {
  fn survey(path: Str, declaration: Declaration?, edit found: Survey) {
    for part<F> in Self {
      F.survey(field_path(path, "{part.index}"), declaration, edit found)
    }
  }
}

every record of Measured is Measured {
  fn survey(path: Str, _declaration: Declaration?, edit found: Survey) {
    if not found.enter(Self.facts.full_name) { return }
    for part<F> in Self { F.survey(field_path(path, part.name), part.note, edit found) }
    found.leave()
  }
}
