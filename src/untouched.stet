// The mark for a type that holds no measurement, and the walk that holds a marked type to its word.
// Nothing here looks at a value, since a marked one is only ever copied.

import time
import type_parts { Array, Optional }
import uuid
import ./declaration { Declaration }
import ./measured { Measured }
import ./numeric { Numeric }
import ./paths { field_path, key_path, value_path }
import ./survey { Survey }

// A type that holds no measurement, and is copied as it is.
pub trait Untouched: Marked + Inspected + Owned + Copy reads {
  // Does the job of Measured's `survey` for what's inside the mark.
  internal survey_inside(
    path: Str,
    declaration: Declaration?,
    edit found: Survey,
  ) -> Bool uses nothing
}

// The blocks below would let any type meet Untouched. This makes it need a line.
pub trait Marked {
  else "A Map's keys and a Set's items can't declare a unit, so their type has to be Untouched."
}

every Untouched is Marked {}

Text is Untouched
Char is Untouched
Bool is Untouched
uuid.Uuid is Untouched

// These are the same in every system, since they aren't numbers in some unit.
Duration is Untouched
Moment is Untouched
MonotonicTime is Untouched
time.Date is Untouched
time.NanoDuration is Untouched
time.TimeOfDay is Untouched
time.Timestamp is Untouched
time.UnixMilliseconds is Untouched
time.UnixSeconds is Untouched
time.YearMonth is Untouched

Set<T: Untouched + Key> is Untouched {
  fn survey_inside(path: Str, _declaration: Declaration?, edit found: Survey) -> Bool {
    T.survey_inside("{path}[]", none, edit found)
  }
}

// A marked type's own parts are walked here and not by Inspected, since only the mark's line can
// lend private fields.
every record of Inspected is Untouched {
  fn survey_inside(path: Str, _declaration: Declaration?, edit found: Survey) -> Bool {
    found.enter_mark(Self.facts.name)
    if found.enter(Self.facts.full_name) {
      for part<F> in Self { _ = F.inspect(field_path(path, part.name), none, edit found) }
      found.leave()
    }

    found.leave_mark()
    false
  }
}

every variant of Inspected is Untouched {
  fn survey_inside(path: Str, _declaration: Declaration?, edit found: Survey) -> Bool {
    found.enter_mark(Self.facts.name)
    if found.enter(Self.facts.full_name) {
      for case in Self {
        for part<F> in case {
          here = value_path(field_path(path, case.name), part.name, part.index, case.size)
          _ = F.inspect(here, none, edit found)
        }
      }

      found.leave()
    }

    found.leave_mark()
    false
  }
}

every wrapper of Inspected is Untouched {
  fn survey_inside(path: Str, declaration: Declaration?, edit found: Survey) -> Bool {
    var is_reached = false
    found.enter_mark(Self.facts.name)
    if found.enter_wrapper(Self.facts.full_name) {
      for part<F> in Self {
        // On a name for one number, the mark is that number's declaration.
        if not F.is_one_number() { is_reached = F.inspect(path, declaration, edit found) }
      }

      found.leave_wrapper()
    }

    found.leave_mark()
    is_reached
  }
}

// A Decimal is a name for one number, and anything else that's left has to be taken on trust.
every other type is Untouched {
  fn survey_inside(_path: Str, _declaration: Declaration?, edit _found: Survey) -> Bool { false }
}

// Whatever is inside a marked type. Unlike Measured, every type meets this, so a marked type can
// hold things that couldn't be converted, such as a Set of Ints.
pub trait Inspected reads {
  // Returns true if the type has a float or a Decimal that the declaration reaches.
  internal inspect(path: Str, declaration: Declaration?, edit found: Survey) -> Bool uses nothing

  internal is_one_number() -> Bool uses nothing { false }
}

Optional<T: Inspected> is Inspected {
  fn inspect(path: Str, declaration: Declaration?, edit found: Survey) -> Bool {
    T.inspect(path, declaration, edit found)
  }
}

List<T: Inspected> is Inspected {
  fn inspect(path: Str, declaration: Declaration?, edit found: Survey) -> Bool {
    T.inspect("{path}[]", declaration, edit found)
  }
}

Array<T: Inspected, n> is Inspected {
  fn inspect(path: Str, declaration: Declaration?, edit found: Survey) -> Bool {
    T.inspect("{path}[]", declaration, edit found)
  }
}

Deque<T: Inspected> is Inspected {
  fn inspect(path: Str, declaration: Declaration?, edit found: Survey) -> Bool {
    T.inspect("{path}[]", declaration, edit found)
  }
}

Heap<T: Inspected> is Inspected {
  fn inspect(path: Str, declaration: Declaration?, edit found: Survey) -> Bool {
    T.inspect("{path}[]", declaration, edit found)
  }
}

Set<T: Inspected + Key> is Inspected {
  fn inspect(path: Str, _declaration: Declaration?, edit found: Survey) -> Bool {
    T.inspect("{path}[]", none, edit found)
  }
}

Map<K: Inspected + Key, V: Inspected> is Inspected {
  fn inspect(path: Str, declaration: Declaration?, edit found: Survey) -> Bool {
    _ = K.inspect(key_path(path), none, edit found)
    V.inspect("{path}[]", declaration, edit found)
  }
}

every Untouched is Inspected {
  fn inspect(path: Str, declaration: Declaration?, edit found: Survey) -> Bool {
    Self.survey_inside(path, declaration, edit found)
  }
}

// A declaration can only get here from outside the mark, which covers a whole number in its place.
every Numeric is Inspected {
  fn inspect(path: Str, declaration: Declaration?, edit found: Survey) -> Bool {
    if Self.is_integer() { return false }
    found.add_number(path, declaration, is_integer: false)
    true
  }

  fn is_one_number() -> Bool { true }
}

every wrapper of Inspected is Inspected {
  fn inspect(path: Str, declaration: Declaration?, edit found: Survey) -> Bool {
    if not found.enter_wrapper(Self.facts.full_name) { return false }
    var is_reached = false
    for part<F> in Self { is_reached = F.inspect(path, declaration, edit found) }
    found.leave_wrapper()
    is_reached
  }

  fn is_one_number() -> Bool {
    for part<F> in Self {
      if F.is_one_number() { return true }
    }

    false
  }
}

// Only Measured's own walk can see the declarations in a line for it.
every Measured is Inspected {
  fn inspect(path: Str, declaration: Declaration?, edit found: Survey) -> Bool {
    Self.survey(path, declaration, edit found)
  }
}

every tuple type is Inspected {
  fn inspect(path: Str, declaration: Declaration?, edit found: Survey) -> Bool {
    var is_reached = false
    for part<F> in Self {
      if F.inspect(field_path(path, "{part.index}"), declaration, edit found) { is_reached = true }
    }

    is_reached
  }
}

every record of Inspected is Inspected {
  fn inspect(path: Str, _declaration: Declaration?, edit found: Survey) -> Bool {
    if not found.enter(Self.facts.full_name) { return false }
    for part<F> in Self { _ = F.inspect(field_path(path, part.name), none, edit found) }
    found.leave()
    false
  }
}

every variant of Inspected is Inspected {
  fn inspect(path: Str, _declaration: Declaration?, edit found: Survey) -> Bool {
    if not found.enter(Self.facts.full_name) { return false }
    for case in Self {
      for part<F> in case {
        here = value_path(field_path(path, case.name), part.name, part.index, case.size)
        _ = F.inspect(here, none, edit found)
      }
    }

    found.leave()
    false
  }
}

// A type that can't be looked inside is taken on trust.
every other type is Inspected {
  fn inspect(_path: Str, _declaration: Declaration?, edit _found: Survey) -> Bool { false }
}
