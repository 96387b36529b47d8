// The mark for a type that holds no measurement, and the walk that holds a marked type to its word.
// Nothing here looks at a value, since a marked one is only ever copied.

import time
import type_parts { Array, Optional }
import uuid
import ./declaration { Declaration }
import ./measured { Measured }
import ./numeric { Numeric }
import ./paths { field_path, key_path, value_path }
import ./type_walk { TypeWalk }

// A type that holds no measurement, and is copied as it is.
pub trait Untouched: Marked + Inspected + Owned + Copy reads {
  // Does the job of Measured's `survey` for what's inside the mark.
  internal survey_inside(
    path: Str,
    declaration: Declaration?,
    edit walk: TypeWalk,
  ) -> Bool uses nothing
}

// The blocks below would let any type meet Untouched. This makes it need a line.
pub trait Marked {
  else "A Map's keys and a Set's items can't declare a unit, so their type has to be Untouched."
}

every Untouched is Marked {}

Text is Untouched
Char is Untouched
Bool is Untouched
uuid.Uuid is Untouched

// These are the same in every system, since they aren't numbers in some unit.
Duration is Untouched
Moment is Untouched
MonotonicTime is Untouched
time.Date is Untouched
time.NanoDuration is Untouched
time.TimeOfDay is Untouched
time.Timestamp is Untouched
time.UnixMilliseconds is Untouched
time.UnixSeconds is Untouched
time.YearMonth is Untouched

Set<T: Untouched + Key> is Untouched {
  fn survey_inside(path: Str, _declaration: Declaration?, edit walk: TypeWalk) -> Bool {
    T.survey_inside("{path}[]", none, edit walk)
  }
}

// A marked type's own parts are walked here and not by Inspected, since only the mark's line can
// lend private fields.
every record of Inspected is Untouched {
  fn survey_inside(path: Str, _declaration: Declaration?, edit walk: TypeWalk) -> Bool {
    walk.enter_mark(Self.facts.name)
    if walk.enter(Self.facts.full_name) {
      for part<F> in Self { _ = F.inspect(field_path(path, part.name), none, edit walk) }
      walk.leave()
    }

    walk.leave_mark()
    false
  }
}

every variant of Inspected is Untouched {
  fn survey_inside(path: Str, _declaration: Declaration?, edit walk: TypeWalk) -> Bool {
    walk.enter_mark(Self.facts.name)
    if walk.enter(Self.facts.full_name) {
      for case in Self {
        for part<F> in case {
          here = value_path(field_path(path, case.name), part.name, part.index, case.size)
          _ = F.inspect(here, none, edit walk)
        }
      }

      walk.leave()
    }

    walk.leave_mark()
    false
  }
}

every wrapper of Inspected is Untouched {
  fn survey_inside(path: Str, declaration: Declaration?, edit walk: TypeWalk) -> Bool {
    var has_number = false
    walk.enter_mark(Self.facts.name)
    if walk.enter_wrapper(Self.facts.full_name) {
      for part<F> in Self {
        // On a name for one number, the mark is that number's declaration.
        if not F.is_one_number() { has_number = F.inspect(path, declaration, edit walk) }
      }

      walk.leave_wrapper()
    }

    walk.leave_mark()
    has_number
  }
}

// A Decimal is a name for one number, and anything else that's left has to be taken on trust.
every other type is Untouched {
  fn survey_inside(_path: Str, _declaration: Declaration?, edit _walk: TypeWalk) -> Bool { false }
}

// Whatever is inside a marked type. Unlike Measured, every type meets this, so a marked type can
// hold things that couldn't be converted, such as a Set of Ints.
pub trait Inspected reads {
  // Returns true if the type has a float or a Decimal that the declaration reaches.
  internal inspect(path: Str, declaration: Declaration?, edit walk: TypeWalk) -> Bool uses nothing

  internal is_one_number() -> Bool uses nothing { false }
}

Optional<T: Inspected> is Inspected {
  fn inspect(path: Str, declaration: Declaration?, edit walk: TypeWalk) -> Bool {
    T.inspect(path, declaration, edit walk)
  }
}

List<T: Inspected> is Inspected {
  fn inspect(path: Str, declaration: Declaration?, edit walk: TypeWalk) -> Bool {
    T.inspect("{path}[]", declaration, edit walk)
  }
}

Array<T: Inspected, n> is Inspected {
  fn inspect(path: Str, declaration: Declaration?, edit walk: TypeWalk) -> Bool {
    T.inspect("{path}[]", declaration, edit walk)
  }
}

Deque<T: Inspected> is Inspected {
  fn inspect(path: Str, declaration: Declaration?, edit walk: TypeWalk) -> Bool {
    T.inspect("{path}[]", declaration, edit walk)
  }
}

Heap<T: Inspected> is Inspected {
  fn inspect(path: Str, declaration: Declaration?, edit walk: TypeWalk) -> Bool {
    T.inspect("{path}[]", declaration, edit walk)
  }
}

Set<T: Inspected + Key> is Inspected {
  fn inspect(path: Str, _declaration: Declaration?, edit walk: TypeWalk) -> Bool {
    T.inspect("{path}[]", none, edit walk)
  }
}

Map<K: Inspected + Key, V: Inspected> is Inspected {
  fn inspect(path: Str, declaration: Declaration?, edit walk: TypeWalk) -> Bool {
    _ = K.inspect(key_path(path), none, edit walk)
    V.inspect("{path}[]", declaration, edit walk)
  }
}

every Untouched is Inspected {
  fn inspect(path: Str, declaration: Declaration?, edit walk: TypeWalk) -> Bool {
    Self.survey_inside(path, declaration, edit walk)
  }
}

// A declaration can only get here from outside the mark, which covers a whole number in its place.
every Numeric is Inspected {
  fn inspect(path: Str, declaration: Declaration?, edit walk: TypeWalk) -> Bool {
    if Self.is_integer() { return false }
    walk.add_number(path, declaration, is_integer: false)
    true
  }

  fn is_one_number() -> Bool { true }
}

every wrapper of Inspected is Inspected {
  fn inspect(path: Str, declaration: Declaration?, edit walk: TypeWalk) -> Bool {
    if not walk.enter_wrapper(Self.facts.full_name) { return false }
    var has_number = false
    for part<F> in Self { has_number = F.inspect(path, declaration, edit walk) }
    walk.leave_wrapper()
    has_number
  }

  fn is_one_number() -> Bool {
    for part<F> in Self {
      if F.is_one_number() { return true }
    }

    false
  }
}

// Only Measured's own walk can see the declarations in a line for it.
every Measured is Inspected {
  fn inspect(path: Str, declaration: Declaration?, edit walk: TypeWalk) -> Bool {
    Self.survey(path, declaration, edit walk)
  }
}

every tuple type is Inspected {
  fn inspect(path: Str, declaration: Declaration?, edit walk: TypeWalk) -> Bool {
    var has_number = false
    for part<F> in Self {
      if F.inspect(field_path(path, "{part.index}"), declaration, edit walk) { has_number = true }
    }

    has_number
  }
}

every record of Inspected is Inspected {
  fn inspect(path: Str, _declaration: Declaration?, edit walk: TypeWalk) -> Bool {
    if not walk.enter(Self.facts.full_name) { return false }
    for part<F> in Self { _ = F.inspect(field_path(path, part.name), none, edit walk) }
    walk.leave()
    false
  }
}

every variant of Inspected is Inspected {
  fn inspect(path: Str, _declaration: Declaration?, edit walk: TypeWalk) -> Bool {
    if not walk.enter(Self.facts.full_name) { return false }
    for case in Self {
      for part<F> in case {
        here = value_path(field_path(path, case.name), part.name, part.index, case.size)
        _ = F.inspect(here, none, edit walk)
      }
    }

    walk.leave()
    false
  }
}

// A type that can't be looked inside is taken on trust.
every other type is Inspected {
  fn inspect(_path: Str, _declaration: Declaration?, edit _walk: TypeWalk) -> Bool { false }
}
