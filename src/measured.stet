// How each kind of type is walked.

import type_parts { Array, Optional, Rule }
import ./declaration { Declaration }
import ./failure { BadValue, Failure, ValueProblem }
import ./numbers { Numeric }
import ./spot { Spot }
import ./survey { Survey, field_path }

// A type whose numbers can be converted. A field's declaration reaches through optionals, arrays
// and tuples to the numbers in them. It stops at a record, whose fields declare their own.
pub trait Measured: Owned + Copy reads, builds {
  note Declaration

  internal survey(path: Str, declaration: Declaration?, edit found: Survey) uses nothing

  // Carries on after a bad value, so that all of them are reported. The result is then of no use.
  internal converted(self, at: Spot, edit bad: List<BadValue>) -> Self uses nothing
}

// A type that holds no measurement, and is copied as it is.
pub trait Untouched: Owned + Copy {}

Text is Untouched
Char is Untouched
Bool is Untouched

// This is worked out when the program is built.
pub const survey_of<T: Measured>: Survey = make_survey<T>()

fn make_survey<T: Measured>() -> Survey {
  var found = Survey {}
  T.survey("", none, edit found)
  found
}

pub fn convert<T: Measured>(value: T, at: Spot) -> T fails Failure {
  var bad = List<BadValue>()
  converted = value.converted(at, edit bad)
  if not bad.is_empty() { fail :bad_values(bad) }
  converted
}

every Untouched is Measured {
  fn survey(_path: Str, _declaration: Declaration?, edit _found: Survey) {}

  fn converted(self, _at: Spot, edit _bad: List<BadValue>) -> Self { self }
}

every Numeric is Measured {
  fn survey(path: Str, declaration: Declaration?, edit found: Survey) {
    found.add_number(path, declaration)
  }

  fn converted(self, at: Spot, edit bad: List<BadValue>) -> Self {
    numbers.convert(self, at.route, at.range) catch problem {
      bad.push(at.report(problem))
      self
    }
  }
}

Optional<T: Measured> is Measured {
  fn survey(path: Str, declaration: Declaration?, edit found: Survey) {
    T.survey(path, declaration, edit found)
  }

  fn converted(self, at: Spot, edit bad: List<BadValue>) -> T? {
    if self is some(value) { some(value.converted(at, edit bad)) } else { none }
  }
}

List<T: Measured> is Measured {
  fn survey(path: Str, declaration: Declaration?, edit found: Survey) {
    T.survey("{path}[]", declaration, edit found)
  }

  fn converted(self, at: Spot, edit bad: List<BadValue>) -> List<T> {
    var items = List<T>()
    items.reserve(@size)
    for index, item in self { items.push(item.converted(at.item(index), edit bad)) }
    items
  }
}

Array<T: Measured, n> is Measured {
  fn survey(path: Str, declaration: Declaration?, edit found: Survey) {
    T.survey("{path}[]", declaration, edit found)
  }

  fn converted(self, at: Spot, edit bad: List<BadValue>) -> [T; n] {
    var items = copy self
    for index, item in self { items[index] = item.converted(at.item(index), edit bad) }
    items
  }
}

every tuple type is Measured {
  fn survey(path: Str, declaration: Declaration?, edit found: Survey) {
    for part<F> in Self {
      F.survey(field_path(path, "{part.index}"), declaration, edit found)
    }
  }

  fn converted(self, at: Spot, edit bad: List<BadValue>) -> Self {
    Self { for part<F> => self[part].converted(at.position(part.index), edit bad) } catch _ {
      panic("a tuple has no rules")
    }
  }
}

every record of Measured is Measured {
  fn survey(path: Str, _declaration: Declaration?, edit found: Survey) {
    if not found.enter(Self.facts.full_name) { return }
    for part<F> in Self { F.survey(field_path(path, part.name), part.note, edit found) }
    found.leave()
  }

  fn converted(self, at: Spot, edit bad: List<BadValue>) -> Self {
    earlier = bad.size
    Self {
      for part<F> => self[part].converted(at.field(part.name, part.note), edit bad)
    } catch unmet {
      // A bad field is left in its old unit, so a rule that it then breaks means nothing.
      if bad.size == earlier { bad.push(broken(Self.facts.rules[unmet.rule], at)) }
      self
    }
  }
}

// A refined or distinct type, a Box or a Frozen.
every wrapper of Measured is Measured {
  fn survey(path: Str, declaration: Declaration?, edit found: Survey) {
    if not found.enter(Self.facts.full_name) { return }
    for part<F> in Self { F.survey(path, declaration, edit found) }
    found.leave()
  }

  fn converted(self, at: Spot, edit bad: List<BadValue>) -> Self {
    earlier = bad.size
    Self { for part<F> => self[part].converted(at, edit bad) } catch unmet {
      if bad.size == earlier { bad.push(broken(Self.facts.rules[unmet.rule], at)) }
      self
    }
  }
}

// A record's rule that only puts bounds on one field is reported at that field.
fn broken(rule: Rule, at: Spot) -> BadValue {
  problem = ValueProblem.breaks_rule(rule.message else rule.source)
  field = rule.range?.part else ""
  if field.is_empty() { at.report(problem) } else { at.field(field, none).report(problem) }
}
