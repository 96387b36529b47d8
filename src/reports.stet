// The report of one bad value: what it holds, how it quotes a number, and how it's worded.

import ./numeric { fits_a_float }
import ./ranges { Range }
import ./spot { Spot }

// The path has each index, as in `probes[2].depth`.
pub data BadValue {
  path: Text,
  problem: ValueProblem,
  digits: Text? = none,  // A value that's out of range in its own unit, if no F64 prints as it.
}

pub type ValueProblem =
  // The value and the range are both in `unit`, the converted one. It's empty for a count.
  | out_of_range(value: F64, range: Range, unit: Text)
  | does_not_fit(F64)  // The field's type can't hold this converted value.
  | too_many_digits    // An integer or a Decimal has more digits than a conversion can keep exact.
  | breaks_rule(Text)  // The converted value doesn't meet this `where` or claim of its type.

// Most numbers print as their F64 does. An F32 has fewer digits, and a long number may have more.
pub type Quote = as_float | narrow(F32) | long(Text)

pub trait Quoted {
  quote(self) -> Quote uses nothing { :as_float }
}

F32 is Quoted {
  fn quote(self) -> Quote { :narrow(self) }
}

Int is Quoted {
  fn quote(self) -> Quote { integer_quote(self) }
}

u64 is Quoted {
  fn quote(self) -> Quote { integer_quote(self) }
}

i128 is Quoted {
  fn quote(self) -> Quote { integer_quote(self) }
}

every Decimal is Quoted {
  fn quote(self) -> Quote {
    if fits_a_float(@units) { :as_float } else { :long(@text().without_trailing_zeros()) }
  }
}

every other type is Quoted {}

fn integer_quote(number: i128) -> Quote {
  if fits_a_float(number) { :as_float } else { :long("{number}") }
}

// A number that's out of range in an unchanged unit is quoted as its own type has it. This isn't
// generic, since a smaller copy would be inlined, and a list of F32s would take twice as long.
pub fn of_number(at: Spot, take problem: ValueProblem, quote: Quote) -> BadValue {
  var digits: Text? = none
  if at.route.for_values is :unchanged and edit problem is :out_of_range(value, _, _) {
    match quote {
      :as_float => {}
      :narrow(number) => value = number.shortest_f64()
      :long(text) => if text != "{value}" { digits = text }
    }
  }

  BadValue { path: at.path(), problem, digits }
}

// What's wrong with the value, without its path.
internal fn BadValue.complaint(self) -> Text { @problem.worded(@digits) }

// A problem by itself has no digits but those of its F64.
ValueProblem is Shown {
  fn text(self) -> Text { @worded(none) }
}

fn ValueProblem.worded(self, digits: Text?) -> Text {
  match self {
    :out_of_range(_, range, unit) if digits is some(long) => should_be(long, range, unit)
    :out_of_range(value, range, unit) => should_be(value, range, unit)
    :does_not_fit(value) if value == 0.0 => "the field can't hold a value so near zero"
    :does_not_fit(value) => "the field can't hold {value}"
    :too_many_digits => "it has too many digits to convert exactly"
    :breaks_rule(rule) => "the converted value breaks its type's rule: {rule}"
  }
}

// Without `inline`, printing a failure takes a little longer.
inline fn should_be(value: any Shown, range: Range, unit: Str) -> Text {
  if unit.is_empty() {
    "{value} should be {range}"
  } else {
    "{value} {unit} should be {range} {unit}"
  }
}
