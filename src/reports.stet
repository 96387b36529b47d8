// The report of one bad value: what it holds, how it quotes a number, and how it's worded.

import hint
import ./numeric { fits_a_float }
import ./ranges { Range }
import ./routes { Route }

// The path has each index, as in `probes[2].depth`.
pub data BadValue {
  path: Text,
  problem: ValueProblem,
  digits: Text? = none,  // A value that's out of range in its own unit, if no F64 prints as it.
}

pub type ValueProblem =
  // The value and the range are both in `unit`, the converted one. It's empty for a count.
  | out_of_range(value: F64, range: Range, unit: Text)
  | does_not_fit(F64)  // The field's type can't hold this converted value.
  | too_many_digits    // An integer or a Decimal has more digits than a conversion can keep exact.
  | breaks_rule(Text)  // The converted value doesn't meet this `where` or claim of its type.

// Most numbers print as their F64 does. An F32 has fewer digits, and a long number may have more.
pub trait Quoted {
  shorter_float(self) -> F64? uses nothing { none }
  long_digits(self) -> Text? uses nothing { none }
}

F32 is Quoted {
  fn shorter_float(self) -> F64? { @shortest_f64() }
}

Int is Quoted {
  fn long_digits(self) -> Text? { integer_digits(self) }
}

u64 is Quoted {
  fn long_digits(self) -> Text? { integer_digits(self) }
}

i128 is Quoted {
  fn long_digits(self) -> Text? { integer_digits(self) }
}

every Decimal is Quoted {
  fn long_digits(self) -> Text? {
    if fits_a_float(@units) { none } else { @text().without_trailing_zeros() }
  }
}

every other type is Quoted {}

fn integer_digits(number: i128) -> Text? {
  if fits_a_float(number) { none } else { "{number}" }
}

// A number that's out of range in an unchanged unit is quoted as its own type has it.
pub fn of_number<N: Quoted>(
  number: N,
  route: Route,
  take path: Text,
  take problem: ValueProblem,
) -> BadValue {
  hint.no_inline()  // If this is inlined, a list of good numbers can take twice as long.

  match take problem {
    :out_of_range(value, range, unit) if route.for_values is :unchanged => BadValue {
      path,
      problem: :out_of_range(value: number.shorter_float() else value, range: range, unit: unit),
      digits: if number.long_digits() is some(digits) and digits != "{value}" {
        digits
      } else {
        none
      },
    }
    other => BadValue { path, problem: other }
  }
}

// What's wrong with the value, without its path.
internal fn BadValue.complaint(self) -> Text { @problem.worded(@digits) }

// A problem by itself has no digits but those of its F64.
ValueProblem is Shown {
  fn text(self) -> Text { @worded(none) }
}

fn ValueProblem.worded(self, digits: Text?) -> Text {
  match self {
    :out_of_range(_, range, unit) if digits is some(long) => should_be(long, range, unit)
    :out_of_range(value, range, unit) => should_be(value, range, unit)
    :does_not_fit(value) if value == 0.0 => "the field can't hold a value so near zero"
    :does_not_fit(value) => "the field can't hold {value}"
    :too_many_digits => "it has too many digits to convert exactly"
    :breaks_rule(rule) => "the converted value breaks its type's rule: {rule}"
  }
}

// Without `inline`, printing a failure takes a little longer.
inline fn should_be(value: any Shown, range: Range, unit: Str) -> Text {
  if unit.is_empty() {
    "{value} should be {range}"
  } else {
    "{value} {unit} should be {range} {unit}"
  }
}
