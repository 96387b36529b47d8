// How a failure's message names its paths.

import units { Measured, as_declared, convert, unit, us_customary }
import ./helpers { reported }

fn message_of<T: Measured>(record: T) -> Text {
  _ = convert(record, as_declared, us_customary) catch failure { return "{failure}" }
  "converted"
}

data Slot { width: F64, depth: F64 } where @width + @depth <= 10.0
Slot is Measured { width as unit(:length, "m"), depth as unit(:length, "m") }

test "a broken rule of the record that was passed has no path, and no colon before it" {
  slot = Slot { width: 2.0, depth: 2.0 }
  message = "the converted value breaks its type's rule: @width + @depth <= 10.0"
  expect reported(() => convert(slot, as_declared, us_customary)).map(bad => bad.path) == [""]
  expect message_of([slot].list()) == "[0]: {message}"
  expect message_of(slot) == message
}

test "a bare number is called the value" {
  expect units.check<F64>() fails :missing_units([""])
  expect message_of<List<F64>>([1.0]) == "no unit is declared for []"
  expect message_of<F64>(1.0) == "no unit is declared for the value"
}
