#!/bin/sh
# Releases a user's program for a list of 300-case variants, and another for a list of 8 by 8 by 8
# floats, and checks what they print.
set -eu
. test/support/user_project.sh

# The release of src/main.stet has to print $1.
release() {
  stet prove --thorough
  stet release
  [ "$(out/main)" = "$1" ]
}

cat > src/main.stet <<END
import lab/units { Measured, as_declared, convert, unit, us_customary }

type Element =
$(numbered 300 '  | eN')

data Sample { element: Element, mass: F64 }
Sample is Measured { mass as unit(:mass, "g") }

fn main() {
  samples: List<Sample> = [Sample { element: :e1, mass: 1.0 }]
  Console.print("{convert(samples, as_declared, us_customary)[0].mass}")
}
END

release 0.002204622621848776

# Prints eight fields, each with $1 for its type or its value.
fields() { numbered 8 "fN: $1," | tr '\n' ' '; }

cat > src/main.stet <<END
import lab/units { Measured, as_declared, convert, unit, us_customary }

data Row { $(fields F64) }
data Layer { $(fields Row) }
data Block { $(fields Layer) }

Row is Measured {
$(numbered 8 '  fN as unit(:length, "m")')
}

fn main() {
  row = Row { $(fields 1.0) }
  layer = Layer { $(fields row) }
  blocks: List<Block> = [Block { $(fields layer) }]
  Console.print("{convert(blocks, as_declared, us_customary)[0].f8.f1.f8}")
}
END

release 3.2808398950131235
