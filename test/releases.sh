#!/bin/sh
# Releases a user's program for a list of each of two large types, and checks what it prints.
set -eu

package=$PWD
folder=$(mktemp -d)
trap 'rm -rf "$folder"' EXIT
cd "$folder"
stet new user tool empty
cd user
stet add "$package" lab/units
rm -f src/*.tests

# Prints $2 once for each number up to $1, with that number in place of N.
numbered() {
  for n in $(seq "$1"); do echo "$2" | sed "s/N/$n/g"; done
}

# The release of src/main.stet has to print $1.
release() {
  stet prove --thorough
  stet release
  [ "$(out/main)" = "$1" ]
}

cat > src/main.stet <<END
import lab/units { Measured, as_declared, convert, unit, us_customary }

type Element =
$(numbered 300 '  | eN')

data Sample { element: Element, mass: F64 }
Sample is Measured { mass as unit(:mass, "g") }

fn main() {
  samples: List<Sample> = [Sample { element: :e1, mass: 1.0 }]
  Console.print("{convert(samples, as_declared, us_customary)[0].mass}")
}
END

release 0.002204622621848776

# Prints eight fields, each with $1 for its type or its value.
fields() { numbered 8 "fN: $1," | tr '\n' ' '; }

cat > src/main.stet <<END
import lab/units { Measured, as_declared, convert, unit, us_customary }

data Row { $(fields F64) }
data Layer { $(fields Row) }
data Block { $(fields Layer) }

Row is Measured {
$(numbered 8 '  fN as unit(:length, "m")')
}

fn main() {
  row = Row { $(fields 1.0) }
  layer = Layer { $(fields row) }
  blocks: List<Block> = [Block { $(fields layer) }]
  Console.print("{convert(blocks, as_declared, us_customary)[0].f8.f1.f8}")
}
END

release 3.2808398950131235
