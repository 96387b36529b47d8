#!/bin/sh
# A user's `stet prove` and `stet release` prove the claims of Measured again for each of their own
# types. This checks that those proofs still go through for a record of 240 fields, and for other
# types that are far larger than proved.stet's.
set -eu
. test/support/user_project.sh

# Prints a record called $1, which has $2 groups of eight fields.
record() {
  echo "data $1 {"
  numbered "$2" '  aN: Text, bN: F64, cN: List<F32?>, dN: Int, eN: Map<Text, Positive>,'
  numbered "$2" '  fN: (Bool, Hundredths), gN: [u16; 3], hN: Shape?,'
  echo "} where b1 <= F64(d1)"
  echo "$1 is Measured {"
  numbered "$2" '  bN as unit(:length, "m").between(0.0, N.0), cN as unit(:temperature, "degC")'
  numbered "$2" '  dN as count, eN as unit(:mass, "g"), fN as unit(:length, "ft").role("fN")'
  numbered "$2" '  gN as count'
  echo "}"
}

cat > src/main.stet <<END
import lab/units { Measured, count, unit }

type Positive = F64 where it > 0.0
type Hundredths = Decimal(2)

type Shape =
  | group(List<Shape>)
$(numbered 30 '  | caseN(label: Text, width: F64, height: F32?)')

Shape is Measured {
$(numbered 30 '  caseN as unit(:length, "in").at_least(0.0)')
}

$(record Wide 30)

// This is the widest that the claims about numbers cover, so it has the hardest proof.
$(record Narrow 1)

type Tree =
  | branches(Map<Text, Box<Tree>>)
  | grid([[F32?; 30]; 400])
  | long($(numbered 8 'F64,' | tr -d '\n'))
  | longer($(numbered 40 'F64,' | tr -d '\n'))

Tree is Measured { grid as unit(:length, "m").at_least(0.0), long as count, longer as count }

// No claim can call this lookup, since it may not give the same answer twice.
fn logged(name: Str) -> units.Factor? {
  Log.line("{name} at {Clock.now()}")
  if Env.get("THOU") is none { none } else { units.Factor { dimension: :length, times: 2.0 } }
}

fn in_feet(wide: Wide) -> Wide fails units.Failure {
  claim if succeeds { result.a1 == wide.a1 and result.c1.size == wide.c1.size }

  units.convert(wide, units.as_declared, units.us_customary, logged)
}

fn main() {
  for wide in List<Wide>() { Console.print(in_feet(wide).a1) }
  Console.print("{units.convert(List<(Narrow, Tree)>(), units.si, units.us_customary).size}")
  Console.print("{units.convert(List<Narrow>(), units.si, units.us_customary, places: 2).size}")
  Console.print("{units.list_units<Wide>(units.si, logged)}")
  Console.print("{units.list_units<(Narrow, Tree)>(units.si.using_role(:length, "f1", "mm"))}")
}
END

stet prove
