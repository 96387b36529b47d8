#!/bin/sh
# A user's proofs have to go through for each kind of large type, inside each kind of member. The
# largest are a record of 480 fields, nests of 4,096 floats and variants of 300 cases. The claims
# about numbers cover Plain, Broad, Deep and Covered, and leave out the rest.
# It takes minutes, so run it by hand, from the top of the package.
set -eu
. test/support/user_project.sh

# Prints records that are called $1 and a level, from 0 to $3. Each has $2 fields of the level below,
# or of floats.
nested() {
  echo "data ${1}0 { $(numbered "$2" 'fN: F64,' | tr '\n' ' ') }"
  echo "${1}0 is Measured {"
  numbered "$2" '  fN as unit(:length, "m").at_least(0.0)'
  echo "}"
  for level in $(seq "$3"); do
    echo "data $1$level { $(numbered "$2" "fN: $1$((level - 1))," | tr '\n' ' ') }"
  done
}

# Prints a variant called $1, which has $2 cases that each hold $3 floats.
variant() {
  echo "type $1 ="
  numbered "$2" "  | caseN($(numbered "$3" 'F64,' | tr -d '\n'))"
  echo "$1 is Measured {"
  numbered "$2" '  caseN as unit(:length, "in").at_least(0.0)'
  echo "}"
}

cat > src/main.stet <<END
import lab/units { Measured, unit }

type Plain =
$(numbered 300 '  | caseN')

$(nested Broad 8 3)
$(nested Deep 2 11)
$(variant Covered 25 8)
$(variant Long 300 1)
$(variant Full 40 8)
$(variant WideCase 1 150)
$(nested Wide 480 0)

type Choice<T> = nothing | one(T) | two(Bool, T)
data Members<T> { a: List<T>, b: [T; 2], c: Map<Text, T>, d: (T?, Box<T>), e: Choice<T> }

fn try_in_each<T: Measured>() {
  Console.print("{units.convert(List<Members<T>>(), units.si, units.us_customary).size}")
}

fn main() {
$(for name in Plain Broad3 Deep11 Covered Long Full WideCase Wide0; do
  echo "  try_in_each<$name>()"
done)
}
END

stet prove
