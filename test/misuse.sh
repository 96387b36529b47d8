#!/bin/sh
# Checks that each misuse of the package stops a user's build, and for the right reason. Each is
# paired with a nearly identical program that has to build, so that a typo can't pass as a refusal.
set -eu

folder=tmp/misuse
mkdir -p "$folder"
trap 'rm -rf "$folder"' EXIT
status=0

cat > "$folder/other.stet" <<'END'
import units { Measured, unit }

pub type Hidden { depth: F64 }
pub type Lent { depth: F64 }
pub Lent is Measured { may read, build; depth as unit(:length, "m") }
END

# Checks the program in $template, with $1 in place of HOLE.
builds_with() {
  printf '%s\n' "import units { Measured, unit }" "${template%%HOLE*}$1${template#*HOLE}" \
    > "$folder/main.stet"
  stet check "$folder/main.stet" > "$folder/report" 2>&1
}

complain() {
  echo "$1"
  cat "$folder/report"
  status=1
}

accepted() {
  builds_with "$1" || complain "should build: $1"
}

# $2 is a part of the error message.
refused() {
  if builds_with "$1"; then
    complain "shouldn't build: $1"
  elif ! grep -qF -- "$2" "$folder/report"; then
    complain "should be refused with \"$2\": $1"
  fi
}

# A lookup can read, but can't change anything.
for call in 'units.check<Probe>(' '_ = units.convert(Probe { depth: 1.0 }, units.si, units.si, '; do
  template='
data Probe { depth: F64 }
Probe is Measured { depth as unit(:length, "m") }

port Registry {
  size() readonly -> Int
  grow() -> Int
}

type Shelf { size: Int }

Shelf is Registry {
  fn size(self) -> Int { @size }
  fn grow(edit self) -> Int { @size += 1; @size }
}

fn main() {
  var names = List<Text>()
  names.push("thou")
  with Registry = Shelf { size: 0 } {
    '$call'name => { _ = HOLE; units.no_custom_units(name) }) catch _ { return }
  }
}'
  accepted 'names.size + Registry.size()'
  refused 'names.pop()' capture-edited
  refused 'Registry.grow()' effect-not-allowed
done

# A range can't be backwards, however it's put together.
template='
data Probe { depth: F64 }
Probe is Measured { depth as unit(:length, "m").HOLE }
fn main() { units.check<Probe>() }'
accepted 'between(1.0, 1.0).at_least(1.0).at_most(1.0)'
refused 'between(2.0, 1.0)' 'stopped with Requires'
refused 'at_most(1.0).at_least(2.0)' 'stopped with Requires'
refused 'at_least(2.0).at_most(1.0)' 'stopped with Requires'
refused 'between(0.0, F64.nan())' 'stopped with Requires'
refused 'at_least(F64.nan())' 'stopped with Requires'
refused 'at_most(F64.nan())' 'stopped with Requires'

# A role needs a unit, and a field has only one.
template='
data Probe { depth: F64 }
Probe is Measured { depth as HOLE }
fn main() { units.check<Probe>() }'
accepted 'unit(:length, "m").at_least(0.0).role("bore").at_most(1.0)'
refused 'units.count.role("bore")' 'stopped with Requires'
refused 'units.unitless.at_most(1.0).role("")' 'stopped with Requires'
refused 'unit(:length, "m").role("bore").role("fine")' 'stopped with Requires'

# Places are from 0 to 9, and a number that's only known later has to be checked first.
template='
data Probe { depth: F64 }
Probe is Measured { depth as unit(:length, "m") }
fn main() { _ = units.convert(Probe { depth: 1.0 }, units.si, units.us_customary, places: HOLE) }'
accepted '0'
accepted '9'
accepted 'units.Places.of(Env.args().size) else panic("too many")'
refused '10' literal-range
refused '-1' literal-range
refused 'Env.args().size' type-mismatch

# A key has no way to declare a unit, so it can't be or hold a bare number.
template='
type Cents = Decimal(2)
type Serial = distinct Int
Serial is units.Untouched

data Probe { serial: Serial, depth: F64, by_key: HOLE }
Probe is Measured { depth as unit(:length, "m") }
fn main() { units.check<Probe>() }'
accepted '(Map<Text, Bool>, Map<Serial, Bool>, Set<Text>, Set<Serial>)'
refused 'Map<Int, Bool>' 'has to be Untouched'
refused 'Map<Cents, Bool>' 'has to be Untouched'
refused 'List<Map<(Text, u8), Bool>>' 'has to be Untouched'
refused 'Set<Int>' 'has to be Untouched'

# A type that can't be looked inside could be hiding a number.
template='
import ./other
data Probe { depth: F64, inner: other.HOLE }
Probe is Measured { depth as unit(:length, "m") }
fn main() { units.check<Probe>() }'
accepted 'Lent'
refused 'Hidden' 'unmet-trait: This needs `Measured`'

exit $status
