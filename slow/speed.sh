#!/bin/sh
# No conversion may be slower than it was at an earlier commit, which $1 can name, or give other
# answers. This goes by the clock, since code that runs fewer instructions can still take longer. So
# run it by hand on a quiet machine, from the top of the package.
set -eu
baseline=${1:-fc70b66}
pairs=15

# Two builds can differ by a few percent just for where their code lands.
max_ratio=1.04

. test/support/user_project.sh
mkdir ../baseline
git -C "$package" archive "$baseline" | tar -x -C ../baseline
cp -R . ../earlier
(cd ../earlier && stet add ../baseline lab/units)

# Builds the project in the folder $1, and is silent unless that fails.
build() {
  (cd "$1" && stet build) > ../log 2>&1 || { cat ../log; exit 1; }
}

# Prints the median of the awk expression $1 over the pairs of times.
median() {
  awk "{ print $1 }" ../times | sort -g | sed -n "$((pairs / 2 + 1))p"
}

# Sets the record that `compare` converts: its fields, their declarations, and their values in record
# i. Those can use k, which is i % 4000.
record() {
  fields=$1 declarations=$2 values=$3
}

# Times the conversion of a million records with $2 places, and prints a line that's headed $1. Each
# case is a program of its own, since what the compiler inlines depends on the rest of the program.
compare() {
  tee ../earlier/src/main.stet > src/main.stet <<END
import lab/units { Measured, unit }

data Record { $fields }
Record is Measured { $declarations }

fn main() {
  records = List.filled_by(1_000_000, i => {
    k = i % 4000
    Record { $values }
  })

  var converted = List<Record>()
  start = Clock.monotonic()
  for _ in 0..5 {
    converted = units.convert(records, units.as_declared, units.us_customary, places: $2)
  }

  Log.line("{(Clock.monotonic() - start).micros() / 5}")
  Console.print("{converted[..4000]}")
}
END

  build ../earlier
  build .
  for _ in $(seq $pairs); do
    echo "$(../earlier/tmp/main 2>&1 > ../earlier.out) $(tmp/main 2>&1 > ../now.out)"
  done > ../times

  ratio=$(median '$2 / $1')
  verdict=ok
  if awk "BEGIN { exit !($ratio > $max_ratio) }"; then verdict=SLOWER status=1; fi
  if ! [ -s ../now.out ] || ! cmp -s ../earlier.out ../now.out; then verdict=WRONG status=1; fi
  printf '%-44s %6.1f ms, now %6.1f ms  %.2fx  %s\n' \
    "$1" "$(median '$1 / 1000')" "$(median '$2 / 1000')" "$ratio" $verdict
}

status=0
mm='unit(:length, "mm")'
range='.between(0.0, 5000.0)'

record 'bore: F64' "bore as $mm" 'bore: F64(k) + 0.5'
compare 'F64, 3 places' 3
record 'bore: F64' "bore as $mm$range" 'bore: F64(k) + 0.5'
compare 'F64 in a range, 3 places' 3
record 'bore: F32' "bore as $mm$range" 'bore: F32(k) + 0.5'
compare 'F32 in a range, 3 places' 3
record 'bore: Int' "bore as $mm$range" 'bore: k'
compare 'Int in a range, 0 places' 0

record 'bore: F64, wear: F64?, heat: F64, passes: Int' \
  "bore as $mm$range, wear as $mm, heat as unit(:temperature, \"degC\"), passes as units.count" \
  'bore: F64(k) + 0.5, wear: 0.25, heat: F64(i % 90), passes: i'
compare 'three F64s and a count, 3 places' 3
compare 'three F64s and a count, no places' none

exit $status
