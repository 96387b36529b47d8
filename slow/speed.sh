#!/bin/sh
# No conversion may be slower than it was at an earlier commit, which $1 can name, or give other
# answers. This goes by the clock, since code that runs fewer instructions can still take longer. So
# run it by hand on a quiet machine, from the top of the package.
set -eu
baseline=${1:-fc70b66}
pairs=15

# Two builds can differ by a few percent just for where their code lands.
max_ratio=1.04

. test/support/user_project.sh
mkdir ../baseline
git -C "$package" archive "$baseline" | tar -x -C ../baseline
cp -R . ../earlier
(cd ../earlier && stet add ../baseline lab/units)

# Builds the project in the folder $1, and is silent unless that fails.
build() {
  (cd "$1" && stet build) > ../log 2>&1 || { cat ../log; exit 1; }
}

# Prints the median of the awk expression $1 over the pairs of times.
median() {
  awk "{ print $1 }" ../times | sort -g | sed -n "$((pairs / 2 + 1))p"
}

# Compares one kind of record, with and without places. It takes a title, the record's fields, their
# declarations, and their values in record i. Those can use k, which is i % 4000.
record() {
  title=$1 fields=$2 declarations=$3 values=$4
  compare 3
  compare none
}

# Times the conversion of a million records with $1 places. Each case is a program of its own, since
# what the compiler inlines depends on the rest of the program.
compare() {
  tee ../earlier/src/main.stet > src/main.stet <<END
import lab/units { Measured, unit }

type Thousandths = Decimal(3)

data Record { $fields }
Record is Measured { $declarations }

fn main() {
  records = List.filled_by(1_000_000, i => {
    k = i % 4000
    Record { $values }
  })

  var converted = List<Record>(), bad = List<units.BadValue>()
  start = Clock.monotonic()
  for _ in 0..5 {
    converted = units.convert(records, units.as_declared, units.us_customary, places: $1) catch e {
      :bad_values(values) = take e else panic("the type was refused")
      bad = values
      continue
    }
  }

  Log.line("{(Clock.monotonic() - start).micros() / 5}")
  Console.print("{converted.first_items(4000)} {units.Failure.bad_values(bad.first_items(4000))}")
}
END

  build ../earlier
  build .
  for _ in $(seq $pairs); do
    echo "$(../earlier/tmp/main 2>&1 > ../earlier.out) $(tmp/main 2>&1 > ../now.out)"
  done > ../times

  ratio=$(median '$2 / $1')
  verdict=ok
  if awk "BEGIN { exit !($ratio > $max_ratio) }"; then verdict=SLOWER status=1; fi
  if ! [ -s ../now.out ] || ! cmp -s ../earlier.out ../now.out; then verdict=WRONG status=1; fi
  printf '%-34s places: %-4s %6.1f ms, now %6.1f ms  %.2fx  %s\n' \
    "$title" "$1" "$(median '$1 / 1000')" "$(median '$2 / 1000')" "$ratio" $verdict
}

status=0
mm='unit(:length, "mm")'
ft='unit(:length, "ft")'
yd='unit(:length, "yd")'
celsius='unit(:temperature, "degC")'
range='.between(0.0, 5000.0)'

for float in F64 F32; do
  record "$float" "bore: $float" "bore as $mm" "bore: $float(k) + 0.5"
  record "$float in a range" "bore: $float" "bore as $mm$range" "bore: $float(k) + 0.5"
done

# Real readings have no pattern from which a processor could guess which way each one rounds.
scattered='i * i % 1_000_003'
for type in F64 F32 Int Thousandths; do
  title="$type, scattered" fields="bore: $type" declarations="bore as $mm"
  values="bore: $type($scattered)"
  compare 3
done

# Yards are a whole number of feet, so that every type can hold the result without places.
for type in F64 F32 Int u16 Thousandths; do
  record "$type in yards" "bore: $type" "bore as $yd" "bore: $type(k)"
  record "$type in yards, in a range" "bore: $type" "bore as $yd$range" "bore: $type(k)"
  record "$type in feet, in a range" "bore: $type" "bore as $ft$range" "bore: $type(k)"
done

title='Int in a range' fields='bore: Int' declarations="bore as $mm$range" values='bore: k'
compare 0

record 'three F64s and a count' 'bore: F64, wear: F64?, heat: F64, passes: Int' \
  "bore as $mm$range, wear as $mm, heat as $celsius, passes as units.count" \
  'bore: F64(k) + 0.5, wear: 0.25, heat: F64(i % 90), passes: i'
record 'four types of number' 'a: F64, b: F32, c: Int, d: Thousandths' \
  "a as $mm$range, b as $mm, c as $yd$range, d as $yd" \
  'a: F64(k), b: F32(k), c: k, d: Thousandths(k)'
record 'long lists of F64s, in a range' 'bores: List<F64>' "bores as $mm$range" \
  'bores: List.filled_by(if k == 0 { 16_000 } else { 0 }, n => F64(n) / 4.0)'

# These take the rarer ways through the code.
record 'F64 on a scale with an offset' 'heat: F64' "heat as $celsius$range" 'heat: F64(k) / 7.0'
record 'F64 half way between two steps' 'bore: F64' "bore as $ft" 'bore: F64(k) + 0.0005'
record 'F64 that would round out of range' 'bore: F64' "bore as $mm.at_most(1000.0)" \
  'bore: 1000.0 - F64(k) / 1e6'
record 'F64 that needs extra places' 'bore: F64' "bore as $mm.at_least(0.01)" \
  'bore: 0.01 + F64(k) / 1e5'
record 'F64 out of range' 'bore: F64' "bore as $mm$range" 'bore: F64(k) + 6000.0'

exit $status
