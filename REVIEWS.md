# Reviews

## 2027-01-07, of f8dfae2

### What I tried
- 400,000 generated numbers with places, against exact fractions: F64, F32, Int, u8 and Decimals, in lengths, temperatures and pressures, with and without ranges, and each converted back. Then every whole end of a range from -100 to 1000, between each two temperature scales, with 0 to 9 places and with none.
- From a user's own package: generic, refined, distinct, boxed and frozen types, two types of one name inside a mark, recursive variants, a type with a claim, odd Map keys, and that user's `stet prove`. I also checked the built-in factors by hand.
- A list of 2 million records, an array of 200,000 numbers, and records nested 100,000 deep, with good values and with bad ones.

### Bugs, worst first
**1. Rounding takes an F32 temperature out of its range, and the record then won't convert back.**

```stet
data A { t: F32 }
A is Measured { t as unit(:temperature, "degF").between(0.0, 100.0) }

kelvin = convert(A { t: 0.0 }, as_declared, si, places: 4)
convert(kelvin, si, as_declared)
```

- Right answer: 0 degF is 255.372222… K, so 255.3722 is below the range. The first call should give 255.3723, or at the least a number that the second call accepts. NOTES.md's rule 5 and README.md say that rounding never takes a value out of its range, and NOTES.md says that an F32 at an end survives a round trip.
- What it did: the first call gave 255.3722, and the second failed with `t: -0.0000537109375 degF should be from 0 to 100 degF`. With 3 places, 5 places or none, both calls succeed.
- From degF to K with 4 places, this hit 235 of the 2,202 whole ends that I tried. It also hit a few from degF to degC with 5 or 6 places, and degR to degC with 4. It never happened to an F64, or without places.

**2. A record that's nested no more than 100,000 deep can panic.**
- Input: a chain of `data W { f0: F64, …, f19: F64, next: Box<W>? }`, with each float 1 m, to `us_customary`, in a program from `stet build`.
- Right answer: the converted chain. README.md and NOTES.md say that a record 100,000 deep converts, with no condition on its type.
- What it did: 40,000 deep converted, and 50,000 ended the program with `stopped: Depth`. With five floats and a text, 90,000 converted and 100,000 panicked.
- One bad value does it too. Take `type V = stop(F64) | go(F64, V)`, in metres, with `stop` at most 10. At 100,000 deep, a `stop` of 1 converts, but a `stop` of 20 panics where it should be reported with its path. So does a record that nests through a Map.

**3. Refusing a deep record for its type's own `where` takes minutes.**
- Input: a chain of 100,000 `data R { length: F64, next: Box<R>? } where length < 10.0`, with `length` in metres and 5 at each level, to `us_customary`.
- Right answer: one report, for the innermost record, in well under a second. The same chain with lengths of 1 converts in 0.04 s, and the limits of size give time by the square of the depth only for fixed-size arrays.
- What it did: the right report, after 109 s. It took 1.1 s at 10,000 deep, and 5.1 s at 20,000.

### For the owner to decide
NOTES.md or README.md allows each of these, but each could hurt a user. I saw them all.
- **Staying in range can silently multiply a value.** An Int of 2 mm, `at_least(1.0)`, goes to `si` with 3 places as 1 m, which is 500 times as much. So does a float with 0 places. Without places the Int is refused. Should this be refused too?
- **A mark on a record with any private field hides its measurements.** With `type H { pub p: Probe, id: Int }` and `H is Untouched`, a Probe's 1 m stays 1 while the field beside H becomes 3.28 ft, with no warning. It takes only `type` in place of `data`, and no `may read`.
- **A declaration passes over a marked number in a tuple.** With `Mm` a marked `distinct F64`, an `(F64, Mm)` field of at most 5 m takes (1, 9) to (3.28…, 9). The 9 is neither converted nor checked.
- **An F32's margin for halves is wide enough to change an ordinary answer.** 500 psi is 3,447,378.65 Pa. Without places it gives 3447378.8, but with 0 places 3447378. In a field that's declared in K, 0.00014 degC goes to 0.0002 degC with 4 places, though its unit doesn't change.
- **A tight range defeats places.** A `Decimal(3)` bore of 25.01 mm, from 25 to 25.021, goes to `us_customary` with 3 places as `the field can't hold 0.08205380577427822`, though the ticket says that it isn't refused for needing more. To inches with 2 places, it's 0.985.
- **Whether a record in metres is rounded depends on what its system is called.** 1.23456 m with 2 places is 1.23 from `as_declared` to `si`, but 1.23456 from `si` to `si`. The first isn't SPEC.md's equal record, and the second isn't the ticket's rounding.
- **Too many digits are counted in the source's unit too.** A `Decimal(3)` of 489,552,000,000 um is refused on its way to metres with 2 places, though it's exactly 489,552 m.
- **A type's own `where` isn't converted, and rounding ignores it.** With `F64 where it < 100.0`, 50 m is refused on its way to feet. With `where it > 0.0`, 0.001 m is refused with 2 places.

## 2027-01-07, of 67c8d8b

No code has changed since the review above, so its bugs and gaps stand, and aren't repeated here.

### What I tried
- 250,000 generated numbers in a caller's own units, against exact fractions, with and without places and ranges. They had offset scales, a role, and different declared, source and target units. The types were i8 to i128, u8 to u64, both floats, and Decimals of 0 to 18 places. No answer was wrong by more than the margin.
- A user's `stet prove` on some 50 shapes of type: variants with many cases, trees of records, nested maps and arrays, mutual recursion, and types with their own `==`.
- Types of one name in two folders and in two packages, lines that conflict or are misplaced, and std's own types inside a mark.
- A Map of a million entries, good and bad, an array of 1,024 by 1,024, and lists of 2 million with roles and places. Each took under half a second.

### Bugs, worst first
**1. A type that's within the limits of size can stop its user's release.**

```stet
type Element = e0 | e1 | … | e299
data Sample { element: Element, mass: F64 }
Sample is Measured { mass as unit(:mass, "g") }

samples: List<Sample> = [Sample { element: :e1, mass: 1.0 }]
convert(samples, as_declared, us_customary)
```

- Right answer: the user's `stet prove` and `stet release` pass. README.md says to pass a whole list in one call, and the only type that it and NOTES.md say stops a proof is a record of 960 fields. Element doesn't even hold a number.
- What it did: in a new project with just that call, `stet run` gave the right answer. But `stet prove` failed after 18 s, and with `--thorough` after 30 s, with `the claim at deps/lab.units/src/measured.stet:30 isn't proved`. `stet release` built nothing. It's proved with 249 cases, or with `Element is Untouched`.
- A list of records of 8 records of 8 records of 8 F64s, each in metres, fails in the same way, at lines 30 and 31. That's 512 numbers, and no record has more than 8 fields. It's proved with 7 at each level, with 9 in the outer record, or when it's not in a list.
- So does a variant of 250 cases, each an `(F64, Int)` with a unit and a range, converted alone and in a list. There `--thorough` took 8 minutes to fail. With 80 cases it's proved in 22 s.

**2. With places, an integer in its range is refused if the nearest whole number is outside both the range and its type.**

```stet
data Reel { length: u8 }
Reel is Measured { length as unit(:length, "m").at_most(78.0) }

convert(Reel { length: 78 }, as_declared, us_customary, places: 0)
```

- Right answer: 255. The value and the range's end are both 255.9 ft, so 256 is out of range, and NOTES.md says that "the one on the value's other side is used". README.md says that an integer isn't refused for needing more places "so long as its field can hold some number in its range". A u16 does give 255.
- What it did: it failed with `length: the field can't hold 255.90551181102362`.
- The low end does it too. A u8 of 31 degF, from 31 to 212, goes to degC with 0 places as `the field can't hold -0.5555555555555556`, where an i8 gives 0.

### For the owner to decide
NOTES.md or README.md allows each of these, but each could hurt a user. I saw them all.
- **A count in a case is converted along with the measurement beside it.** With `cut(pieces: Int, length: F64)` and `cut as unit(:length, "m")`, 3 pieces become 3,000 in millimetres, and 10 in feet with places. There's no warning, and `pieces as count` doesn't build. SPEC.md says that counts are untouched, but here that takes a record or a marked type of their own.
- **A line for Json can switch off the check of a mark.** Inside a mark, `data Saved { probe: Probe, cache: Text = "" }` is rightly refused for its Probe. Add `Saved is Json { skip cache }`, and the conversion succeeds, with that Probe's 1 m still 1 while one outside the mark becomes 3.28 ft. A `sorted.SortedMap` of Probes, or a `half.F16`, is passed over in the same way inside a mark.
- **A role that's given to the wrong dimension passes unnoticed.** With `us_customary.using_role(:area, "bore", "in")`, a bore of 38.1 mm becomes 0.125, in feet, where 1.5 was meant. A misspelt role would be refused, but this isn't, though `in` is no unit of area.
- **An F32's margin lets a temperature below absolute zero through.** -0.00003 K, in a field that's `at_least(0.0)`, is reported on its way to `si`, but goes to `us_customary` as -459.67.
- **A Decimal's trailing zeros count as digits.** Without places, a `Decimal(14)` of 1 m is refused on its way to centimetres, as having too many digits to convert exactly.
- **Two of the limits of size come early.** 25 records, each holding the one before twice through `Frozen`, took 1.3 s, and each one more doubles that. A chain through a fixed-size array took 9.6 s at 40,000 deep.
