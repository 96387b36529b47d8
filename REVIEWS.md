# Reviews

## 2027-01-07, of f8dfae2

### What I tried
- 400,000 generated numbers with places, against exact fractions: F64, F32, Int, u8 and Decimals, in lengths, temperatures and pressures, with and without ranges, and each converted back. Then every whole end of a range from -100 to 1000, between each two temperature scales, with 0 to 9 places and with none.
- From a user's own package: generic, refined, distinct, boxed and frozen types, two types of one name inside a mark, recursive variants, a type with a claim, odd Map keys, and that user's `stet prove`. I also checked the built-in factors by hand.
- A list of 2 million records, an array of 200,000 numbers, and records nested 100,000 deep, with good values and with bad ones.

### Bugs, worst first
**1. Rounding takes an F32 temperature out of its range, and the record then won't convert back.**

```stet
data A { t: F32 }
A is Measured { t as unit(:temperature, "degF").between(0.0, 100.0) }

kelvin = convert(A { t: 0.0 }, as_declared, si, places: 4)
convert(kelvin, si, as_declared)
```

- Right answer: 0 degF is 255.372222… K, so 255.3722 is below the range. The first call should give 255.3723, or at the least a number that the second call accepts. NOTES.md's rule 5 and README.md say that rounding never takes a value out of its range, and NOTES.md says that an F32 at an end survives a round trip.
- What it did: the first call gave 255.3722, and the second failed with `t: -0.0000537109375 degF should be from 0 to 100 degF`. With 3 places, 5 places or none, both calls succeed.
- From degF to K with 4 places, this hit 235 of the 2,202 whole ends that I tried. It also hit a few from degF to degC with 5 or 6 places, and degR to degC with 4. It never happened to an F64, or without places.

**2. A record that's nested no more than 100,000 deep can panic.**
- Input: a chain of `data W { f0: F64, …, f19: F64, next: Box<W>? }`, with each float 1 m, to `us_customary`, in a program from `stet build`.
- Right answer: the converted chain. README.md and NOTES.md say that a record 100,000 deep converts, with no condition on its type.
- What it did: 40,000 deep converted, and 50,000 ended the program with `stopped: Depth`. With five floats and a text, 90,000 converted and 100,000 panicked.
- One bad value does it too. Take `type V = stop(F64) | go(F64, V)`, in metres, with `stop` at most 10. At 100,000 deep, a `stop` of 1 converts, but a `stop` of 20 panics where it should be reported with its path. So does a record that nests through a Map.

**3. Refusing a deep record for its type's own `where` takes minutes.**
- Input: a chain of 100,000 `data R { length: F64, next: Box<R>? } where length < 10.0`, with `length` in metres and 5 at each level, to `us_customary`.
- Right answer: one report, for the innermost record, in well under a second. The same chain with lengths of 1 converts in 0.04 s, and the limits of size give time by the square of the depth only for fixed-size arrays.
- What it did: the right report, after 109 s. It took 1.1 s at 10,000 deep, and 5.1 s at 20,000.

### For the owner to decide
NOTES.md or README.md allows each of these, but each could hurt a user. I saw them all.
- **Staying in range can silently multiply a value.** An Int of 2 mm, `at_least(1.0)`, goes to `si` with 3 places as 1 m, which is 500 times as much. So does a float with 0 places. Without places the Int is refused. Should this be refused too?
- **A mark on a record with any private field hides its measurements.** With `type H { pub p: Probe, id: Int }` and `H is Untouched`, a Probe's 1 m stays 1 while the field beside H becomes 3.28 ft, with no warning. It takes only `type` in place of `data`, and no `may read`.
- **A declaration passes over a marked number in a tuple.** With `Mm` a marked `distinct F64`, an `(F64, Mm)` field of at most 5 m takes (1, 9) to (3.28…, 9). The 9 is neither converted nor checked.
- **An F32's margin for halves is wide enough to change an ordinary answer.** 500 psi is 3,447,378.65 Pa. Without places it gives 3447378.8, but with 0 places 3447378. In a field that's declared in K, 0.00014 degC goes to 0.0002 degC with 4 places, though its unit doesn't change.
- **A tight range defeats places.** A `Decimal(3)` bore of 25.01 mm, from 25 to 25.021, goes to `us_customary` with 3 places as `the field can't hold 0.08205380577427822`, though the ticket says that it isn't refused for needing more. To inches with 2 places, it's 0.985.
- **Whether a record in metres is rounded depends on what its system is called.** 1.23456 m with 2 places is 1.23 from `as_declared` to `si`, but 1.23456 from `si` to `si`. The first isn't SPEC.md's equal record, and the second isn't the ticket's rounding.
- **Too many digits are counted in the source's unit too.** A `Decimal(3)` of 489,552,000,000 um is refused on its way to metres with 2 places, though it's exactly 489,552 m.
- **A type's own `where` isn't converted, and rounding ignores it.** With `F64 where it < 100.0`, 50 m is refused on its way to feet. With `where it > 0.0`, 0.001 m is refused with 2 places.
