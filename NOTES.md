# Notes

## Rules that must always hold
1. A converted number measures the same amount as before. If I ask for places, it's less than one of its last places from that amount, apart from the error of any conversion.
2. My text, flags and counts, the lengths of my arrays and the presence of my optional members are the same after conversion as before.
3. Converting my record into the system that it's already in gives me an equal record, even if I ask for places.
4. If any numeric field has no declaration, nothing is converted, and I'm told the paths of exactly those fields.
5. A value outside its field's range is reported with its path, and one inside it is never reported, whatever the units and the places. Rounding never takes a value out of its range, and a rounded value is never reported as out of range when I convert it back.
6. A number that its field can't hold after conversion is reported, and never cut to fit. It's only rounded if I ask for places.
7. If my record converts, no field that declares a unit was left in the old system, and no declared range went unchecked, in any type that the package can look inside.
8. The unit that the list gives for a field is the one that a conversion to that system leaves its numbers in, and that a conversion from that system reads them in.
9. Each of these rules holds whether or not my fields and systems have roles.
10. Systems without roles give the same answers, as fast, whether or not my fields have roles.
11. A conversion that isn't given places rounds nothing, and is no slower for their being on offer.
12. If my record converts, no whole number in it shares a unit's declaration with a float or a Decimal.

## Other rules
- A range is written in its field's declared unit, and is converted with the value. So 0 to 100 m allows 300 ft, and a report gives the value and the range in feet, or whatever that field's own target unit is. The list of units gives the same range.
- A report quotes a value in an unchanged unit as its own type has it, even if its range is declared in another unit. The range's ends are always printed as F64s, and a Decimal under a millionth has an exponent, as a float does.
- An integer isn't a count unless it says so, or an `Untouched` mark covers it.
- A value out of range fails the whole call, even if the record is already in the target system.
- A remainder past the 14th digit isn't a cut. So an Int of 23,019,135 lb becomes 10,441,304 kg, though it's 0.00000005 kg less than that. At 13 digits, a whole number of pounds can pass as whole kilograms and be 0.04 kg out.
- An F32 has a margin of about 7 digits at the ends of its range, so that one at an end survives a round trip. So 0.99999994 passes `at_least(1.0)`, and -0.00004 degC passes `at_least(0.0)` on its way to kelvin.
- A range includes both of its ends. One whose ends are backwards or NaN stops the build.
- Conversions are done in F64, and are right to about 14 digits. A converted value that misses an end of its range by less than that (about 7 digits for an F32) is accepted, and comes out as that end if its unit changes. For a scale with an offset, such as a temperature, those digits count from the furthest zero of the scales involved. Each zero is itself right to about 15 digits of its distance from the base unit's, and two that agree that closely are the same zero. There's no margin for an F64, an integer or a Decimal whose declared, source and target units are the same, or that has no unit.
- A finite end of a range keeps out the infinities in every unit, and one that keeps out zero still does after a change of scale.
- Without places, a number whose own unit doesn't change is never altered, whatever happens to others of its dimension. With places, it's rounded like any other measurement, unless the two systems are equal.
- A float's field can't hold a converted value that's so near zero that it would lose digits: under about 2e-308 for an F64, and 1e-38 for an F32. Zero itself is fine. With places such a value is rounded, unless it's under 2e-308 and its range leaves out zero or other values on its side that are so small.
- NaN and the infinities pass through a field that has no range. NaN is outside every range.
- An integer or a Decimal that has more than about 13 digits, before or after a change of unit, is reported, since its last digit couldn't be trusted. With places, digits are only counted down to the place that it's rounded to.
- A range is checked before rounding, so a value outside it is reported even if it would round into it.
- If the nearest rounded number is zero and the range leaves out zero, the value gets the fewest extra places at which its nearest isn't zero, and is rounded to those as usual. The next rule's limit on places applies, and so does what it does failing that.
- If the nearest rounded number is otherwise outside the range, the one on the value's other side is used. If both are, the value gets the fewest extra places that keep it inside, up to its field's own, or 9 for a float. Failing that, it's converted as it would be without places. But an integer is refused if its nearest whole number is too large or small for its type, even if the one on its other side fits.
- A rounded decimal only gets an F64's margin at the ends of its range, even in an F32's field. It counts as outside if a conversion back to the source would report it.
- A number counts as half way if it's within the margin that the end of a range has after a change of unit, so about 14 digits, or 7 for an F32. One that's so long that it's also within that margin of a rounded number just goes to the nearest. A Decimal whose unit doesn't change is rounded exactly, however long it is.
- A type's own `where` applies to the bare converted number, after any rounding, and isn't converted as a declared range is. A value that breaks it is reported with its path, unless a value inside it was reported already.
- In a system, a field is in the unit for its dimension and role, if there is one. Otherwise it's in its dimension's unit, so a field that's declared in mm becomes metres in `si`. A field that the system has neither for is refused, unless the system was made from `as_declared`.
- A role is any text, even an empty one, and is matched exactly. One on a count or a pure number stops the build, and so does a second role on one field.
- Once a system has any role in a dimension, it refuses each field of that dimension whose role it doesn't have. That goes for a system made from `as_declared`, and for one whose only role is used by no field. A field with no role isn't refused for this. A field that has other problems too is told about its role.
- Apart from that, a system's role that no field uses is ignored, and the lookup isn't asked about its unit. A unit that can't be used only spoils the fields that would be in it.
- The list of units has the paths and the order that a refusal for missing units would have, so a field that holds a tuple has an entry for each number in it. An entry has its field's role even if the system has no roles.
- The caller's lookup comes before the built-in units, and is asked about each name once in a call.
- A type is refused if its line skips a field, or puts a declaration on a field that has no number for it to reach, such as a text or a nested record. Inside an `Untouched` type, a skipped field is taken on trust, and a plain `count` or `unitless` is never refused.
- An optional number, or a record of one number, isn't just a name for that number, so `Untouched` doesn't cover its float. A Decimal with no places is still a Decimal.
- A field's declaration reaches the floats and Decimals in a marked distinct type, such as a `distinct List<F64>`, so a unit or a range there is refused. It doesn't apply to whole numbers in that type, or to a marked name for one number.
- A whole number that's refused for sharing a unit with a float or a Decimal is listed again if that unit or its role can't be used. Inside a mark, it's only refused for the mark.
- A field that's refused for being inside a mark is told the nearest marked type around it.
- A Map's keys have the path `name.keys[]`, and a Set's items have `name[]`.
- A type that contains itself has each of its fields named once for each way to reach it without going round the cycle. If the cycle passes through a mark, its units and ranges are refused where the walk meets them inside the mark.
- Unless it's inside an `Untouched` type, a Deque, a Heap or a type that can't be looked inside doesn't compile as part of a record to convert. Nor does a Map or a Set whose keys aren't Untouched: bare numbers and tuples can't be keys, and a type of the caller's own needs that line.
- These limits of size stand:
  - The build and each call do work for every path through the type. With 24,000 paths a call takes 4 ms, whatever the record holds. Ten record types that each contain all the others don't build. Paths inside an `Untouched` type count only in the build, and only if the type is refused for what a mark hides.
  - A record of a few numbers that's nested 100,000 deep converts, and one that's 200,000 deep panics. Others can panic sooner. One that contains itself through a fixed-size array, or is refused for its type's own `where`, takes time by the square of its depth.
  - A value that's shared through `Frozen` is converted once for each use, and the results aren't shared.
  - A record type of 960 fields stops its user's `stet prove`, and a variant of thousands of cases may. One of 300 cases doesn't, and nor do 8 by 8 by 8 nested floats.
