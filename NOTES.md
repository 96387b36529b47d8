# Notes

## Rules that must always hold
These hold whatever the units, the roles and the places.
1. A converted number measures the same amount as before, apart from the error of any conversion. One that its field can't hold is reported, and never cut to fit. It's only rounded if I ask for places, and is then less than one of its last places from that amount.
2. My text, flags and counts, the lengths of my arrays and the presence of my optional members are the same after conversion as before. So a record never converts if a whole number in it shares a unit's declaration with a float or a Decimal.
3. Converting my record into the system that it's already in gives me an equal record.
4. If any numeric field has no declaration, nothing is converted, and I'm told the paths of exactly those fields.
5. A value outside its field's range is reported with its path, and one inside it is never reported. Rounding never takes a value out of its range, and a rounded value is never reported as out of range when I convert it back.
6. If my record converts, no field that declares a unit was left in the old system, and no declared range went unchecked, in any type that the package can look inside.
7. The unit that the list gives for a field is the one that a conversion to that system leaves its numbers in, and that a conversion from that system reads them in.

## Other rules

### Declarations and marks
- An integer isn't a count unless it says so, or a mark covers it.
- A type is refused if its line skips a field, or declares a field that has no number for the declaration to reach, such as a text or a nested record.
- Outside a mark, a Deque, a Heap or a type that can't be looked inside stops the build. So does a Map or a Set whose keys aren't `Untouched`, as bare numbers and tuples aren't.
- Inside a mark, an undeclared float or Decimal is a missing unit, and a unit or a range is a bad field that names the nearest marked type. A plain `count` or `unitless` is never refused there.
- An optional number, or a record of one number, isn't a name for that number, so a mark doesn't cover its float. A Decimal with no places is still a Decimal.
- A field's declaration reaches the floats and Decimals in a marked distinct type, such as a `distinct List<F64>`, so a unit or a range there is refused. It doesn't apply to whole numbers in that type, or to a marked name for one number.
- A mark also takes on trust a field that a `Measured` line skips, and a record that skips a field for another trait, such as Json, and has no line for this package.
- A mark needs `may read` if its type holds one that's private to its module, and another module converts it. A marked generic type asks for `T: units.Inspected`, which every type meets, and which `Measured` and `Untouched` include.

### Systems and roles
- A role is any text, even an empty one, and is matched exactly. It reaches wherever its unit does, and fields can share one. One on a count or a pure number stops the build, and so does a second on one field.
- A field is in its dimension's unit if it has no role, or if the system has no roles in that dimension. If the system has no such unit, the field is refused, unless the system was made from `as_declared`.
- A system refuses a role that it lacks even if it was made from `as_declared`, or no field uses its other roles. A field that has other problems too is told about its role.
- The lookup comes before the built-in units. It's asked about each name once in a call, and not about the unit of a role that no field uses. A unit that can't be used only spoils the fields that would be in it.

### Ranges and accuracy
- A range includes both of its ends. One whose ends are backwards or NaN stops the build.
- A value out of range fails the whole call, even if the record is already in the target system.
- NaN and the infinities pass through a field that has no range, and aren't rounded. NaN is outside every range. A finite end keeps out the infinities in every unit, and one that keeps out zero still does after a change of scale.
- Conversions are done in F64. A value that misses an end of its range by less than the margin comes out as that end if its unit changes. If a field's declared, source and target units are the same, or it has no unit, only an F32 has a margin, so an F32 of 0.99999994 passes `at_least(1.0)`.
- On a scale with an offset, the margin's digits count from the furthest zero of the scales involved, so an F32 of -0.00004 degC passes `at_least(0.0)` on its way to kelvin. Each zero is right to about 15 digits of its distance from the base unit's, and two that agree that closely are the same zero.
- A remainder past the 14th digit isn't a cut, so an Int of 23,019,135 lb becomes 10,441,304 kg. At 13 digits, a whole number of pounds can pass as whole kilograms and be 0.04 kg out.
- An integer or a Decimal that has more than about 13 digits, before or after a change of unit, is reported. With places, digits are only counted down to the place that it's rounded to.
- A float's field can't hold a converted value that's nearer to zero than about 2e-308 for an F64, or 1e-38 for an F32, apart from zero itself. With places such a value is rounded, unless it's under 2e-308 and its range leaves out zero or other values on its side that are so small.

### Rounding
- Places outside 0 to 9 stop the build.
- Between two different systems, a measurement is rounded even if its own unit doesn't change. A float gets the float that's nearest to the rounded decimal, and a zero has no minus sign.
- A range is checked before rounding, so a value outside it is reported even if it would round into it. Reports have unrounded numbers.
- A number counts as half way if it's within the margin that a change of unit has. One that's so long that it's also within that margin of a rounded number just goes to the nearest. A Decimal whose unit doesn't change is rounded exactly, however long it is.
- A number whose nearest rounded number doesn't fit its type is refused. If the nearest fits but is outside the range, the one on the value's other side is used. But if that nearest is zero, or both are outside, the value gets the fewest extra places at which this gives a number in range, up to its field's own, or 9 for a float. Failing that, it's converted as it would be without places. So with 0 places, 2 mm of at least 1 mm goes to 0.002 m, and is refused if it's an integer.
- A rounded decimal only gets an F64's margin at the ends of its range, even in an F32's field. It counts as outside if a conversion back to the source would report it.

### Reports and the list of units
- A report gives the value and the range in the field's target unit. The range's ends are always printed as F64s.
- If a value's unit doesn't change, a report that it's out of range quotes the shortest number that names it in its own type, and a Decimal under a millionth has an exponent. A number that's too long for an F64 is in the `BadValue`'s `digits`, which a `Failure` prints, but its `problem` alone doesn't.
- A value that breaks its type's own `where` is reported with its path, unless a value inside it was reported already.
- A whole number that's refused for sharing a unit is listed again if that unit or its role can't be used. Inside a mark, it's only refused for the mark.
- A Map's keys have the path `name.keys[]`, and a Set's items have `name[]`. The value that I passed has an empty path, which a message leaves out or calls `the value`.
- A type that contains itself has each of its fields named once for each way to reach it without going round the cycle. If the cycle passes through a mark, its units and ranges are refused where the walk meets them inside the mark.
- The list of units has the paths and the order that a refusal for missing units would have, so a tuple has an entry for each number in it. It has counts and pure numbers, but nothing inside a mark. An entry has its field's dimension and role, even if the system has no roles.

### Time and size
- No conversion, with or without places, takes longer by the clock than it does at commit fc70b66 on the same machine, beyond the noise between runs. Nor do my own proofs.
- The build and each call do work for every path through the type, which is about 4 ms a call for 24,000 paths. Ten record types that all contain each other don't build. Paths inside a mark count only in the build, and only if the type is refused for what a mark hides.
- A record that nests through a fixed-size array, or is refused for its type's own `where`, takes time by the square of its depth. The second takes about two minutes at 100,000 deep.
- A value that's shared through `Frozen` is converted once for each use, and the results aren't shared.
