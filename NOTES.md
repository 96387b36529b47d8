# Notes

## Open questions about the spec
1. **What is "checked in the converted unit"?** Here a range is written in the field's declared unit, and is converted along with the value. So 0 to 100 m allows 300 ft, and a report gives the value and the range in feet. The other reading, that the bare numbers 0 and 100 apply in every unit, would make a depth valid in one lab and invalid in the next.
2. **Is every integer a count?** Here it isn't. An integer field has to say that it's a `count`, or else declare a unit, and the type is refused if it does neither. Otherwise a forgotten `length_mm: Int` would cross to feet unconverted.
3. **Does a record with a value out of range still convert?** Here it doesn't. The call fails and reports every such value, even if the record is already in the target system.

## Rules that must always hold
1. A converted number measures the same amount as before.
2. My text, flags and counts, the lengths of my arrays and the presence of my optional members are the same after conversion as before.
3. Converting my record into the system that it's already in gives me an equal record.
4. If any numeric field has no unit, nothing is converted, and I'm told the paths of exactly those fields.
5. A value outside its field's range is reported with its path, and one inside it is never reported, whatever the units.
6. A number that its field can't hold after conversion is reported, and never cut to fit.
