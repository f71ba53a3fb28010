# Notes

## Open questions
- **Is "closer" a difference or a ratio?** It's taken as the plain difference, since the spec speaks of ties. So 1.049 kΩ snaps to 1 kΩ in E24, though by ratio it's nearer to 1.1 kΩ.
- **Are 10 kΩ from E24 and 10 kΩ from E96 the same part?** They're taken as two, since a series stands for a tolerance, and they're ordered separately.
- **What happens to the other fields of a stage that has a refused value?** The whole stage stays off the sheet, so that nobody orders half of it without noticing.
- **What about an ideal value that's already outside its range?** The spec speaks of rounding that leaves the range. A range is a `where`, so such a value can't be put in the record at all, even if it would snap back inside. It's stopped in the caller's code, and isn't a refusal.
- **Does a condition between fields, such as `low < high`, count as a range?** It's taken to, since the parts would otherwise make a stage that its own type rules out.
- **Should a range that's a `claim` on the whole record stop the build?** Stet doesn't run `claim @fits()` unless `fits` is a spec function, so a value that breaks it gets past rule 3 in a program that was never proved. The user's `stet prove` and release do turn it down. The package can't tell which claims run, so the other choice is to refuse every claim, including those that work.
- **Must one call report every refusal?** It's taken not to. A condition that also reads a refused field is only reported once that's mended. The stage stays off the sheet either way.
- **Should a range's end allow for a float's error?** It doesn't, so `it >= 2.2 * 1e-9` refuses 2.2 nF, just as the user's own type does.
- **Is a `table`'s column a component?** It's taken not to be, since it isn't a field, and the package can't see it. Nor can it see a component in a field that the user skips. Those are the two ways round rule 5.

## Rules that must always hold
1. Every value on my sheet can be bought: it belongs to the series that its field names.
2. No member of that series, in any decade, is closer to my ideal value. In a tie I get the lower one.
3. A value that snaps out of its declared range never reaches the sheet, and I'm told its stage and field.
4. Each quantity is the number of fields that snapped to that part, and no part is listed twice.
5. No resistor or capacitor in my record is silently left out.

## Other rules
- An ideal value is the decimal that its float prints as, so 1.05e-9 is an exact tie in E24.
- Zero, a negative value, an infinity and NaN have no nearest member, and are refused with their place.
- A component with no `where` has no limits, and a series goes on through every decade.
- A stage's refusals are reported together. But a condition may only be reported once the other refusals on the fields that it reads are mended, or on the fields that those have to match.
- A condition on a record is refused at each component that breaks it alone, however deeply that's nested. One that only has to match another isn't blamed if snapping them together mends it, unless more than 8 break that one condition alone. If none is at fault, it's refused at the innermost value that holds all the components that it reads.
- A condition that goes through a list, an array or a Map is refused at each item that breaks it alone. It's refused at the list if that has over 100 components, or if more than 8 break the condition alone. A range on the item's own type is always refused at the item.
- A refusal quotes the condition's message if it has one, and otherwise its source.
- A condition could read a skipped field if it names that field, or uses the whole of a value that holds one, as a helper, a method or `all` does. That stops the build, whether or not it really reads the field.
- Resistors come before capacitors, each by rising value, and then from the coarsest series to the finest. Stages are listed in the order that they were added.
- Adding a name twice counts both stages, and lists the name once.
- Values print with the prefixes f to T, and beyond those with an exponent, as in `470e-18 F`.
- A control character in a name prints as U+FFFD in the table, so that it can't break a row.
