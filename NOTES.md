# Notes

## Open questions
None.

## Rules that must always hold
1. Every value on my sheet can be bought: it belongs to the series that its field names, and to the one that it's listed under if it has been moved. That goes for both parts of a pair.
2. When I get one part, no member of its field's series, in any decade, is closer to my ideal value. In a tie I get the lower one.
3. A value that snaps out of its declared range never reaches the sheet, whatever my fields are called, and I'm told its stage and field. A pair's value is its sum.
4. Each quantity is the number of that part that I have to solder, and no part is listed twice.
5. No resistor or capacitor in my record is silently left out.
6. Every field of a stage that's added with an accuracy is within it. It has its nearest member if that's within the accuracy, and otherwise its nearest pair.
7. The stage that I get back has exactly the values that the sheet orders for it.
8. Moving never changes the value at any place, and never loses or adds a part.
9. The sheet that I started a move from is unchanged.
10. Every refusal names a place that my stage has, whatever its fields and keys are called.
11. A refused value keeps its whole stage off the sheet, which is left unchanged.

## Other rules
- "Closer" is the plain difference, and not a ratio. So 1.049 kΩ snaps to 1 kΩ in E24.
- 10 kΩ from E24 and 10 kΩ from E96 are two parts, since a series stands for a tolerance.
- An ideal value that's outside its range can't be put in the record at all, even if it would snap back inside. It's stopped in the caller's code, and isn't a refusal.
- A condition between fields, such as `low < high`, counts as a range.
- A range that's a `claim` doesn't stop the build, even if Stet can't run it. A value that breaks such a claim gets past rule 3 in a program that was never proved, and the user's `stet prove` and release turn it down.
- A range's end doesn't allow for a float's error, so `it >= 2.2 * 1e-9` refuses 2.2 nF, just as the user's own type does.
- A `table`'s column isn't a component, and the package can't see one in a skipped field. Those are the two ways round rule 5.
- An ideal value is the decimal that its float prints as, so 1.05e-9 is an exact tie in E24.
- Zero, a negative value, an infinity and NaN have no nearest member, and are refused with their place.
- A component with no `where` has no limits, and a series goes on through every decade.
- A stage's refusals are reported together. But one call needn't report them all: a condition may only be reported once the other refusals on the fields that it reads are mended, or on the fields that those have to match. That includes a field that misses its accuracy.
- A condition on a record is refused at each component that breaks it alone, however deeply that's nested, unless snapping others with it mends that. Any other fault is refused at the innermost value that breaks the condition alone, or else at the one that holds all the components in question. A value isn't refused for a condition if something inside it is.
- A condition that goes through a list, an array or a Map is refused at each item that breaks it alone, within the limits that README.md gives.
- When components with equal ideal values have to be snapped apart to find a fault, the earlier field is kept below the later one where that's possible.
- A refusal quotes the condition's message if it has one, and otherwise its source.
- A condition could read a skipped field if it names that field, or uses the whole of a value that holds one, as a helper, a method or `all` does. That stops the build, whether or not it really reads the field.
- Resistors come before capacitors, each by rising value, and then from the coarsest series to the finest. Stages are listed in the order that they were added.
- Adding a name twice counts both stages, and lists the name once.
- Values print with the prefixes f to T, and beyond those with an exponent, as in `470e-18 F`.
- A control character in a name prints as U+FFFD in the table and in a pair's line, so that it can't break a row.
- A value is within an accuracy if it differs from the ideal by no more than that percentage of the ideal. That's exact, on the decimals that the ideal and the accuracy print as.
- An accuracy may be zero. A negative, infinite or NaN one gets a single refusal, at the stage as a whole, even if the stage has no components.
- A call with an accuracy fails with `AccuracyRefused`, whose reason is one of its own or holds an ordinary `Reason`. `Reason` gets no new cases, since a program that matches on all of them would stop building.
- A pair is two members of the field's series, from any decades. They may be equal, and the smaller is at least a hundredth of the larger.
- The nearest pair has the sum that's closest to the ideal. A tie goes to the lower sum, and then to the most nearly equal parts.
- A field whose nearest pair misses the accuracy is refused for that alone, with its nearest member, that pair and the accuracy.
- Ranges and conditions are tested on a pair's sum, as if it were written out, and not on its parts. They never steer the choice. Such a refusal names both parts.
- A pair is one component, for the limits of 8 and 100 above.
- A pair's larger part is listed as `c1 1/2`, and its smaller as `c1 2/2`. If the component is the whole stage, they're just `1/2` and `2/2`. The rows as data have the same labels in the place's `field`, since a new field in `Place` or `Line` would stop a program that takes one apart from building.
- If there are pairs, the table is followed by a blank line and a line for each, in the order that they were added.
- A stage as built has each component's part or sum, and its other data as it was. A stage that would be refused gives the same refusals instead.
- Asking for a stage as built stops the build if its type has a skipped field, at any depth. Adding it still works.
- A part or a sum that's beyond a float's range, such as 1.8e308, comes back as an infinity, and ranges are tested on that.
- Moving takes the parts of one kind up to a named series, from the coarser ones only, and snaps nothing again. Lines that become the same part are one line, with its places in the order that they were added.
- A part whose value the finer series lacks stays in its own series, and the others still move. Each part of a pair is decided by itself, so a pair can end up in two series.
- A moved pair keeps its labels, and its line below the table.
- A move only covers what's on the sheet at the time. A stage that's added later gets the series that its fields name.
