# Notes

## Open questions
- **Should a refusal's place depend on whether a component snaps to exactly 1 Ω or 1 F?** It can today, if the same condition reads a list of over 100 components. The search for faults sorts such a list as if it were a component of value 1. So one stage is refused as a whole, while the same stage with every value a thousand times larger is refused at a field. The stage is refused either way. Giving the list no value would be simpler, but would change those answers, so it's kept.

## Rules that must always hold
1. Every value on my sheet can be bought: it belongs to the series that its field names, and to the one that it's listed under if it has been moved. That goes for both parts of a pair.
2. When I get one part, no member of its field's series, in any decade, is closer to my ideal value. In a tie I get the lower one.
3. A value that snaps out of its declared range never reaches the sheet, whatever my fields are called. A pair's value is its sum. README.md warns of the ranges that the package can't see.
4. Each quantity is the number of that part that I have to solder, and no part is listed twice.
5. No resistor or capacitor in my record is silently left out, unless it's in a `table`'s column or a skipped field.
6. Every field of a stage that's added with an accuracy is within it. It has its nearest member if that's within the accuracy, and otherwise its nearest pair.
7. The stage that I get back has exactly the values that the sheet orders for it.
8. Moving never changes the value at any place, never loses or adds a part, and leaves the sheet that I started from unchanged.
9. A refused value keeps its whole stage off the sheet, which is left unchanged. I'm told its stage and field, and that's a place which my stage has, whatever its fields and keys are called.

## Other rules
These are the ones that neither SPEC.md nor README.md gives.

### Values
- "Closer" is the plain difference, and not a ratio. So 1.049 kΩ snaps to 1 kΩ in E24.
- A component with no `where` has no limits. A part or a sum that's beyond a float's range, such as 1.8e308, is ordered as usual. It comes back as an infinity, and ranges are tested on that.
- A value is within an accuracy if it differs from the ideal by no more than that percentage of the ideal. The accuracy may be zero.

### Refusals
- A stage's refusals are reported together. But a condition may only be reported once the other refusals are mended on the fields that it reads, or on the fields that those have to match.
- A field that misses its accuracy is refused for that alone, and a value isn't refused for a condition if something inside it is.
- An invalid accuracy gets a single refusal, at the stage as a whole, even if the stage has no components.
- A refusal quotes the condition's message if it has one, and otherwise its source.
- A pair is one component, for README.md's limits of 8 and 100.
- When components with equal ideal values have to be snapped apart to find a fault, the earlier field is kept below the later one where that's possible.

### Building
- A condition could read a skipped field if it names that field, or uses the whole of a value that holds one, as a helper, a method or `all` does. That stops the build, whether or not it really reads the field.
- `Reason` gets no new cases, and `Place` and `Line` get no new fields, since a program that lists them all would stop building.

### The sheet
- Resistors come before capacitors, each by rising value, and then from the coarsest series to the finest. A line's places and the pairs' lines are in the order that they were added, even after a move.
- Adding a name twice counts both stages, and lists the name once.
- If a pair's component is the whole stage, its parts are labeled just `1/2` and `2/2`.
- Values print with the prefixes f to T, and beyond those with an exponent, as in `470e-18 F`.
- A control character in a name prints as U+FFFD in the table and in a pair's line, so that it can't break a row.
