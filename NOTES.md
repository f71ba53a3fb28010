# Notes

## Open questions
- **Is "closer" a difference or a ratio?** It's taken as the plain difference, since the spec speaks of ties. So 1.049 kΩ snaps to 1 kΩ in E24, though by ratio it's nearer to 1.1 kΩ.
- **Are 10 kΩ from E24 and 10 kΩ from E96 the same part?** They're taken as two, since a series stands for a tolerance, and they're ordered separately.
- **What happens to the other fields of a stage that has a refused value?** The whole stage stays off the sheet, so that nobody orders half of it without noticing.

## Rules that must always hold
1. Every value on my sheet can be bought: it belongs to the series that its field names.
2. No member of that series, in any decade, is closer to my ideal value. In a tie I get the lower one.
3. A value that snaps out of its declared range never reaches the sheet, and I'm told its stage and field.
4. Each quantity is the number of fields that snapped to that part, and no part is listed twice.
5. No resistor or capacitor in my record is silently left out.
