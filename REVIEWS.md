# Reviews

## 2027-01-07, at 38f1233
Four bugs. The first puts an out-of-range part on the sheet, and the others refuse a stage at the wrong place. All four need an uncommon type or condition.

### What I tried
Everything was run in a built program that imports the package.
- 6,000 random components on 250 sheets, added and moved in any order, against a separate model in exact fractions. They covered every series, ties, one float either side of a tie, exact accuracies and extreme decades. Every choice, value as built, row and pair's line agreed.
- The smallest and largest floats, odd accuracies, and stage names that are empty, repeated or hold control characters. Nothing was wrong.
- Ranges on narrowed, distinct and generic types, on tuples, arrays, lists, Maps and variants, and on another module's private types. Also Map keys that look like paths, a comment inside a condition, and skipped fields.
- 200,000 stages were added, moved twice and printed in under a second. A refusal in a linked chain, under one condition on the whole chain, took 0.6 s for 1,000 links and 52 s for 4,000. I don't count that as a bug, since no filter is that long.

### Bugs
In each, `type R = Ohms<E24>`, and the stage is passed to `sheet.add("s", …)`.

**1. An out-of-range part reaches the sheet, with no warning.**
```stet
type Trim { value: R, limit: F64 = 1e6 }
Trim is Stage { may read, build; skip limit }
fn Trim.fits(self) -> Bool { F64(@value) <= @limit }
type Output = distinct Trim
data Board { out: Output } where out.value.fits()
```
- Input: `Board { out: Output(Trim { value: 4_950, limit: 5_000 }) }`.
- Right answer: the build stops, as README.md and NOTES.md say of a condition that could read a skipped field. It does stop if Trim's field is named `r` and not `value`. In any case 5.1 kΩ is over the limit, so SPEC.md and rule 3 keep it off the sheet.
- What it did: the program builds and passes `stet prove`, and the sheet orders 5.1 kΩ E24 for `s (out.value)`. `add_within` at 5% does the same. So does `add` with the condition `F64(out.value.value) <= out.value.limit`.

**2. A good field is refused, and the one at fault isn't named.**
```stet
data Trim { value: R, shunt: R }
type Output = distinct Trim
data Board { out: Output } where out.value.shunt <= 5_000
```
- Input: `Board { out: Output(Trim { value: 1_000, shunt: 4_950 }) }`.
- Right answer: `s.out.shunt: snaps to 5.1 kΩ E24, out of range (…)`, by rule 3. The condition doesn't read the 1 kΩ resistor.
- What it did: `s.out.value: snaps to 1 kΩ E24, out of range (out.value.shunt <= 5_000)`, and no other refusal.

**3. A refusal names a place that doesn't exist, if a Map's keys hold a dot or a bracket.**
```stet
data Bank { taps: Map<Text, R> } where taps.values().sum(r => F64(r)) <= 10_170.0
```
- Input: two taps of 5,060 Ω, with the keys `U1.in` and `U1.out`. They only break the condition together.
- Right answer: a refusal at `s.taps`, which NOTES.md calls the innermost value that holds them. The keys `in` and `out` get that.
- What it did: `s.taps[U1: the snapped values break a condition (…)`. The keys `1.2 kHz` and `1.5 kHz` give `s.taps[1`, and `bit[0]` and `bit[1]` give `s.taps[bit`.

**4. A list of 51 is refused as a whole, though just one item is at fault.**
```stet
data Two { left: List<R>, right: List<R> }
fn fits(t: Two) -> Bool { t.left.all(r => r <= 5_000) and t.right.all(r => r <= 5_000) }
data Stereo { two: Two } where fits(two)
```
- Input: 51 resistors of 1 kΩ in each list, except that `left[3]` is 4,950 Ω.
- Right answer: `s.two.left[3]: snaps to 5.1 kΩ E24, out of range (fits(two))`, as with 50 in each. NOTES.md only lets a list stand in if it has over 100 components, or more than 8 are at fault.
- What it did: `s.two.left: the snapped values break a condition (fits(two))`.

### For the owner to decide
README.md or NOTES.md names each of these, so they look deliberate. I saw each one happen, and none gives a warning when it does.
- **A move can leave several reels of one value.** With 4.7 kΩ from E3, E12 and E24, moving resistors to E96 leaves all three lines, since E96 has no 4.7 kΩ. The ticket says that coarser parts are listed under the named series, but 18 of E24's 24 values stay behind. Moving to E24 first merges those lines. This is NOTES.md's open question.
- **A component in a skipped field isn't ordered.** With `r2: R` and `skip r2`, or a skipped Deque of resistors, the stage is accepted and the sheet is short of those parts.
- **Nor is one in a `table`'s column,** even if its type is `Ohms<E24>`. Nor is a resistor that's declared as a plain `F64`.
- **A range that's a `claim` may not be tested.** With `claim @fits()` for a limit of 5 kΩ, 4,950 Ω is ordered as 5.1 kΩ in a program from `stet build`.
