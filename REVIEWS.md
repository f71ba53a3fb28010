# Reviews

## 2027-01-07, at 38f1233
Four bugs. The first puts an out-of-range part on the sheet, and the others refuse a stage at the wrong place. All four need an uncommon type or condition.

### What I tried
Everything was run in a built program that imports the package.
- 6,000 random components on 250 sheets, added and moved in any order, against a separate model in exact fractions. They covered every series, ties, one float either side of a tie, exact accuracies and extreme decades. Every choice, value as built, row and pair's line agreed.
- The smallest and largest floats, odd accuracies, and stage names that are empty, repeated or hold control characters. Nothing was wrong.
- Ranges on narrowed, distinct and generic types, on tuples, arrays, lists, Maps and variants, and on another module's private types. Also Map keys that look like paths, a comment inside a condition, and skipped fields.
- 200,000 stages were added, moved twice and printed in under a second. A refusal in a linked chain, under one condition on the whole chain, took 0.6 s for 1,000 links and 52 s for 4,000. I don't count that as a bug, since no filter is that long.

### Bugs
In each, `type R = Ohms<E24>`, and the stage is passed to `sheet.add("s", …)`.

**1. An out-of-range part reaches the sheet, with no warning.**
```stet
type Trim { value: R, limit: F64 = 1e6 }
Trim is Stage { may read, build; skip limit }
fn Trim.fits(self) -> Bool { F64(@value) <= @limit }
type Output = distinct Trim
data Board { out: Output } where out.value.fits()
```
- Input: `Board { out: Output(Trim { value: 4_950, limit: 5_000 }) }`.
- Right answer: the build stops, as README.md and NOTES.md say of a condition that could read a skipped field. It does stop if Trim's field is named `r` and not `value`. In any case 5.1 kΩ is over the limit, so SPEC.md and rule 3 keep it off the sheet.
- What it did: the program builds and passes `stet prove`, and the sheet orders 5.1 kΩ E24 for `s (out.value)`. `add_within` at 5% does the same. So does `add` with the condition `F64(out.value.value) <= out.value.limit`.

**2. A good field is refused, and the one at fault isn't named.**
```stet
data Trim { value: R, shunt: R }
type Output = distinct Trim
data Board { out: Output } where out.value.shunt <= 5_000
```
- Input: `Board { out: Output(Trim { value: 1_000, shunt: 4_950 }) }`.
- Right answer: `s.out.shunt: snaps to 5.1 kΩ E24, out of range (…)`, by rule 3. The condition doesn't read the 1 kΩ resistor.
- What it did: `s.out.value: snaps to 1 kΩ E24, out of range (out.value.shunt <= 5_000)`, and no other refusal.

**3. A refusal names a place that doesn't exist, if a Map's keys hold a dot or a bracket.**
```stet
data Bank { taps: Map<Text, R> } where taps.values().sum(r => F64(r)) <= 10_170.0
```
- Input: two taps of 5,060 Ω, with the keys `U1.in` and `U1.out`. They only break the condition together.
- Right answer: a refusal at `s.taps`, which NOTES.md calls the innermost value that holds them. The keys `in` and `out` get that.
- What it did: `s.taps[U1: the snapped values break a condition (…)`. The keys `1.2 kHz` and `1.5 kHz` give `s.taps[1`, and `bit[0]` and `bit[1]` give `s.taps[bit`.

**4. A list of 51 is refused as a whole, though just one item is at fault.**
```stet
data Two { left: List<R>, right: List<R> }
fn fits(t: Two) -> Bool { t.left.all(r => r <= 5_000) and t.right.all(r => r <= 5_000) }
data Stereo { two: Two } where fits(two)
```
- Input: 51 resistors of 1 kΩ in each list, except that `left[3]` is 4,950 Ω.
- Right answer: `s.two.left[3]: snaps to 5.1 kΩ E24, out of range (fits(two))`, as with 50 in each. NOTES.md only lets a list stand in if it has over 100 components, or more than 8 are at fault.
- What it did: `s.two.left: the snapped values break a condition (fits(two))`.

### For the owner to decide
README.md or NOTES.md names each of these, so they look deliberate. I saw each one happen, and none gives a warning when it does.
- **A move can leave several reels of one value.** With 4.7 kΩ from E3, E12 and E24, moving resistors to E96 leaves all three lines, since E96 has no 4.7 kΩ. The ticket says that coarser parts are listed under the named series, but 18 of E24's 24 values stay behind. Moving to E24 first merges those lines. This is NOTES.md's open question.
- **A component in a skipped field isn't ordered.** With `r2: R` and `skip r2`, or a skipped Deque of resistors, the stage is accepted and the sheet is short of those parts.
- **Nor is one in a `table`'s column,** even if its type is `Ohms<E24>`. Nor is a resistor that's declared as a plain `F64`.
- **A range that's a `claim` may not be tested.** With `claim @fits()` for a limit of 5 kΩ, 4,950 Ω is ordered as 5.1 kΩ in a program from `stet build`.

## 2027-01-07, a second review, at ca3a72d
Three more bugs, all in how a stage is refused. The first names good parts and not the bad ones, under an ordinary condition on a cutoff. The second is a panic, and the third names too little. None of them puts a wrong part on a sheet. The four above are still open.

### What I tried
I left the arithmetic alone, since the first review covered it, and used a program that imports the package. The bugs were seen in its release.
- Conditions that tie several components together, such as an RC product, a ratio or a matched pair, alone and over lists. That's where the bugs are.
- Whether a stage keeps its range on the way to `add`: through variables, parameters, branches, closures, fields, containers and another module's private types. See the last section.
- Hiding a skipped field from the build's check, with quotes, `//` in a string, interpolation, a condition of 300 terms, and two modules with the same type name. Each one stopped the build, as it should.
- A claim that can't be run ahead of ones that can, a sheet in a `const`, and pairs that are moved, added to and moved again. Nothing was wrong.
- The importer's `stet release` and `stet prove deps`, and the package's tests as JavaScript and as Wasm. All passed.
- Refusing 100,000 matched sections, or a network of 100,000 resistors, took under 0.2 s. Refusing 2,000 filters of 50 sections each took 17 s, which I don't count as a bug.

### Bugs
In each, `type R = Ohms<E24>`, and the stage is passed to `sheet.add("s", …)`.

**5. A good section is refused, and the one at fault isn't named.**
```stet
data Rc { r: R, c: Farads<E12>, tau: F64 }
fn on_target(s: Rc) -> Bool { (F64(s.r) * F64(s.c) / s.tau - 1.0).abs() <= 0.03 }
data Filter { sections: List<Rc> } where sections.all(on_target)
```
- Input: the sections `Rc { r: 1_045, c: 0.96e-9, tau: 1e-6 }` and `Rc { r: 1_020, c: 1.02e-9, tau: 1.04e-6 }`. Both snap to 1 kΩ and 1 nF. That's exactly on target for the first, which is accepted by itself, and 3.8% off for the second, which is refused by itself.
- Right answer: a refusal at `s.sections[1]`, and none in `sections[0]`. NOTES.md refuses each item that breaks the condition alone, and doesn't blame components if snapping them together mends it.
- What it did: `s.sections[0].r: snaps to 1 kΩ E24, out of range (sections.all(on_target))`, the same for `s.sections[0].c`, and nothing about `sections[1]`. No change to the parts that it names could get the stage accepted. `add_within` at 5% and `as_built` say the same.
- It doesn't need a list. With `where r1 == r2 and low < high`, and r1 and r2 of 1,010 Ω, low of 4,650 Ω and high of 4,750 Ω, it refuses `s.r1` and `s.r2`, which still match. The fault is that low and high both snap to 4.7 kΩ.

**6. The program panics where it should get a refusal.**
```stet
type Ratio = F64 where it >= 1.0
fn spread(low: R, high: R) -> Ratio { Ratio(high / low) }
data Band { low: R, high: R, load: R } where spread(low, high) <= 2.0 and load <= 5_000
```
- Input: `Band { low: 4_950, high: 5_000, load: 4_950 }`.
- Right answer: `s.load: snaps to 5.1 kΩ E24, out of range (…)`, by SPEC.md and rule 3. It gives that if low is 4,700 Ω, and it accepts this low and high if load is 1 kΩ.
- What it did: `stopped: Where at src/main.stet:9 (not a valid Ratio)`, from inside `add`, which ends the program. So do `add_within` at 5% and `as_built`.
- README.md allows for a panic in the caller's condition, but this one is safe on the ideal values, where the ratio is 1.01, and on the snapped ones, where it's 1. It only panics if low is above high, which is true of neither.

**7. A list of three is refused as a whole, if its items have matched resistors.**
```stet
data Equal2 { r1: R, r2: R } where r1 == r2
data Chain { sections: List<Equal2> } where sections.all(s => s.r1 <= 5_000)
```
- Input: three sections, whose resistors are 1,010 Ω, 4,950 Ω and 1,010 Ω.
- Right answer: `s.sections[1].r1: snaps to 5.1 kΩ E24, out of range (…)`, by rule 3, or at least a refusal at that item. Without `where r1 == r2`, it names the field. NOTES.md only lets a list stand in if it has over 100 components, or more than 8 are at fault.
- What it did: `s.sections: the snapped values break a condition (sections.all(s => s.r1 <= 5_000))`, with no item, field or value.
- Bug 5's Filter is also refused at `s.sections` and not at its second item, if the first is exactly 1 kΩ and 1 nF.

### For the owner to decide
- **A stage in a `var` can lose its range, and an out-of-range part is then ordered with no warning.** Take `type Audio = Section where it.r <= 5_000`, and a `design()` that returns an Audio with r of 4,950 Ω. Adding `design()` is refused. But after `var stage = design()`, adding `stage` orders 5.1 kΩ. So does adding an `if` whose other branch is a plain Section. Stet drops a narrowed type's `where` in those places, so the package never sees it, and I don't count it as the package's bug. Still, a `var` is the natural way to tune a stage, and README.md doesn't warn of it. `var stage: Audio = design()` is refused as it should be.
