# partsheet
Turns the stages of an analog filter into a sheet of parts to order. It reads any record, snaps each resistor and capacitor to the nearest member of its standard series, and groups the identical parts. A value that snaps out of its declared range is refused. Where one part isn't near enough, it finds a pair.

## Using it
Add it to your program with `stet add PATH_TO_THIS_FOLDER local/partsheet`. It needs no grants.

```stet
import local/partsheet { E12, E24, Farads, Ohms, Sheet }

type Resistor = Ohms<E24> where 1e3 <= it <= 50e3
type Capacitor = Farads<E12> where 100e-12 <= it <= 1e-6

data LowPass { cutoff: F64, r: Resistor, c: Capacitor }

fn main() {
  var sheet = Sheet.new()
  sheet.add("input", LowPass { cutoff: 1_000.0, r: 15_915.5, c: 10e-9 })
  sheet.add("output", LowPass { cutoff: 3_000.0, r: 5_305.2, c: 10e-9 })
  sheet.add("rumble", LowPass { cutoff: 32.0, r: 49_735.9, c: 100e-9 }) catch refused {
    Console.print("{refused}")
  }

  Console.print("{sheet}")
}
```
```text
rumble.r: snaps to 51 kΩ E24, out of range (1e3 <= it <= 50e3)
Qty  Part        Value  Series  Stages
  1  resistor   5.1 kΩ  E24     output (r)
  1  resistor    16 kΩ  E24     input (r)
  2  capacitor   10 nF  E12     input (c), output (c)
```
demo/main.stet works out a whole filter. Build it with `stet build demo/main.stet`.

### Holding a stage to an accuracy
`add_within` takes an accuracy in percent, for each of the stage's components. One whose nearest member isn't within it gets the nearest pair from its series: two resistors in series, or two capacitors in parallel. If that isn't within it either, the stage is refused. `as_built_within` gives the stage back with the values that were ordered.

```stet
import local/partsheet { E12, E96, Farads, Ohms, Sheet, as_built_within }

data SallenKey { r1: Ohms<E96>, r2: Ohms<E96>, c1: Farads<E12>, c2: Farads<E12>, q: F64 }

fn main() {
  ideal = SallenKey { r1: 10e3, r2: 10e3, c1: 5.07e-9, c2: 4.32e-9, q: 0.5412 }
  var sheet = Sheet.new()
  sheet.add_within("first", ideal, 1.0)
  sheet.add_within("tight", ideal, 0.4) catch refused { Console.print("{refused}") }

  built = as_built_within("first", ideal, 1.0)
  Console.print("as built, c1 is {built.c1} and c2 is {built.c2}")
  Console.print("{sheet}")
}
```
```text
tight.c2: neither 4.7 nF E12 nor 3.3 nF + 1 nF E12 is within 0.4%
as built, c1 is 5.09e-9 and c2 is 4.3e-9
Qty  Part        Value  Series  Stages
  2  resistor    10 kΩ  E96     first (r1, r2)
  1  capacitor  390 pF  E12     first (c1 2/2)
  1  capacitor    1 nF  E12     first (c2 2/2)
  1  capacitor  3.3 nF  E12     first (c2 1/2)
  1  capacitor  4.7 nF  E12     first (c1 1/2)

first.c1: 4.7 nF + 390 pF in parallel
first.c2: 3.3 nF + 1 nF in parallel
```
A pair's smaller part is at least a hundredth of its larger. A range is tested on the sum, and never changes which parts are chosen. The accuracy is about the parts' nominal values, so their own tolerances come on top of it.

These calls fail with `AccuracyRefused`, whose `refusals` each have a `place` and one of these as their `reason`:

| Reason | What's wrong |
|-|-|
| `:inaccurate(nearest, pair, percent)` | Neither the nearest member nor the nearest pair is within the accuracy. |
| `:pair_out_of_range(pair, condition)` | The pair's sum is out of range. |
| `:invalid_accuracy(percent)` | The accuracy is negative, infinite or NaN. |
| `:ordinary(reason)` | Anything that `add` refuses too, such as one part that's out of range. |

### Ordering from a finer series
When teams pick different series, one value can be on two lines. `moved_up` returns a copy of the sheet with its resistors, or its capacitors, moved up to a series that you name. Lines that become the same part are merged.

```stet
import local/partsheet { E12, E24, E96, Farads, Ohms, Sheet }

data Input { r: Ohms<E24>, load: Ohms<E24>, c: Farads<E12> }
data Divider { r1: Ohms<E96>, r2: Ohms<E96> }

fn main() {
  var sheet = Sheet.new()
  sheet.add("input", Input { r: 10e3, load: 4.7e3, c: 10e-9 })
  sheet.add("first", Divider { r1: 10e3, r2: 10e3 })
  Console.print("{sheet.moved_up(:resistor, :e96)}")
}
```
```text
Qty  Part        Value  Series  Stages
  1  resistor   4.7 kΩ  E24     input (load)
  3  resistor    10 kΩ  E96     input (r), first (r1, r2)
  1  capacitor   10 nF  E12     input (c)
```
From coarse to fine, the series are E3, E6, E12, E24, E48, E96 and E192. Only parts from a coarser series move. They keep their values, and nothing is snapped again.

**A part stays in its own series if the finer one lacks its value.** That's why 4.7 kΩ is still from E24 above: E96 has 4.64 kΩ and 4.75 kΩ, but no 4.7 kΩ to buy. Each part of a pair moves or stays by itself, and keeps its label. The pair's line reads as before.

The copy is an ordinary sheet, so you can move it again. A stage that you add to it gets the series that its own fields name.

### Describing a stage
- **A component** is a field whose unit is `Ohms<S>` or `Farads<S>`, where S is E3, E6, E12, E24, E48, E96 or E192. A plain `F64` isn't one, and is passed over like the stage's other data. So is a column of a `table`.
- **Its range** is a `where`, on its type, on the field, on its record or on a record further out, as in `where input.r <= 5e3`. The ideal value has to meet that too, so `Resistor(x)` panics if x is outside it. For a computed value that may be, use `Resistor.of(x)`, which returns none. Write a range's ends out, as in `2.2e-9`, since `2.2 * 1e-9` is a slightly larger float and rules out 2.2 nF.
- **Prefer a `where` to a `claim`.** A claim on a record is a range only if Stet can run it, and it doesn't run one that passes self to a plain function or method, or calls a recursive spec function. Only your own `stet prove` catches a value that breaks one of those.
- **Components can be at any depth,** in records, tuples, lists, arrays, a Map's values, optionals and variants. A place then looks like `ladder.sections[2].shunt`.
- **A record that can't be read stops your build.** Unless it's a `data` record, it needs the line `MyStage is partsheet.Stage { may read, build }`. Add `skip name` there for a field of a type that the package doesn't know, such as a Set. That field needs a default, and mustn't hold a component. A condition that could read it stops your build too, since it couldn't be tested. So does asking for that stage as built, since the field would lose its value.

### Where a stage is refused
A refusal names each component that breaks a condition whichever others are snapped. If a fault can't be pinned on one, as when a section's R and C only miss their target together, it names the innermost value that holds the parts in question. That may be a list's item, a record, a list or the stage itself. The place is wider than that in these cases:
- **A long list stands in for its items,** if the value that the condition names has over 100 components, or if more than 8 components are at fault under that one condition. A range on the item's own type is always refused at the item.
- **A value that has to match something else** may be refused along with it, at what holds them both. So with `where r1 == r2` on a section, a limit that's written on the whole list is refused at the section, and not at its `r1`.

With more than 8 components at fault under one condition, not every combination is tried. Outside a list, one that only has to match the others may then be named too.

### Helpers that can panic
To find what's at fault in a refused stage, the package tests your conditions with some components snapped and others still ideal. That matters if a helper panics unless its arguments are related, as `spread(low, high)` might unless `low <= high`. It never happens for a stage that's accepted.

A condition's *terms* are what it joins with `and`, outside any brackets. Two terms are *tied* if they read the same component, in one record or in several. A term that names other data inside a field, such as `band.limit` or `taps.size`, counts as reading all of that field.

A helper whose arguments are components of the condition's own record is safe, unless its term reads a component that's at fault, or is tied to one that does, directly or through up to 100 other components. So `spread(low, high) <= 2.0 and load <= 5_000` is safe when the load is out of range. **These can't always be made safe:**
- A helper whose own argument is at fault, as in `spread(low, high) <= 2.0 and high <= 5_000`. Only snapping its arguments apart tells which of them to name.
- A helper whose term also reads a fault, or is tied to one. That includes a method on the whole record, an `all` over a list, and a condition with an `or`, an `is`, a quote or a brace, which counts as one term. The package keeps the good components in order where it can, but knows of no other relation.

For those, **state what the helper relies on as a condition of its own, and put it first.** The helper is then only called if that holds.

```stet
data Band { low: Ohms<E24>, high: Ohms<E24> }
  where low <= high, spread(low, high) <= 2.0 and high <= 5_000
```

### Calls
| Call | What it does |
|-|-|
| `Sheet.new()` | Makes an empty sheet. |
| `sheet.add(name, stage)` | Adds all of a stage's components. Or it adds none, and fails with `Refused`, whose `refusals` each have a `place` and a `reason`. |
| `sheet.add_within(name, stage, percent)` | Does the same, with each component within that accuracy. It fails with `AccuracyRefused`. |
| `as_built(name, stage)`, `as_built_within(name, stage, percent)` | Return the same record, with each component holding its part's value or its pair's sum. They fail as adding it would, and the name is for the refusals. |
| `sheet.moved_up(:resistor, :e96)` | Returns a copy, with that kind of part moved up to that series wherever it has the part's value. The other kind is `:capacitor`. |
| `"{sheet}"` | Renders the table, and a line for each pair. |
| `sheet.lines()` | Returns its rows as data, each with a `part`, its `places` and a `quantity()`. A part has `kind`, `series`, `to_float()` and `value_text()`. For a pair's parts, a place's `field` is `c1 1/2` or `c1 2/2`. |
| `Part.nearest(:resistor, :e96, ohms)` | Snaps one value, with no range. |
| `Pair.nearest(:resistor, :e96, ohms)` | Finds the nearest pair, which has `larger`, `smaller`, `to_float()` and `value_text()`. |

## What's proved
An ideal value or a percentage counts as the decimal that the standard library prints for it, so 1.05e-9 is an exact tie in E24.

**Choosing parts**
- Every part's value belongs to its series, as series.stet lists them. That includes a part that has been moved.
- A positive, finite value snaps to a part of the kind and series that you asked for. No member of that series, in any decade, is closer, and a tie goes to the lower one.
- `Pair.nearest` gives two parts of that kind and series, with the smaller at least a hundredth of the larger. No such pair, from any decades, has a closer sum. A tie goes to the lower sum, and then to the more nearly equal pair.
- Whether a part or a pair is within an accuracy is decided exactly, with no rounding.

**Adding a stage, and getting it back**
- `add` accepts a stage exactly when every component is positive and finite, and the snapped values meet every `where` of the stage's types. It then orders the nearest part for each component, at that component's place, and nothing else.
- `add_within` does the same, but orders the nearest pair where the nearest part misses the accuracy. It also refuses the stage if that pair misses it too, or if the accuracy is negative, infinite or NaN.
- A refused stage gets at least one refusal, and leaves the sheet unchanged.
- `as_built` and `as_built_within` accept exactly the stages that adding would. Each component comes back with the value of what adding would order, and the other data is unchanged.

**Counting and moving**
- In `sheet.lines()`, every part that's used is on exactly one line, including both parts of a pair. A line's quantity is the number of times that its part is used, and it has one place for each use.
- `moved_up` loses no part and adds none, and each keeps its place, kind and value. A part of the named kind moves if it's from a coarser series and the named series has its value. Every other part keeps its series.
- After a move, no value of that kind is ordered from both the named series and a coarser one.

**Where the proofs stop.** The rules on adding a stage and getting it back are proved for the sample stages in proved.stet and the demo. Your own types go through the same code, and aren't proved separately. The samples use every series and every way of nesting, with ranges on a type, a field, a record and an outer record. None has a skipped field, or a range that's a `claim`. No proof rules out a panic, such as one in a condition of yours.

**Checked on every call, for any type:** before a stage reaches the sheet, its snapped values have to meet every `where`, and the claims that Stet can run. That check sees a skipped field's default, and not its value, which is why a condition that could read one stops your build.

**Only tested:**
- That the float which a range is tested on, or which comes back in a stage as built or from `to_float()`, is the part's value or the pair's sum.
- That the tables of series follow the IEC 60063 formula and its known exceptions.
- What a refusal says: its place, its reason and its condition. That includes naming every field that's at fault and no other, and giving the same refusals for a stage as built. It also includes that the place is one which your stage has, whatever its fields and keys are called. "Where a stage is refused" has the limits.
- That finding what's at fault doesn't make a helper panic, within the limits above.
- The places that a pair's two parts are listed under, such as `first (c1 1/2)`.
- The order of the lines, and all that's printed: the table with its quantities, and the pairs' lines, before and after a move.
- That your build stops for a record that can't be read, for a condition that could read a skipped field, whatever the fields are called, or for asking for a stage with a skipped field as built.
- That very long stages stay fast, as do ten thousand paired fields, and moving a very long sheet.

The sheet that you moved is unchanged because `moved_up` only reads it, which the compiler enforces.

Whole sheets and their refusals are also compared with plain models, on resistors and capacitors in nested stages, with and without an accuracy. So are sheets that are added to and moved in any order.
