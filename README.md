# partsheet
This package turns the stages of an analog filter into a sheet of parts to order. You describe each stage as a record of ideal values. The package snaps each resistor and capacitor to the nearest member of its standard series, and groups the identical parts. It refuses a stage if a value would snap out of its declared range.

## Making a sheet
Add the package to your program with `stet add PATH_TO_THIS_FOLDER local/partsheet`. It needs no grants.

```stet
import local/partsheet { E12, E24, Farads, Ohms, Sheet }

type Resistor = Ohms<E24> where 1e3 <= it <= 50e3
type Capacitor = Farads<E12> where 100e-12 <= it <= 1e-6

data LowPass { cutoff: F64, r: Resistor, c: Capacitor }

fn main() {
  var sheet = Sheet.new()
  sheet.add("input", LowPass { cutoff: 1_000.0, r: 15_915.5, c: 10e-9 })
  sheet.add("output", LowPass { cutoff: 3_000.0, r: 5_305.2, c: 10e-9 })
  sheet.add("rumble", LowPass { cutoff: 32.0, r: 49_735.9, c: 100e-9 }) catch refused {
    Console.print("{refused}")
  }

  Console.print("{sheet}")
}
```
```text
rumble.r: snaps to 51 kΩ E24, out of range (1e3 <= it <= 50e3)
Qty  Part        Value  Series  Stages
  1  resistor   5.1 kΩ  E24     output (r)
  1  resistor    16 kΩ  E24     input (r)
  2  capacitor   10 nF  E12     input (c), output (c)
```
demo/main.stet works out a whole filter. Build it with `stet build demo/main.stet`.

| Call | What it does |
|-|-|
| `Sheet.new()` | Makes an empty sheet. |
| `sheet.add(name, stage)` | Adds all of a stage's components, or else adds none and fails with `Refused`. |
| `sheet.add_within(name, stage, percent)` | Does the same, with each component within that accuracy. It fails with `AccuracyRefused`. |
| `as_built(name, stage)`, `as_built_within(name, stage, percent)` | Return the same record with the values that would be ordered, or fail as adding it would. |
| `sheet.moved_up(:resistor, :e96)` | Returns a copy with its resistors moved up to a finer series. The other kind is `:capacitor`. |
| `"{sheet}"` | Renders the table, and a line for each pair. |
| `sheet.lines()` | Returns the rows, each with a `part`, its `places` and a `quantity()`. A part has `kind`, `series`, `to_float()` and `value_text()`. |
| `Part.nearest(:resistor, :e96, ohms)` | Snaps one value, with no range. |
| `Pair.nearest(:resistor, :e96, ohms)` | Finds the nearest pair, which has `larger`, `smaller`, `to_float()` and `value_text()`. |

Both failures have a list of `refusals`, each with a `place` and a `reason`. From `add`, the reason is `:out_of_range(part, condition)`, or `:broken_condition(condition)` if no one component can be named, or `:not_positive(ideal)` for a value that isn't positive and finite.

## Describing a stage
- **A component** is a field whose type is `Ohms<S>` or `Farads<S>`, where S is E3, E6, E12, E24, E48, E96 or E192. A plain `F64` isn't one, and nor is a column of a `table`, so those aren't ordered.
- **Components can be at any depth,** in records, tuples, lists, arrays, a Map's values, optionals and variants. A place then looks like `ladder.sections[2].shunt`.
- **A range** is a `where` on the component's type, its field, its record or a record further out, as in `where input.r <= 5e3`. A condition between fields, such as `low < high`, counts too. Write a range's ends out, as in `2.2e-9`, since `2.2 * 1e-9` is a slightly larger float and rules out 2.2 nF.
- **The ideal value has to be in range too,** so `Resistor(x)` panics if x isn't. For a computed value, use `Resistor.of(x)`, which returns none instead.
- **Prefer a `where` to a `claim`.** A claim on a record is a range only if Stet can run it, and it doesn't run one that passes self to a plain function or method, or calls a recursive spec function. Only your own `stet prove` catches a value that breaks one of those.
- **A record that can't be read stops your build.** Unless it's a `data` record, it needs the line `MyStage is partsheet.Stage { may read, build }`.
- **You can skip a field** whose type the package doesn't know, such as a Set, by adding `skip name` to that line. The field needs a default, and a component in it isn't ordered. Your build stops if a condition could read that field, or if you ask for a stage that holds it as built.

**Name a narrowed type, or its range is lost.** A stage of a type such as `Audio` below loses its range in a `var` with no type, or in an `if` whose other branch is the plain record. An out-of-range part is then ordered, with no warning. So write the type on the variable that holds the stage, or the result of the `if`.

```stet
import local/partsheet { E24, Ohms, Sheet }

data Section { r: Ohms<E24> }
type Audio = Section where it.r <= 5_000

fn design() -> Audio { Audio(Section { r: 4_950 }) }

fn main() {
  var stage: Audio = design()  // Without `: Audio`, 5.1 kΩ would be ordered.
  var sheet = Sheet.new()
  sheet.add("s", stage) catch refused { Console.print("{refused}") }
  Console.print("{sheet}")
}
```
```text
s.r: snaps to 5.1 kΩ E24, out of range (it.r <= 5_000)
Qty  Part  Value  Series  Stages
```

## Holding a stage to an accuracy
`add_within` takes an accuracy in percent. A component whose nearest member isn't within it gets the nearest pair from its series, which is two resistors in series or two capacitors in parallel. If that isn't within it either, the stage is refused.

```stet
import local/partsheet { E12, E96, Farads, Ohms, Sheet, as_built_within }

data SallenKey { r1: Ohms<E96>, r2: Ohms<E96>, c1: Farads<E12>, c2: Farads<E12>, q: F64 }

fn main() {
  ideal = SallenKey { r1: 10e3, r2: 10e3, c1: 5.07e-9, c2: 4.32e-9, q: 0.5412 }
  var sheet = Sheet.new()
  sheet.add_within("first", ideal, 1.0)
  sheet.add_within("tight", ideal, 0.4) catch refused { Console.print("{refused}") }

  built = as_built_within("first", ideal, 1.0)
  Console.print("as built, c1 is {built.c1} and c2 is {built.c2}")
  Console.print("{sheet}")
}
```
```text
tight.c2: neither 4.7 nF E12 nor 3.3 nF + 1 nF E12 is within 0.4%
as built, c1 is 5.09e-9 and c2 is 4.3e-9
Qty  Part        Value  Series  Stages
  2  resistor    10 kΩ  E96     first (r1, r2)
  1  capacitor  390 pF  E12     first (c1 2/2)
  1  capacitor    1 nF  E12     first (c2 2/2)
  1  capacitor  3.3 nF  E12     first (c2 1/2)
  1  capacitor  4.7 nF  E12     first (c1 1/2)

first.c1: 4.7 nF + 390 pF in parallel
first.c2: 3.3 nF + 1 nF in parallel
```
A pair's two parts may be equal, and the smaller is at least a hundredth of the larger. In `sheet.lines()`, their places have the same labels as in the table. A range is tested on the sum, and never changes which parts are chosen. The accuracy is about nominal values, so the parts' own tolerances come on top of it.

| Reason in an `AccuracyRefused` | What's wrong |
|-|-|
| `:inaccurate(nearest, pair, percent)` | Neither the nearest member nor the nearest pair is within the accuracy. |
| `:pair_out_of_range(pair, condition)` | The pair's sum is out of range. |
| `:invalid_accuracy(percent)` | The accuracy is negative, infinite or NaN. |
| `:ordinary(reason)` | It's one of the reasons from `add`. |

## Ordering from a finer series
One value from two series is two parts, since a series stands for a tolerance. `moved_up` moves the parts from coarser series up to the one that you name, and merges the lines that become the same part. E3 is the coarsest series and E192 is the finest. Nothing is snapped again.

```stet
import local/partsheet { E12, E24, E96, Farads, Ohms, Sheet }

data Input { r: Ohms<E24>, load: Ohms<E24>, c: Farads<E12> }
data Divider { r1: Ohms<E96>, r2: Ohms<E96> }

fn main() {
  var sheet = Sheet.new()
  sheet.add("input", Input { r: 10e3, load: 4.7e3, c: 10e-9 })
  sheet.add("first", Divider { r1: 10e3, r2: 10e3 })
  Console.print("{sheet.moved_up(:resistor, :e96)}")
}
```
```text
Qty  Part        Value  Series  Stages
  1  resistor   4.7 kΩ  E24     input (load)
  3  resistor    10 kΩ  E96     input (r), first (r1, r2)
  1  capacitor   10 nF  E12     input (c)
```
**A part stays in its own series if the finer one lacks its value,** as E96 lacks 4.7 kΩ. Each part of a pair moves or stays by itself, and keeps its label and its line below the table. You can move the copy again, and a stage that you add to it gets the series that its own fields name.

## What's proved
An ideal value or a percentage counts as the decimal that it prints as, so 1.05e-9 is an exact tie in E24.

**These are proved for any value and any sheet:**
- Every part's value belongs to its series, as series.stet lists them, even after a move.
- A positive, finite value snaps to the nearest member of the series that you asked for, in any decade. A tie goes to the lower one.
- `Pair.nearest` gives the allowed pair from that series with the closest sum. A tie goes to the lower sum, and then to the more nearly equal pair.
- Whether a part or a pair is within an accuracy is decided exactly.
- In `sheet.lines()`, every part that's used is on exactly one line, with one place for each use and a quantity to match.
- A move loses no part and adds none, and each keeps its place, kind and value. It moves just the parts described above, so no value of that kind is then ordered from both the named series and a coarser one. The compiler ensures that the original is unchanged.

**These are proved for the sample stages** in proved.stet and the demo:
- `add` accepts a stage exactly when every component is positive and finite, and the snapped values meet every `where`. It then orders the nearest part at each component's place, and nothing else.
- `add_within` does the same, but orders the nearest pair where the nearest part misses the accuracy. It refuses the stage if that pair misses it too, or if the accuracy is invalid.
- A refused stage gets at least one refusal, and leaves the sheet unchanged.
- `as_built` and `as_built_within` accept exactly the stages that adding would. They return the values that it would order, with the other data unchanged.

Your own types go through the same code, but aren't proved separately. The samples use every series, every way of nesting and every place for a `where`, but no skipped field or `claim`. No proof rules out a panic, such as one in a condition of yours.

**Ranges are checked on every call, for any type.** Before a stage reaches the sheet, its snapped values have to meet every `where`, and the claims that Stet can run.

**These are only tested:**
- The float that's used for a part or a pair, in a range, a stage as built or `to_float()`, is its value.
- The series follow IEC 60063.
- A refusal has the right place, reason and condition, for a stage as built too, and finding them doesn't make a helper panic. The next section has the limits.
- The order of the lines, a pair's labels and all that's printed are right.
- Your build stops where this page says that it does.
- Very long stages and sheets stay fast, as do ten thousand pairs.

Whole sheets, with their refusals and moves, are also compared with plain models.

## Limits on finding what's at fault
These only matter for a stage that's refused under a condition which reads several components.

### Where a stage is refused
A refusal names each component that breaks a condition whichever others are snapped. If a fault can't be pinned on one, as when a section's R and C only miss their target together, it names the innermost value that holds them. The place can be less exact in these cases:
- **A long list, array or Map stands in for its items,** if the value that the condition names has over 100 components, or if more than 8 are at fault under that one condition. A range on the item's own type is always refused at the item.
- **A value that has to match something else** may be refused along with it, at what holds them both. So with `where r1 == r2` on a section, a limit on the whole list is refused at the section, and not at its `r1`.
- **With more than 8 components at fault** under one condition, not every combination is tried. Outside a list, one that only has to match the others may then be named too.

### Helpers that can panic
To find a fault, the package tests your conditions with some components snapped and others still ideal. That matters if a helper panics unless its arguments are related, as `spread(low, high)` might unless `low <= high`. **To be safe, state what the helper relies on as a condition of its own, and put it first.**

```stet
data Band { low: Ohms<E24>, high: Ohms<E24> }
  where low <= high, spread(low, high) <= 2.0 and high <= 5_000
```

Without that, it depends on the condition's *terms*, which are what it joins with `and`, outside any brackets. A condition with an `or`, an `is`, a quote or a brace is one term. Two terms are *tied* if they read the same component, in one record or in several. A term that names other data inside a field, such as `band.limit` or `taps.size`, reads all of that field.

A helper whose arguments are components of the condition's own record is safe, unless its term reads a component that's at fault, or is tied to one that does, directly or through up to 100 other components. So `spread(low, high) <= 2.0 and load <= 5_000` is safe when the load is out of range.

A helper can still panic if its own argument is at fault. It can also panic if its term reads a fault or is tied to one, which includes a method on the whole record and an `all` over a list. The package keeps the good components in order where it can, but knows of no other relation.
