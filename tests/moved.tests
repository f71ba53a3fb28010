// Sheets whose resistors or capacitors are moved up to a finer series.
import partsheet { E6, E12, E24, E96, E192, Farads, Kind, Ohms, Series, Sheet }
import ./helpers { summary }

data Input { r: Ohms<E24>, c: Farads<E12> }
data First { r1: Ohms<E96>, r2: Ohms<E96> }
data Resistor<S> { r: Ohms<S> }
data Capacitor<S> { c: Farads<S> }

fn two_teams() -> Sheet {
  var sheet = Sheet.new()
  sheet.add("input", Input { r: 10e3, c: 10e-9 })
  sheet.add("first", First { r1: 10e3, r2: 10e3 })
  sheet
}

test "lines that become the same part are one line, and the original is unchanged" {
  sheet = two_teams()
  expect "{sheet.moved_up(:resistor, :e96)}".lines() == [
    "Qty  Part       Value  Series  Stages",
    "  3  resistor   10 kΩ  E96     input (r), first (r1, r2)",
    "  1  capacitor  10 nF  E12     input (c)",
  ]

  expect summary(sheet)
    == ["1 × 10 kΩ E24: input.r", "2 × 10 kΩ E96: first.r1 first.r2", "1 × 10 nF E12: input.c"]
}

test "places stay in the order that they were added, and a finer part stays as it is" {
  var sheet = Sheet.new()
  sheet.add("a", Resistor<E96> { r: 1e3 })
  sheet.add("b", Resistor<E6> { r: 1e3 })
  sheet.add("c", Resistor<E96> { r: 1e3 })
  sheet.add("d", Resistor<E192> { r: 1e3 })
  expect "{sheet.moved_up(:resistor, :e96)}".lines()[1..]
    == ["  3  resistor   1 kΩ  E96     a (r), b (r), c (r)", "  1  resistor   1 kΩ  E192    d (r)"]
}

test "nothing is snapped again" {
  var sheet = Sheet.new()
  sheet.add("s", Resistor<E24> { r: 10.4e3 })
  expect summary(sheet.moved_up(:resistor, :e96)) == ["1 × 10 kΩ E96: s.r"]
}

test "a pair's parts move, and keep their labels and their line below the table" {
  var sheet = Sheet.new()
  sheet.add_within("a", Capacitor<E12> { c: 4.32e-9 }, 1.0)
  sheet.add("b", Capacitor<E24> { c: 1e-9 })
  expect "{sheet.moved_up(:capacitor, :e24)}".lines() == [
    "Qty  Part        Value  Series  Stages",
    "  2  capacitor    1 nF  E24     a (c 2/2), b (c)",
    "  1  capacitor  3.3 nF  E24     a (c 1/2)",
    "",
    "a.c: 3.3 nF + 1 nF in parallel",
  ]
}

test "a stage that's added later gets its own series, until the sheet is moved again" {
  var sheet = two_teams().moved_up(:resistor, :e96)
  sheet.add("late", Resistor<E24> { r: 10e3 })
  expect summary(sheet) == [
    "1 × 10 kΩ E24: late.r",
    "3 × 10 kΩ E96: input.r first.r1 first.r2",
    "1 × 10 nF E12: input.c",
  ]

  expect "{sheet.moved_up(:resistor, :e96)}".lines()[1..] == [
    "  4  resistor   10 kΩ  E96     input (r), first (r1, r2), late (r)",
    "  1  capacitor  10 nF  E12     input (c)",
  ]
}

test "moving to a coarser series changes nothing" {
  expect "{two_teams().moved_up(:resistor, :e12)}" == "{two_teams()}"
}

test "an empty sheet stays empty" {
  moved = Sheet.new().moved_up(each(Kind.all), each(Series.all))
  expect moved.lines().is_empty() and "{moved}" == "{Sheet.new()}"
}

test "a part whose value the finer series lacks stays, and the others move" {
  var sheet = Sheet.new()
  sheet.add("a", Resistor<E24> { r: 4_700 })
  sheet.add("b", Resistor<E24> { r: 10e3 })
  moved = sheet.moved_up(:resistor, :e96)
  expect summary(moved) == ["1 × 4.7 kΩ E24: a.r", "1 × 10 kΩ E96: b.r"]
  expect summary(moved.moved_up(:resistor, :e192))
    == ["1 × 4.7 kΩ E192: a.r", "1 × 10 kΩ E192: b.r"]
}

test "either part of a pair moves, even if the other can't" {
  var sheet = Sheet.new()
  sheet.add_within("a", Capacitor<E12> { c: 4.32e-9 }, 1.0)
  sheet.add_within("b", Capacitor<E12> { c: 1.047e-9 }, 0.0)
  expect "{sheet.moved_up(:capacitor, :e96)}".lines()[1..] == [
    "  1  capacitor   47 pF  E12     b (c 2/2)",
    "  2  capacitor    1 nF  E96     a (c 2/2), b (c 1/2)",
    "  1  capacitor  3.3 nF  E12     a (c 1/2)",
    "",
    "a.c: 3.3 nF + 1 nF in parallel",
    "b.c: 1 nF + 47 pF in parallel",
  ]
}

data Bank { taps: List<Ohms<E12>> }

test "a pair that one move leaves alone can be split by the next" {
  var sheet = Sheet.new()
  sheet.add_within("s", Bank { taps: [5_700] }, 1.0)
  expect "{sheet}".lines()[1..] == [
    "  1  resistor  1.8 kΩ  E12     s (taps[0] 2/2)",
    "  1  resistor  3.9 kΩ  E12     s (taps[0] 1/2)",
    "",
    "s.taps[0]: 3.9 kΩ + 1.8 kΩ in series",
  ]

  moved = sheet.moved_up(:resistor, :e96)
  expect "{moved}" == "{sheet}"
  expect "{moved.moved_up(:resistor, :e192)}".lines()[1..] == [
    "  1  resistor  1.8 kΩ  E192    s (taps[0] 2/2)",
    "  1  resistor  3.9 kΩ  E12     s (taps[0] 1/2)",
    "",
    "s.taps[0]: 3.9 kΩ + 1.8 kΩ in series",
  ]
}

test "pairs are listed once each, in the order that they were added, through several moves" {
  var sheet = Sheet.new()
  sheet.add_within("trim", Farads<E12>(2e-9), 1.0)
  sheet = sheet.moved_up(:capacitor, :e24)
  sheet.add_within("load", Resistor<E12> { r: 3_000 }, 0.0)
  sheet = sheet.moved_up(:capacitor, :e96)
  sheet.add_within("late", Capacitor<E12> { c: 2e-9 }, 1.0)
  expect "{sheet}".lines()[1..] == [
    "  2  resistor   1.5 kΩ  E12     load (r 1/2, r 2/2)",
    "  2  capacitor    1 nF  E12     late (c 1/2, c 2/2)",
    "  2  capacitor    1 nF  E96     trim (1/2, 2/2)",
    "",
    "trim: 1 nF + 1 nF in parallel",
    "load.r: 1.5 kΩ + 1.5 kΩ in series",
    "late.c: 1 nF + 1 nF in parallel",
  ]
}
