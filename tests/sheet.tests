import partsheet { E12, E24, E96, Farads, Ohms, Sheet }

data Filter { r1: Ohms<E96>, r2: Ohms<E96>, c: Farads<E12> }

test "the table has each part's quantity, and the stages that use it" {
  var sheet = Sheet.new()
  sheet.add("input", Filter { r1: 10_010, r2: 9_990, c: 2.1e-6 })
  sheet.add("output", Filter { r1: 473, r2: 10_000, c: 98e-12 })
  sheet.add("load", Ohms<E24>(50))
  expect "{sheet}".lines() == [
    "Qty  Part        Value  Series  Stages",
    "  1  resistor     51 Ω  E24     load",
    "  1  resistor    475 Ω  E96     output (r1)",
    "  3  resistor    10 kΩ  E96     input (r1, r2), output (r2)",
    "  1  capacitor  100 pF  E12     output (c)",
    "  1  capacitor  2.2 µF  E12     input (c)",
  ]
}

expect "{Sheet.new()}" == "Qty  Part  Value  Series  Stages\n"

test "a stage's name can't add a row" {
  var sheet = Sheet.new()
  sheet.add("load\n  9  resistor", Ohms<E24>(51))
  expect "{sheet}".lines().size == 2
}

test "a name that's used twice is listed once, and both stages are counted" {
  var sheet = Sheet.new()
  for _ in 0..2 { sheet.add("channel", Filter { r1: 100, r2: 200, c: 1e-9 }) }
  expect "{sheet}".lines()[1] == "  2  resistor   100 Ω  E96     channel (r1, r1)"
}

data SallenKey { r1: Ohms<E96>, r2: Ohms<E96>, c1: Farads<E12>, c2: Farads<E12>, q: F64 }

test "a pair's parts are on their own rows, and its wiring is below the table" {
  var sheet = Sheet.new()
  sheet.add_within(
    "first",
    SallenKey { r1: 10e3, r2: 10e3, c1: 5.07e-9, c2: 4.32e-9, q: 0.5412 },
    1.0,
  )
  expect "{sheet}" == """
    Qty  Part        Value  Series  Stages
      2  resistor    10 kΩ  E96     first (r1, r2)
      1  capacitor  390 pF  E12     first (c1 2/2)
      1  capacitor    1 nF  E12     first (c2 2/2)
      1  capacitor  3.3 nF  E12     first (c2 1/2)
      1  capacitor  4.7 nF  E12     first (c1 1/2)

    first.c1: 4.7 nF + 390 pF in parallel
    first.c2: 3.3 nF + 1 nF in parallel

    """
}

data Capacitor { c: Farads<E12> }
data Rumble { r: Ohms<E24> where 10e3 <= it <= 50e3 }

test "a pair of equal parts counts as two, on a row that other stages share" {
  var sheet = Sheet.new()
  sheet.add_within("a", Capacitor { c: 2e-9 }, 1.0)
  sheet.add("b", Capacitor { c: 1e-9 })
  expect "{sheet}".lines() == [
    "Qty  Part       Value  Series  Stages",
    "  3  capacitor   1 nF  E12     a (c 1/2, c 2/2), b (c)",
    "",
    "a.c: 1 nF + 1 nF in parallel",
  ]
}

test "pairs are listed in the order that they were added, and resistors go in series" {
  var sheet = Sheet.new()
  sheet.add_within("trim", Farads<E12>(2e-9), 1.0)
  sheet.add_within("rumble", Rumble { r: 49_735.9 }, 1.0)
  expect "{sheet}".lines()[3..] == [
    "  2  capacitor    1 nF  E12     trim (1/2, 2/2)",
    "",
    "trim: 1 nF + 1 nF in parallel",
    "rumble.r: 47 kΩ + 2.7 kΩ in series",
  ]
}

test "an accuracy that needs no pairs doesn't change the table" {
  var plain = Sheet.new(), within = Sheet.new()
  plain.add("a", Capacitor { c: 1.25e-9 })
  within.add_within("a", Capacitor { c: 1.25e-9 }, 4.0)
  expect "{within}" == "{plain}"
}

test "a stage's name can't add a pair's line" {
  var sheet = Sheet.new()
  sheet.add_within("a\nb", Capacitor { c: 2e-9 }, 1.0)
  expect "{sheet}".lines()[2..] == ["", "a\u{FFFD}b.c: 1 nF + 1 nF in parallel"]
}
