import partsheet { E12, E24, E96, Farads, Ohms, Sheet }

data Filter { r1: Ohms<E96>, r2: Ohms<E96>, c: Farads<E12> }

test "the table has each part's quantity, and the stages that use it" {
  var sheet = Sheet.new()
  sheet.add("input", Filter { r1: 10_010, r2: 9_990, c: 2.1e-6 })
  sheet.add("output", Filter { r1: 473, r2: 10_000, c: 98e-12 })
  sheet.add("load", Ohms<E24>(50))
  expect "{sheet}".lines() == [
    "Qty  Part        Value  Series  Stages",
    "  1  resistor     51 Ω  E24     load",
    "  1  resistor    475 Ω  E96     output (r1)",
    "  3  resistor    10 kΩ  E96     input (r1, r2), output (r2)",
    "  1  capacitor  100 pF  E12     output (c)",
    "  1  capacitor  2.2 µF  E12     input (c)",
  ]
}

expect "{Sheet.new()}" == "Qty  Part  Value  Series  Stages\n"

test "a stage's name can't add a row" {
  var sheet = Sheet.new()
  sheet.add("load\n  9  resistor", Ohms<E24>(51))
  expect "{sheet}".lines().size == 2
}

test "a name that's used twice is listed once, and both stages are counted" {
  var sheet = Sheet.new()
  for _ in 0..2 { sheet.add("channel", Filter { r1: 100, r2: 200, c: 1e-9 }) }
  expect "{sheet}".lines()[1] == "  2  resistor   100 Ω  E96     channel (r1, r1)"
}
