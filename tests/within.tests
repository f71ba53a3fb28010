// Stages that are added with an accuracy.
import partsheet { AccuracyRefused, E3, E12, E24, E192, Farads, Ohms, Sheet }
import ./helpers { outcome }

data Capacitor { c: Farads<E12> }
data Resistor<S> { r: Ohms<S> }

test "a field gets one part if that's within the accuracy, and otherwise a pair" {
  expect outcome(Capacitor { c: 1.25e-9 }, 4.0) == ["1 × 1.2 nF E12: s.c"]
  expect outcome(Capacitor { c: 1.25e-9 }, 3.9)
    == ["1 × 47 pF E12: s.c 2/2", "1 × 1.2 nF E12: s.c 1/2"]
}

test "an accuracy may be zero" {
  expect outcome(Resistor<E12> { r: 3_000 }, 0.0) == ["2 × 1.5 kΩ E12: s.r 1/2 s.r 2/2"]
  expect outcome(Resistor<E12> { r: 3_300 }, 0.0) == ["1 × 3.3 kΩ E12: s.r"]
}

test "a negative, infinite or NaN accuracy is refused, even with no components" {
  percent = each(-1.0, F64.nan(), F64.infinity(), -F64.infinity())
  expected: List<Text> = ["s: the accuracy {percent}% isn't a finite number, zero or more"]
  expect outcome(Resistor<E12> { r: 3_000 }, percent) == expected
  expect outcome(List<Capacitor>(), percent) == expected
}

test "a tie goes to the lower sum, and then to the most nearly equal pair" {
  expect outcome(Resistor<E24> { r: 4_990 }, 1.0)
    == ["1 × 680 Ω E24: s.r 2/2", "1 × 4.3 kΩ E24: s.r 1/2"]
  expect outcome(Resistor<E24> { r: 4_998 }, 1.0)
    == ["1 × 2 kΩ E24: s.r 2/2", "1 × 3 kΩ E24: s.r 1/2"]
}

data Rumble { r: Ohms<E24> where 10e3 <= it <= 50e3 }

test "a range doesn't turn a part that's within the accuracy into a pair" {
  stage = Rumble { r: 49_735.9 }
  expect outcome(stage, 3.0) == ["s.r: snaps to 51 kΩ E24, out of range (10e3 <= it <= 50e3)"]
  expect outcome(stage, 3.0) == outcome(stage)
}

data AtMost { c: Farads<E12> where it <= 4.3e-9 }
data AtLeast { c: Farads<E12> where it >= 4.3e-9 }

test "a range is tested on a pair's sum as written out, and not on its parts" {
  expect outcome(Rumble { r: 49_735.9 }, 1.0)
    == ["1 × 2.7 kΩ E24: s.r 2/2", "1 × 47 kΩ E24: s.r 1/2"]

  expected: List<Text> = ["1 × 1 nF E12: s.c 2/2", "1 × 3.3 nF E12: s.c 1/2"]
  expect outcome(AtMost { c: 4.3e-9 }, 1.0) == expected
  expect outcome(AtLeast { c: 4.3e-9 }, 1.0) == expected
}

data Below { r: Ohms<E24> where it < 5_000 }
data Outer { a: Resistor<E24>, b: Resistor<E24> } where a.r < 5_000 and b.r < 5_000

test "a pair that's out of range is refused with both parts, and no second best is tried" {
  expect outcome(Below { r: 4_998 }, 1.0)
    == ["s.r: snaps to 3 kΩ + 2 kΩ E24, out of range (it < 5_000)"]
}

test "a field whose pair is in range isn't blamed, though its nearest member isn't" {
  expect outcome(Outer { a: Resistor { r: 4_990 }, b: Resistor { r: 4_998 } }, 1.0)
    == ["s.b.r: snaps to 3 kΩ + 2 kΩ E24, out of range (a.r < 5_000 and b.r < 5_000)"]
}

data Bank { taps: List<Ohms<E24>> where it.all(tap => tap < 5_000) }

test "a pair is one component of a list that's refused item by item" {
  taps = List.filled(99, Ohms<E24>(4_990)) + [Ohms<E24>(4_998)]
  expect outcome(Bank { taps }, 1.0)
    == ["s.taps[99]: snaps to 3 kΩ + 2 kΩ E24, out of range (it.all(tap => tap < 5_000))"]
}

data Tapped { r: Ohms<E24>, taps: List<Ohms<E3>> }

test "a field that no pair is near enough to is refused, with its nearest member and pair" {
  stage = Tapped { r: 1_005, taps: [1_000, 7_000] }
  expect outcome(stage, 0.1) == [
    "s.r: neither 1 kΩ E24 nor 910 Ω + 91 Ω E24 is within 0.1%",
    "s.taps[1]: neither 4.7 kΩ E3 nor 4.7 kΩ + 2.2 kΩ E3 is within 0.1%",
  ]

  var sheet = Sheet.new(), values = List<F64>()
  sheet.add_within("s", stage, 0.1) catch AccuracyRefused { refusals } {
    :inaccurate(nearest, pair, percent) = refusals[0].reason else panic("it's the wrong reason")
    values = [nearest.to_float(), pair.larger.to_float(), pair.smaller.to_float(), percent]
  }

  expect values == [1_000.0, 910.0, 91.0, 0.1]
}

data Mixed { zero: Ohms<E24>, far: Ohms<E3> where it >= 7_000, high: Ohms<E24> } where high < 5_000

test "refusals of every kind come together, and a field has just one" {
  expect outcome(Mixed { zero: 0, far: 7_000, high: 4_998 }, 1.0) == [
    "s.zero: 0 isn't a positive, finite value",
    "s.far: neither 4.7 kΩ E3 nor 4.7 kΩ + 2.2 kΩ E3 is within 1%",
    "s.high: snaps to 3 kΩ + 2 kΩ E24, out of range (high < 5_000)",
  ]
}

data Rising { low: Ohms<E3>, high: Ohms<E192> } where F64(low) <= F64(high)

test "a condition that reads an inaccurate field waits until that's mended" {
  // 6.98 kΩ is below the ideal of `low`, but not below anything that it would be built from.
  expect outcome(Rising { low: 7_000, high: 7_010 }, 1.0)
    == ["s.low: neither 4.7 kΩ E3 nor 4.7 kΩ + 2.2 kΩ E3 is within 1%"]
}
