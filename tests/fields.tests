import partsheet { E3, E6, E12, E24, E48, E96, E192, Farads, Ohms, Sheet, as_built }
import ./helpers { outcome, summary }

type Resistor = Ohms<E24> where 1_040 <= it <= 5_000

data LowPass { r: Resistor, c: Farads<E12> where 1e-9 <= it <= 4.6e-9 }
data Divider { top: Resistor, bottom: Resistor }

test "stages of different types share a sheet" {
  var sheet = Sheet.new()
  sheet.add("input", LowPass { r: 4_650.0, c: 3.14e-9 })
  sheet.add("gain", Divider { top: 4_800.0, bottom: 2_222.0 })
  expect summary(sheet) == [
    "1 × 2.2 kΩ E24: gain.bottom",
    "2 × 4.7 kΩ E24: input.r gain.top",
    "1 × 3.3 nF E12: input.c",
  ]
}

data OneOfEach {
  a: Ohms<E3>,
  b: Ohms<E6>,
  c: Ohms<E12>,
  d: Ohms<E24>,
  e: Ohms<E48>,
  f: Ohms<E96>,
  g: Ohms<E192>,
}

test "each field snaps to the series that its unit names" {
  expect outcome(OneOfEach { a: 611, b: 611, c: 611, d: 611, e: 611, f: 611, g: 611 }) == [
    "1 × 470 Ω E3: s.a",
    "1 × 560 Ω E12: s.c",
    "1 × 604 Ω E96: s.f",
    "1 × 612 Ω E192: s.g",
    "1 × 619 Ω E48: s.e",
    "1 × 620 Ω E24: s.d",
    "1 × 680 Ω E6: s.b",
  ]
}

test "every value that snaps out of its range is refused with its place" {
  expect outcome(LowPass { r: 1_045.0, c: 4.5e-9 }) == [
    "s.r: snaps to 1 kΩ E24, out of range (1_040 <= it <= 5_000)",
    "s.c: snaps to 4.7 nF E12, out of range (1e-9 <= it <= 4.6e-9)",
  ]
}

test "a refused stage adds nothing, and the sheet can still be used" {
  var sheet = Sheet.new()
  sheet.add("first", Divider { top: 2_200, bottom: 2_200 })
  expect sheet.add("second", Divider { top: 2_200, bottom: 4_950 }) fails partsheet.Refused {
    refusals: [
      partsheet.Refusal {
        place: partsheet.Place { stage: "second", field: "bottom" },
        reason: :out_of_range(_, _),
      },
    ],
  }

  sheet.add("third", Divider { top: 2_200, bottom: 2_200 })
  expect summary(sheet) == ["4 × 2.2 kΩ E24: first.top first.bottom third.top third.bottom"]
}

data Closed { c: Farads<E12> where 2.2e-9 <= it <= 4.7e-9 }
data Open { c: Farads<E12> where 2.2e-9 < it < 4.7e-9, "keep it between the two" }

test "a range's own ends are allowed only if it includes them" {
  (ideal, part) = each((2.3e-9, "2.2 nF E12"), (4.6e-9, "4.7 nF E12"))
  expect outcome(Closed { c: Farads<E12>(ideal) }) == ["1 × {part}: s.c"]
  expect outcome(Open { c: Farads<E12>(ideal) })
    == ["s.c: snaps to {part}, out of range (keep it between the two)"]
}

data Computed { c: Farads<E12> where it >= 2.2 * 1e-9 }
data WrittenOut { c: Farads<E12> where it >= 2.2e-9 }

test "a range's end doesn't allow for a float's error" {
  expect outcome(WrittenOut { c: 2.3e-9 }) == ["1 × 2.2 nF E12: s.c"]
  expect outcome(Computed { c: 2.3e-9 })
    == ["s.c: snaps to 2.2 nF E12, out of range (it >= 2.2 * 1e-9)"]
}

const kilo = 1e3

data Narrowed { r: Resistor where it >= 2.25 * kilo }

test "a narrowed type keeps both of its ranges" {
  expect outcome(Narrowed { r: 3_000 }) == ["1 × 3 kΩ E24: s.r"]
  expect outcome(Narrowed { r: 2_260 })
    == ["s.r: snaps to 2.2 kΩ E24, out of range (it >= 2.25 * kilo)"]
  expect outcome(Narrowed { r: 4_950 })
    == ["s.r: snaps to 5.1 kΩ E24, out of range (1_040 <= it <= 5_000)"]
}

data Section { r: Ohms<E24> }
type Audio = Section where it.r <= 5_000

fn design() -> Audio { Audio(Section { r: 4_950 }) }

test "a stage keeps its narrowed range in a `var` that names its type" {
  var stage: Audio = design()
  expect outcome(stage) == ["s.r: snaps to 5.1 kΩ E24, out of range (it.r <= 5_000)"]
  stage = Audio(Section { r: 4_750 })
  expect outcome(stage) == ["1 × 4.7 kΩ E24: s.r"]
}

// README.md warns of this. Stet drops the range before the package sees the stage.
test "it loses that range in a `var` or an `if` that doesn't name the type" {
  var stage = design()
  expect outcome(stage) == ["1 × 5.1 kΩ E24: s.r"]

  stage = Section { r: 1_000 }
  is_audio = stage.r < 5_000
  expect outcome(if is_audio { design() } else { stage }) == ["1 × 5.1 kΩ E24: s.r"]
  named: Audio = if is_audio { design() } else { Audio(stage) }
  expect outcome(named) == ["s.r: snaps to 5.1 kΩ E24, out of range (it.r <= 5_000)"]
}

data Unbounded { r: Ohms<E24> }
data Finite { r: Ohms<E24> where it <= 1.79e308 }

test "a part that's beyond a float's range is ordered, and counts as an infinity" {
  expect outcome(Unbounded { r: 1.78e308 }) == ["1 × 180e306 Ω E24: s.r"]
  expect F64(as_built("s", Unbounded { r: 1.78e308 }).r) == F64.infinity()
  expect outcome(Finite { r: 1.78e308 })
    == ["s.r: snaps to 180e306 Ω E24, out of range (it <= 1.79e308)"]
}

test "a value that no series comes near is refused" {
  ideal = each(0.0, -4_700.0, F64.nan(), F64.infinity())
  expect outcome(Unbounded { r: Ohms<E24>(ideal) })
    == ["s.r: {ideal} isn't a positive, finite value"]
}

test "a failure prints all of its refusals" {
  var sheet = Sheet.new(), printed = ""
  sheet.add("s", (Ohms<E24>(0), Farads<E12>(-1))) catch refused { printed = "{refused}" }
  expect printed == "s.0: 0 isn't a positive, finite value; s.1: -1 isn't a positive, finite value"
}
