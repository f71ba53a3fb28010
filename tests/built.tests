// Stages that are given back as built. test/skipped.sh has those that have to stop the build.
import partsheet { E3, E12, E24, E96, Farads, Ohms, Sheet, as_built, as_built_within }

data SallenKey { r1: Ohms<E96>, r2: Ohms<E96>, c1: Farads<E12>, c2: Farads<E12>, q: F64 }

const first = SallenKey { r1: 10e3, r2: 10e3, c1: 5.07e-9, c2: 4.32e-9, q: 0.5412 }

test "each component comes back as its part's value or its pair's sum" {
  expect as_built_within("first", first, 1.0) == SallenKey { ..first, c1: 5.09e-9, c2: 4.3e-9 }
  expect as_built("first", first) == SallenKey { ..first, c1: 4.7e-9, c2: 4.7e-9 }
}

type Load = Ohms<E24> where 1_000 <= it <= 6_000
type Usd = Decimal(2)
type Feedback = direct | single(Load) | tuned(r: Load, q: F64)

data Chain { r: Load, note: Text = "default", next: Box<Chain>? = none }

data Shapes {
  label: Str,
  budget: Usd,
  gain: F64,
  row: List<Load>,
  array: [Load; 2],
  taps: Map<Text, Load>,
  feedback: Feedback,
  trim: Load?,
  absent: Load?,
  pair: (Int, Frozen<Chain>),
}

fn shapes(r: Load) -> Shapes {
  chain = Chain { r, note: "outer", next: Box.of(Chain { r: 1_000, note: "inner" }) }
  Shapes {
    label: "left",
    budget: 1.25,
    gain: 4_990.0,
    row: [r, 1_000],
    array: [1_000, r],
    taps: Map.of_pairs([("z", r), ("a", Load(1_000))]),
    feedback: :tuned(r, 4_990.0),
    trim: r,
    absent: none,
    pair: (7, Frozen.of(chain)),
  }
}

test "components come back in every shape, and other data is untouched" {
  expect as_built("s", shapes(4_990)) == shapes(5_100)
  built = as_built_within("s", shapes(4_990), 1.0)
  expect built == shapes(4_980)
  expect built.taps.keys() == ["z", "a"]
}

data Tapped { r: Ohms<E24> where it < 5_000, taps: List<Ohms<E3>> }

test "a stage that would be refused at an accuracy gives the same refusals" {
  (r, percent, count) =
    each((1_005.0, 0.1, 2), (4_998.0, 2.0, 1), (0.0, 0.1, 2), (1_000.0, -1.0, 1))
  stage = Tapped { r: Ohms<E24>(r), taps: [1_000, 7_000] }
  var sheet = Sheet.new(), added = "", built = ""
  sheet.add_within("s", stage, percent) catch refused { added = "{refused}" }
  _ = as_built_within("s", stage, percent) catch refused {
    expect refused.refusals.size == count
    built = "{refused}"
  }

  expect built == added and built != ""
}

test "a stage that would be refused with no accuracy gives its refusals" {
  var printed = ""
  _ = as_built("s", Tapped { r: 4_950, taps: [0] }) catch refused { printed = "{refused}" }
  expect printed
    == "s.r: snaps to 5.1 kΩ E24, out of range (it < 5_000); s.taps[0]: 0 isn't a positive, finite value"
}
