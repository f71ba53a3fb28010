import partsheet { E12, E24, Farads, Ohms, Stage }
import ./helpers { outcome }

// 4_950 snaps out of this range.
type Resistor = Ohms<E24> where 1_000 <= it <= 5_000

type Usd = Decimal(2)
type Hertz = distinct F64
type Response = butterworth | chebyshev(F64)

data Described {
  title: Text = "anti-alias",
  cutoff: Hertz = 20e3,
  q: F64 where it > 0.0 = 0.707,
  order: u8 = 2,
  is_inverting: Bool = false,
  response: Response = :chebyshev(0.5),
  budget: Usd = 1.25,
  settles_in: Duration = 2ms,
  tags: List<Text> = ["audio"],
  r: Resistor,
}

test "fields that aren't components are passed over" {
  expect outcome(Described { r: 1_000 }) == ["1 × 1 kΩ E24: s.r"]
}

data Labeled { label: Str, r: Resistor }

test "a record may borrow its text" {
  stages: List<Labeled> = [
    Labeled { label: "left", r: 1_000 },
    Labeled { label: "right", r: 1_000 },
  ]
  expect outcome(stages) == ["2 × 1 kΩ E24: s[0].r s[1].r"]
}

data Section { series: Resistor, shunt: Farads<E12> }
data Ladder { source: Section, sections: List<Section>, loads: [Resistor; 2] }

fn ladder(r: Resistor) -> Ladder {
  section = Section { series: r, shunt: 1e-9 }
  Ladder { source: section, sections: [section, section], loads: [r, r] }
}

test "components are found in nested records, lists and arrays" {
  expect outcome(ladder(1_000)) == [
    "5 × 1 kΩ E24: s.source.series s.sections[0].series s.sections[1].series s.loads[0] s.loads[1]",
    "3 × 1 nF E12: s.source.shunt s.sections[0].shunt s.sections[1].shunt",
  ]
}

fn refused_at(places: [Str]) -> List<Text> {
  places.map(place => "{place}: snaps to 5.1 kΩ E24, out of range (1_000 <= it <= 5_000)")
}

test "each nested value is refused at its own place" {
  expect outcome(ladder(4_950)) == refused_at([
    "s.source.series", "s.sections[0].series", "s.sections[1].series", "s.loads[0]", "s.loads[1]",
  ])
}

type Gain = unity | fixed(Resistor, Resistor)

data Amplifier {
  gain: Gain,
  trim: Resistor?,
  pair: (Resistor, Resistor),
  taps: Map<Text, Resistor>,
}

fn amplifier(r: Resistor) -> Amplifier {
  Amplifier {
    gain: :fixed(r, r),
    trim: r,
    pair: (r, r),
    taps: Map.of_pairs([("low", r), ("high", r)]),
  }
}

const amplifier_places: [Str] = [
  "s.gain.0", "s.gain.1", "s.trim", "s.pair.0", "s.pair.1", "s.taps[low]", "s.taps[high]",
]

test "components are found in variants, optionals, tuples and maps" {
  expect outcome(amplifier(1_000)) == ["7 × 1 kΩ E24: {amplifier_places.join(" ")}"]
  expect outcome(amplifier(4_950)) == refused_at(amplifier_places)
}

test "a component that isn't fitted isn't counted" {
  expect outcome(Amplifier { gain: :unity, trim: none, pair: (1_000, 1_000), taps: Map() })
    == ["2 × 1 kΩ E24: s.pair.0 s.pair.1"]
}

data Chain { r: Resistor, next: Box<Chain>? = none }

test "a record may hold others of its own type" {
  expect outcome(Chain { r: 1_000, next: Box.of(Chain { r: 4_950 }) }) == refused_at(["s.next.r"])
}

type Reviewed { r: Resistor, reviewers: Set<Text> = Set() }

Reviewed is Stage {
  may read, build
  skip reviewers
}

test "a record can lend its private fields, and skip one that can't be read" {
  expect outcome(Reviewed { r: 1_000, reviewers: Set.of(["Ann"]) }) == ["1 × 1 kΩ E24: s.r"]
}

table Range | shunt: Ohms<E24> {
  low       | 2_200
  high      | 4_700
}

data Switched { r: Ohms<E24>, range: Range }
type Spared { r: Ohms<E24>, spare: Ohms<E24> = 100 }

Spared is Stage {
  may read, build
  skip spare
}

test "a resistor in a table's column or a skipped field isn't ordered" {
  expect outcome(Switched { r: 1_010, range: :low }) == ["1 × 1 kΩ E24: s.r"]
  expect outcome(Spared { r: 1_010, spare: 2_200 }) == ["1 × 1 kΩ E24: s.r"]
}
