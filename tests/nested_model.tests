// Compares whole sheets with a plain model, on stages that have both kinds of component, every
// shape, and a range in each place where one can be written.
import partsheet { E3, E12, E24, E96, Farads, Kind, Ohms, Series, Sheet }
import random

// The model counts in whole units of 1e-5 Ω or 1e-16 F, in which every range below is from
// `lowest` to `highest`. Neither is a member of a series, so values snap out of both ends.
const lowest = 10_040
const highest = 995_000_000_000

type Load = Ohms<E24> where 0.1004 <= it <= 9.95e6
type Bypass = Farads<E3> where 1.004e-12 <= it <= 99.5e-6
type Feedback = direct | single(Load) | parallel(r: Load, c: Bypass)

data Section { q: F64, r: Ohms<E96>, c: Farads<E12> where 1.004e-12 <= it <= 99.5e-6 }
  where 0.1004 <= r <= 9.95e6

// Its ranges are left to whatever holds it.
data Plain { r: Ohms<E12>, c: Farads<E24> }

data Design {
  input: Plain,
  sections: List<Section>,
  feedback: Feedback,
  trim: Load?,
  taps: Map<Text, Bypass>,
  pair: (Load, Box<Section>),
  loads: [Ohms<E3>; 2],
  output: Plain where 0.1004 <= it.r <= 9.95e6,
}
  where 0.1004 <= input.r <= 9.95e6,
    1.004e-12 <= input.c <= 99.5e-6,
    0.1004 <= loads[0] <= 9.95e6,
    0.1004 <= loads[1] <= 9.95e6,
    1.004e-12 <= output.c <= 99.5e-6

fn to_float(kind: Kind, units: Int) -> F64 {
  F64.from_decimal(units, if kind == :resistor { -5 } else { -16 })
}

// Every member from just below the range to just above it, rising. series.tests checks the tables.
fn members(series: Series) -> List<Int> {
  var all = List<Int>()
  for decade in 2..=9 {
    for mantissa in series.mantissas { all.push(mantissa * Int(10).pow(decade)) }
  }

  all + [1_000_000_000_000]
}

fn nearest(ideal: Int, rising: [Int]) -> Int {
  var best = rising[0]
  for member in rising {
    if (member - ideal).abs() < (best - ideal).abs() { best = member }
  }

  best
}

data Use { place: Text, kind: Kind, series: Series, units: Int }

fn Use.is_in_range(self) -> Bool { lowest <= @units <= highest }

fn Use.part(self) -> Text { "{@kind} {to_float(@kind, @units)} {@series}" }

fn part_text(part: partsheet.Part) -> Text { "{part.kind} {part.to_float()} {part.series}" }

// Draws a stage, and notes what each of its components should snap to.
type Drawing { rng: random.Rng, stage: Text = "", is_risky: Bool = false, uses: List<Use> = [] }

fn Drawing.value(edit self, path: Str, kind: Kind, series: Series) -> F64 {
  rising = members(series)
  at = @rng.below(rising.size - 1)
  (below, above) = (rising[at], rising[at + 1])
  tie = (below + above) / 2

  // Some stages use few values, so that their parts share lines.
  drawn = match @rng.below(if @is_risky { 8 } else { 6 }) {
    0 => below
    1 => tie
    2 => tie + 1
    3 => below + @rng.below(above - below)
    4 | 5 => 470_000_000 + @rng.below(1_000_000)
    6 => lowest
    else => highest
  }

  ideal = drawn.clamp(lowest, highest)
  @uses.push(Use { place: "{@stage}.{path}", kind, series, units: nearest(ideal, rising) })
  to_float(kind, ideal)
}

fn Drawing.load(edit self, path: Str) -> Load { Load(@value(path, :resistor, :e24)) }

fn Drawing.bypass(edit self, path: Str) -> Bypass { Bypass(@value(path, :capacitor, :e3)) }

fn Drawing.plain(edit self, path: Str) -> Plain {
  Plain {
    r: Ohms<E12>(@value("{path}.r", :resistor, :e12)),
    c: Farads<E24>(@value("{path}.c", :capacitor, :e24)),
  }
}

fn Drawing.section(edit self, path: Str) -> Section {
  Section {
    q: 0.707,
    r: Ohms<E96>(@value("{path}.r", :resistor, :e96)),
    c: Farads<E12>(@value("{path}.c", :capacitor, :e12)),
  }
}

fn Drawing.design(edit self, stage: Str) -> Design {
  (@stage, @is_risky, @uses) = (stage, @rng.below(3) == 0, [])

  input = @plain("input")
  var sections = List<Section>()
  for at in 0..@rng.below(3) { sections.push(@section("sections[{at}]")) }

  feedback: Feedback = match @rng.below(3) {
    0 => :direct
    1 => :single(@load("feedback"))
    else => :parallel(@load("feedback.r"), @bypass("feedback.c"))
  }

  trim: Load? = if @rng.below(2) == 0 { @load("trim") } else { none }
  var taps = Map<Text, Bypass>()
  for key in ["low", "high"][..@rng.below(3)] { taps[key] = @bypass("taps[{key}]") }

  pair = (@load("pair.0"), Box.of(@section("pair.1")))
  loads = [
    Ohms<E3>(@value("loads[0]", :resistor, :e3)),
    Ohms<E3>(@value("loads[1]", :resistor, :e3)),
  ]

  Design { input, sections, feedback, trim, taps, pair, loads, output: @plain("output") }
}

// Adds some stages to one sheet, and returns how many were accepted.
fn expect_model_sheet(seed: u64, stage_count: Int) -> Int {
  var drawing = Drawing { rng: random.new(seed) }
  var sheet = Sheet.new(), ordered = List<Use>(), accepted = 0
  for at in 0..stage_count {
    // The names repeat, as a caller's may.
    name = "s{at % 4}"
    var refused = List<Text>()
    sheet.add(name, drawing.design(name)) catch e {
      expect not e.refusals.is_empty()
      for refusal in e.refusals {
        :out_of_range(part, _) = refusal.reason else panic("every condition is a range")
        refused.push("{refusal.place} {part_text(part)}")
      }
    }

    outside = drawing.uses.filter(use => not use.is_in_range())
    expect refused.sorted() == outside.map(use => "{use.place} {use.part()}").sorted()
    if outside.is_empty() {
      ordered.extend(drawing.uses)
      accepted += 1
    }
  }

  ordered.sort_by(use => (use.kind == :capacitor, use.units, use.series.mantissas.size))
  groups = ordered.group_by(use => use.part())
  expect sheet.lines().map(line => {
    "{line.quantity()} {part_text(line.part)}: {line.places.map(place => "{place}").join(" ")}"
  }) == groups.map((part, uses) => "{uses.size} {part}: {uses.map(use => use.place).join(" ")}")

  expect_table_shows_lines(sheet)
  accepted
}

// The table is what gets ordered from, so each row has to say what its line does.
fn expect_table_shows_lines(sheet: Sheet) {
  table = "{sheet}"
  rows = table.lines()[1..]
  lines = sheet.lines()
  expect rows.size == lines.size
  for at, line in lines {
    words = rows[at].words().list()
    expect words[..5].join(" ") == "{line.quantity()} {line.part.kind.name} {line.part}"

    var stages = List<Text>()
    for place in line.places { stages.push_unique(place.stage) }
    expect words[5..].join(" ")
      == stages
        .map(stage => {
          fields = line.places.filter(place => place.stage == stage).map(place => place.field)
          "{stage} ({fields.join(", ")})"
        })
        .join(", ")
  }
}

test "a sheet of nested stages agrees with the model" (seed: u64) {
  _ = expect_model_sheet(seed, 6)
}

test "a long sheet agrees with the model, and has both accepted and refused stages" {
  expect 50 < expect_model_sheet(1, 200) < 150
}
