// Compares stages at an accuracy with a plain model that's written from the README's rules for
// accuracy. It counts in whole milliohms or femtofarads, and in hundredths of a percent.
import partsheet {
  AccuracyRefusal, E3, E12, E24, Farads, Ohms, Part, Series, Sheet, as_built_within,
}
import random

// No member of these series is at either end, but some sums are.
const lowest = 104_000
const highest = 9_900_000

data Section { r: Ohms<E24> where 104 <= it <= 9_900, c: Farads<E12> } where 104e-12 <= c <= 9.9e-9

data Design { q: F64, input: Section, taps: List<Ohms<E3>> }
  where taps.all(tap => 104 <= tap <= 9_900)

const paths: [Str] = ["input.r", "input.c", "taps[0]", "taps[1]"]
const series_of: [Series] = [:e24, :e12, :e3, :e3]

fn design(units: [Int]) -> Design {
  ohms = units.map(value => F64.from_decimal(value, -3))
  Design {
    q: 0.707,
    input: Section { r: Ohms<E24>(ohms[0]), c: Farads<E12>(F64.from_decimal(units[1], -15)) },
    taps: [Ohms<E3>(ohms[2]), Ohms<E3>(ohms[3])],
  }
}

fn members(series: Series) -> List<Int> {
  var all = List<Int>()
  for decade in 0..=5 {
    for mantissa in series.mantissas { all.push(mantissa * Int(10).pow(decade)) }
  }

  all
}

fn nearest_member(ideal: Int, series: Series) -> Int {
  members(series).min_by(member => ((member - ideal).abs(), member)) else panic("there are some")
}

fn nearest_pair(ideal: Int, series: Series) -> List<Int> {
  all = members(series)
  var pairs = List<(Int, Int)>()
  for larger in all {
    for smaller in all {
      if smaller <= larger <= 100 * smaller { pairs.push((larger, smaller)) }
    }
  }

  (high, low) =
    pairs.min_by(((a, b)) => ((a + b - ideal).abs(), a + b, a - b)) else panic("there are some")
  [high, low]
}

fn is_within(value: Int, ideal: Int, hundredths: Int) -> Bool {
  (value - ideal).abs() * 10_000 <= ideal * hundredths
}

fn units_of(part: Part) -> Int {
  shift = if part.kind == :resistor { 3 } else { 15 }
  part.value.mantissa * Int(10).pow(part.value.exponent + shift)
}

fn describe(refusal: AccuracyRefusal) -> Text {
  "{refusal.place.field} " + match refusal.reason {
    :ordinary(:out_of_range(part, _)) => "outside {[units_of(part)]}"
    :pair_out_of_range(pair, _) => "outside {[pair.larger, pair.smaller].map(units_of)}"
    :inaccurate(part, pair, _) =>
      "inaccurate {units_of(part)} {[pair.larger, pair.smaller].map(units_of)}"
    :ordinary(_) | :invalid_accuracy(_) => "unexpected"
  }
}

// Members and sums, values that are halfway between two or exactly 4% off one, and any others.
fn draw(edit rng: random.Rng, series: Series) -> Int {
  near = lowest + rng.below(if rng.below(2) == 0 { 1_000_000 } else { highest - lowest })
  drawn = match rng.below(10) {
    0 | 1 | 2 => nearest_member(near, series)
    3 | 4 => nearest_pair(near, series).sum()
    5 => (nearest_pair(near, series).sum() + nearest_pair(near * 101 / 100, series).sum()) / 2
    6 => nearest_member(near, series) * 100 / 96
    7 => if rng.below(2) == 0 { lowest } else { highest }
    else => near
  }

  drawn.clamp(lowest, highest)
}

// Adds some stages to one sheet, and returns how many were accepted.
fn expect_model_sheet(seed: u64, stage_count: Int) -> Int {
  var rng = random.new(seed), sheet = Sheet.new(), accepted = 0
  var ordered = List<Text>(), pair_places = List<Text>()
  for stage in 0..stage_count {
    name = "s{stage}"
    hundredths = rng.choice([0, 10, 100, 250, 400, 400, 1_000, 5_000]) else panic("there are some")
    ideals = series_of.map(series => draw(edit rng, series))

    var refusals = List<Text>(), uses = List<Text>(), paired = List<Text>(), values = List<Int>()
    var is_tap_inaccurate = false
    for at, ideal in ideals {
      (path, series) = (paths[at], series_of[at])
      member = nearest_member(ideal, series)
      parts: List<Int> = if is_within(member, ideal, hundredths) {
        [member]
      } else {
        nearest_pair(ideal, series)
      }

      values.push(parts.sum())
      if not is_within(parts.sum(), ideal, hundredths) {
        refusals.push("{path} inaccurate {member} {parts}")
        is_tap_inaccurate = is_tap_inaccurate or at >= 2
      } else if not (lowest <= parts.sum() <= highest) {
        refusals.push("{path} outside {parts}")
      }

      if parts.size == 2 { paired.push("{name}.{path}") }
      for half, part in parts {
        uses.push(
          "{part} {series} {name}.{path}{if parts.size == 2 { " {half + 1}/2" } else { "" }}"
        )
      }
    }

    // The taps share a condition, which waits until each has a value.
    if is_tap_inaccurate {
      refusals.retain(text => not (text.starts_with("taps") and text.contains("outside")))
    }

    percent = F64.from_decimal(hundredths, -2)
    var from_add = List<Text>(), from_built = List<Text>()
    sheet.add_within(name, design(ideals), percent) catch e { from_add = e.refusals.map(describe) }
    built: Design? = as_built_within(name, design(ideals), percent) catch e {
      from_built = e.refusals.map(describe)
      none
    }

    expect from_add.sorted() == refusals.sorted() and from_built == from_add
    if refusals.is_empty() {
      expect built == design(values)
      ordered.append(uses)
      pair_places.append(paired)
      accepted += 1
    }
  }

  lines = sheet.lines()
  expect Set.of(lines.map(line => line.part)).size == lines.size
  expect lines.sum(line => line.quantity()) == ordered.size
  expect lines
      .flat_map(
        line => line.places.map(place => "{units_of(line.part)} {line.part.series} {place}")
      )
      .sorted()
    == ordered.sorted()
  expect "{sheet}".lines().filter(row => row.contains(" + ")).map(row => "{row.cut(':').0}")
    == pair_places
  accepted
}

test "stages at an accuracy agree with the model" (seed: u64) { _ = expect_model_sheet(seed, 3) }

test "a long sheet agrees with the model, and has both accepted and refused stages" {
  expect 200 < expect_model_sheet(1, 1_000) < 800
}
