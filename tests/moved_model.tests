// Adds stages and moves parts in any order, and compares each sheet with a plain model that's
// written from the README's rules for a move. The model is a list of the parts to solder.
import partsheet { E3, E6, E12, E24, E48, E96, E192, Farads, Kind, Ohms, Series, Sheet, Stage }
import random
import ./helpers { summary }

const coarse_to_fine: [Series] = [:e3, :e6, :e12, :e24, :e48, :e96, :e192]

// Some are in every series, some in a few, and some always need a pair.
const ideals: [F64] = [100, 110, 147, 150, 200, 220, 470, 570, 750, 1_000, 1_004, 1_470, 4_700]

data Use { kind: Kind, value: F64, mantissa: Int, text: Text, series: Series, place: Text }

// Adds one of the two as a stage. One that's refused adds nothing, to the sheet or to the model.
fn add_either(edit sheet: Sheet, name: Str, kind: Kind, resistor: any Stage, capacitor: any Stage) {
  match kind {
    :resistor => sheet.add_within(name, resistor, 1.0) catch _ {}
    :capacitor => sheet.add_within(name, capacitor, 1.0) catch _ {}
  }
}

fn add(edit sheet: Sheet, name: Str, kind: Kind, series: Series, ideal: F64) {
  match series {
    :e3 => add_either(edit sheet, name, kind, Ohms<E3>(ideal), Farads<E3>(ideal))
    :e6 => add_either(edit sheet, name, kind, Ohms<E6>(ideal), Farads<E6>(ideal))
    :e12 => add_either(edit sheet, name, kind, Ohms<E12>(ideal), Farads<E12>(ideal))
    :e24 => add_either(edit sheet, name, kind, Ohms<E24>(ideal), Farads<E24>(ideal))
    :e48 => add_either(edit sheet, name, kind, Ohms<E48>(ideal), Farads<E48>(ideal))
    :e96 => add_either(edit sheet, name, kind, Ohms<E96>(ideal), Farads<E96>(ideal))
    :e192 => add_either(edit sheet, name, kind, Ohms<E192>(ideal), Farads<E192>(ideal))
  }
}

// The parts of a sheet that has one component, and has never been moved.
fn uses_on(sheet: Sheet) -> List<Use> {
  sheet.lines()
    .flat_map(line => line.places.map(place => Use {
      kind: line.part.kind,
      value: line.part.to_float(),
      mantissa: line.part.value.mantissa,
      text: line.part.value_text(),
      series: line.part.series,
      place: "{place}",
    }))
    .sorted_by(use => use.place[..])
}

fn rank(series: Series) -> Int { coarse_to_fine.find(series) else panic("they're all listed") }

fn model_summary(uses: [Use]) -> List<Text> {
  uses
    .sorted_by(use => (use.kind == :capacitor, use.value, rank(use.series)))
    .group_by(use => "{use.text} {use.series}")
    .map((part, same) => "{same.size} × {part}: {same.map(use => use.place).join(" ")}")
}

fn pair_lines(sheet: Sheet) -> List<Text> {
  "{sheet}".lines().filter(row => row.contains(" + ")).map(row => "{row}")
}

// Returns how many times a part moved, and how many times one stayed for want of its value.
fn expect_model_sheets(seed: u64, step_count: Int) -> (Int, Int) {
  var rng = random.new(seed), sheet = Sheet.new(), uses = List<Use>(), pairs = List<Text>()
  var moved = 0, lacking = 0
  for step in 0..step_count {
    kind = rng.choice(Kind.all) else panic("there are some")
    series = rng.choice(coarse_to_fine) else panic("there are some")
    if rng.below(3) > 0 {
      ideal = rng.choice(ideals) else panic("there are some")
      var alone = Sheet.new()
      add(edit alone, "s{step}", kind, series, ideal)
      add(edit sheet, "s{step}", kind, series, ideal)
      uses.append(uses_on(alone))
      pairs.append(pair_lines(alone))
    } else {
      before = "{sheet}"
      after = sheet.moved_up(kind, series)
      expect "{sheet}" == before
      sheet = after
      for edit use in uses {
        if use.kind != kind or rank(use.series) >= rank(series) { continue }
        if series.mantissas.has(use.mantissa) {
          use.series = series
          moved += 1
        } else {
          lacking += 1
        }
      }
    }

    expect summary(sheet) == model_summary(uses)
    expect pair_lines(sheet) == pairs
  }

  (moved, lacking)
}

test "moved sheets agree with the model" (seed: u64) { _ = expect_model_sheets(seed, 12) }

test "a long run agrees with the model, and has both parts that move and parts that can't" {
  (moved, lacking) = expect_model_sheets(1, 300)
  expect moved > 50 and lacking > 50
}
