// This file is only here for its proofs, and the package's users can't import it. The claims about
// reading a record or a variant are proved for each type that's read, so this reads every shape.
import ./accuracy { Accuracy }
import ./choice { is_near }
import ./partsheet {
  AccuracyRefused, Kind, Line, Pair, as_built, as_built_within, E3, E6, E12, E24, E48, E96, E192,
  Farads, Ohms, Part, Refused, Series, Sheet, Stage, listed,
}
import ./tally { Field }

pub type Usd = Decimal(2)
pub type Load = Ohms<E24> where 1_000 <= it <= 5_000
pub type Bleeder = distinct Load
pub type Feedback = direct | single(Load) | parallel(r: Load, c: Farads<E3>) | tee(Load, Load)

pub data Section { q: F64, r: Ohms<E96>, c: Farads<E12> where it <= 4.6e-9 } where r <= 50e3
pub data Chain { r: Load, next: Box<Chain>? }

pub data Design {
  title: Text,
  budget: Usd,
  input: Section,
  sections: List<Section>,
  chain: Chain,
  feedback: Feedback,
  trim: Load?,
  taps: Map<Text, Ohms<E192>>,
  pair: (Ohms<E6>, Frozen<Section>),
  loads: [Ohms<E48>; 2],
  output: Section where it.r >= 100,
  bleeder: Bleeder,
} where input.r >= 100

pub fn add_design(edit sheet: Sheet, name: Str, design: Design) fails Refused {
  claim if succeeds {
    listed(sheet.fields) == listed(old sheet.fields) + Stage.components(design, name, "", none)
  }

  claim succeeds == (Stage.as_built(design, none) is not none)

  sheet.add(name, design)
}

pub fn add_design_within(edit sheet: Sheet, name: Str, design: Design, percent: F64)
    fails AccuracyRefused {
  spec wanted = Accuracy.from_percent(percent)

  claim if succeeds {
    listed(sheet.fields) == listed(old sheet.fields) + Stage.components(design, name, "", wanted)
  }

  claim succeeds == (wanted is not none and Stage.as_built(design, wanted) is not none)

  sheet.add_within(name, design, percent)
}

pub fn build_design(design: Design) -> Design fails Refused {
  claim succeeds == (Stage.as_built(design, none) is not none)
  claim if succeeds { identical(some(result), Stage.as_built(design, none)) }

  as_built("s", design)
}

pub fn build_design_within(design: Design, percent: F64) -> Design fails AccuracyRefused {
  spec wanted = Accuracy.from_percent(percent)

  claim succeeds == (wanted is not none and Stage.as_built(design, wanted) is not none)
  claim if succeeds { identical(some(result), Stage.as_built(design, wanted)) }

  as_built_within("s", design, percent)
}

// A range in each place where one can be written: on a type, a field, a record and an outer record.
pub data Amplifier { load: Load, input: Section } where input.r >= 100

// This says the same of one small stage without the reader's own definitions, as a check on those.
pub fn add_amplifier(edit sheet: Sheet, name: Str, stage: Amplifier) fails Refused {
  spec load = Part.nearest(:resistor, :e24, F64(stage.load))
  spec r = Part.nearest(:resistor, :e96, F64(stage.input.r))
  spec c = Part.nearest(:capacitor, :e12, F64(stage.input.c))
  spec start = old sheet.fields.size

  claim succeeds
    == (load is some(load_part)
      and 1_000.0 <= load_part.to_float() <= 5_000.0
      and r is some(r_part)
      and 100.0 <= r_part.to_float() <= 50e3
      and c is some(c_part)
      and c_part.to_float() <= 4.6e-9)
  claim if succeeds {
    sheet.fields.size == start + 3
      and is_field(sheet.fields[start], name, "load", load)
      and is_field(sheet.fields[start + 1], name, "input.r", r)
      and is_field(sheet.fields[start + 2], name, "input.c", c)
  }

  sheet.add(name, stage)
}

// What an engineer relies on at an accuracy, again without the reader's definitions. The stage that
// comes back has what was ordered, and is in range since it's an Amplifier.
pub fn order_amplifier(stage: Amplifier, percent: F64) -> (Sheet, Amplifier) fails AccuracyRefused {
  claim if succeeds {
    (sheet, built) = result
    sheet.fields.size == 3
      and is_held(sheet.fields[0], :resistor, :e24, F64(stage.load), percent, F64(built.load))
      and is_held(sheet.fields[1], :resistor, :e96, F64(stage.input.r), percent, F64(built.input.r))
      and is_held(
        sheet.fields[2],
        :capacitor,
        :e12,
        F64(stage.input.c),
        percent,
        F64(built.input.c),
      )
      and identical(built.input.q, stage.input.q)
  }

  var ordered = Sheet.new()
  ordered.add_within("s", stage, percent)
  (ordered, as_built_within("s", stage, percent))
}

// Whether a field is within the accuracy, only has a pair if its nearest member isn't, and has the
// value `built`.
spec fn is_held(
  field: Field,
  kind: Kind,
  series: Series,
  ideal: F64,
  percent: F64,
  built: F64,
) -> Bool {
  accuracy = Accuracy.from_percent(percent) else return false
  nearest = Part.nearest(kind, series, ideal) else return false
  match field.parts {
    :single(part) => part == nearest
      and is_near(:single(part), accuracy, ideal)
      and identical(built, part.to_float())
    :pair(halves) => Pair.nearest(kind, series, ideal) is some(pair)
      and halves.larger == pair.larger
      and halves.smaller == pair.smaller
      and is_near(:pair(pair), accuracy, ideal)
      and not is_near(:single(nearest), accuracy, ideal)
      and identical(built, pair.to_float())
  }
}

pub type OneOfEach = (Ohms<E3>, Ohms<E6>, Ohms<E12>, Ohms<E24>, Ohms<E48>, Ohms<E96>, Ohms<E192>)

// The reader's claims look up a unit's series just as its code does, so this spells each one out.
pub fn sheet_of_each(stage: OneOfEach) -> Sheet fails Refused {
  claim if succeeds {
    result.fields.size == 7
      and is_from(result.fields[0], :e3)
      and is_from(result.fields[1], :e6)
      and is_from(result.fields[2], :e12)
      and is_from(result.fields[3], :e24)
      and is_from(result.fields[4], :e48)
      and is_from(result.fields[5], :e96)
      and is_from(result.fields[6], :e192)
  }

  var sheet = Sheet.new()
  sheet.add("s", stage)
  sheet
}

// What a buyer relies on after a move, said of the rows and without the move's own definitions.
pub fn moved_lines(sheet: Sheet, kind: Kind, series: Series) -> List<Line> {
  // No row is a second reel of a value that's ordered from the named series, unless it's finer.
  claim every line in result {
    every other in result {
      if line.part.kind == kind
          and line.part.series == series
          and other.part.kind == kind
          and other.part.value == line.part.value {
        other.part.series.mantissas.size >= series.mantissas.size
      }
    }
  }

  sheet.moved_up(kind, series).lines()
}

spec fn is_field(field: Field, stage: Str, path: Str, part: Part?) -> Bool {
  field.place.stage == stage
    and field.place.field == path
    and field.parts is :single(chosen)
    and chosen == part
}

spec fn is_from(field: Field, series: Series) -> Bool {
  field.parts is :single(part) and part.series == series
}
