// This file is only here for its proofs, and the package's users can't import it. The claims about
// reading a record or a variant are proved for each type that's read, so this reads every shape.
import ./partsheet {
  E3, E6, E12, E24, E48, E96, E192, Farads, Ohms, Part, Refused, Series, Sheet, Stage, listed,
}
import ./tally { Field }

pub type Usd = Decimal(2)
pub type Load = Ohms<E24> where 1_000 <= it <= 5_000
pub type Bleeder = distinct Load
pub type Feedback = direct | single(Load) | parallel(r: Load, c: Farads<E3>) | tee(Load, Load)

pub data Section { q: F64, r: Ohms<E96>, c: Farads<E12> where it <= 4.6e-9 } where r <= 50e3
pub data Chain { r: Load, next: Box<Chain>? }

pub data Design {
  title: Text,
  budget: Usd,
  input: Section,
  sections: List<Section>,
  chain: Chain,
  feedback: Feedback,
  trim: Load?,
  taps: Map<Text, Ohms<E192>>,
  pair: (Ohms<E6>, Frozen<Section>),
  loads: [Ohms<E48>; 2],
  output: Section where it.r >= 100,
  bleeder: Bleeder,
} where input.r >= 100

pub fn add_design(edit sheet: Sheet, name: Str, design: Design) fails Refused {
  claim if succeeds {
    listed(sheet.fields) == listed(old sheet.fields) + Stage.components(design, name, "", none)
  }

  claim succeeds == (Stage.as_built(design, none) is not none)

  sheet.add(name, design)
}

// A range in each place where one can be written: on a type, a field, a record and an outer record.
pub data Amplifier { load: Load, input: Section } where input.r >= 100

// This says the same of one small stage without the reader's own definitions, as a check on those.
pub fn add_amplifier(edit sheet: Sheet, name: Str, stage: Amplifier) fails Refused {
  spec load = Part.nearest(:resistor, :e24, F64(stage.load))
  spec r = Part.nearest(:resistor, :e96, F64(stage.input.r))
  spec c = Part.nearest(:capacitor, :e12, F64(stage.input.c))
  spec start = old sheet.fields.size

  claim succeeds
    == (load is some(load_part)
      and 1_000.0 <= load_part.to_float() <= 5_000.0
      and r is some(r_part)
      and 100.0 <= r_part.to_float() <= 50e3
      and c is some(c_part)
      and c_part.to_float() <= 4.6e-9)
  claim if succeeds {
    sheet.fields.size == start + 3
      and is_field(sheet.fields[start], name, "load", load)
      and is_field(sheet.fields[start + 1], name, "input.r", r)
      and is_field(sheet.fields[start + 2], name, "input.c", c)
  }

  sheet.add(name, stage)
}

pub type OneOfEach = (Ohms<E3>, Ohms<E6>, Ohms<E12>, Ohms<E24>, Ohms<E48>, Ohms<E96>, Ohms<E192>)

// The reader's claims look up a unit's series just as its code does, so this spells each one out.
pub fn sheet_of_each(stage: OneOfEach) -> Sheet fails Refused {
  claim if succeeds {
    result.fields.size == 7
      and is_from(result.fields[0], :e3)
      and is_from(result.fields[1], :e6)
      and is_from(result.fields[2], :e12)
      and is_from(result.fields[3], :e24)
      and is_from(result.fields[4], :e48)
      and is_from(result.fields[5], :e96)
      and is_from(result.fields[6], :e192)
  }

  var sheet = Sheet.new()
  sheet.add("s", stage)
  sheet
}

spec fn is_field(field: Field, stage: Str, path: Str, part: Part?) -> Bool {
  field.place.stage == stage
    and field.place.field == path
    and field.choice is :single(chosen)
    and chosen == part
}

spec fn is_from(field: Field, series: Series) -> Bool {
  field.choice is :single(part) and part.series == series
}
