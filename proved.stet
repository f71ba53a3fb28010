// This file is only here for its proofs, and the package's users can't import it. The claims about
// reading a record or a variant are proved for each type that's read, so this reads every shape.
import ./partsheet { E3, E6, E12, E24, E48, E96, E192, Farads, Ohms, Refused, Sheet, Stage, listed }

pub type Usd = Decimal(2)
pub type Load = Ohms<E24> where 1_000 <= it <= 5_000
pub type Feedback = direct | single(Load) | parallel(r: Load, c: Farads<E3>) | tee(Load, Load)

pub data Section { q: F64, r: Ohms<E96>, c: Farads<E12> where it <= 4.6e-9 } where r <= 50e3
pub data Chain { r: Load, next: Box<Chain>? }

pub data Design {
  title: Text,
  budget: Usd,
  input: Section,
  sections: List<Section>,
  chain: Chain,
  feedback: Feedback,
  trim: Load?,
  taps: Map<Text, Ohms<E192>>,
  pair: (Ohms<E6>, Frozen<Section>),
  loads: [Ohms<E48>; 2],
} where input.r >= 100

pub fn add_design(edit sheet: Sheet, name: Str, design: Design) fails Refused {
  claim if succeeds {
    listed(sheet.fields) == listed(old sheet.fields) + Stage.components(design, name, "")
  }

  sheet.add(name, design)
}
