// Designs a fourth-order Butterworth low-pass filter, and prints the parts to order.
import math { tau }
import partsheet { E12, E24, E96, Farads, Ohms, Sheet, as_built, as_built_within }

type Precise = Ohms<E96> where 1e3 <= it <= 100e3
type Film = Farads<E12> where 100e-12 <= it <= 1e-6

data SallenKey { q: F64, r1: Precise, r2: Precise, c1: Film, c2: Film }

// Another team's stage, with its own ranges.
data Coupling { c: Film, load: Ohms<E24> where 10e3 <= it <= 50e3 }

fn low_pass(cutoff: F64, q: F64) -> SallenKey {
  r = 10e3
  c = 1.0 / (tau * cutoff * r)
  SallenKey { q, r1: Precise(r), r2: Precise(r), c1: Film(c * 2.0 * q), c2: Film(c / (2.0 * q)) }
}

fn SallenKey.cutoff(self) -> F64 {
  1.0 / (tau * (F64(@r1) * F64(@r2) * F64(@c1) * F64(@c2)).sqrt())
}

fn coupling(cutoff: F64) -> Coupling {
  c = 220e-9
  Coupling { c: Film(c), load: Ohms<E24>(1.0 / (tau * cutoff * c)) }
}

fn main() {
  var sheet = Sheet.new()
  sheet.add("input", coupling(20.0))

  // These stages set the cutoff, so each of their components is held to 1%.
  for (name, q) in [("first", 0.5412), ("second", 1.3066)] {
    stage = low_pass(3_400.0, q)
    sheet.add_within(name, stage, 1.0)
    single = as_built(name, stage).cutoff().round()
    paired = as_built_within(name, stage, 1.0).cutoff().round()
    Console.print("{name}: cutoff {paired} Hz, where single parts would give {single} Hz")
  }

  // This needs 49.9 kΩ, which is in range, but the nearest E24 resistor isn't.
  sheet.add("output", coupling(14.5)) catch refused { Console.print("refused: {refused}\n") }
  Console.print("{sheet}".trim_end())
}
