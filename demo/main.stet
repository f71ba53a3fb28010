// Designs a fourth-order Butterworth low-pass filter, and prints the parts to order.
import math { tau }
import partsheet { E12, E24, E96, Farads, Ohms, Sheet }

type Precise = Ohms<E96> where 1e3 <= it <= 100e3
type Film = Farads<E12> where 100e-12 <= it <= 1e-6

data SallenKey { q: F64, r1: Precise, r2: Precise, c1: Film, c2: Film }

// Another team's stage, with its own ranges.
data Coupling { c: Film, load: Ohms<E24> where 10e3 <= it <= 50e3 }

fn low_pass(cutoff: F64, q: F64) -> SallenKey {
  r = 10e3
  c = 1.0 / (tau * cutoff * r)
  SallenKey { q, r1: Precise(r), r2: Precise(r), c1: Film(c * 2.0 * q), c2: Film(c / (2.0 * q)) }
}

fn coupling(cutoff: F64) -> Coupling {
  c = 220e-9
  Coupling { c: Film(c), load: Ohms<E24>(1.0 / (tau * cutoff * c)) }
}

fn main() {
  var sheet = Sheet.new()
  sheet.add("input", coupling(20.0))
  sheet.add("first", low_pass(3_400.0, 0.5412))
  sheet.add("second", low_pass(3_400.0, 1.3066))

  // This needs 49.9 kΩ, which is in range, but the nearest E24 resistor isn't.
  sheet.add("output", coupling(14.5)) catch refused { Console.print("refused: {refused}\n") }
  Console.print("{sheet}".trim_end())
}
