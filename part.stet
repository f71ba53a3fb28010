// A resistor or a capacitor that can be ordered.
import ./series { Series }
import ./snap { Ideal, Standard, is_as_good, snap }

pub table Kind | symbol: Str {
  resistor     | "Ω"
  capacitor    | "F"
}

// The series is part of a part's identity, since it stands for a tolerance.
pub type Part { pub readonly kind: Kind, pub readonly series: Series, pub readonly value: Standard }
  claim @series.mantissas.has(@value.mantissa)

// Returns the part to buy for an ideal value in ohms or farads, or none unless that's positive and
// finite.
pub fn Part.nearest(kind: Kind, series: Series, ideal: F64) -> Part? {
  claim (result is not none) == (ideal.decimal_digits() is some((digits, _)) and digits > 0)
  claim if result is some(part) { part.kind == kind and part.series == series }
  claim if result is some(part) and ideal.decimal_digits() is some((digits, exponent)) {
    every mantissa in series.mantissas {
      every decade: Int {
        is_as_good(Ideal { digits, exponent }, part.value, mantissa, decade)
      }
    }
  }

  Part { kind, series, value: snap(try Ideal.from_float(ideal), series) }
}

// The value in ohms or farads. It's the same float as the value written out, such as 4.7e-9.
pub fn Part.to_float(self) -> F64 { F64.from_decimal(@value.mantissa, @value.exponent) }

// The value as a catalog gives it, such as "4.7 kΩ". Beyond the prefixes, it's like "470e-18 F".
pub fn Part.value_text(self) -> Text {
  // The power of the first digit decides the prefix, so that 1 to 999 comes before it.
  power = (@value.exponent + 2).floor_div(3) * 3
  number = F64.from_decimal(@value.mantissa, @value.exponent - power)
  prefix = prefix_for(power) else return "{number}e{power} {@kind.symbol}"
  "{number} {prefix}{@kind.symbol}"
}

table prefix_for(power: Int) -> Str? {
  -15  => "f"
  -12  => "p"
  -9   => "n"
  -6   => "µ"
  -3   => "m"
  0    => ""
  3    => "k"
  6    => "M"
  9    => "G"
  12   => "T"
  else => none
}

Part is Shown {
  fn text(self) -> Text { "{@value_text()} {@series}" }
}
