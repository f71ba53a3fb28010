// A resistor or a capacitor that can be ordered, and a pair of them.
import ./series { Series }
import ./snap {
  Ideal, Standard, in_smaller_units, in_units, is_as_good, is_as_good_a_pair, is_pair, snap,
  snap_pair,
}

// `wiring` is how two are joined so that their values add.
pub table Kind | symbol: Str | wiring: Str {
  resistor     | "Ω"         | "in series"
  capacitor    | "F"         | "in parallel"
}

// The series is part of a part's identity, since it stands for a tolerance.
pub type Part { pub readonly kind: Kind, pub readonly series: Series, pub readonly value: Standard }
  claim @series.mantissas.has(@value.mantissa)

// Returns the part to buy for an ideal value in ohms or farads, or none unless that's positive and
// finite.
pub fn Part.nearest(kind: Kind, series: Series, ideal: F64) -> Part? {
  claim (result is not none) == (ideal.decimal_digits() is some((digits, _)) and digits > 0)
  claim if result is some(part) { part.kind == kind and part.series == series }
  claim if result is some(part) and ideal.decimal_digits() is some((digits, exponent)) {
    every mantissa in series.mantissas {
      every decade: Int {
        is_as_good(Ideal { digits, exponent }, part.value, mantissa, decade)
      }
    }
  }

  Part { kind, series, value: snap(try Ideal.from_float(ideal), series) }
}

// The same value from `series`, if this is of that kind and from a coarser one. A finer series may
// lack the value, as E96 lacks 4.7 kΩ. That couldn't be bought, so the part then stays as it is.
internal fn Part.moved_up(self, kind: Kind, series: Series) -> Part {
  if @kind == kind and Int(@series) < Int(series) and series.mantissas.has(@value.mantissa) {
    Part { ..self, series }
  } else {
    self
  }
}

// The value in ohms or farads. It's the same float as the value written out, such as 4.7e-9.
pub fn Part.to_float(self) -> F64 { F64.from_decimal(@value.mantissa, @value.exponent) }

// The value in units of 1e-500.
internal spec fn Part.exact_value(self) -> Int { in_units(@value.mantissa, @value.exponent, -500) }

// The value as a catalog gives it, such as "4.7 kΩ". Beyond the prefixes, it's like "470e-18 F".
pub fn Part.value_text(self) -> Text {
  // The power of the first digit decides the prefix, so that 1 to 999 comes before it.
  power = (@value.exponent + 2).floor_div(3) * 3
  number = F64.from_decimal(@value.mantissa, @value.exponent - power)
  prefix = prefix_for(power) else return "{number}e{power} {@kind.symbol}"
  "{number} {prefix}{@kind.symbol}"
}

table prefix_for(power: Int) -> Str? {
  -15  => "f"
  -12  => "p"
  -9   => "n"
  -6   => "µ"
  -3   => "m"
  0    => ""
  3    => "k"
  6    => "M"
  9    => "G"
  12   => "T"
  else => none
}

Part is Shown {
  fn text(self) -> Text { "{@value_text()} {@series}" }
}

// Two parts whose values add. The smaller is at least a hundredth of the larger.
pub type Pair { pub readonly larger: Part, pub readonly smaller: Part }
  claim @larger.kind == @smaller.kind and @larger.series == @smaller.series
  claim is_pair(@larger.value, @smaller.value)

// Returns the pair whose sum is nearest to an ideal value, or none unless that's positive and
// finite.
pub fn Pair.nearest(kind: Kind, series: Series, ideal: F64) -> Pair? {
  claim (result is not none) == (ideal.decimal_digits() is some((digits, _)) and digits > 0)
  claim if result is some(pair) { pair.larger.kind == kind and pair.larger.series == series }
  claim if result is some(pair) and ideal.decimal_digits() is some((digits, exponent)) {
    every first in series.mantissas {
      every second in series.mantissas {
        every first_decade: Int, second_decade: Int {
          is_as_good_a_pair(
            Ideal { digits, exponent },
            pair.larger.value,
            pair.smaller.value,
            first,
            first_decade,
            second,
            second_decade,
          )
        }
      }
    }
  }

  (larger, smaller) = snap_pair(try Ideal.from_float(ideal), series)
  Pair {
    larger: Part { kind, series, value: larger },
    smaller: Part { kind, series, value: smaller },
  }
}

// The sum in ohms or farads. It's the same float as the sum written out, such as 4.3e-9, which
// adding the parts' floats needn't give.
pub fn Pair.to_float(self) -> F64 {
  (digits, exponent) = @sum()
  F64.from_decimal(digits, exponent)
}

// The exact sum, as digits and a power of ten.
internal fn Pair.sum(self) -> (Int, Int) {
  claim in_units(result.0, result.1, -500) == @larger.exact_value() + @smaller.exact_value()

  (larger, smaller) = (@larger.value, @smaller.value)
  proof in_smaller_units(larger.mantissa, larger.exponent, smaller.exponent, -500)
  scale = Int(10).pow(larger.exponent - smaller.exponent)
  (larger.mantissa * scale + smaller.mantissa, smaller.exponent)
}

// Such as "4.7 nF + 390 pF".
pub fn Pair.value_text(self) -> Text { sum_text(@larger, @smaller) }

internal fn sum_text(larger: Part, smaller: Part) -> Text {
  "{larger.value_text()} + {smaller.value_text()}"
}

Pair is Shown {
  fn text(self) -> Text { "{@value_text()} {@larger.series}" }
}
