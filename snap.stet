// Finds the member of a series that's nearest to a value. It works on integer mantissas, so that a
// tie is exactly a tie.
part snap_pair

import ./series { Mantissa, Series }

// Any positive F64 prints with at most 17 digits.
const digits_limit = 100_000_000_000_000_000

// The last place of a three-digit mantissa, when it's written out to 17 digits.
const mantissa_place = 100_000_000_000_000

// The value digits × 10^exponent.
pub data Ideal { digits: Int where 0 < it < digits_limit, exponent: Int where -400 <= it <= 400 }

// The value mantissa × 10^exponent. A value can only be written this way once, so `==` compares
// values.
pub data Standard { mantissa: Mantissa, exponent: Int where -500 <= it <= 500 }

// Takes a float as the decimal that it prints as, so that 1.05e-9 is halfway between 1e-9 and
// 1.1e-9, as its author meant. Returns none unless it's positive and finite.
pub fn Ideal.from_float(value: F64) -> Ideal? {
  (digits, exponent) = try value.decimal_digits()
  if digits > 0 { Ideal { digits, exponent } } else { none }
}

// The same value as 17 digits and an exponent, which puts it in the same decade as the mantissas at
// their place.
pub fn Ideal.widened(self) -> (Int, Int) {
  claim 100 * mantissa_place <= result.0 < digits_limit
  claim @exponent - 16 <= result.1 <= @exponent
  claim result.0 == in_units(@digits, @exponent, result.1)

  var digits: Int = @digits, exponent: Int = @exponent
  while digits < 100 * mantissa_place {
    // Only the way that the value is written changes.
    invariant digits == in_units(@digits, @exponent, exponent)
    decreases digits_limit - digits

    digits *= 10
    exponent -= 1
  }

  (digits, exponent)
}

pub fn snap(ideal: Ideal, series: Series) -> Standard {
  claim series.mantissas.has(result.mantissa)
  claim every mantissa in series.mantissas {
    every exponent: Int { is_as_good(ideal, result, mantissa, exponent) }
  }

  (digits, exponent) = ideal.widened()
  nearest = nearest_in_decade(digits, series.mantissas)
  chosen = if nearest == 1000 {
    Standard { mantissa: 100, exponent: exponent + 15 }
  } else {
    Standard { mantissa: nearest, exponent: exponent + 14 }
  }

  // Every series starts at 100, so no member of a lower decade can be nearer.
  prove series.mantissas.has(100)
  prove every mantissa in series.mantissas {
    every other: Int { is_as_good(ideal, chosen, mantissa, other) }
  } by {
    wins_in_every_decade(ideal, digits, exponent, chosen, nearest, mantissa, other)
  }

  chosen
}

// Returns one of the mantissas, or 1000 for the first member of the next decade.
fn nearest_in_decade(digits: Int, mantissas: [Mantissa]) -> Int {
  require 0 < digits < digits_limit
  claim result == 1000 or mantissas.has(result)
  claim wins_in_decade(digits, result, 1000)
  claim every mantissa in mantissas { wins_in_decade(digits, result, mantissa) }

  var nearest = 1000, best_distance = 1000 * mantissa_place - digits
  for mantissa in mantissas {
    invariant best_distance == (nearest * mantissa_place - digits).abs()

    distance = (mantissa * mantissa_place - digits).abs()
    if (distance, mantissa) < (best_distance, nearest) {
      (nearest, best_distance) = (mantissa, distance)
    }
  }

  nearest
}

// Whether `chosen` is closer to the ideal than mantissa × 10^exponent is, or as close and no
// higher. All three are counted in a unit that's small enough to make them whole numbers.
pub spec fn is_as_good(ideal: Ideal, chosen: Standard, mantissa: Int, exponent: Int) -> Bool {
  unit = min(exponent, -500)
  wins(
    in_units(ideal.digits, ideal.exponent, unit),
    in_units(chosen.mantissa, chosen.exponent, unit),
    in_units(mantissa, exponent, unit),
  )
}

// How many times 10^unit goes into digits × 10^exponent.
pub spec fn in_units(digits: Int, exponent: Int, unit: Int) -> Int {
  digits * Int(10).power(exponent - unit)
}

spec fn wins(target: Int, chosen: Int, rival: Int) -> Bool {
  (chosen - target).abs() < (rival - target).abs()
    or ((chosen - target).abs() == (rival - target).abs() and chosen <= rival)
}

spec fn wins_in_decade(digits: Int, chosen: Int, rival: Int) -> Bool {
  wins(digits, chosen * mantissa_place, rival * mantissa_place)
}

// A member of a lower decade is below this decade's 100, and one of a higher decade is at or above
// its 1000. The ideal is between those two, so whatever beats them beats the other decades too.
proof fn wins_in_every_decade(
  ideal: Ideal,
  digits: Int,
  exponent: Int,
  chosen: Standard,
  nearest: Int,
  mantissa: Mantissa,
  other: Int,
) {
  require 100 * mantissa_place <= digits < digits_limit
  require -500 <= exponent <= ideal.exponent, exponent <= chosen.exponent
  require digits == in_units(ideal.digits, ideal.exponent, exponent)
  require nearest * mantissa_place == in_units(chosen.mantissa, chosen.exponent, exponent)
  require wins_in_decade(digits, nearest, 100), wins_in_decade(digits, nearest, 1000)
  require wins_in_decade(digits, nearest, mantissa)
  claim is_as_good(ideal, chosen, mantissa, other)

  unit = min(other, -500)
  scale = Int(10).power(exponent - unit)
  in_smaller_units(ideal.digits, ideal.exponent, exponent, unit)
  in_smaller_units(chosen.mantissa, chosen.exponent, exponent, unit)
  prove Int(10).power(exponent + 14 - unit) == mantissa_place * scale
  rival = in_units(mantissa, other, unit)
  if other < exponent + 14 {
    power_grows_with_exponent(10, other - unit, exponent + 14 - unit)
    prove rival <= 100 * mantissa_place * scale
    wins_when_scaled(digits, nearest * mantissa_place, 100 * mantissa_place, scale)
  } else if other > exponent + 14 {
    power_grows_with_exponent(10, exponent + 14 - unit, other - unit)

    // This mirrors the lower decades' bound.
    prove rival >= 1000 * mantissa_place * scale
    wins_when_scaled(digits, nearest * mantissa_place, 1000 * mantissa_place, scale)
  } else {
    wins_when_scaled(digits, nearest * mantissa_place, mantissa * mantissa_place, scale)
  }
}

pub proof fn in_smaller_units(digits: Int, exponent: Int, unit: Int, smaller: Int) {
  require smaller <= unit <= exponent
  claim in_units(digits, exponent, smaller)
    == in_units(digits, exponent, unit) * Int(10).power(unit - smaller)

  power_of_sum(10, exponent - unit, unit - smaller)
}

proof fn wins_when_scaled(target: Int, chosen: Int, rival: Int, scale: Int) {
  require scale >= 1, wins(target, chosen, rival)
  claim wins(target * scale, chosen * scale, rival * scale)
}
