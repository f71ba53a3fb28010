// Finds the two members of a series whose sum is nearest to a value.
part of snap

// The nearest pair comes from five decades: the ideal's own, the one above and the three below.
// This is the last place of a mantissa in each, when the ideal is written out to 17 digits.
const rung_places: [Int] = [
  mantissa_place / 1000,
  mantissa_place / 100,
  mantissa_place / 10,
  mantissa_place,
  mantissa_place * 10,
]

// A member in one of those decades. Its value is in the same units as the ideal's 17 digits.
data Rung {
  mantissa: Mantissa,
  decade: Int where 0 <= it <= 4,
  value: Int where 0 < it < 10 * digits_limit,
}

// Returns the larger member, and then the smaller.
pub fn snap_pair(ideal: Ideal, series: Series) -> (Standard, Standard) {
  claim series.mantissas.has(result.0.mantissa), series.mantissas.has(result.1.mantissa)
  claim is_pair(result.0, result.1)
  claim every first in series.mantissas {
    every second in series.mantissas {
      every first_decade: Int, second_decade: Int {
        is_as_good_a_pair(ideal, result.0, result.1, first, first_decade, second, second_decade)
      }
    }
  }

  (digits, exponent) = ideal.widened()
  rungs = ladder(series.mantissas)

  // One rung is at most half of the ideal, and another is above it.
  prove rungs.has(rung_of(100, 2)) and rungs.has(rung_of(100, 4))
  (larger, smaller) = nearest_rungs(digits, rungs)
  prove every first in series.mantissas {
    every second in series.mantissas {
      every first_decade: Int, second_decade: Int {
        is_as_good_a_pair(
          ideal,
          larger.member(exponent),
          smaller.member(exponent),
          first,
          first_decade,
          second,
          second_decade,
        )
      }
    }
  } by {
    pair_wins_in_every_decade(
      ideal, digits, exponent, series.mantissas, rungs, larger, smaller, first, first_decade,
      second, second_decade,
    )
  }

  (larger.member(exponent), smaller.member(exponent))
}

// Takes the exponent of the ideal's 17 digits.
fn Rung.member(self, exponent: Int) -> Standard {
  Standard { mantissa: @mantissa, exponent: exponent + 11 + @decade }
}

// The members in all five decades, rising.
fn ladder(mantissas: [Mantissa]) -> List<Rung> {
  // The limit shows that the rungs fit in a list. A Reader's claims need to know that this returns.
  proved require mantissas.is_sorted(), mantissas.size <= 192
  claim is_rising(result)
  claim every rung in result { mantissas.has(rung.mantissa) and rung.is_exact() }
  claim has_every_rung(result, mantissas)

  var rungs = List<Rung>()
  rungs.reserve(rung_places.size * mantissas.size)
  for decade, place in rung_places {
    invariant every rung in rungs {
      mantissas.has(rung.mantissa) and rung.is_exact() and rung.decade < decade
    }

    for mantissa in mantissas {
      rungs.push(Rung { mantissa, decade, value: mantissa * place })
    }
  }

  rungs
}

fn nearest_rungs(target: Int, rungs: [Rung]) -> (Rung, Rung) {
  proved require is_rising(rungs)
  proved require rungs.any(rung => 2 * rung.value <= target),
    rungs.any(rung => rung.value >= target)
  require 0 < target < digits_limit
  claim rungs.has(result.0), rungs.has(result.1), go_together(result.0.value, result.1.value)
  claim wins_among(target, result.0, result.1, rungs)

  // Two of the first are no more than the target, and the last is enough by itself. So a larger
  // part that isn't between them only makes the sum worse.
  first = rungs.partition_point(rung => 2 * rung.value <= target) - 1
  last = rungs.partition_point(rung => rung.value < target)

  var best = (rungs[first], rungs[first])
  for at in first..last + 1 {
    invariant every done in first..at {
      every other in rungs {
        pair_wins(target, best.0.value, best.1.value, rungs[done].value, other.value)
      }
    }

    larger = rungs[at]
    smaller = best_partner(target, larger, rungs)
    if rank(target, larger, smaller) < rank(target, best.0, best.1) { best = (larger, smaller) }
  }

  prove pair_wins(target, best.0.value, best.1.value, rungs[first].value, rungs[first].value)
  prove pair_wins(target, best.0.value, best.1.value, rungs[last].value, rungs[last].value)
  best
}

// Of the rungs from a hundredth of `larger` up to itself, the one that brings it nearest.
fn best_partner(target: Int, larger: Rung, rungs: [Rung]) -> Rung {
  proved require is_rising(rungs), rungs.has(larger)
  require 0 < target < digits_limit
  claim rungs.has(result), go_together(larger.value, result.value)
  claim every other in rungs {
    pair_wins(target, larger.value, result.value, larger.value, other.value)
  }

  least = larger.value.ceil_div(100)
  wanted = (target - larger.value).clamp(least, larger.value)
  at = rungs.partition_point(rung => rung.value < wanted)
  above = rungs[at]
  if at == 0 or rungs[at - 1].value < least { return above }

  below = rungs[at - 1]
  if rank(target, larger, below) < rank(target, larger, above) { below } else { above }
}

// The closest sum comes first, then the lower sum, and then the more nearly equal pair.
fn rank(target: Int, larger: Rung, smaller: Rung) -> (Int, Int, Int) {
  sum = larger.value + smaller.value
  ((sum - target).abs(), sum, larger.value)
}

// Whether `smaller` is from a hundredth of `larger` up to all of it.
pub spec fn is_pair(larger: Standard, smaller: Standard) -> Bool {
  (larger.exponent - 2, larger.mantissa) <= (smaller.exponent, smaller.mantissa)
    and (smaller.exponent, smaller.mantissa) <= (larger.exponent, larger.mantissa)
}

// Whether the chosen pair is no worse than first × 10^first_decade with second × 10^second_decade,
// if those make a pair with the larger first.
pub spec fn is_as_good_a_pair(
  ideal: Ideal,
  larger: Standard,
  smaller: Standard,
  first: Int,
  first_decade: Int,
  second: Int,
  second_decade: Int,
) -> Bool {
  unit = min(min(first_decade, second_decade), -500)
  pair_wins(
    in_units(ideal.digits, ideal.exponent, unit),
    in_units(larger.mantissa, larger.exponent, unit),
    in_units(smaller.mantissa, smaller.exponent, unit),
    in_units(first, first_decade, unit),
    in_units(second, second_decade, unit),
  )
}

spec fn go_together(larger: Int, smaller: Int) -> Bool { smaller <= larger <= 100 * smaller }

spec fn pair_wins(target: Int, larger: Int, smaller: Int, first: Int, second: Int) -> Bool {
  not go_together(first, second)
    or (wins(target, larger + smaller, first + second)
      and (larger + smaller != first + second or larger - smaller <= first - second))
}

spec fn rung_of(mantissa: Mantissa, decade: Int) -> Rung {
  require 0 <= decade <= 4

  Rung { mantissa, decade, value: mantissa * rung_places[decade] }
}

spec fn Rung.is_exact(self) -> Bool { @value == @mantissa * rung_places[@decade] }

spec fn is_rising(rungs: [Rung]) -> Bool {
  every high in 0..rungs.size {
    every low in 0..high { rungs[low].value <= rungs[high].value }
  }
}

spec fn has_every_rung(rungs: [Rung], mantissas: [Mantissa]) -> Bool {
  every decade in 0..5 {
    every mantissa in mantissas { rungs.has(rung_of(mantissa, decade)) }
  }
}

spec fn wins_among(target: Int, larger: Rung, smaller: Rung, rungs: [Rung]) -> Bool {
  every first in rungs {
    every second in rungs {
      pair_wins(target, larger.value, smaller.value, first.value, second.value)
    }
  }
}

// A rival whose larger part is in the top three decades is on the ladder. Any other is beyond a
// pair of equal rungs that's on the same side of the ideal, so whatever beats those beats it too.
proof fn pair_wins_in_every_decade(
  ideal: Ideal,
  digits: Int,
  exponent: Int,
  mantissas: [Mantissa],
  rungs: [Rung],
  larger: Rung,
  smaller: Rung,
  first: Mantissa,
  first_decade: Int,
  second: Mantissa,
  second_decade: Int,
) {
  require 100 * mantissa_place <= digits < digits_limit
  require ideal.exponent - 16 <= exponent <= ideal.exponent
  require digits == in_units(ideal.digits, ideal.exponent, exponent)
  require mantissas.has(100), mantissas.has(first), mantissas.has(second)
  require has_every_rung(rungs, mantissas), wins_among(digits, larger, smaller, rungs)
  require larger.is_exact(), smaller.is_exact()
  claim is_as_good_a_pair(
    ideal,
    larger.member(exponent),
    smaller.member(exponent),
    first,
    first_decade,
    second,
    second_decade,
  )

  unit = min(min(first_decade, second_decade), -500)
  lowest = exponent + 11
  scale = Int(10).power(exponent - unit)
  in_smaller_units(ideal.digits, ideal.exponent, exponent, unit)
  rung_in_units(larger.mantissa, larger.decade, exponent, unit)
  rung_in_units(smaller.mantissa, smaller.decade, exponent, unit)
  high = in_units(first, first_decade, unit)
  low = in_units(second, second_decade, unit)
  if not go_together(high, low) { return }

  if first_decade < lowest + 2 or first_decade > lowest + 4 {
    decade = if first_decade < lowest + 2 { 2 } else { 4 }
    bound = rung_of(100, decade)
    rung_in_units(100, decade, exponent, unit)
    decades_order(first, first_decade, 100, lowest + decade, unit)
    decades_order(1000 - 1, lowest + 4, first, first_decade, unit)
    pair_wins_when_scaled(digits, larger.value, smaller.value, bound.value, bound.value, scale)
    prove 2 * rung_of(100, 2).value * scale <= digits * scale <= rung_of(100, 4).value * scale
    prove if decade == 2 {
      high + low < 2 * bound.value * scale
    } else {
      high + low > 2 * bound.value * scale
    }
  } else {
    decades_order(first, first_decade, second, second_decade, unit)
    decades_order(second, second_decade + 2, first, first_decade, unit)

    // The smaller part is at most two decades down, so it's on the ladder too.
    prove first_decade - 2 <= second_decade <= first_decade
    (upper, lower) =
      (rung_of(first, first_decade - lowest), rung_of(second, second_decade - lowest))
    prove rungs.has(upper) and rungs.has(lower)
    rung_in_units(first, upper.decade, exponent, unit)
    rung_in_units(second, lower.decade, exponent, unit)
    pair_wins_when_scaled(digits, larger.value, smaller.value, upper.value, lower.value, scale)
    prove high == upper.value * scale and low == lower.value * scale
  }
}

proof fn rung_in_units(mantissa: Mantissa, decade: Int, exponent: Int, unit: Int) {
  require 0 <= decade <= 4, unit <= exponent
  claim in_units(mantissa, exponent + 11 + decade, unit)
    == mantissa * rung_places[decade] * Int(10).power(exponent - unit)

  in_smaller_units(mantissa, exponent + 11 + decade, exponent, unit)
}

// A member of a lower decade is less than one of a higher.
proof fn decades_order(
  low: Mantissa,
  low_decade: Int,
  high: Mantissa,
  high_decade: Int,
  unit: Int,
) {
  require unit <= low_decade, unit <= high_decade
  claim if low_decade < high_decade {
    in_units(low, low_decade, unit) < in_units(high, high_decade, unit)
  }

  power_grows_with_exponent(10, low_decade - unit, high_decade - unit)
}

proof fn pair_wins_when_scaled(
  target: Int,
  larger: Int,
  smaller: Int,
  first: Int,
  second: Int,
  scale: Int,
) {
  require scale >= 1, pair_wins(target, larger, smaller, first, second)
  claim pair_wins(target * scale, larger * scale, smaller * scale, first * scale, second * scale)
}
