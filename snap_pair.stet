// Finds the two members of a series whose sum is nearest to a value.
part of snap

// The nearest pair comes from five decades: the ideal's own, the one above and the three below.
// This is the last place of a mantissa in each, when the ideal is written out to 17 digits.
const rung_places: [Int] = [
  mantissa_place / 1000,
  mantissa_place / 100,
  mantissa_place / 10,
  mantissa_place,
  mantissa_place * 10,
]

// A member in one of those decades. Its value is in the same units as the ideal's 17 digits.
data Rung {
  mantissa: Mantissa,
  decade: Int where 0 <= it <= 4,
  value: Int where 0 < it < 10 * digits_limit,
}

// Returns the larger member, and then the smaller.
pub fn snap_pair(ideal: Ideal, series: Series) -> (Standard, Standard) {
  claim series.mantissas.has(result.0.mantissa), series.mantissas.has(result.1.mantissa)
  claim is_pair(result.0, result.1)
  claim every first in series.mantissas {
    every second in series.mantissas {
      every first_decade: Int, second_decade: Int {
        is_as_good_a_pair(ideal, result.0, result.1, first, first_decade, second, second_decade)
      }
    }
  }

  (digits, exponent) = ideal.widened()
  (larger, smaller) = nearest_rungs(digits, ladder(series.mantissas))
  (larger.member(exponent), smaller.member(exponent))
}

// Takes the exponent of the ideal's 17 digits.
fn Rung.member(self, exponent: Int) -> Standard {
  Standard { mantissa: @mantissa, exponent: exponent + 11 + @decade }
}

// The members in all five decades, rising.
fn ladder(mantissas: [Mantissa]) -> List<Rung> {
  var rungs = List<Rung>()
  rungs.reserve(rung_places.size * mantissas.size)
  for decade, place in rung_places {
    for mantissa in mantissas {
      rungs.push(Rung { mantissa, decade, value: mantissa * place })
    }
  }

  rungs
}

fn nearest_rungs(target: Int, rungs: [Rung]) -> (Rung, Rung) {
  // Two of the first are no more than the target, and the last is enough by itself. So a larger
  // part that isn't between them only makes the sum worse.
  first = rungs.partition_point(rung => 2 * rung.value <= target) - 1
  last = rungs.partition_point(rung => rung.value < target)

  var best = (rungs[first], rungs[first])
  for larger in rungs[first..=last] {
    smaller = best_partner(target, larger, rungs)
    if rank(target, larger, smaller) < rank(target, best.0, best.1) { best = (larger, smaller) }
  }

  best
}

// Of the rungs from a hundredth of `larger` up to itself, the one that brings it nearest.
fn best_partner(target: Int, larger: Rung, rungs: [Rung]) -> Rung {
  least = larger.value.ceil_div(100)
  wanted = (target - larger.value).clamp(least, larger.value)
  at = rungs.partition_point(rung => rung.value < wanted)
  above = rungs[at]
  if at == 0 or rungs[at - 1].value < least { return above }

  below = rungs[at - 1]
  if rank(target, larger, below) < rank(target, larger, above) { below } else { above }
}

// The closest sum comes first, then the lower sum, and then the more nearly equal pair.
fn rank(target: Int, larger: Rung, smaller: Rung) -> (Int, Int, Int) {
  sum = larger.value + smaller.value
  ((sum - target).abs(), sum, larger.value)
}

// Whether `smaller` is from a hundredth of `larger` up to all of it.
pub spec fn is_pair(larger: Standard, smaller: Standard) -> Bool {
  (larger.exponent - 2, larger.mantissa) <= (smaller.exponent, smaller.mantissa)
    and (smaller.exponent, smaller.mantissa) <= (larger.exponent, larger.mantissa)
}

// Whether the chosen pair is no worse than first × 10^first_decade with second × 10^second_decade,
// if those make a pair with the larger first.
pub spec fn is_as_good_a_pair(
  ideal: Ideal,
  larger: Standard,
  smaller: Standard,
  first: Int,
  first_decade: Int,
  second: Int,
  second_decade: Int,
) -> Bool {
  unit = min(min(first_decade, second_decade), -500)
  pair_wins(
    in_units(ideal.digits, ideal.exponent, unit),
    in_units(larger.mantissa, larger.exponent, unit),
    in_units(smaller.mantissa, smaller.exponent, unit),
    in_units(first, first_decade, unit),
    in_units(second, second_decade, unit),
  )
}

spec fn go_together(larger: Int, smaller: Int) -> Bool { smaller <= larger <= 100 * smaller }

spec fn pair_wins(target: Int, larger: Int, smaller: Int, first: Int, second: Int) -> Bool {
  not go_together(first, second)
    or (wins(target, larger + smaller, first + second)
      and (larger + smaller != first + second or larger - smaller <= first - second))
}
