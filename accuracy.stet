// How near a value has to be to its ideal. It's tested on whole numbers, so that 1.2 is exactly 4%
// below 1.25.
import big { Integer }
import ./snap { Ideal, in_smaller_units, in_units }

// The percentage digits × 10^exponent.
pub data Accuracy { digits: Int where it >= 0, exponent: Int where -400 <= it <= 400 }

// Takes a float as the decimal that it prints as. Returns none if it's negative, infinite or NaN.
pub fn Accuracy.from_percent(percent: F64) -> Accuracy? {
  claim (result is not none) == (percent.decimal_digits() is some((digits, _)) and digits >= 0)
  claim if result is some(accuracy) {
    percent.decimal_digits() == (accuracy.digits, accuracy.exponent)
  }

  (digits, exponent) = try percent.decimal_digits()
  if digits >= 0 { Accuracy { digits, exponent } } else { none }
}

pub fn Accuracy.percent(self) -> F64 { F64.from_decimal(@digits, @exponent) }

// Whether digits × 10^exponent differs from the ideal by no more than this percentage of the ideal.
pub fn Accuracy.allows(self, ideal: Ideal, digits: Int, exponent: Int) -> Bool {
  require -500 <= exponent <= 500
  claim result == is_within_accuracy(self, ideal, in_units(digits, exponent, -500))

  unit = min(ideal.exponent, exponent)
  target = shifted(Integer.from_int(ideal.digits), ideal.exponent - unit)
  error = shifted(Integer.from_int(digits), exponent - unit).sub(target).abs()

  // Both sides are in units of the percentage's last place, or of 1% if that's smaller.
  last_place = min(@exponent, 0)
  allowed = shifted(target.mul_int(@digits), @exponent - last_place)
  proof is_same_in_any_unit(self, ideal, digits, exponent, unit, last_place)
  shifted(error.mul_int(100), -last_place).compare(allowed) <= 0
}

fn shifted(number: Integer, places: Size) -> Integer {
  claim result.value() == number.value() * Int(10).power(places)

  proof powers_agree(places)
  number.mul(Integer.from_int(10).pow(places))
}

// The same test, of a value in units of 1e-500, with the percentage in units of 1e-400.
pub spec fn is_within_accuracy(accuracy: Accuracy, ideal: Ideal, value: Int) -> Bool {
  target = in_units(ideal.digits, ideal.exponent, -500)
  (value - target).abs() * in_units(100, 0, -400)
    <= target * in_units(accuracy.digits, accuracy.exponent, -400)
}

proof fn is_same_in_any_unit(
  accuracy: Accuracy,
  ideal: Ideal,
  digits: Int,
  exponent: Int,
  unit: Int,
  last_place: Int,
) {
  require -500 <= unit <= min(ideal.exponent, exponent)
  require -400 <= last_place <= min(accuracy.exponent, 0)

  spec target = in_units(ideal.digits, ideal.exponent, unit)
  spec value = in_units(digits, exponent, unit)

  claim is_within_accuracy(accuracy, ideal, in_units(digits, exponent, -500))
    == (in_units((value - target).abs() * 100, 0, last_place)
      <= in_units(target * accuracy.digits, accuracy.exponent, last_place))

  in_smaller_units(ideal.digits, ideal.exponent, unit, -500)
  in_smaller_units(digits, exponent, unit, -500)
  in_smaller_units(100, 0, last_place, -400)
  in_smaller_units(accuracy.digits, accuracy.exponent, last_place, -400)
  scales_cancel(
    value,
    target,
    in_units(100, 0, last_place),
    in_units(accuracy.digits, accuracy.exponent, last_place),
    Int(10).power(unit + 500),
    Int(10).power(last_place + 400),
  )
}

proof fn scales_cancel(value: Int, target: Int, whole: Int, share: Int, scale: Int, other: Int) {
  require scale >= 1, other >= 1
  claim ((value * scale - target * scale).abs() * (whole * other)
      <= target * scale * (share * other))
    == ((value - target).abs() * whole <= target * share)
}

proof fn powers_agree(places: Int) {
  require places >= 0
  claim big.power(10, places) == Int(10).power(places)

  if places > 0 { powers_agree(places - 1) }
}
