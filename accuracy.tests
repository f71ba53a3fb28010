fn allows(percent: F64, ideal: F64, value: F64) -> Bool {
  accuracy = Accuracy.from_percent(percent) else panic("it's a percentage")
  (digits, exponent) = value.decimal_digits() else panic("it's finite")
  accuracy.allows(Ideal.from_float(ideal) else panic("it's positive"), digits, exponent)
}

test allows {
  4.0, 1.25e-9, 1.2e-9                  => true
  4.0, 1.25e-9, 1.3e-9                  => true
  3.9999999999999996, 1.25e-9, 1.2e-9   => false
  4.0, 1.2500000000000002e-9, 1.2e-9    => false
  // It's a percentage of the ideal, and not of the value.
  20.0, 100.0, 80.0                     => true
  20.0, 80.0, 100.0                     => false
  0.0, 4.3e-9, 4.3e-9                   => true
  -0.0, 4.3e-9, 4.3e-9                  => true
  0.0, 1.0000000000000002, 1.0          => false
  2e-14, 1.0000000000000002, 1.0        => true
  5e-324, 1.0000000000000002, 1.0       => false
  1.7976931348623157e308, 5e-324, 1e-18 => true
  1.7976931348623157e308, 5e-324, 1e-17 => false
}

test "only a finite percentage that isn't negative is an accuracy" {
  percent = each(-1.0, -5e-324, F64.nan(), F64.infinity(), -F64.infinity())
  expect Accuracy.from_percent(percent) is none
}

test "an accuracy keeps its percentage" (percent: F64) {
  if Accuracy.from_percent(percent) is some(accuracy) { expect accuracy.percent() == percent }
}

type Digits = Int where 1 <= it <= 1_000_000
type Exponent = Int where -300 <= it <= 300
type Hundredths = Int where 0 <= it <= 20_000

test "the ends of an accuracy are within it, and nothing beyond them is" (
  digits: Digits,
  exponent: Exponent,
  hundredths: Hundredths,
) {
  accuracy = Accuracy.from_percent(F64.from_decimal(hundredths, -2)) else panic("it's a percentage")
  sign = each(-1, 1)
  end = digits * (10_000 + sign * hundredths)
  expect accuracy.allows(Ideal { digits, exponent }, end, exponent - 4)
  expect not accuracy.allows(Ideal { digits, exponent }, end + sign, exponent - 4)
}
