fn shown(kind: Kind, ideal: F64) -> Text { "{Part.nearest(kind, :e96, ideal) else return "none"}" }

test shown {
  :resistor, 0.0475   => "47.5 mΩ E96"
  :resistor, 1.0      => "1 Ω E96"
  :resistor, 976.0    => "976 Ω E96"
  :resistor, 999.0    => "1 kΩ E96"
  :resistor, 10_200.0 => "10.2 kΩ E96"
  :resistor, 1.5e6    => "1.5 MΩ E96"
  :resistor, 1e15     => "1e15 Ω E96"
  :resistor, 0.0      => "none"
  :capacitor, 100e-12 => "100 pF E96"
  :capacitor, 1e-9    => "1 nF E96"
  :capacitor, 2.21e-6 => "2.21 µF E96"
  :capacitor, 475e-18 => "475e-18 F E96"
}

test "every printed value reads back as the part's value" {
  powers = Map.of_pairs([
    ("fF", -15),
    ("pF", -12),
    ("nF", -9),
    ("µF", -6),
    ("mF", -3),
    ("F", 0),
    ("kF", 3),
    ("MF", 6),
    ("GF", 9),
    ("TF", 12),
  ])

  exponent = each(-17..=12)
  for mantissa in Series.e192.mantissas {
    value = F64.from_decimal(mantissa, exponent)
    part = Part.nearest(:capacitor, :e192, value) else panic("it's positive")
    expect part.to_float() == value

    text = part.value_text()
    (number, unit) = text.cut(' ')
    power = powers.get(unit else "") else panic("the unit is unknown")
    expect number.size <= 4 and not number.starts_with("0")
    expect "{number}e{power}".to_float() == value
  }
}

fn paired(kind: Kind, series: Series, ideal: F64) -> Text {
  "{Pair.nearest(kind, series, ideal) else return "none"}"
}

test paired {
  :capacitor, :e12, 5.07e-9 => "4.7 nF + 390 pF E12"
  :capacitor, :e12, 2e-9    => "1 nF + 1 nF E12"
  // This is halfway between 4,980 and 5,000.
  :resistor, :e24, 4_990.0  => "4.3 kΩ + 680 Ω E24"
  // 4.7 kΩ + 300 Ω has the same sum.
  :resistor, :e24, 4_998.0  => "3 kΩ + 2 kΩ E24"
  // 5.1 Ω is too small to go with 1 kΩ, but 10 Ω isn't.
  :resistor, :e24, 1_005.0  => "910 Ω + 91 Ω E24"
  :resistor, :e3, 1_010.0   => "1 kΩ + 10 Ω E3"
  :resistor, :e3, 999.0     => "1 kΩ + 10 Ω E3"
  :resistor, :e3, 7_000.0   => "4.7 kΩ + 2.2 kΩ E3"
  :resistor, :e3, 5e-324    => "4.7e-324 Ω + 220e-327 Ω E3"
  :resistor, :e3, 1.7e308   => "100e306 Ω + 47e306 Ω E3"
  :resistor, :e24, 0.0      => "none"
}

test "a pair's value is its sum as written out, whatever its parts' floats add up to" {
  for digits in [43, 69, 147, 4_747] {
    for exponent in -20..=20 {
      sum = F64.from_decimal(digits, exponent)
      pair = Pair.nearest(:capacitor, :e6, sum) else panic("it's positive")
      expect pair.to_float() == sum
    }
  }
}

fn moved_resistor(ohms: F64, own: Series, kind: Kind, named: Series) -> Text {
  resistor = Part.nearest(:resistor, own, ohms) else panic("it's positive")
  "{resistor.moved_up(kind, named)}"
}

test "a part only moves up, and only with its kind" {
  expect moved_resistor(10e3, :e24, :resistor, :e96) == "10 kΩ E96"
  expect moved_resistor(10e3, :e96, :resistor, :e96) == "10 kΩ E96"
  expect moved_resistor(10e3, :e192, :resistor, :e96) == "10 kΩ E192"
  expect moved_resistor(10e3, :e24, :capacitor, :e96) == "10 kΩ E24"
}

test "a part stays if the finer series lacks its value" {
  expect moved_resistor(4_700.0, :e24, :resistor, :e96) == "4.7 kΩ E24"
  expect moved_resistor(4_700.0, :e24, :resistor, :e192) == "4.7 kΩ E192"
}

test "E24 shares six values with E96" {
  moved = Series.e24.mantissas.filter(mantissa => {
    moved_resistor(F64(mantissa), :e24, :resistor, :e96).ends_with("E96")
  })

  expect moved == [100, 110, 130, 150, 200, 750]
}
