fn shown(kind: Kind, ideal: F64) -> Text { "{Part.nearest(kind, :e96, ideal) else return "none"}" }

test shown {
  :resistor, 0.0475   => "47.5 mΩ E96"
  :resistor, 1.0      => "1 Ω E96"
  :resistor, 976.0    => "976 Ω E96"
  :resistor, 999.0    => "1 kΩ E96"
  :resistor, 10_200.0 => "10.2 kΩ E96"
  :resistor, 1.5e6    => "1.5 MΩ E96"
  :resistor, 1e15     => "1e15 Ω E96"
  :resistor, 0.0      => "none"
  :capacitor, 100e-12 => "100 pF E96"
  :capacitor, 1e-9    => "1 nF E96"
  :capacitor, 2.21e-6 => "2.21 µF E96"
  :capacitor, 475e-18 => "475e-18 F E96"
}

test "every printed value reads back as the part's value" {
  powers = Map.of_pairs([
    ("fF", -15),
    ("pF", -12),
    ("nF", -9),
    ("µF", -6),
    ("mF", -3),
    ("F", 0),
    ("kF", 3),
    ("MF", 6),
    ("GF", 9),
    ("TF", 12),
  ])

  exponent = each(-17..=12)
  for mantissa in Series.e192.mantissas {
    value = F64.from_decimal(mantissa, exponent)
    part = Part.nearest(:capacitor, :e192, value) else panic("it's positive")
    expect part.to_float() == value

    text = part.value_text()
    (number, unit) = text.cut(' ')
    power = powers.get(unit else "") else panic("the unit is unknown")
    expect number.size <= 4 and not number.starts_with("0")
    expect "{number}e{power}".to_float() == value
  }
}
