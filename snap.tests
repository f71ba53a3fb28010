// Snaps a float, and returns the float that's nearest to the answer.
fn snapped(value: F64, series: Series) -> F64? {
  standard = snap(try Ideal.from_float(value), series)
  F64.from_decimal(standard.mantissa, standard.exponent)
}

test "a value snaps to the nearest member of its own series" {
  expect snapped(11253.95, :e24) == 11000.0
  expect snapped(11253.95, :e96) == 11300.0
  expect snapped(3.14159e-9, :e3) == 2.2e-9
  expect snapped(3.14159e-9, :e12) == 3.3e-9
}

test "nearness is a difference, and not a ratio" { expect snapped(1049.0, :e24) == 1000.0 }

test "the nearest member may be in the next decade" {
  expect snapped(9600.0, :e24) == 10000.0
  expect snapped(0.9999999999, :e96) == 1.0
}

test "a tie goes to the lower value, and anything above it to the higher" {
  (tie, lower, higher) = each(
    (1050.0, 1000.0, 1100.0),
    (1.05e-9, 1e-9, 1.1e-9),
    (4.9e-12, 4.7e-12, 5.1e-12),
    (9550.0, 9100.0, 10000.0),
  )

  expect snapped(tie, :e24) == lower
  expect snapped(tie.nextafter(F64.infinity()), :e24) == higher
}

test "only a positive, finite number has a nearest member" {
  value = each(0.0, -0.0, -4700.0, F64.nan(), F64.infinity(), -F64.infinity())
  expect Ideal.from_float(value) is none
}

test "the smallest and largest floats are snapped" {
  (value, mantissa, exponent) = each((5e-324, 510, -326), (F64.max_value(), 180, 306))
  ideal = Ideal.from_float(value) else panic("it's positive")
  expect snap(ideal, :e24) == Standard { mantissa, exponent }
}

test "every member snaps to itself, and every midpoint to the member below it" {
  series = each(Series.all)
  exponent = each(-14, 0, 4)
  for at, mantissa in series.mantissas {
    next: Int = series.mantissas.get(at + 1) else 1000
    member = F64.from_decimal(mantissa, exponent)
    expect snapped(member, series) == member
    expect snapped(F64.from_decimal((mantissa + next) * 5, exponent - 1), series) == member
  }
}

type Ohms = Int where 1000 <= it <= 10_000_000

test "snapping agrees with a search of every decade" (ohms: Ohms, series: Series) {
  var members = List<Int>()
  for decade in 0..=6 {
    for mantissa in series.mantissas { members.push(mantissa * Int(10).pow(decade)) }
  }

  // The members rise, and the first of two equals is returned.
  nearest = members.min_by(member => (member - ohms).abs()) else panic("there are members")
  expect snapped(F64(ohms), series) == F64(nearest)
}

// Every pair whose larger part is from 1e4 to 1e9, as its sum and its larger part, rising.
fn all_pairs(series: Series) -> List<(Int, Int)> {
  var members = List<Int>(), pairs = List<(Int, Int)>()
  for decade in 0..=6 {
    for mantissa in series.mantissas { members.push(mantissa * Int(10).pow(decade)) }
  }

  for larger in members.filter(member => member >= 10_000) {
    for smaller in members {
      if smaller <= larger <= 100 * smaller { pairs.push((larger + smaller, larger)) }
    }
  }

  pairs.sorted()
}

fn snapped_pair(digits: Int, exponent: Int, series: Series) -> (Int, Int) {
  (larger, smaller) = snap_pair(Ideal { digits, exponent }, series)
  [high, low] = [larger, smaller].map(member => {
    member.mantissa * Int(10).pow(member.exponent - exponent)
  }) else panic("there are two")

  (high + low, high)
}

test "every sum in a decade gets its most equal pair, up to halfway to the next sum" {
  set_time_limit(120s)
  series = each(Series.all)
  exponent = each(-18, 0)

  // The first pair with each sum is the most nearly equal.
  var pairs = all_pairs(series)
  pairs.dedup_by(pair => pair.0)
  for at in 1..pairs.size {
    (below, above) = (pairs[at - 1], pairs[at])
    if above.0 < 1_000_000 or below.0 > 10_000_000 { continue }

    halfway = (below.0 + above.0) / 2
    for ideal in [below.0, halfway] { expect snapped_pair(ideal, exponent, series) == below }
    expect snapped_pair(halfway + 1, exponent, series) == above
  }
}
