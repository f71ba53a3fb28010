test "a series has as many mantissas as its name says, rising from 100" {
  series = each(Series.all)
  mantissas = series.mantissas
  expect "{series}" == "E{mantissas.size}"
  expect mantissas[0] == 100
  for at in 1..mantissas.size { expect mantissas[at - 1] < mantissas[at] }
}

test "a coarser series is every other member of the next" {
  (coarse, fine) =
    each((Series.e3, Series.e6), (:e6, :e12), (:e12, :e24), (:e48, :e96), (:e96, :e192))
  for at, mantissa in coarse.mantissas { expect mantissa == fine.mantissas[2 * at] }
}

// The standard's formula: equal ratios through a decade, rounded to a multiple of `step`.
fn by_formula(at: Int, count: Int, step: Int) -> Int {
  exact = 100.0 * F64(10).pow(F64(at) / F64(count))
  Int((exact / F64(step)).round()) * step
}

test "E24 follows the formula, apart from its eight traditional values" {
  traditional = Map.of_pairs([
    (260, 270),
    (290, 300),
    (320, 330),
    (350, 360),
    (380, 390),
    (420, 430),
    (460, 470),
    (830, 820),
  ])

  for at, mantissa in Series.e24.mantissas {
    computed = by_formula(at, 24, 10)
    expect mantissa == (traditional.get(computed) else computed)
  }
}

test "E192 follows the formula, apart from 920" {
  for at, mantissa in Series.e192.mantissas {
    computed = by_formula(at, 192, 1)
    expect mantissa == if computed == 919 { 920 } else { computed }
  }
}
