// Moves a very long sheet in a built program, and fails if a change makes that take quadratic time.
import partsheet { E3, Ohms, Series, Sheet }

const count = 100_000

fn main() {
  // Each gets 2.2 kΩ + 1 kΩ, and only the second of those is in a series beyond E24.
  var sheet = Sheet.new()
  for at in 0..count { sheet.add_within("s{at}", Ohms<E3>(3_200), 0.0) }

  started = Clock.monotonic()
  for series in Series.all { sheet = sheet.moved_up(:resistor, series) }
  rows = sheet.lines().map(line => "{line.quantity()} × {line.part}").join(", ")
  if rows != "{count} × 1 kΩ E192, {count} × 2.2 kΩ E24" { panic("the rows are wrong") }
  if "{sheet}".count(" in series\n") != count { panic("the pairs' lines are wrong") }
  if Clock.monotonic() - started > 30s { panic("it's far too slow") }
}
