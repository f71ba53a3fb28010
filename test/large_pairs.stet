// Ten thousand paired E192 fields have to take a few seconds at most, in a built program. That
// includes finding what's at fault, whose trials choose the same pairs again.
import partsheet { E192, Ohms, Sheet, Stage, as_built_within }

const count = 10_000
const percent = 0.01

type Fine = Ohms<E192>

data Section { r: Fine } where r < 5_000
data Bank { taps: List<Fine> } where taps.all(tap => tap < 5_000)

fn check(stage: any Stage, pairs: Int, refusals: Int) {
  started = Clock.monotonic()
  var sheet = Sheet.new(), refused = 0
  sheet.add_within("s", stage, percent) catch e { refused = e.refusals.size }
  if sheet.lines().sum(line => line.quantity()) != 2 * pairs { panic("the quantities are wrong") }
  if "{sheet}".count(" in series\n") != pairs { panic("the pairs' lines are wrong") }
  if refused != refusals { panic("the refusals are wrong") }
  if Clock.monotonic() - started > 5s { panic("it's too slow") }
}

fn main() {
  // These are just above each member in turn, in thirty decades.
  mantissas = partsheet.Series.e192.mantissas
  spread = List.filled_by(count, at => {
    Fine(F64.from_decimal(mantissas[at % mantissas.size] * 1_004, at % 30 - 20))
  })

  check(spread, pairs: count, refusals: 0)
  if as_built_within("s", spread, percent).size != count { panic("some fields are missing") }

  // This gets a pair whose sum is 5 kΩ.
  high = Fine(4_999.99)
  check(List.filled(count, Section { r: high }), pairs: 0, refusals: count)
  check(Bank { taps: List.filled(count, high) }, pairs: 0, refusals: 1)
  taps = List.filled(8, high) + List.filled(92, Fine(1_004))
  check(List.filled(count / 100, Bank { taps }), pairs: 0, refusals: 8 * count / 100)
}
