// Reads very long stages in a built program. Finding what's at fault runs trials, and this fails if
// a change makes those take quadratic time, which would be many minutes at this size.
import partsheet { E12, E24, Farads, Ohms, Sheet, Stage }

const count = 100_000

data Section { r: Ohms<E24>, c: Farads<E12> } where r <= 5_000, c <= 1e-6
data Bank { taps: List<Ohms<E24>> where it.all(tap => tap <= 5_000) }
data Ladder { sections: List<Section>, load: Ohms<E24> } where load <= 5_000, sections.size > 0
data Chain { r: Ohms<E24>, next: Box<Chain>? } where r <= 5_000

// Each link's first condition ties it to the next, and so to all of the rest.
data Rising { r: Ohms<E24>, next: Box<Rising>? } where r <= (next?.r else 1e6), r <= 5_000

// Its banks take many trials, and none of those has to go through the rest.
data Beside<Rest> { rest: Rest, banks: [List<Ohms<E24>>; 8] }
  where fits(banks[0]),
    fits(banks[1]),
    fits(banks[2]),
    fits(banks[3]),
    fits(banks[4]),
    fits(banks[5]),
    fits(banks[6]),
    fits(banks[7])

fn fits(taps: [Ohms<E24>]) -> Bool { taps.all(tap => tap <= 5_000) }

fn check(stage: any Stage, parts: Int, refusals: Int) {
  started = Clock.monotonic()
  var sheet = Sheet.new(), refused = 0
  sheet.add("s", stage) catch e { refused = e.refusals.size }
  if sheet.lines().sum(line => line.quantity()) != parts { panic("the quantities are wrong") }
  if refused != refusals { panic("the refusals are wrong") }
  if Clock.monotonic() - started > 60s { panic("it's far too slow") }
}

fn main() {
  fine = List.filled(count, Section { r: 1_010, c: 1e-9 })
  high = List.filled(count, Section { r: 4_950, c: 1e-9 })
  check(Ladder { sections: fine, load: 1_010 }, parts: 2 * count + 1, refusals: 0)
  check(Ladder { sections: high, load: 4_950 }, parts: 0, refusals: count + 1)
  check(Bank { taps: List.filled(count, Ohms<E24>(4_950)) }, parts: 0, refusals: 1)

  var chain = Chain { r: 4_950, next: none }
  for _ in 1..4_000 { chain = Chain { r: 1_010, next: Box.of(chain) } }
  check(chain, parts: 0, refusals: 1)

  var rising = Rising { r: 4_950, next: none }
  for _ in 1..2_000 { rising = Rising { r: 1_010, next: Box.of(rising) } }
  check(rising, parts: 0, refusals: 1)

  by_name = Map.of_pairs(List.filled_by(count, at => ("U{at}.in[0]", high[at])))
  check(by_name, parts: 0, refusals: count)

  bank = List.filled(8, Ohms<E24>(4_950)) + List.filled(92, Ohms<E24>(1_010))
  banks = [bank, bank, bank, bank, bank, bank, bank, bank]
  by_number = Map.of_pairs(List.filled_by(count, at => (at, fine[at])))
  check(Beside { rest: fine, banks }, parts: 0, refusals: 64)
  check(Beside { rest: by_number, banks }, parts: 0, refusals: 64)
}
