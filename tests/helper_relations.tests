// Conditions whose helpers panic unless their arguments are related in some way. That's so of both
// the ideal and the snapped values, so finding what's at fault mustn't mix the two.
import partsheet { E24, Ohms }
import ./helpers { outcome, refusals }

type R = Ohms<E24>
type Ratio = F64 where it >= 1.0

fn spread(low: R, high: R) -> Ratio { Ratio(high / low) }

data Band { low: R, high: R, load: R } where spread(low, high) <= 2.0 and load <= 5_000

test "a band whose load is out of range is refused, and doesn't panic" {
  high = R(each(5_000.0, 4_950.0))
  expect refusals(Band { low: 4_950, high, load: 4_950 })
    == ["s.load: snaps to 5.1 kΩ E24, out of range (spread(low, high) <= 2.0 and load <= 5_000)"]
  expect outcome(Band { low: 4_950, high, load: 1_000 })
    == ["1 × 1 kΩ E24: s.load", "2 × 5.1 kΩ E24: s.low s.high"]
}
