// Finding what's at fault mustn't make a condition panic. These call functions that panic unless
// their arguments are related, which the ideal values are and the snapped ones are, but not a mix.
import partsheet { E24, E96, Ohms }
import ../helpers { outcome, refusals, refused_places }

type R = Ohms<E24>
type Ratio = F64 where it >= 1.0

fn spread(low: R, high: R) -> Ratio { Ratio(high / low) }

data Band { low: R, high: R, load: R } where spread(low, high) <= 2.0 and load <= 5_000

test "a band whose load is out of range is refused, and doesn't panic" {
  high = R(each(5_000.0, 4_950.0))
  expect refusals(Band { low: 4_950, high, load: 4_950 })
    == ["s.load: snaps to 5.1 kΩ E24, out of range (spread(low, high) <= 2.0 and load <= 5_000)"]
  expect outcome(Band { low: 4_950, high, load: 1_000 })
    == ["1 × 1 kΩ E24: s.load", "2 × 5.1 kΩ E24: s.low s.high"]
}

// The same rules, written in other ways.
data Reversed { load: R, high: R, low: R } where load <= 5_000 and spread(low, high) <= 2.0

data Listed { low: R, high: R, load: R }
  where spread(low, high) <= 2.0, load <= 5_000, low >= 100, high <= 1e6

data Shared { low: R, high: R, load: R, most: F64 = 5_000.0 }
  where low >= 100 and spread(low, high) <= most and F64(load) <= most

data Outer { band: Band } where band.low >= 100, band.high <= 1e6
data Bare { low: R, high: R, load: R }

fn Bare.fits(self) -> Bool { spread(@low, @high) <= 2.0 and @load <= 5_000 }

data ByMethod { band: Bare } where band.fits()
data Spread { low: R, high: R, load: R } where spread(low, high) <= 2.0
data Row { bands: List<Spread> } where bands.all(band => band.load <= 5_000)

// These snap to 4.7 kΩ or 5.1 kΩ from either side, and so can pass each other.
const values: [R] = [4_650, 4_690, 4_700, 4_750, 4_850, 4_950, 4_990, 5_000, 5_100, 5_200, 5_250]

test "a helper isn't given its arguments out of order, for a fault that's in neither" {
  low = values[each(0..values.size)]
  for high in values.filter(high => high >= low) {
    for load in values.filter(load => 4_950 <= load <= 5_000) {
      expect refused_places(Band { low, high, load }) == ["s.load"]
      expect refused_places(Reversed { low, high, load }) == ["s.load"]
      expect refused_places(Listed { low, high, load }) == ["s.load"]
      expect refused_places(Shared { low, high, load }) == ["s.load"]
      expect refused_places(Outer { band: Band { low, high, load } }) == ["s.band.load"]
      expect refused_places(ByMethod { band: Bare { low, high, load } }) == ["s.band.load"]

      bands: List<Spread> = [Spread { low, high, load: 1_010 }, Spread { low, high, load }]
      expect refused_places(Row { bands }) == ["s.bands[1].load"]
    }
  }
}

data Unlike { low: Ohms<E96>, high: R, load: R }

fn Unlike.fits(self) -> Bool { spread(R(F64(@low)), @high) <= 2.0 and @load <= 5_000 }

data Held { band: Unlike } where band.fits()

test "that's so even if they're from different series" {
  // These snap to 4.99 kΩ and 5.1 kΩ.
  high = R(each(4_950.0, 4_960.0, 4_990.0))
  expect refused_places(Held { band: Unlike { low: 4_950, high, load: 4_950 } }) == ["s.band.load"]
}

fn parallel(r1: R, r2: R) -> R {
  require r1 == r2

  r1 / 2.0
}

data Doubled { r1: R, r2: R, load: R } where parallel(r1, r2) >= 100 and load <= 5_000
data Driven { output: Doubled, drive: R } where drive <= 5_000 and output.r1 >= 100

test "a helper can rely on any relation, if no term ties its arguments to the fault" {
  r = values[each(0..values.size)]
  expect refused_places(Driven { output: Doubled { r1: r, r2: r, load: 4_950 }, drive: 4_950 })
    == ["s.output.load", "s.drive"]
}

data Guarded { low: R, high: R } where low <= high, spread(low, high) <= 2.0 and high <= 5_000

test "a helper is safe even from a fault in its arguments, if what it relies on comes first" {
  expect refused_places(Guarded { low: R(each(4_650.0, 4_950.0)), high: 5_000 }) == ["s.high"]
}
