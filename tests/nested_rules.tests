// Ranges that are written on a record, about a component further inside it.
import partsheet { E12, E24, Farads, Ohms, Stage }
import ./helpers { outcome, too_high }

data Inner { r: Ohms<E24>, c: Farads<E12> where it <= 4.6e-9 = 1.01e-9 }
data Outer { a: Inner, b: Inner } where a.r <= 5_000, b.r <= 5_000

const high = Inner { r: 4_950 }
const fine = Inner { r: 1_010 }

test "each nested field that leaves its range is refused at its own place" {
  expect outcome(Outer { a: high, b: high })
    == [too_high("s.a.r", "a.r <= 5_000"), too_high("s.b.r", "b.r <= 5_000")]
  expect outcome(Outer { a: high, b: fine }) == [too_high("s.a.r", "a.r <= 5_000")]
  expect outcome(Outer { a: fine, b: high }) == [too_high("s.b.r", "b.r <= 5_000")]
  expect outcome(Outer { a: fine, b: fine })
    == ["2 × 1 kΩ E24: s.a.r s.b.r", "2 × 1 nF E12: s.a.c s.b.c"]
}

test "such a record may itself be nested" {
  expect outcome((fine, [Outer { a: high, b: high }]))
    == [too_high("s.1[0].a.r", "a.r <= 5_000"), too_high("s.1[0].b.r", "b.r <= 5_000")]
}

data OnField { a: Inner where it.r <= 5_000 }

test "a nested range may be written on the field that holds it" {
  expect outcome(OnField { a: high }) == [too_high("s.a.r", "it.r <= 5_000")]
}

test "a nested range is reported beside its neighbor's refusal" {
  both = Inner { r: 4_950, c: 4.5e-9 }
  neighbor = "s.a.c: snaps to 4.7 nF E12, out of range (it <= 4.6e-9)"
  expect outcome(Outer { a: both, b: fine }) == [neighbor, too_high("s.a.r", "a.r <= 5_000")]
  expect outcome(OnField { a: both }) == [neighbor, too_high("s.a.r", "it.r <= 5_000")]
}

data Shapes { pair: (Inner, Inner), row: [Inner; 3], trim: Inner?, boxed: Box<Inner> }
  where pair.1.r <= 5_000,
    row[0].r <= 5_000,
    row[2].r <= 5_000,
    (trim?.r else 1_000) <= 5_000,
    boxed.r <= 5_000

test "a range may reach through a tuple, an index, an optional or a Box" {
  stage = Shapes { pair: (high, high), row: [high, high, high], trim: high, boxed: Box.of(high) }
  expect outcome(stage) == [
    too_high("s.pair.1.r", "pair.1.r <= 5_000"),
    too_high("s.row[0].r", "row[0].r <= 5_000"),
    too_high("s.row[2].r", "row[2].r <= 5_000"),
    too_high("s.trim.r", "(trim?.r else 1_000) <= 5_000"),
    too_high("s.boxed.r", "boxed.r <= 5_000"),
  ]
}

fn fits(inner: Inner) -> Bool { inner.r <= 5_000 }

data ByHelper { a: Inner, b: Inner } where fits(b), fits(a)

test "a range that a helper tests names the field at fault, in the order of the fields" {
  expect outcome(ByHelper { a: high, b: high })
    == [too_high("s.a.r", "fits(a)"), too_high("s.b.r", "fits(b)")]
}

type Claimed { a: Inner, b: Inner }
  claim @a.r <= 5_000
  claim @b.r <= 5_000

Claimed is Stage { may read, build }

test "a range may be a claim on its record" {
  expect outcome(Claimed { a: high, b: high })
    == [too_high("s.a.r", "@a.r <= 5_000"), too_high("s.b.r", "@b.r <= 5_000")]
}

data RangeFirst { a: Inner, b: Inner } where a.r <= 5_000, a.r == b.r
data MatchFirst { a: Inner, b: Inner } where a.r == b.r, a.r <= 5_000

test "a field that only has to match the one at fault isn't blamed" {
  expect outcome(RangeFirst { a: high, b: high }) == [too_high("s.a.r", "a.r <= 5_000")]
  expect outcome(MatchFirst { a: high, b: high }) == [too_high("s.a.r", "a.r <= 5_000")]
}

data Matched { r1: Ohms<E24>, r2: Ohms<E24> } where r1 == r2
data Stereo { left: Matched, right: Matched } where left.r1 <= 5_000, right.r1 <= 5_000

data TwoPairs { r1: Ohms<E24>, r2: Ohms<E24>, r3: Ohms<E24>, r4: Ohms<E24> }
  where r1 == r2, r3 == r4, r1 <= 5_000, r3 <= 5_000

test "a range is found on a field that can't be snapped without its partner" {
  pair = Matched { r1: 4_950, r2: 4_950 }
  expect outcome(Stereo { left: pair, right: pair })
    == [too_high("s.left.r1", "left.r1 <= 5_000"), too_high("s.right.r1", "right.r1 <= 5_000")]
  expect outcome(TwoPairs { r1: 4_950, r2: 4_950, r3: 4_950, r4: 4_950 })
    == [too_high("s.r1", "r1 <= 5_000"), too_high("s.r3", "r3 <= 5_000")]
}

data Tracking { pair: Matched } where pair.r1 <= 5_000 and pair.r2 <= 6_000

test "if matched fields share a condition, what holds them is refused" {
  expect outcome(Tracking { pair: Matched { r1: 4_950, r2: 4_950 } })
    == ["s.pair: the snapped values break a condition (pair.r1 <= 5_000 and pair.r2 <= 6_000)"]
}

data Banks { x: List<Inner>, y: List<Inner> } where x.all(fits), y.all(fits)

test "each item that breaks a condition on all of its list is refused" {
  expect outcome(Banks { x: [fine, high], y: [high] })
    == [too_high("s.x[1].r", "x.all(fits)"), too_high("s.y[0].r", "y.all(fits)")]
}

data Tapped { taps: Map<Text, Ohms<E24>> } where taps.has("low") and taps["low"] <= 5_000

test "a range on a Map's entry is refused at that entry" {
  taps: Map<Text, Ohms<E24>> = Map.of_pairs([("low", Ohms<E24>(4_950)), ("high", Ohms<E24>(4_950))])
  expect outcome(Tapped { taps })
    == [too_high("s.taps[low]", "taps.has(\"low\") and taps[\"low\"] <= 5_000")]
}
