// Conditions that are refused at a component, since it breaks them whichever others are snapped.
// The items of a list or a Map are in collections.tests.
import partsheet { E12, E24, Farads, Ohms, Stage }
import ../helpers { outcome, refused_places, too_high }

data Listed { r: Ohms<E24>, c: Farads<E12> } where 1_000 <= r <= 5_000, c <= 4.6e-9

test "ranges may be written on the record, and each field that leaves one is refused" {
  expect outcome(Listed { r: 1_000, c: 1e-9 }) == ["1 × 1 kΩ E24: s.r", "1 × 1 nF E12: s.c"]
  expect outcome(Listed { r: 4_950, c: 4.5e-9 }) == [
    "s.r: snaps to 5.1 kΩ E24, out of range (1_000 <= r <= 5_000)",
    "s.c: snaps to 4.7 nF E12, out of range (c <= 4.6e-9)",
  ]
}

test "a record's range is reported beside another field's refusal" {
  expect outcome(Listed { r: 4_950, c: 0.0 }) == [
    "s.c: 0 isn't a positive, finite value",
    "s.r: snaps to 5.1 kΩ E24, out of range (1_000 <= r <= 5_000)",
  ]
}

data Joined { r: Ohms<E24>, c: Farads<E12> } where r <= 5_000 and c <= 4.6e-9

test "of the fields in one condition, just the one at fault is refused" {
  expect outcome(Joined { r: 1_010, c: 4.5e-9 })
    == ["s.c: snaps to 4.7 nF E12, out of range (r <= 5_000 and c <= 4.6e-9)"]
}

data MatchedFirst { r1: Ohms<E24>, r2: Ohms<E24>, c: Farads<E12> }
  where r1 == r2, r1 <= 5_000, c <= 4.6e-9

test "fields that still match once they're snapped aren't blamed" {
  expect outcome(MatchedFirst { r1: 1_010, r2: 1_010, c: 1e-9 })
    == ["2 × 1 kΩ E24: s.r1 s.r2", "1 × 1 nF E12: s.c"]

  expect outcome(MatchedFirst { r1: 1_010, r2: 1_010, c: 4.5e-9 })
    == ["s.c: snaps to 4.7 nF E12, out of range (c <= 4.6e-9)"]

  expect outcome(MatchedFirst { r1: 4_950, r2: 4_950, c: 1e-9 })
    == ["s.r1: snaps to 5.1 kΩ E24, out of range (r1 <= 5_000)"]
}

data MatchedLast { c: Farads<E12>, r1: Ohms<E24>, r2: Ohms<E24> }
  where c <= 4.6e-9, r1 <= 5_000, r1 == r2

test "a range that holds isn't reported because a later condition needs both fields snapped" {
  expect outcome(MatchedLast { c: 4.5e-9, r1: 1_010, r2: 1_010 })
    == ["s.c: snaps to 4.7 nF E12, out of range (c <= 4.6e-9)"]
}

data Mixed { load: Ohms<E24>, r1: Ohms<E24>, r2: Ohms<E24> } where load <= 5_000 and r1 == r2

test "fields that still match aren't blamed for a range that's in the same condition" {
  expect outcome(Mixed { load: 4_950, r1: 1_010, r2: 1_010 })
    == ["s.load: snaps to 5.1 kΩ E24, out of range (load <= 5_000 and r1 == r2)"]
}

type Three = (Ohms<E24>, Ohms<E24>, Ohms<E24>)

fn fit(three: Three) -> Bool { three.0 <= 5_000 and three.1 <= 5_000 and three.2 <= 5_000 }

data Nine { a: Three, b: Three, c: Three } where fit(a) and fit(b) and fit(c)

test "every field that breaks one condition is refused, however many there are" {
  all_high: Three = (4_950, 4_950, 4_950)
  places = ["s.a.0", "s.a.1", "s.a.2", "s.b.0", "s.b.1", "s.b.2", "s.c.0", "s.c.1", "s.c.2"]
  (last, count) = each((Ohms<E24>(1_010), 8), (Ohms<E24>(4_950), 9))
  stage = Nine { a: all_high, b: all_high, c: (4_950, 4_950, last) }
  expect refused_places(stage).join(" ") == places[..count].join(" ")
}

fn both_fit(a: Ohms<E24>, b: Ohms<E24>) -> Bool { a <= 5_000 and b <= 5_000 }

data Both { a: Ohms<E24>, b: Ohms<E24> } where both_fit(a, b)

test "each of a helper's arguments is still named if it's at fault" {
  expect refused_places(Both { a: 4_950, b: Ohms<E24>(each(4_950.0, 5_000.0)) }) == ["s.a", "s.b"]
}

// The rest are written on a record, about a component further inside it.
data Inner { r: Ohms<E24>, c: Farads<E12> where it <= 4.6e-9 = 1.01e-9 }
data Outer { a: Inner, b: Inner } where a.r <= 5_000, b.r <= 5_000

const high = Inner { r: 4_950 }
const fine = Inner { r: 1_010 }

test "each nested field that leaves its range is refused at its own place" {
  expect outcome(Outer { a: high, b: high })
    == [too_high("s.a.r", "a.r <= 5_000"), too_high("s.b.r", "b.r <= 5_000")]
  expect outcome(Outer { a: high, b: fine }) == [too_high("s.a.r", "a.r <= 5_000")]
  expect outcome(Outer { a: fine, b: high }) == [too_high("s.b.r", "b.r <= 5_000")]
  expect outcome(Outer { a: fine, b: fine })
    == ["2 × 1 kΩ E24: s.a.r s.b.r", "2 × 1 nF E12: s.a.c s.b.c"]
}

test "such a record may itself be nested" {
  expect outcome((fine, [Outer { a: high, b: high }]))
    == [too_high("s.1[0].a.r", "a.r <= 5_000"), too_high("s.1[0].b.r", "b.r <= 5_000")]
}

data OnField { a: Inner where it.r <= 5_000 }

test "a nested range may be written on the field that holds it" {
  expect outcome(OnField { a: high }) == [too_high("s.a.r", "it.r <= 5_000")]
}

test "a nested range is reported beside its neighbor's refusal" {
  both = Inner { r: 4_950, c: 4.5e-9 }
  neighbor = "s.a.c: snaps to 4.7 nF E12, out of range (it <= 4.6e-9)"
  expect outcome(Outer { a: both, b: fine }) == [neighbor, too_high("s.a.r", "a.r <= 5_000")]
  expect outcome(OnField { a: both }) == [neighbor, too_high("s.a.r", "it.r <= 5_000")]
}

data Shapes { pair: (Inner, Inner), row: [Inner; 3], trim: Inner?, boxed: Box<Inner> }
  where pair.1.r <= 5_000,
    row[0].r <= 5_000,
    row[2].r <= 5_000,
    (trim?.r else 1_000) <= 5_000,
    boxed.r <= 5_000

test "a range may reach through a tuple, an index, an optional or a Box" {
  stage = Shapes { pair: (high, high), row: [high, high, high], trim: high, boxed: Box.of(high) }
  expect outcome(stage) == [
    too_high("s.pair.1.r", "pair.1.r <= 5_000"),
    too_high("s.row[0].r", "row[0].r <= 5_000"),
    too_high("s.row[2].r", "row[2].r <= 5_000"),
    too_high("s.trim.r", "(trim?.r else 1_000) <= 5_000"),
    too_high("s.boxed.r", "boxed.r <= 5_000"),
  ]
}

fn fits(inner: Inner) -> Bool { inner.r <= 5_000 }

data ByHelper { a: Inner, b: Inner } where fits(b), fits(a)

test "a range that a helper tests names the field at fault, in the order of the fields" {
  expect outcome(ByHelper { a: high, b: high })
    == [too_high("s.a.r", "fits(a)"), too_high("s.b.r", "fits(b)")]
}

type Claimed { a: Inner, b: Inner }
  claim @a.r <= 5_000
  claim @b.r <= 5_000

Claimed is Stage { may read, build }

test "a range may be a claim on its record" {
  expect outcome(Claimed { a: high, b: high })
    == [too_high("s.a.r", "@a.r <= 5_000"), too_high("s.b.r", "@b.r <= 5_000")]
}

data RangeFirst { a: Inner, b: Inner } where a.r <= 5_000, a.r == b.r
data MatchFirst { a: Inner, b: Inner } where a.r == b.r, a.r <= 5_000

test "a field that only has to match the one at fault isn't blamed" {
  expect outcome(RangeFirst { a: high, b: high }) == [too_high("s.a.r", "a.r <= 5_000")]
  expect outcome(MatchFirst { a: high, b: high }) == [too_high("s.a.r", "a.r <= 5_000")]
}

data Matched { r1: Ohms<E24>, r2: Ohms<E24> } where r1 == r2
data Stereo { left: Matched, right: Matched } where left.r1 <= 5_000, right.r1 <= 5_000

data TwoPairs { r1: Ohms<E24>, r2: Ohms<E24>, r3: Ohms<E24>, r4: Ohms<E24> }
  where r1 == r2, r3 == r4, r1 <= 5_000, r3 <= 5_000

test "a range is found on a field that can't be snapped without its partner" {
  pair = Matched { r1: 4_950, r2: 4_950 }
  expect outcome(Stereo { left: pair, right: pair })
    == [too_high("s.left.r1", "left.r1 <= 5_000"), too_high("s.right.r1", "right.r1 <= 5_000")]
  expect outcome(TwoPairs { r1: 4_950, r2: 4_950, r3: 4_950, r4: 4_950 })
    == [too_high("s.r1", "r1 <= 5_000"), too_high("s.r3", "r3 <= 5_000")]
}
