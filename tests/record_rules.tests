import partsheet { E12, E24, Farads, Ohms }
import ./helpers { outcome, refused_places }

data Listed { r: Ohms<E24>, c: Farads<E12> } where 1_000 <= r <= 5_000, c <= 4.6e-9

test "ranges may be written on the record, and each field that leaves one is refused" {
  expect outcome(Listed { r: 1_000, c: 1e-9 }) == ["1 × 1 kΩ E24: s.r", "1 × 1 nF E12: s.c"]
  expect outcome(Listed { r: 4_950, c: 4.5e-9 }) == [
    "s.r: snaps to 5.1 kΩ E24, out of range (1_000 <= r <= 5_000)",
    "s.c: snaps to 4.7 nF E12, out of range (c <= 4.6e-9)",
  ]
}

test "a record's range is reported beside another field's refusal" {
  expect outcome(Listed { r: 4_950, c: 0.0 }) == [
    "s.c: 0 isn't a positive, finite value",
    "s.r: snaps to 5.1 kΩ E24, out of range (1_000 <= r <= 5_000)",
  ]
}

data Joined { r: Ohms<E24>, c: Farads<E12> } where r <= 5_000 and c <= 4.6e-9

test "of the fields in one condition, just the one at fault is refused" {
  expect outcome(Joined { r: 1_010, c: 4.5e-9 })
    == ["s.c: snaps to 4.7 nF E12, out of range (r <= 5_000 and c <= 4.6e-9)"]
}

data Matched { r1: Ohms<E24>, r2: Ohms<E24>, c: Farads<E12> }
  where r1 == r2, r1 <= 5_000, c <= 4.6e-9

test "fields that still match once they're snapped aren't blamed" {
  expect outcome(Matched { r1: 1_010, r2: 1_010, c: 1e-9 })
    == ["2 × 1 kΩ E24: s.r1 s.r2", "1 × 1 nF E12: s.c"]

  expect outcome(Matched { r1: 1_010, r2: 1_010, c: 4.5e-9 })
    == ["s.c: snaps to 4.7 nF E12, out of range (c <= 4.6e-9)"]

  expect outcome(Matched { r1: 4_950, r2: 4_950, c: 1e-9 })
    == ["s.r1: snaps to 5.1 kΩ E24, out of range (r1 <= 5_000)"]
}

data Rising { low: Ohms<E24>, high: Ohms<E24> } where low < high

test "a condition that only breaks when both fields snap is refused at the record" {
  expect outcome(Rising { low: 4_650, high: 4_750 })
    == ["s: the snapped values break a condition (low < high)"]
}

data Worded { r1: Ohms<E24>, r2: Ohms<E24> } where r1 < r2, "keep r1 below r2"

test "such a refusal quotes the condition's message" {
  expect outcome(Worded { r1: 4_650, r2: 4_750 })
    == ["s: the snapped values break a condition (keep r1 below r2)"]
}

data Bank { taps: List<Ohms<E24>> where it.all(tap => tap <= 5_000) }

test "a condition on a whole list is refused at the item that breaks it" {
  expect outcome(Bank { taps: [1_000, 4_950] })
    == ["s.taps[1]: snaps to 5.1 kΩ E24, out of range (it.all(tap => tap <= 5_000))"]
}

test "a list stands in for its items if it's long, or if many of them break its condition" {
  (high, fine, is_itemized) = each((8, 92, true), (9, 0, false), (1, 100, false))
  taps = List.filled(high, Ohms<E24>(4_950)) + List.filled(fine, Ohms<E24>(1_010))
  places: List<Text> = if is_itemized {
    List.filled_by(high, at => "s.taps[{at}]")
  } else {
    ["s.taps"]
  }

  expect refused_places(Bank { taps }) == places
}

data Total { taps: List<Ohms<E24>> } where taps.sum(tap => F64(tap)) <= 10_100.0

test "a list is refused if its items only break a condition together" {
  expect outcome(Total { taps: [4_950, 4_950] })
    == ["s.taps: the snapped values break a condition (taps.sum(tap => F64(tap)) <= 10_100.0)"]
}

data MatchedLast { c: Farads<E12>, r1: Ohms<E24>, r2: Ohms<E24> }
  where c <= 4.6e-9, r1 <= 5_000, r1 == r2

test "a range that holds isn't reported because a later condition needs both fields snapped" {
  expect outcome(MatchedLast { c: 4.5e-9, r1: 1_010, r2: 1_010 })
    == ["s.c: snaps to 4.7 nF E12, out of range (c <= 4.6e-9)"]
}

data Mixed { load: Ohms<E24>, r1: Ohms<E24>, r2: Ohms<E24> } where load <= 5_000 and r1 == r2

test "fields that still match aren't blamed for a range that's in the same condition" {
  expect outcome(Mixed { load: 4_950, r1: 1_010, r2: 1_010 })
    == ["s.load: snaps to 5.1 kΩ E24, out of range (load <= 5_000 and r1 == r2)"]
}

type Three = (Ohms<E24>, Ohms<E24>, Ohms<E24>)

fn fit(three: Three) -> Bool { three.0 <= 5_000 and three.1 <= 5_000 and three.2 <= 5_000 }

data Nine { a: Three, b: Three, c: Three } where fit(a) and fit(b) and fit(c)

test "every field that breaks one condition is refused, however many there are" {
  high: Three = (4_950, 4_950, 4_950)
  places = ["s.a.0", "s.a.1", "s.a.2", "s.b.0", "s.b.1", "s.b.2", "s.c.0", "s.c.1", "s.c.2"]
  (last, count) = each((Ohms<E24>(1_010), 8), (Ohms<E24>(4_950), 9))
  stage = Nine { a: high, b: high, c: (4_950, 4_950, last) }
  expect refused_places(stage).join(" ") == places[..count].join(" ")
}
