// A place is right, whatever a stage's fields and keys are called.
import partsheet { E24, Ohms, Sheet }
import ../helpers { outcome, refusals, refused_places }

type R = Ohms<E24>

data Trim { value: R, shunt: R }
type Output = distinct Trim
data Board { out: Output } where out.value.shunt <= 5_000

test "a distinct type's `value` isn't the field of that name" {
  expect refusals(Board { out: Output(Trim { value: 1_000, shunt: 4_950 }) })
    == ["s.out.shunt: snaps to 5.1 kΩ E24, out of range (out.value.shunt <= 5_000)"]
  expect outcome(Board { out: Output(Trim { value: 4_950, shunt: 1_000 }) })
    == ["1 × 1 kΩ E24: s.out.shunt", "1 × 5.1 kΩ E24: s.out.value"]
}

// Each of these names also means something else in a condition.
data Named { value: R, size: R, it: R, self: R }
data Plain { r: R, spare: R }
type Flat<T> = distinct T

data Wrapped {
  it: Named,
  size: R,
  narrow: Named where it.value <= 5_000,
  flat: Flat<Named>,
  twice: Flat<Flat<Named>>,
  both: Flat<Named> where it.value.it <= 5_000,
  row: Flat<List<Flat<Named>>>,
  trim: Flat<Named>?,
  boxed: Box<Plain>,
}
  where it.size <= 5_000,
    flat.value.self <= 5_000,
    flat.value.value <= 5_000,
    twice.value.value.size <= 5_000,
    row.value[1].value.it <= 5_000,
    (trim?.value.size else 1_000) <= 5_000,
    boxed.value.r <= 5_000

const limited: [Str] = [
  "s.it.size", "s.narrow.value", "s.flat.value", "s.flat.self", "s.twice.size", "s.both.it",
  "s.row[1].it", "s.trim.size", "s.boxed.r",
]

// Snaps over 5 kΩ if its place is one of the high ones.
fn ideal(place: Str, high: [Str]) -> R {
  if high.has(place) or not limited.has(place) { 4_950 } else { 1_010 }
}

fn named(place: Str, high: [Str]) -> Named {
  Named {
    value: ideal("{place}.value", high),
    size: ideal("{place}.size", high),
    it: ideal("{place}.it", high),
    self: ideal("{place}.self", high),
  }
}

test "just the fields that are out of range are refused, in any wrapper" (is_high: [Bool; 9]) {
  var high = List<Str>()
  for at, place in limited {
    if is_high[at] { high.push(place) }
  }

  row: List<Flat<Named>> = [Flat(named("s.row[0]", high)), Flat(named("s.row[1]", high))]
  stage = Wrapped {
    it: named("s.it", high),
    size: 4_950,
    narrow: named("s.narrow", high),
    flat: Flat(named("s.flat", high)),
    twice: Flat(Flat(named("s.twice", high))),
    both: Flat(named("s.both", high)),
    row: Flat(row),
    trim: Flat(named("s.trim", high)),
    boxed: Box.of(Plain { r: ideal("s.boxed.r", high), spare: 4_950 }),
  }

  expect refused_places(stage).sorted().join(" ") == high.sorted().join(" ")
}

data Bank { taps: Map<Text, R> } where taps.values().sum(r => F64(r)) <= 10_170.0

test "a Map is refused if its entries only break a condition together" {
  (first, second) =
    each(("in", "out"), ("U1.in", "U1.out"), ("1.2 kHz", "1.5 kHz"), ("bit[0]", "bit[1]"))
  expect refusals(Bank { taps: Map.of_pairs([(first, R(5_060)), (second, R(5_060))]) })
    == ["s.taps: the snapped values break a condition (taps.values().sum(r => F64(r)) <= 10_170.0)"]
}

data Capped { taps: Map<Text, R> } where taps.values().all(r => r <= 5_000)

test "an entry that breaks a condition alone is refused under its own key" {
  expect refusals(Capped { taps: Map.of_pairs([("U1.in", R(1_000)), ("U1.out", R(4_950))]) })
    == ["s.taps[U1.out]: snaps to 5.1 kΩ E24, out of range (taps.values().all(r => r <= 5_000))"]
}

test "a % in a stage's name or a key is left as it is" {
  var sheet = Sheet.new(), refused = List<Text>()
  sheet.add("a%2Eb", Capped { taps: Map.of_pairs([("50%", R(1_010)), ("%2E", R(2_010))]) })
  expect "{sheet}".lines()[1..] == [
    "  1  resistor   1 kΩ  E24     a%2Eb (taps[50%])",
    "  1  resistor   2 kΩ  E24     a%2Eb (taps[%2E])",
  ]

  high = Capped { taps: Map.of_pairs([("50%", R(1_010)), ("%2E", R(4_950))]) }
  sheet.add("a%2Eb", high) catch e { refused = e.refusals.map(refusal => "{refusal.place}") }
  expect refused == ["a%2Eb.taps[%2E]"]
}

test "a pair is listed under its key as it prints" {
  var sheet = Sheet.new()
  sheet.add_within("s", Capped { taps: Map.of_pairs([("U1.in", R(4_990))]) }, 1.0)
  expect "{sheet}".lines()[1..] == [
    "  1  resistor   680 Ω  E24     s (taps[U1.in] 2/2)",
    "  1  resistor  4.3 kΩ  E24     s (taps[U1.in] 1/2)",
    "",
    "s.taps[U1.in]: 4.3 kΩ + 680 Ω in series",
  ]
}

data Tap { r: R, spares: List<R> }

fn Tap.fits(self) -> Bool { @r <= 5_000 and @spares.all(r => r <= 5_000) }

data Keyed { taps: Map<Text, Tap>, total: F64 }
  where taps.values().all(tap => tap.fits()) and taps.values().sum(tap => F64(tap.r)) <= total

// With these, one key's place can look as if it were inside another's.
type Piece = Int where 0 <= it < 9
const pieces: [Str] = ["a", ".", "[", "]", "].r", "].spares[0", "%5D", " ", "Ω"]

type Pieces = List<Piece> where it.size <= 3

fn keyed(keys: [Text], first: Tap, second: Tap, total: F64) -> Keyed {
  Keyed { taps: Map.of_pairs([(copy keys[0], first), (copy keys[1], second)]), total }
}

test "a key can be any text" (start: Pieces, first: Pieces, second: Pieces) {
  keys = [start + first, start + second].map(key => key.map(piece => pieces[piece]).join(""))
  if keys[0] == keys[1] { return }

  fine = Tap { r: 990, spares: [990] }
  expect refused_places(keyed(keys, fine, fine, 2_000.0)).is_empty()
  expect refused_places(keyed(keys, fine, fine, 1_995.0)).join(" ") == "s.taps"
  expect refused_places(keyed(keys, Tap { ..fine, r: 4_950 }, fine, 1e6)) == ["s.taps[{keys[0]}].r"]
  expect refused_places(keyed(keys, fine, Tap { ..fine, spares: [4_950] }, 1e6))
    == ["s.taps[{keys[1]}].spares[0]"]
  expect refused_places(keyed(keys, fine, Tap { ..fine, spares: [0] }, 1e6))
    == ["s.taps[{keys[1]}].spares[0]"]
}
