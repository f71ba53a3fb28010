// Tries many stages whose conditions each read several components, and compares the places of their
// refusals with plain models of what's at fault.
import partsheet { E24, Ohms }
import ../helpers { refused_places }

type Relation = unrelated | pair | triple | double | rising | below_sum

fn is_related(relation: Relation, x: Ohms<E24>, y: Ohms<E24>, z: Ohms<E24>) -> Bool {
  match relation {
    :unrelated => true
    :pair => x == y
    :triple => x == y and y == z
    :double => F64(y) == 2.0 * F64(x)
    :rising => x <= y <= z
    :below_sum => F64(z) <= F64(x) + F64(y)
  }
}

data Tangled {
  relation: Relation,
  x: Ohms<E24>,
  a: Ohms<E24>,
  y: Ohms<E24>,
  b: Ohms<E24>,
  z: Ohms<E24>,
} where a <= 5_000 and is_related(relation, x, y, z) and b <= 5_000

// Ideal values and their members, to which they snap from either side.
const values: [(Ohms<E24>, Ohms<E24>)] = [
  (990, 1_000),
  (1_010, 1_000),
  (1_980, 2_000),
  (2_020, 2_000),
  (4_950, 5_100),
]

test "a refusal names just the fields that are out of range" {
  relation = each(Relation.all)
  (a, b) = (each(values[1], values[4]), each(values[1], values[4]))
  expected =
    [("s.a", a), ("s.b", b)].filter(((_, value)) => value.1 > 5_000).map(((name, _)) => name)
  for x in values {
    for y in values {
      for z in values {
        // A relation that the snapped values break is a refusal of its own.
        if not is_related(relation, x.0, y.0, z.0) or not is_related(relation, x.1, y.1, z.1) {
          continue
        }

        stage = Tangled { relation, x: x.0, a: a.0, y: y.0, b: b.0, z: z.0 }
        expect refused_places(stage).join(" ") == expected.join(" ")
      }
    }
  }
}

type Band = low | high

const last = 2

// Each condition gets at its items in another way.
data Collections {
  row: List<Ohms<E24>> where it.all(r => r <= 5_000),
  pairs: List<(Ohms<E24>, Ohms<E24>, Ohms<E24>)>,
  array: [Ohms<E24>; 3],
  bands: Map<Band, Ohms<E24>>,
  taps: Map<Int, Ohms<E24>>,
}
  where pairs.all(pair => pair.0 == pair.1 and pair.2 <= 5_000),
    array[last] <= 5_000,
    bands[:low] <= 5_000,
    (taps.get(-1) else 1_000) <= 5_000

// An ideal value, which snaps over 5 kΩ if it's high.
fn ideal(is_high: Bool) -> Ohms<E24> {
  if is_high { 4_950 } else { 1_010 }
}

test "a refusal names just the items that are out of range" (row: [Bool; 8], rest: [Bool; 9]) {
  stage = Collections {
    row: row.map(ideal),
    pairs: rest[0..2].map(is_high => (ideal(true), ideal(true), ideal(is_high))),
    array: [ideal(rest[2]), ideal(rest[3]), ideal(rest[4])],
    bands: Map.of_pairs([(Band.low, ideal(rest[5])), (Band.high, ideal(rest[6]))]),
    taps: Map.of_pairs([(-1, ideal(rest[7])), (1, ideal(rest[8]))]),
  }

  var expected = List<Text>()
  for at, is_high in row {
    if is_high { expected.push("s.row[{at}]") }
  }

  limited = [
    (0, "s.pairs[0].2"),
    (1, "s.pairs[1].2"),
    (4, "s.array[2]"),
    (5, "s.bands[low]"),
    (7, "s.taps[-1]"),
  ]
  for (at, place) in limited {
    if rest[at] { expected.push(place) }
  }

  expect refused_places(stage) == expected
}

type Shape = free | capped | equal | below | at_most | summed

fn has_shape(shape: Shape, a: F64, b: F64) -> Bool {
  match shape {
    :free => true
    :capped => a <= 5_000.0
    :equal => a == b
    :below => a < b
    :at_most => a <= b
    :summed => a + b <= 9_900.0
  }
}

data Triple { ohms: [Ohms<E24>; 3], first: Shape, second: Shape }

fn Triple.fits(self) -> Bool {
  has_shape(@first, F64(@ohms[0]), F64(@ohms[1]))
    and has_shape(@second, F64(@ohms[2]), F64(@ohms[1]))
}

data Triples { items: List<Triple> } where items.all(item => item.fits())

const close: [Ohms<E24>] = [4_650, 4_700, 4_750, 4_850, 4_950, 5_000, 5_200]

// The triple with the components whose bits are set snapped.
fn Triple.mixed(self, bits: Int) -> Triple {
  var mixed = self
  for at in 0..3 {
    if bits & (1 << at) != 0 {
      mixed.ohms[at] = if @ohms[at] < 4_900 { 4_700 } else { 5_100 }
    }
  }

  mixed
}

test "a field is named just if it can't be snapped, whichever others are" {
  (first, second) = (each(Shape.all), each(Shape.all))
  fine = Triple { ohms: [1_010, 1_010, 1_010], first: :equal, second: :equal }
  for a in close {
    for b in close {
      for c in close {
        triple = Triple { ohms: [a, b, c], first, second }
        if not triple.fits() { continue }

        fitting = List.filled_by(8, bits => bits).filter(bits => triple.mixed(bits).fits())
        stuck = [0, 1, 2].filter(at => fitting.all(bits => bits & (1 << at) == 0))
        expected: List<Text> = if fitting.has(7) {
          []
        } else if stuck.is_empty() {
          ["s.items[1].ohms"]
        } else {
          stuck.map(at => "s.items[1].ohms[{at}]")
        }

        expect ("{triple}", refused_places(Triples { items: [fine, triple] }))
          == ("{triple}", expected)
      }
    }
  }
}
