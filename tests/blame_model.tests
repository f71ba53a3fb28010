// Draws stages whose one condition has both ranges and relations between other fields, and checks
// that the refusals name just the fields that are out of range.
import partsheet { E24, Ohms, Sheet }

type Relation = unrelated | pair | triple | double | rising | below_sum

fn is_related(relation: Relation, x: Ohms<E24>, y: Ohms<E24>, z: Ohms<E24>) -> Bool {
  match relation {
    :unrelated => true
    :pair => x == y
    :triple => x == y and y == z
    :double => F64(y) == 2.0 * F64(x)
    :rising => x <= y <= z
    :below_sum => F64(z) <= F64(x) + F64(y)
  }
}

data Tangled {
  relation: Relation,
  x: Ohms<E24>,
  a: Ohms<E24>,
  y: Ohms<E24>,
  b: Ohms<E24>,
  z: Ohms<E24>,
} where a <= 5_000 and is_related(relation, x, y, z) and b <= 5_000

// Ideal values and their members, to which they snap from either side.
const values: [(Ohms<E24>, Ohms<E24>)] = [
  (990, 1_000),
  (1_010, 1_000),
  (1_980, 2_000),
  (2_020, 2_000),
  (4_950, 5_100),
]

test "a refusal names just the fields that are out of range" {
  relation = each(Relation.all)
  (a, b) = (each(values[1], values[4]), each(values[1], values[4]))
  expected = [("a", a), ("b", b)].filter(((_, value)) => value.1 > 5_000).map(((name, _)) => name)
  for x in values {
    for y in values {
      for z in values {
        // A relation that the snapped values break is a refusal of its own.
        if not is_related(relation, x.0, y.0, z.0) or not is_related(relation, x.1, y.1, z.1) {
          continue
        }

        var sheet = Sheet.new(), refused = List<Text>()
        sheet.add("s", Tangled { relation, x: x.0, a: a.0, y: y.0, b: b.0, z: z.0 }) catch e {
          refused = e.refusals.map(refusal => refusal.place.field)
        }

        expect refused.join(" ") == expected.join(" ")
      }
    }
  }
}
