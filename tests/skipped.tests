// Conditions that can't read a skipped field, though there's one nearby. They have to build, and be
// tested. test/skipped.sh has those that have to stop the build.
import partsheet { E24, Ohms, Stage }
import ./helpers { outcome }

type Reviewed { r: Ohms<E24>, reviewers: Set<Text> where it.size <= 2 = Set() } where r >= 100
  claim @r <= 1e6

Reviewed is Stage {
  may read, build
  skip reviewers
}

data Chain { first: Reviewed, next: Box<Chain>? = none }

data Holder {
  own: Reviewed where it.r <= 5_000,
  pair: (Reviewed, Ohms<E24>),
  row: List<Reviewed>,
  trim: Reviewed?,
  chain: Chain,
}
  where pair.0.r <= 5_000,
    pair.1 <= 5_000,
    row.size > 0,
    row[0].r <= 5_000,
    (trim?.r else 1_000) <= 5_000,
    chain.first.r <= 5_000

fn holder(r: Ohms<E24>) -> Holder {
  own = Reviewed { r, reviewers: Set.of(["Ann"]) }
  Holder { own, pair: (own, r), row: [own], trim: own, chain: Chain { first: own } }
}

const places: [Str] = [
  "s.own.r", "s.pair.0.r", "s.pair.1", "s.row[0].r", "s.trim.r", "s.chain.first.r",
]

test "a range may reach past a skipped field" {
  expect outcome(holder(1_010)) == ["6 × 1 kΩ E24: {places.join(" ")}"]
  expect outcome(holder(4_950)).map(refusal => refusal.cut(':').0) == places
}
