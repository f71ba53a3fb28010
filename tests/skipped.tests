// Conditions that can't read a skipped field, though there's one nearby. They have to build, and be
// tested. test/skipped.sh has those that have to stop the build.
import partsheet { E24, Ohms, Stage }
import ./helpers { outcome, too_high }

type Reviewed { r: Ohms<E24>, reviewers: Set<Text> where it.size <= 2 = Set() } where r >= 100
  claim @r <= 1e6

Reviewed is Stage {
  may read, build
  skip reviewers
}

data Chain { first: Reviewed, next: Box<Chain>? = none }

data Holder {
  own: Reviewed where it.r <= 5_000,
  pair: (Reviewed, Ohms<E24>),
  row: List<Reviewed>,
  trim: Reviewed?,
  chain: Chain,
}
  where pair.0.r <= 5_000,
    pair.1 <= 5_000,
    row.size > 0,
    row[0].r <= 5_000,
    (trim?.r else 1_000) <= 5_000,
    chain.first.r <= 5_000

fn holder(r: Ohms<E24>) -> Holder {
  own = Reviewed { r, reviewers: Set.of(["Ann"]) }
  Holder { own, pair: (own, r), row: [own], trim: own, chain: Chain { first: own } }
}

const places: [Str] = [
  "s.own.r", "s.pair.0.r", "s.pair.1", "s.row[0].r", "s.trim.r", "s.chain.first.r",
]

test "a range may reach past a skipped field" {
  expect outcome(holder(1_010)) == ["6 × 1 kΩ E24: {places.join(" ")}"]
  expect outcome(holder(4_950)) == [
    too_high("s.own.r", "it.r <= 5_000"),
    too_high("s.pair.0.r", "pair.0.r <= 5_000"),
    too_high("s.pair.1", "pair.1 <= 5_000"),
    too_high("s.row[0].r", "row[0].r <= 5_000"),
    too_high("s.trim.r", "(trim?.r else 1_000) <= 5_000"),
    too_high("s.chain.first.r", "chain.first.r <= 5_000"),
  ]
}

test "a stage with a skipped field can be added with an accuracy" {
  expect outcome(Reviewed { r: 4_990, reviewers: Set.of(["Ann"]) }, 1.0)
    == ["1 × 680 Ω E24: s.r 2/2", "1 × 4.3 kΩ E24: s.r 1/2"]
}

type Signed { r: Ohms<E24>, author: Text, reviewers: Set<Text> = Set() }
  where author.contains("@"), author != "reviewers"

Signed is Stage {
  may read, build
  skip reviewers
}

test "a word in a string doesn't name a field" {
  expect outcome(Signed { r: 1_010, author: "ann@lab" }) == ["1 × 1 kΩ E24: s.r"]
}

type Nest = distinct List<Nest>
type Branch = leaf | fork(Box<Branch>)

data Recursive { nest: Nest, branch: Branch } where is_anything(nest), is_anything(branch)

fn is_anything<T>(_value: T) -> Bool { true }

test "the search for a skipped field ends in a type that holds itself" {
  expect outcome(List<Recursive>()).is_empty()
}

type Trim { value: Ohms<E24>, limit: F64 = 1e6 }
type Output = distinct Trim

Trim is Stage {
  may read, build
  skip limit
}

data Trimmed { plain: Trim, narrow: Trim where it.value <= 5_000, out: Output }
  where plain.value <= 5_000, narrow.value >= 100, out.value.value <= 5_000

test "a range may be on a field named `value`, beside a skipped one" {
  trim = Trim { value: 4_950, limit: 5_000 }
  expect outcome(Trimmed { plain: trim, narrow: trim, out: Output(trim) }).sorted() == [
    too_high("s.narrow.value", "it.value <= 5_000"),
    too_high("s.out.value", "out.value.value <= 5_000"),
    too_high("s.plain.value", "plain.value <= 5_000"),
  ]
}
