// Conditions that are refused at the innermost value which holds the components in question, since
// no one of them is at fault by itself. Lists and Maps are in collections.tests.
import partsheet { E24, Ohms }
import ../helpers { outcome, refusals, refused_places }

type R = Ohms<E24>

data Rising { low: R, high: R } where low < high

test "a condition that only breaks when both fields snap is refused at the record" {
  expect outcome(Rising { low: 4_650, high: 4_750 })
    == ["s: the snapped values break a condition (low < high)"]
}

data Worded { r1: R, r2: R } where r1 < r2, "keep r1 below r2"

test "such a refusal quotes the condition's message" {
  expect outcome(Worded { r1: 4_650, r2: 4_750 })
    == ["s: the snapped values break a condition (keep r1 below r2)"]
}

data Mixed { r1: R, r2: R, low: R, high: R } where r1 == r2 and low < high

test "fields that still match aren't blamed for others that break a condition together" {
  expect refusals(Mixed { r1: 1_010, r2: 1_010, low: 4_650, high: 4_750 })
    == ["s: the snapped values break a condition (r1 == r2 and low < high)"]
}

data Span { low: R, high: R }
data Side { r: R, load: R, span: Span }
data Sides { left: Side, right: Side }

fn Side.fits(self) -> Bool { @load <= 5_000 and @span.low < @span.high }
fn Sides.fit(self) -> Bool { @left.fits() and @left.r == @right.r and @right.fits() }

// The source of one of these says which fields go together, and the other's doesn't.
data ByMethod { sides: Sides } where sides.fit()

data WrittenOut { sides: Sides }
  where sides.left.load <= 5_000
    and sides.left.span.low < sides.left.span.high
    and sides.left.r == sides.right.r
    and sides.right.load <= 5_000
    and sides.right.span.low < sides.right.span.high

// Adds the places that are at fault in it to `expected`.
fn side(name: Str, r: R, edit expected: List<Text>) -> Side {
  (is_high, is_narrow) = (each(false, true), each(false, true))
  if is_high { expected.push("s.sides.{name}.load") }
  if is_narrow { expected.push("s.sides.{name}.span") }
  span = Span { low: 4_650, high: if is_narrow { 4_750 } else { 4_950 } }
  Side { r, load: if is_high { 4_950 } else { 1_010 }, span }
}

test "each fault is refused at the innermost value that holds it, and a match isn't one" {
  r = R(each(1_000.0, 1_010.0, 4_650.0, 4_950.0))
  var expected = List<Text>()
  sides = Sides { left: side("left", r, edit expected), right: side("right", r, edit expected) }
  expect refused_places(ByMethod { sides }) == expected
  expect refused_places(WrittenOut { sides }) == expected
}

data Budget { left: Span, right: Span, limit: F64 }
  where F64(left.low + left.high + right.low + right.high) <= limit

test "a fault that takes several values isn't pinned on one of them" {
  span = Span { low: 5_060, high: 5_060 }
  expect refused_places(Budget { left: span, right: span, limit: each(20_330.0, 20_370.0) })
    == ["s"]
}

data Squeezed { r1: R, r2: R, high: R } where r1 == r2 and r2 < high

test "a field isn't blamed for matching one that breaks a condition with a third" {
  expect refused_places(Squeezed { r1: 4_650, r2: 4_650, high: each(R(4_720), R(4_790)) }) == ["s"]
}

data Matched { r1: R, r2: R } where r1 == r2
data Tracking { pair: Matched } where pair.r1 <= 5_000 and pair.r2 <= 6_000

test "if matched fields share a condition, what holds them is refused" {
  expect outcome(Tracking { pair: Matched { r1: 4_950, r2: 4_950 } })
    == ["s.pair: the snapped values break a condition (pair.r1 <= 5_000 and pair.r2 <= 6_000)"]
}

data Either { ends: (R, R), on: Bool = true } where ends.0 <= 5_000 and on or on and ends.1 <= 5_000

test "the two sides of an `or` aren't taken for separate terms" {
  expect refused_places(Either { ends: (4_950, 4_950) }) == ["s.ends"]
}
