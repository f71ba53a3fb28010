// Conditions that tie several components together. A refusal mustn't name the ones that are fine.
import partsheet { E12, E24, Farads, Ohms }
import ./helpers { refusals, refused_places }

type R = Ohms<E24>

data Rc { r: R, c: Farads<E12>, tau: F64 }

fn on_target(s: Rc) -> Bool { (F64(s.r) * F64(s.c) / s.tau - 1.0).abs() <= 0.03 }

data Filter { sections: List<Rc> } where sections.all(on_target)

// Each of these snaps to 1 kΩ and 1 nF. `lucky` is only on target once both have snapped, and `off`
// only misses it once both have.
const exact = Rc { r: 1_000, c: 1e-9, tau: 1e-6 }
const lucky = Rc { r: 1_045, c: 0.96e-9, tau: 1e-6 }
const off = Rc { r: 1_020, c: 1.02e-9, tau: 1.04e-6 }

test "the section that's off its target is refused, and no other" {
  (first, second, at) = each((lucky, off, 1), (off, lucky, 0), (exact, off, 1))
  expect refusals(Filter { sections: [first, second] })
    == ["s.sections[{at}]: the snapped values break a condition (sections.all(on_target))"]
  expect refusals(Filter { sections: [lucky] }).is_empty()
}

data Mixed { r1: R, r2: R, low: R, high: R } where r1 == r2 and low < high

test "fields that still match aren't blamed for others that break a condition together" {
  expect refusals(Mixed { r1: 1_010, r2: 1_010, low: 4_650, high: 4_750 })
    == ["s: the snapped values break a condition (r1 == r2 and low < high)"]
}

type Drawn = exact | lucky | off | bad_r | bad_c | bad_both

// A section of each kind, and the places in it that are at fault.
fn section(drawn: Drawn) -> (Rc, List<Str>) {
  match drawn {
    :exact => (exact, [])
    :lucky => (lucky, [])
    :off => (off, [""])
    :bad_r => (Rc { r: 1_045, c: 1.001e-9, tau: 1.045e-6 }, [".r"])
    :bad_c => (Rc { r: 1_001, c: 0.96e-9, tau: 0.96e-6 }, [".c"])
    :bad_both => (Rc { r: 1_045, c: 1.045e-9, tau: 1.09e-6 }, [".r", ".c"])
  }
}

test "each section is refused for its own faults, whatever is beside it" (
  drawn: [Drawn; 4],
  gaps: [[Bool; 3]; 4],
) {
  var sections = List<Rc>(), expected = List<Text>()
  for at, kind in drawn {
    sections.append(List.filled(gaps[at].count(is_there => is_there), lucky))
    (rc, faults) = section(kind)
    expected.append(faults.map(fault => "s.sections[{sections.size}]{fault}"))
    sections.push(rc)
  }

  expect refused_places(Filter { sections }) == expected
}

data Span { low: R, high: R }
data Side { r: R, load: R, span: Span }
data Sides { left: Side, right: Side }

fn Side.fits(self) -> Bool { @load <= 5_000 and @span.low < @span.high }
fn Sides.fit(self) -> Bool { @left.fits() and @left.r == @right.r and @right.fits() }

// The source of one of these says which fields go together, and the other's doesn't.
data ByMethod { sides: Sides } where sides.fit()

data WrittenOut { sides: Sides }
  where sides.left.load <= 5_000
    and sides.left.span.low < sides.left.span.high
    and sides.left.r == sides.right.r
    and sides.right.load <= 5_000
    and sides.right.span.low < sides.right.span.high

// Adds the places that are at fault in it to `expected`.
fn side(name: Str, r: R, edit expected: List<Text>) -> Side {
  (is_high, is_narrow) = (each(false, true), each(false, true))
  if is_high { expected.push("s.sides.{name}.load") }
  if is_narrow { expected.push("s.sides.{name}.span") }
  span = Span { low: 4_650, high: if is_narrow { 4_750 } else { 4_950 } }
  Side { r, load: if is_high { 4_950 } else { 1_010 }, span }
}

test "each fault is refused at the innermost value that holds it, and a match isn't one" {
  r = R(each(1_000.0, 1_010.0, 4_650.0, 4_950.0))
  var expected = List<Text>()
  sides = Sides { left: side("left", r, edit expected), right: side("right", r, edit expected) }
  expect refused_places(ByMethod { sides }) == expected
  expect refused_places(WrittenOut { sides }) == expected
}

data Budget { left: Span, right: Span, limit: F64 }
  where F64(left.low + left.high + right.low + right.high) <= limit

test "a fault that takes several values isn't pinned on one of them" {
  span = Span { low: 5_060, high: 5_060 }
  expect refused_places(Budget { left: span, right: span, limit: each(20_330.0, 20_370.0) })
    == ["s"]
}

data Squeezed { r1: R, r2: R, high: R } where r1 == r2 and r2 < high

test "a field isn't blamed for matching one that breaks a condition with a third" {
  expect refused_places(Squeezed { r1: 4_650, r2: 4_650, high: each(R(4_720), R(4_790)) }) == ["s"]
}

data Matched { r1: R, r2: R } where r1 == r2
data Chain { sections: List<Matched> } where sections.all(s => s.r1 <= 5_000)

test "a field that can't be snapped without its partner is refused at their item" {
  (fine, high) = (Matched { r1: 1_010, r2: 1_010 }, Matched { r1: 4_950, r2: 4_950 })
  expect refused_places(Chain { sections: [fine, high, fine] }) == ["s.sections[1]"]
}

data Stereo { left: List<R>, right: List<R> }

fn Stereo.fits(self) -> Bool { @left.all(r => r <= 5_000) and @right.all(r => r <= 5_000) }

data Amplifier { two: Stereo } where two.fits()

test "a list stands in if the value that the condition names has over 100 components" {
  (count, place) = each((50, "s.two.left[3]"), (51, "s.two.left"))
  right = List.filled(count, R(1_000))
  left = List.filled_by(count, at => if at == 3 { R(4_950) } else { R(1_000) })
  expect refused_places(Amplifier { two: Stereo { left, right } }) == [place]
}

data Summed { taps: List<R>, r: R, other: R, limit: F64 }
  where taps.sum(tap => F64(tap)) + F64(r) + F64(other) <= limit

// The sum breaks its limit if just r is snapped, but not if the list is too. See NOTES.md.
test "a long list only counts as a neighbor of a component that snaps to 1" {
  (scale, place) = each((1.0, "s"), (1e3, "s.r"))
  taps = List.filled(100, R(scale)) + [R(1.03 * scale)]
  stage = Summed { taps, r: R(0.97 * scale), other: R(1.98 * scale), limit: 103.99 * scale }
  expect refused_places(stage) == [place]
}
