// Conditions that go through a list or a Map. They're refused at the item that's at fault, or
// inside it, unless the whole collection has to stand in.
import partsheet { E12, E24, Farads, Ohms }
import ../helpers { outcome, refusals, refused_places, too_high }

type R = Ohms<E24>

data Bank { taps: List<R> where it.all(tap => tap <= 5_000) }

test "a condition on a whole list is refused at the item that breaks it" {
  expect outcome(Bank { taps: [1_000, 4_950] })
    == ["s.taps[1]: snaps to 5.1 kΩ E24, out of range (it.all(tap => tap <= 5_000))"]
}

data Total { taps: List<R> } where taps.sum(tap => F64(tap)) <= 10_100.0

test "a list is refused if its items only break a condition together" {
  expect outcome(Total { taps: [4_950, 4_950] })
    == ["s.taps: the snapped values break a condition (taps.sum(tap => F64(tap)) <= 10_100.0)"]
}

data Inner { r: R, c: Farads<E12> where it <= 4.6e-9 = 1.01e-9 }

fn fits(inner: Inner) -> Bool { inner.r <= 5_000 }

data Banks { x: List<Inner>, y: List<Inner> } where x.all(fits), y.all(fits)

test "each item that breaks a condition on all of its list is refused" {
  (fine, high) = (Inner { r: 1_010 }, Inner { r: 4_950 })
  expect outcome(Banks { x: [fine, high], y: [high] })
    == [too_high("s.x[1].r", "x.all(fits)"), too_high("s.y[0].r", "y.all(fits)")]
}

data Tapped { taps: Map<Text, R> } where taps.has("low") and taps["low"] <= 5_000

test "a range on a Map's entry is refused at that entry" {
  taps: Map<Text, R> = Map.of_pairs([("low", R(4_950)), ("high", R(4_950))])
  expect outcome(Tapped { taps })
    == [too_high("s.taps[low]", "taps.has(\"low\") and taps[\"low\"] <= 5_000")]
}

data Rc { r: R, c: Farads<E12>, tau: F64 }

fn on_target(s: Rc) -> Bool { (F64(s.r) * F64(s.c) / s.tau - 1.0).abs() <= 0.03 }

data Filter { sections: List<Rc> } where sections.all(on_target)

// Each of these snaps to 1 kΩ and 1 nF. `lucky` is only on target once both have snapped, and `off`
// only misses it once both have.
const exact = Rc { r: 1_000, c: 1e-9, tau: 1e-6 }
const lucky = Rc { r: 1_045, c: 0.96e-9, tau: 1e-6 }
const off = Rc { r: 1_020, c: 1.02e-9, tau: 1.04e-6 }

test "the section that's off its target is refused, and no other" {
  (first, second, at) = each((lucky, off, 1), (off, lucky, 0), (exact, off, 1))
  expect refusals(Filter { sections: [first, second] })
    == ["s.sections[{at}]: the snapped values break a condition (sections.all(on_target))"]
  expect refusals(Filter { sections: [lucky] }).is_empty()
}

type Drawn = exact | lucky | off | bad_r | bad_c | bad_both

// A section of each kind, and the places in it that are at fault.
fn section(drawn: Drawn) -> (Rc, List<Str>) {
  match drawn {
    :exact => (exact, [])
    :lucky => (lucky, [])
    :off => (off, [""])
    :bad_r => (Rc { r: 1_045, c: 1.001e-9, tau: 1.045e-6 }, [".r"])
    :bad_c => (Rc { r: 1_001, c: 0.96e-9, tau: 0.96e-6 }, [".c"])
    :bad_both => (Rc { r: 1_045, c: 1.045e-9, tau: 1.09e-6 }, [".r", ".c"])
  }
}

test "each section is refused for its own faults, whatever is beside it" (
  drawn: [Drawn; 4],
  gaps: [[Bool; 3]; 4],
) {
  var sections = List<Rc>(), expected = List<Text>()
  for at, kind in drawn {
    sections.append(List.filled(gaps[at].count(is_there => is_there), lucky))
    (rc, faults) = section(kind)
    expected.append(faults.map(fault => "s.sections[{sections.size}]{fault}"))
    sections.push(rc)
  }

  expect refused_places(Filter { sections }) == expected
}

data Matched { r1: R, r2: R } where r1 == r2
data Chain { sections: List<Matched> } where sections.all(s => s.r1 <= 5_000)

test "a field that can't be snapped without its partner is refused at their item" {
  (fine, high) = (Matched { r1: 1_010, r2: 1_010 }, Matched { r1: 4_950, r2: 4_950 })
  expect refused_places(Chain { sections: [fine, high, fine] }) == ["s.sections[1]"]
}

test "a list stands in for its items if it's long, or if many of them break its condition" {
  (high, fine, is_itemized) = each((8, 92, true), (9, 0, false), (1, 100, false))
  taps = List.filled(high, R(4_950)) + List.filled(fine, R(1_010))
  places: List<Text> = if is_itemized {
    List.filled_by(high, at => "s.taps[{at}]")
  } else {
    ["s.taps"]
  }

  expect refused_places(Bank { taps }) == places
}

data Stereo { left: List<R>, right: List<R> }

fn Stereo.fits(self) -> Bool { @left.all(r => r <= 5_000) and @right.all(r => r <= 5_000) }

data Amplifier { two: Stereo } where two.fits()

test "a list stands in if the value that the condition names has over 100 components" {
  (count, place) = each((50, "s.two.left[3]"), (51, "s.two.left"))
  right = List.filled(count, R(1_000))
  left = List.filled_by(count, at => if at == 3 { R(4_950) } else { R(1_000) })
  expect refused_places(Amplifier { two: Stereo { left, right } }) == [place]
}

data Summed { taps: List<R>, r: R, other: R, limit: F64 }
  where taps.sum(tap => F64(tap)) + F64(r) + F64(other) <= limit

// The sum breaks its limit if just r is snapped, but not if the list is too. See NOTES.md.
test "a long list only counts as a neighbor of a component that snaps to 1" {
  (scale, place) = each((1.0, "s"), (1e3, "s.r"))
  taps = List.filled(100, R(scale)) + [R(1.03 * scale)]
  stage = Summed { taps, r: R(0.97 * scale), other: R(1.98 * scale), limit: 103.99 * scale }
  expect refused_places(stage) == [place]
}
