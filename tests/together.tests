// Conditions that tie several components together. A refusal mustn't name the ones that are fine.
import partsheet { E12, E24, Farads, Ohms }
import ./helpers { refusals }

type R = Ohms<E24>

data Rc { r: R, c: Farads<E12>, tau: F64 }

fn on_target(s: Rc) -> Bool { (F64(s.r) * F64(s.c) / s.tau - 1.0).abs() <= 0.03 }

data Filter { sections: List<Rc> } where sections.all(on_target)

// Each of these snaps to 1 kΩ and 1 nF. `lucky` is only on target once both have snapped, and `off`
// only misses it once both have.
const exact = Rc { r: 1_000, c: 1e-9, tau: 1e-6 }
const lucky = Rc { r: 1_045, c: 0.96e-9, tau: 1e-6 }
const off = Rc { r: 1_020, c: 1.02e-9, tau: 1.04e-6 }

test "the section that's off its target is refused, and no other" {
  (first, second, at) = each((lucky, off, 1), (off, lucky, 0), (exact, off, 1))
  expect refusals(Filter { sections: [first, second] })
    == ["s.sections[{at}]: the snapped values break a condition (sections.all(on_target))"]
  expect refusals(Filter { sections: [lucky] }).is_empty()
}

data Mixed { r1: R, r2: R, low: R, high: R } where r1 == r2 and low < high

test "fields that still match aren't blamed for others that break a condition together" {
  expect refusals(Mixed { r1: 1_010, r2: 1_010, low: 4_650, high: 4_750 })
    == ["s: the snapped values break a condition (r1 == r2 and low < high)"]
}
