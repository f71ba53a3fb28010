// A refusal names the right place, whatever a stage's fields and keys are called.
import partsheet { E24, Ohms }
import ./helpers { outcome, refusals }

type R = Ohms<E24>

data Trim { value: R, shunt: R }
type Output = distinct Trim
data Board { out: Output } where out.value.shunt <= 5_000

test "a distinct type's `value` isn't the field of that name" {
  expect refusals(Board { out: Output(Trim { value: 1_000, shunt: 4_950 }) })
    == ["s.out.shunt: snaps to 5.1 kΩ E24, out of range (out.value.shunt <= 5_000)"]
  expect outcome(Board { out: Output(Trim { value: 4_950, shunt: 1_000 }) })
    == ["1 × 1 kΩ E24: s.out.shunt", "1 × 5.1 kΩ E24: s.out.value"]
}
