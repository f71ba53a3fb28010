import sim
import tasks

test "a stage that's turned down with no refusal is a bug, and panics" {
  sim.allow_panics(1)
  expect tasks.isolated(() => why_refused("s", Ohms<E24>(4_950.0), none)) fails tasks.StopReport {
    reason: :panic,
    ..,
  }
}
