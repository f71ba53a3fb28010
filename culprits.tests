// With so few values, suspects often start or end at the same one, or don't move at all.
type Value = Int where 1 <= it <= 4

test "no step of the trial order puts two suspects the wrong way round" (
  moves: [(Value, Value); 6],
) {
  shifts = moves.map(((ideal, snapped)) => Shift { ideal: F64(ideal), snapped: F64(snapped) })
  suspects = List.filled_by(moves.size, at => Suspect { path: "{at}", shift: shifts[at] })

  var snapped = List<Text>()
  for batch in in_trial_order(suspects) {
    snapped.extend(batch)
    values = List.filled_by(shifts.size, at => {
      if snapped.has("{at}") { shifts[at].snapped } else { shifts[at].ideal }
    })

    for a, low in shifts {
      for b, high in shifts {
        if low.ideal <= high.ideal and low.snapped <= high.snapped { expect values[a] <= values[b] }
        if low.ideal < high.ideal and low.snapped < high.snapped { expect values[a] < values[b] }
      }
    }
  }

  expect snapped.sorted() == suspects.map(suspect => suspect.path)
}

test "suspects that swap values, beside two that keep them, still have an order" {
  // 4.7 kΩ and 4.75 kΩ, each from both E24 and E96.
  moves = [(4_700.0, 4_700.0), (4_700.0, 4_750.0), (4_750.0, 4_750.0), (4_750.0, 4_700.0)]
  suspects = moves.map(((ideal, snapped)) => Suspect { path: "r", shift: Shift { ideal, snapped } })
  expect in_trial_order(suspects).size == 4
}
