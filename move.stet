// Moves the parts on a sheet up to a finer series.
import ./part { Kind, Part }
import ./series { Series }
import ./tally { Field, Use, soldered }

// Returns a field for each part, in the same order. A pair becomes two fields, at the places that
// its parts are listed under, since one part may move while the other can't.
pub fn parts_moved_up(fields: [Field], kind: Kind, series: Series) -> List<Field> {
  claim is_move_of(soldered(result), soldered(fields), kind, series)

  var moved = List<Field>()
  for at, field in fields {
    invariant is_move_of(soldered(moved), soldered(fields[..at]), kind, series)

    match field.choice {
      :single(part) =>
        moved.push(Field { place: field.place, choice: :single(part.moved_up(kind, series)) })
      :pair(pair) => {
        larger = pair.larger.moved_up(kind, series)
        smaller = pair.smaller.moved_up(kind, series)
        moved.push(Field { place: field.place.of_half("1/2"), choice: :single(larger) })
        moved.push(Field { place: field.place.of_half("2/2"), choice: :single(smaller) })
      }
    }
  }

  moved
}

// The same values at the same places, in the same order, with each in the series that it should be.
pub spec fn is_move_of(after: [Use], before: [Use], kind: Kind, series: Series) -> Bool {
  after.size == before.size and every at in 0..before.size {
    after[at].place == before[at].place
      and after[at].part.kind == before[at].part.kind
      and after[at].part.value == before[at].part.value
      and after[at].part.series == series_after(before[at].part, kind, series)
  }
}

// The code goes by the order of Series' cases, so this goes by how many members each has.
spec fn series_after(part: Part, kind: Kind, named: Series) -> Series {
  is_coarser = part.series.mantissas.size < named.mantissas.size
  can_be_bought = named.mantissas.has(part.value.mantissa)
  if part.kind == kind and is_coarser and can_be_bought { named } else { part.series }
}
