// Moves the parts on a sheet up to a finer series.
import ./part { Kind }
import ./series { Series }
import ./tally { Field }

// Returns a field for each part, in the same order. A pair becomes two fields, at the places that
// its parts are listed under, since one part may move while the other can't.
pub fn parts_moved_up(fields: [Field], kind: Kind, series: Series) -> List<Field> {
  var moved = List<Field>()
  for field in fields {
    match field.choice {
      :single(part) =>
        moved.push(Field { place: field.place, choice: :single(part.moved_up(kind, series)) })
      :pair(pair) => {
        larger = pair.larger.moved_up(kind, series)
        smaller = pair.smaller.moved_up(kind, series)
        moved.push(Field { place: field.place.of_half("1/2"), choice: :single(larger) })
        moved.push(Field { place: field.place.of_half("2/2"), choice: :single(smaller) })
      }
    }
  }

  moved
}
