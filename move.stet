// Moves the parts on a sheet up to a finer series.
import ./part { Kind, Part }
import ./series { Series }
import ./tally { Field, Halves, Parts, Use, soldered }

// Returns the same fields, with each part moved that can be.
pub fn fields_moved_up(fields: [Field], kind: Kind, series: Series) -> List<Field> {
  claim is_move_of(soldered(result), soldered(fields), kind, series)

  var moved = List<Field>()
  for at, field in fields {
    invariant is_move_of(soldered(moved), soldered(fields[..at]), kind, series)

    moved.push(Field { place: field.place, parts: moved_up(field.parts, kind, series) })
  }

  moved
}

fn moved_up(parts: Parts, kind: Kind, series: Series) -> Parts {
  match parts {
    :single(part) => :single(part.moved_up(kind, series))
    :pair(pair) => :pair(Box.of(Halves {
      larger: pair.larger.moved_up(kind, series),
      smaller: pair.smaller.moved_up(kind, series),
    }))
  }
}

// The same values at the same places, in the same order, with each in the series that it should be.
pub spec fn is_move_of(after: [Use], before: [Use], kind: Kind, series: Series) -> Bool {
  after.size == before.size and every at in 0..before.size {
    after[at].place == before[at].place
      and after[at].part.kind == before[at].part.kind
      and after[at].part.value == before[at].part.value
      and after[at].part.series == series_after(before[at].part, kind, series)
  }
}

// The code goes by the order of Series' cases, so this goes by how many members each has.
spec fn series_after(part: Part, kind: Kind, named: Series) -> Series {
  is_coarser = part.series.mantissas.size < named.mantissas.size
  can_be_bought = named.mantissas.has(part.value.mantissa)
  if part.kind == kind and is_coarser and can_be_bought { named } else { part.series }
}
