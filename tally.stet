// Groups the fields that snapped to the same part.
import ./part { Part }

// Where a value is in a design. `field` is a path from the stage's record, such as "r1" or
// "ladder[2].shunt". It's empty for the stage as a whole.
pub data Place { stage: Text, field: Text }

Place is Shown {
  fn text(self) -> Text {
    if @field == "" or @field.starts_with("[") { "{@stage}{@field}" } else { "{@stage}.{@field}" }
  }
}

pub data Field { place: Place, part: Part }

// One part, and each place where it's used, in the order that they were added.
pub data Line { part: Part, places: List<Place> }

pub fn Line.quantity(self) -> Int { @places.size }

// Returns resistors before capacitors, each by rising value.
pub fn tally(fields: [Field]) -> List<Line> {
  claim is_tally_of(result, fields)

  places = places_by_part(fields)
  var parts = places.keys()
  prove every part in parts { parts.count(each => each == part) == 1 }
  parts.sort_by(sheet_order)
  prove every part in parts { parts.count(each => each == part) == 1 }
  prove every part in parts { places.has(part) }
  prove every field in fields { parts.has(field.part) }
  parts.map(part => Line { part, places: places.get(part) else panic("it's one of the keys") })
}

fn places_by_part(fields: [Field]) -> Map<Part, List<Place>> {
  claim every field in fields { result.has(field.part) }
  claim every part: Part { (result.get(part) else []) == places_of(part, fields) }
  claim every _, group in result { group.size >= 1 }

  var places = Map<Part, List<Place>>()
  for at, field in fields {
    invariant every done in fields[..at] { places.has(done.part) }
    invariant every part: Part { (places.get(part) else []) == places_of(part, fields[..at]) }
    invariant every _, group in places { group.size >= 1 }

    places.get_or_insert(field.part, []).push(field.place)
  }

  places
}

fn sheet_order(part: Part) -> (Int, Int, Int, Int) {
  (Int(part.kind), part.value.exponent, part.value.mantissa, Int(part.series))
}

// Each field's part is on exactly one line, and a line has just the fields that use its part.
pub spec fn is_tally_of(lines: [Line], fields: [Field]) -> Bool {
  (every field in fields { lines.count(line => line.part == field.part) == 1 })
    and every line in lines {
      line.quantity() >= 1
        and line.quantity() == fields.count(field => field.part == line.part)
        and line.places == places_of(line.part, fields)
    }
}

spec fn places_of(part: Part, fields: [Field]) -> [Place] {
  fields.filter(field => field.part == part).map(field => field.place)
}
