// Groups the uses of the same part.
import ./choice { Choice }
import ./part { Part }

// Where a value is in a design. `field` is a path from the stage's record, such as "r1" or
// "ladder[2].shunt". It's empty for the stage as a whole. On a line of the sheet, the larger part
// of a pair adds "1/2", as in "c1 1/2", and the smaller adds "2/2".
pub data Place { stage: Text, field: Text }

const larger_label = "1/2"
const smaller_label = "2/2"

Place is Shown {
  fn text(self) -> Text {
    if @field == larger_label or @field == smaller_label { return "{@stage} {@field}" }
    if @field == "" or @field.starts_with("[") { "{@stage}{@field}" } else { "{@stage}.{@field}" }
  }
}

// The place of one part of the pair that's here.
fn Place.of_half(self, half: Str) -> Place {
  Place { stage: @stage, field: if @field == "" { half } else { "{@field} {half}" } }
}

// One component on a sheet.
pub data Field { place: Place, parts: Parts }

// What's ordered for a component. The Box keeps a field with one part small.
pub type Parts = single(Part) | pair(Box<Halves>)

// Unlike a Pair's, these may be from two series, since a move takes each by itself.
pub data Halves { larger: Part, smaller: Part }

pub fn Parts.from_choice(choice: Choice) -> Parts {
  match choice {
    :single(part) => :single(part)
    :pair(pair) => :pair(Box.of(Halves { larger: pair.larger, smaller: pair.smaller }))
  }
}

// One part, and each place where it's used, in the order that they were added.
pub data Line { part: Part, places: List<Place> }

pub fn Line.quantity(self) -> Int { @places.size }

// Returns resistors before capacitors, each by rising value.
pub fn tally(fields: [Field]) -> List<Line> {
  claim is_tally_of(result, soldered(fields))

  places = places_by_part(fields)
  var parts = places.keys()
  prove every part in parts { parts.count(each => each == part) == 1 }
  parts.sort_by(sheet_order)
  prove every part in parts { parts.count(each => each == part) == 1 }
  prove every part in parts { places.has(part) }
  prove every use in soldered(fields) { parts.has(use.part) }
  parts.map(part => Line { part, places: places.get(part) else panic("it's one of the keys") })
}

fn places_by_part(fields: [Field]) -> Map<Part, List<Place>> {
  claim every use in soldered(fields) { result.has(use.part) }
  claim every part: Part {
    (result.get(part) else []) == places_of(part, soldered(fields))
  }

  claim every _, group in result { group.size >= 1 }

  var places = Map<Part, List<Place>>()
  for at, field in fields {
    invariant every done in soldered(fields[..at]) { places.has(done.part) }
    invariant every part: Part {
      (places.get(part) else []) == places_of(part, soldered(fields[..at]))
    }

    invariant every _, group in places { group.size >= 1 }

    match field.parts {
      :single(part) => places.get_or_insert(part, []).push(field.place)
      :pair(pair) => {
        places.get_or_insert(pair.larger, []).push(field.place.of_half(larger_label))
        places.get_or_insert(pair.smaller, []).push(field.place.of_half(smaller_label))
      }
    }
  }

  places
}

fn sheet_order(part: Part) -> (Int, Int, Int, Int) {
  (Int(part.kind), part.value.exponent, part.value.mantissa, Int(part.series))
}

// One part that has to be soldered.
pub spec data Use { place: Place, part: Part }

// This spells out the labels, so that a slip in the code's doesn't change it.
pub spec fn soldered(fields: [Field]) -> [Use] {
  last = fields.last() else return []
  soldered(fields[..fields.size - 1]) + match last.parts {
    :single(part) => [Use { place: last.place, part }]
    :pair(pair) => [
      Use { place: last.place.of_half("1/2"), part: pair.larger },
      Use { place: last.place.of_half("2/2"), part: pair.smaller },
    ]
  }
}

// Each part that's used is on exactly one line, and a line has just the uses of its part.
pub spec fn is_tally_of(lines: [Line], uses: [Use]) -> Bool {
  (every use in uses { lines.count(line => line.part == use.part) == 1 }) and every line in lines {
    line.quantity() >= 1
      and line.quantity() == uses.count(use => use.part == line.part)
      and line.places == places_of(line.part, uses)
  }
}

spec fn places_of(part: Part, uses: [Use]) -> [Place] {
  uses.filter(use => use.part == part).map(use => use.place)
}
