// What the other tests share. It has no tests of its own.
import partsheet { Refusal, Sheet, Stage, as_built, as_built_within }

// Each line of a sheet, as "2 × 10 kΩ E24: input.r1 input.r2".
pub fn summary(sheet: Sheet) -> List<Text> {
  sheet.lines().map(line => {
    "{line.quantity()} × {line.part}: {line.places.map(place => "{place}").join(" ")}"
  })
}

// The lines of a sheet with just this stage, named "s", or else the stage's refusals. It's added
// with an accuracy if there's a `percent`.
pub fn outcome(stage: any Stage, percent: F64? = none) -> List<Text> {
  var sheet = Sheet.new(), said = List<Text>()
  if percent is some(wanted) {
    sheet.add_within("s", stage, wanted) catch e { said = e.refusals.map(refusal => "{refusal}") }
  } else {
    sheet.add("s", stage) catch e { said = e.refusals.map(refusal => "{refusal}") }
  }

  // A stage is either ordered or refused, and never both.
  expect said.is_empty() or sheet.lines().is_empty()
  summary(sheet) + said
}

// The refusal of 4_950 Ω.
pub fn too_high(place: Str, condition: Str) -> Text {
  "{place}: snaps to 5.1 kΩ E24, out of range ({condition})"
}

// The refusals of a stage named "s", as they print.
pub fn refusals<T: Stage>(stage: T) -> List<Text> {
  agreed_refusals(stage).map(refusal => "{refusal}")
}

// Just the places of those refusals.
pub fn refused_places<T: Stage>(stage: T) -> List<Text> {
  agreed_refusals(stage).map(refusal => "{refusal.place}")
}

// The refusals that `add` gives. They have to be the same with an accuracy that needs no pairs, and
// when the stage is asked for as built.
fn agreed_refusals<T: Stage>(stage: T) -> List<Refusal> {
  var sheet = Sheet.new(), found = List<Refusal>()
  sheet.add("s", stage) catch e { found = e.refusals }

  var others = List<Text>()
  sheet.add_within("s", stage, 5.0) catch e { others.push("{e}") }
  _ = as_built("s", stage) catch e { others.push("{e}") }
  _ = as_built_within("s", stage, 5.0) catch e { others.push("{e}") }
  said = found.map(refusal => "{refusal}").join("; ")
  expect others == List.filled(if found.is_empty() { 0 } else { 3 }, said)
  expect found.is_empty() or sheet.lines().is_empty()
  found
}
