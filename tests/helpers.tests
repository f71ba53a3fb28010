import partsheet { Sheet, Stage, as_built, as_built_within }

// Each line of a sheet, as "2 × 10 kΩ E24: input.r1 input.r2".
pub fn summary(sheet: Sheet) -> List<Text> {
  sheet.lines().map(line => {
    "{line.quantity()} × {line.part}: {line.places.map(place => "{place}").join(" ")}"
  })
}

// The lines of a sheet with just this stage, named "s", or else the stage's refusals.
pub fn outcome(stage: any Stage) -> List<Text> {
  var sheet = Sheet.new()
  sheet.add("s", stage) catch refused {
    expect sheet.lines().is_empty()
    return refused.refusals.map(refusal => "{refusal}")
  }

  summary(sheet)
}

// The same, for a stage that's added with an accuracy.
pub fn outcome_within(stage: any Stage, percent: F64) -> List<Text> {
  var sheet = Sheet.new()
  sheet.add_within("s", stage, percent) catch refused {
    expect sheet.lines().is_empty()
    return refused.refusals.map(refusal => "{refusal}")
  }

  summary(sheet)
}

// The refusals of a stage named "s". They have to be the same with an accuracy that needs no pairs,
// and when the stage is asked for as built.
pub fn refusals<T: Stage>(stage: T, percent: F64 = 5.0) -> List<Text> {
  var sheet = Sheet.new(), said = List<Text>()
  sheet.add("s", stage) catch e { said = e.refusals.map(refusal => "{refusal}") }

  var others = List<Text>()
  sheet.add_within("s", stage, percent) catch e { others.push("{e}") }
  _ = as_built("s", stage) catch e { others.push("{e}") }
  _ = as_built_within("s", stage, percent) catch e { others.push("{e}") }
  expect others == List.filled(if said.is_empty() { 0 } else { 3 }, said.join("; "))
  expect said.is_empty() or sheet.lines().is_empty()
  said
}

// Just the places of those refusals.
pub fn refused_places<T: Stage>(stage: T, percent: F64 = 5.0) -> List<Text> {
  refusals(stage, percent).map(refusal => "{refusal.cut_text(": ").0}")
}
