import partsheet { Sheet, Stage }

// Each line of a sheet, as "2 × 10 kΩ E24: input.r1 input.r2".
pub fn summary(sheet: Sheet) -> List<Text> {
  sheet.lines().map(line => {
    "{line.quantity()} × {line.part}: {line.places.map(place => "{place}").join(" ")}"
  })
}

// The lines of a sheet with just this stage, named "s", or else the stage's refusals.
pub fn outcome(stage: any Stage) -> List<Text> {
  var sheet = Sheet.new()
  sheet.add("s", stage) catch refused {
    expect sheet.lines().is_empty()
    return refused.refusals.map(refusal => "{refusal}")
  }

  summary(sheet)
}

// The same, for a stage that's added with an accuracy.
pub fn outcome_within(stage: any Stage, percent: F64) -> List<Text> {
  var sheet = Sheet.new()
  sheet.add_within("s", stage, percent) catch refused {
    expect sheet.lines().is_empty()
    return refused.refusals.map(refusal => "{refusal}")
  }

  summary(sheet)
}
