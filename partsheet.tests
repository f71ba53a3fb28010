import sim
import tasks

test "a stage that's turned down with no refusal is a bug, and isn't added" {
  sim.allow_panics(1)
  expect tasks.isolated(() => {
    var survey = Survey { stage: "s" }
    _ = survey.snap("r", :resistor, :e24, 4_950.0)
    var sheet = Sheet.new()
    sheet.add_survey(survey, false)
  }) fails tasks.StopReport { reason: :panic, .. }
}
