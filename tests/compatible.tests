// A caller may list every case and field of the public types, so adding one would stop their build.
import partsheet { E24, Line, Ohms, Place, Refusal, Refused, Sheet }

fn add(edit sheet: Sheet, ohms: F64) fails Refused { sheet.add("s", Ohms<E24>(ohms)) }

test "a caller can match on every reason that `add` gives" {
  var sheet = Sheet.new(), said = ""
  add(edit sheet, 0.0) catch Refused { refusals } {
    Refusal { place: _, reason } = refusals[0]
    said = match reason {
      :not_positive(ideal) => "{ideal}"
      :out_of_range(part, condition) => "{part.to_float()} {condition}"
      :broken_condition(condition) => condition
    }
  }

  expect said == "0"
}

test "a caller can take a line apart" {
  var sheet = Sheet.new()
  add(edit sheet, 1_010.0)
  lines = sheet.lines()
  Line { part, places } = lines[0]
  Place { stage, field } = places[0]
  expect part.to_float() == 1e3 and stage == "s" and field == ""
}
