// Stops the build if a condition could read a skipped field, or if a stage that has one is asked
// for as built.
//
// A value is built again with the default in each skipped field, since the package can't see what
// was there. So such a condition would be tested against the wrong limit, and such a stage would
// come back changed.
part of partsheet

// Returns the rules of the type T, which has these fields, or refuses the type.
fn testable_rules<T: Stage>(rules: [type_parts.Rule], fields: [Str]) -> [type_parts.Rule]
    fails type_parts.Refused {
  for rule in rules {
    for steps in parts_named(rule.source, fields) {
      var seen = Set<Text>()
      if T.skipped_field(steps, edit seen) is some(field) {
        fail type_parts.Refused {
          message: "The condition `{rule.source}` could read the skipped field `{field}`, so it "
            + "can't be tested on the snapped values. Have it name only fields that are read, or "
            + "write it on the type that it limits.",
        }
      }
    }
  }

  rules
}

fn field_names<R: record of Stage>() -> List<Str> {
  var names = copy R.facts.skipped
  for field in R { names.push(field.name) }
  names
}

// The steps that are left once these have reached the items of a list, an array or a Map. Returns
// none if they only ask for its size.
fn item_steps(steps: [Text]) -> [Text]? {
  step = steps.first() else return steps
  if step == ".size" { none } else if step.starts_with("[") { steps[1..] } else { steps[..0] }
}

// The steps that are left inside a wrapper that has these rules. A distinct type, a Box and a
// Frozen have none, and call what they hold `value`. On a refined type, that's the name of a field.
fn inner_steps(steps: [Text], rules: [type_parts.Rule]) -> [Text] {
  if rules.is_empty() and steps.first() is some(".value") { steps[1..] } else { steps }
}

// Naming this stops the build if a T could hold a skipped field.
const keeps_every_field<T: Stage>: Bool = refuse_if_skipping<T>()

fn refuse_if_skipping<T: Stage>() -> Bool fails type_parts.Refused {
  var seen = Set<Text>()
  field = T.skipped_field([], edit seen) else return true
  fail type_parts.Refused {
    message: "This stage can't be given back as built, since the skipped field `{field}` would lose "
      + "its value. Keep that field outside the stage, or give it a type that can be read.",
  }
}
