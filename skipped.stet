// Stops the build if a condition could read a skipped field.
//
// A value is built again with the default in each skipped field, since the package can't see what
// was there. So such a condition would be tested against the wrong limit.
part of partsheet

// Returns the rules of the type T, or refuses the type. A rule can only get at a part through `it`,
// `self` or one of the `fields`.
fn testable_rules<T: Stage>(rules: [type_parts.Rule], fields: [Str]) -> [type_parts.Rule]
    fails type_parts.Refused {
  for rule in rules {
    for mention in mentions(rule.source) {
      is_whole = mention[0] is ".it" | ".self"
      if not is_whole and not fields.has(mention[0][1..]) { continue }

      var seen = Set<Text>()
      if T.skipped_field(mention[if is_whole { 1 } else { 0 }..], edit seen) is some(field) {
        fail type_parts.Refused {
          message: "The condition `{rule.source}` could read the skipped field `{field}`, so it "
            + "can't be tested on the snapped values. Have it name only fields that are read, or "
            + "write it on the type that it limits.",
        }
      }
    }
  }

  rules
}

fn field_names<R: record of Stage>() -> List<Str> {
  var names = copy R.facts.skipped
  for field in R { names.push(field.name) }
  names
}

// The steps that are left once these have reached the items of a list, an array or a Map. Returns
// none if they only ask for its size.
fn item_steps(steps: [Text]) -> [Text]? {
  step = steps.first() else return steps
  if step == ".size" { none } else if step.starts_with("[") { steps[1..] } else { steps[..0] }
}
