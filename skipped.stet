// Works out which parts each condition reads. It stops the build if one could be a skipped field,
// or if a stage that has such a field is asked for as built.
//
// A value is built again with the default in each skipped field, since the package can't see what
// was there. So such a condition would be tested against the wrong limit, and such a stage would
// come back changed.
part of partsheet

// One of a type's conditions. `text` is what a refusal quotes.
data Rule { text: Text, terms: List<Term> }

// A condition's terms are what it joins with `and`. `reads` has the trail to each part that's
// named.
data Term { reads: List<List<Text>> }

// Follows the steps of a condition, such as `out.value.shunt`, through a type.
internal type Search {
  // The steps so far that a place has too, as in `out.shunt`.
  trail: List<Text> = [],
  // Each type that has been reached, with the steps that were left, so that the search ends.
  seen: Set<Text> = Set(),
}

// Returns the rules of the type T, which has these fields, or refuses the type.
fn testable_rules<T: Stage>(rules: [type_parts.Rule], fields: [Str]) -> List<Rule>
    fails type_parts.Refused {
  rules.map(rule => Rule {
    text: rule.message else rule.source,
    terms: terms_of(rule.source).map(term => Term {
      reads: parts_named(term, fields).map(steps => testable_trail<T>(steps, rule.source)),
    }),
  })
}

fn testable_trail<T: Stage>(steps: [Text], condition: Str) -> List<Text> fails type_parts.Refused {
  var search = Search {}
  field = T.skipped_field(steps, edit search) else return search.trail
  fail type_parts.Refused {
    message: "The condition `{condition}` could read the skipped field `{field}`, so it can't be "
      + "tested on the snapped values. Have it name only fields that are read, or write it on the "
      + "type that it limits.",
  }
}

fn field_names<R: record of Stage>() -> List<Str> {
  var names = copy R.facts.skipped
  for field in R { names.push(field.name) }
  names
}

// The steps that are left once these have reached the items of a list, an array or a Map. Returns
// none if they only ask for its size.
fn Search.enter_items(edit self, steps: [Text]) -> [Text]? {
  from steps

  step = steps.first() else return steps
  if step == ".size" { return none }
  if not step.starts_with("[") { return steps[..0] }
  @trail.push(step)
  steps[1..]
}

// The steps that are left inside a wrapper that has these rules. A distinct type, a Box and a
// Frozen have none, and call what they hold `value`. On a refined type, that's the name of a field.
fn inner_steps(steps: [Text], rules: [type_parts.Rule]) -> [Text] {
  if rules.is_empty() and steps.first() is some(".value") { steps[1..] } else { steps }
}

// Naming this stops the build if a T could hold a skipped field.
const keeps_every_field<T: Stage>: Bool = refuse_if_skipping<T>()

fn refuse_if_skipping<T: Stage>() -> Bool fails type_parts.Refused {
  var search = Search {}
  field = T.skipped_field([], edit search) else return true
  fail type_parts.Refused {
    message: "This stage can't be given back as built, since the skipped field `{field}` would lose "
      + "its value. Keep that field outside the stage, or give it a type that can be read.",
  }
}
