// Works out what each of a type's conditions reads. A refusal relies on that to find what's at
// fault, and it also stops the build if a condition could read a skipped field.
//
// 1. A condition's source is split into terms, and the steps to each part that they name.
// 2. Those steps are followed through the type's layout, which leaves a trail to each part.
// 3. When a stage is refused, the trails are turned into the paths of its values.
//
// The first two happen as the program is built.
import type_parts
import ./paths { is_within }

// One of a type's conditions. `text` is what a refusal quotes.
pub data Rule { text: Text, terms: List<Term> }

// A condition's terms are what it joins with `and`. It has a trail for each part that it names.
pub data Term { trails: List<Trail> }

// A step is written `.shunt` or `[2]`, and holds just the name or the digits.
pub type Step = field(Text) | index(Text)

// The steps that a place has too. So `out.value.shunt`, whose `value` only opens a distinct type,
// has the trail `out.shunt`.
pub type Trail = List<Step>

// What a type holds. `id` is its full name. The types inside it are functions, since one of them
// may be this type again.
pub type Layout =
  | leaf
  | collection(item: fn() -> Layout)
  | variant(id: Text, values: List<fn() -> Layout>)
  | wrapper(id: Text, is_refined: Bool, inner: fn() -> Layout)
  | record(Record)

pub data Record { id: Text, name: Text, fields: List<FieldLayout>, skipped: List<Text> }
pub data FieldLayout { name: Text, layout: fn() -> Layout }

// Returns the rules of a type that has these conditions and this layout, or else refuses the type.
// A value is built again with the default in each skipped field, since the package can't see what
// was there. So a condition that read one would be tested against the wrong limit.
pub fn rules_of(conditions: [type_parts.Rule], layout: Layout) -> List<Rule>
    fails type_parts.Refused {
  names = layout.field_names()
  conditions.map(condition => Rule {
    text: condition.message else condition.source,
    terms: terms_of(condition.source).map(term => Term {
      trails: parts_named(term, names).map(steps => trail_of(steps, layout, condition.source)),
    }),
  })
}

fn Layout.field_names(self) -> List<Text> {
  :record(record) = self else return []
  record.fields.map(field => field.name) + record.skipped
}

fn trail_of(steps: [Step], layout: Layout, condition: Str) -> Trail fails type_parts.Refused {
  follow(layout, steps) catch skipped {
    fail type_parts.Refused {
      message: "The condition `{condition}` could read the skipped field `{skipped}`, so it can't "
        + "be tested on the snapped values. Have it name only fields that are read, or write it on "
        + "the type that it limits.",
    }
  }
}

// The first skipped field in a type, at any depth.
pub fn first_skipped_field(layout: Layout) -> SkippedField? {
  _ = follow(layout, []) catch skipped { return skipped }
  none
}

pub data SkippedField { record: Text, name: Text }

SkippedField is Shown {
  fn text(self) -> Text { "{@record}.{@name}" }
}

// Follows the steps from a value with this layout, and returns their trail. It then goes through
// all that it finds there, since a condition may use any of that, and fails at a skipped field.
fn follow(layout: Layout, steps: [Step]) -> Trail fails SkippedField {
  var trail: Trail = [], seen = Set<(Text, List<Step>)>()
  var pending: List<Visit> = [Visit { layout, steps }]
  while pending.pop() is some(visit) {
    if visit.layout.id() is some(id) and not seen.add((copy id, copy visit.steps)) { continue }
    pending.append(visit.enter(edit trail).reversed())
  }

  trail
}

// A type that has been reached, and the steps that are left.
data Visit { layout: Layout, steps: List<Step> }

// Returns the types inside this one that could be read, and adds any step that it takes to `trail`.
fn Visit.enter(self, edit trail: Trail) -> List<Visit> fails SkippedField {
  match @layout {
    :leaf => []
    :collection(item) => match @steps.first() {
      some(:field("size")) => []
      some(:index(_)) => [@step_into(item(), edit trail)]
      some(:field(_)) | none => [Visit { layout: item(), steps: [] }]
    }

    :variant(_, values) => values.map(value => Visit { layout: value(), steps: @steps })
    :wrapper(_, is_refined, inner) => {
      // A distinct type, a Box and a Frozen call what they hold `value`. On a refined type, that's
      // the name of a field.
      is_opened = not is_refined and @steps.first() is some(:field("value"))
      [Visit { layout: inner(), steps: if is_opened { @steps[1..] } else { @steps } }]
    }

    :record(record) => @enter_record(record, edit trail)
  }
}

fn Visit.enter_record(self, record: Record, edit trail: Trail) -> List<Visit> fails SkippedField {
  if @steps.first() is some(:field(name)) {
    if record.skipped.has(name) { fail SkippedField { record: record.name, name } }
    if record.fields.first_where(field => field.name == name) is some(field) {
      return [@step_into(field.layout(), edit trail)]
    }
  }

  // The steps don't lead to one field, so any of them could be read.
  if record.skipped.first() is some(name) { fail SkippedField { record: record.name, name } }
  record.fields.map(field => Visit { layout: field.layout(), steps: [] })
}

fn Visit.step_into(self, layout: Layout, edit trail: Trail) -> Visit {
  trail.push(@steps[0])
  Visit { layout, steps: @steps[1..] }
}

// A type can only hold itself through one that has an id, so only those can be seen twice.
fn Layout.id(self) -> Str? {
  match self {
    :leaf | :collection(_) => none
    :variant(id, _) | :wrapper(id, _, _) => id
    :record(record) => record.id
  }
}

// Returns the values that these trails lead to from the value at `path`, of those that hold any of
// the `components`. This may return more than a condition reads, but never less.
pub fn paths_read(trails: [Trail], path: Str, components: [Str]) -> List<Text> {
  var found = List<Text>()
  for trail in trails {
    var reached: Text? = if trail.is_empty() { copy path } else { none }
    var longer: Text = path
    for step in trail {
      match step {
        :field(name) => {
          if longer != "" { longer.push('.') }
          longer.add(name)
        }

        :index(digits) => longer.add("[{digits}]")
      }

      if not components.any(component => is_within(component, longer)) { break }
      reached = copy longer
    }

    if reached is some(value) { found.push_unique(value) }
  }

  found
}

// The terms that a condition joins with `and`, each of which holds or breaks whatever the others
// read. It's all one term if that's in doubt, as when a pattern could bind a name for the rest.
fn terms_of(condition: Str) -> List<Text> {
  has_doubt = condition.bytes.any(byte => byte is '"' | '\'' | '`' | '{')
    or mentions(condition).any(mention => mention.name is "or" | "is")

  var terms: List<Text> = [""], depth = 0
  for word in condition.words() {
    if word == "and" and depth == 0 and not has_doubt {
      terms.push("")
      continue
    }

    depth += word.count("(") + word.count("[") - word.count(")") - word.count("]")
    terms[terms.size - 1].add("{word} ")
  }

  terms.map(term => copy term.trim_end())
}

// The steps to each part that a condition names, from the value that it's on. It can only get at
// one through `self`, `it` or one of that value's `fields`, which may itself be called `it`.
fn parts_named(condition: Str, fields: [Text]) -> List<List<Step>> {
  mentions(condition).filter_map(Mention { name, steps } => {
    if name != "self" and fields.has(name) { return [Step.field(name)] + steps }
    if name is "self" | "it" { copy steps } else { none }
  })
}

// A name in a condition, with the fields and literal indexes that follow it.
data Mention { name: Text, steps: List<Step> }

const word_bytes = ascii_set_where(byte => byte.is_letter() or byte.is_digit() or byte == '_')
const digit_bytes = ascii_set_where(byte => byte.is_digit())

// The condition `a.taps[0].abs() < b` mentions `a.taps[0]` and `b`, and the word `abs`.
fn mentions(condition: Str) -> List<Mention> {
  source = condition.replace("@", "self.").replace("?.", ".")
  var found = List<Mention>(), at = 0

  // With none of these, each quote begins or ends a string, and there's no code inside one.
  has_plain_strings = not ["\{", "\\", "'", "`", "\"\"\""].any(mark => source.contains(mark))
  while at < source.size {
    if has_plain_strings and source[at] == '"' {
      at += source[at + 1..].cut('"').0.size + 2
      continue
    }

    word_end = source.bytes.skip(at, word_bytes)
    if word_end == at {
      at += 1
      continue
    }

    var mention = Mention { name: source[at..word_end], steps: [] }
    at = word_end
    while first_step(source[at..]) is some((step, size)) {
      mention.steps.push(step)
      at += size
    }

    found.push(mention)
  }

  found
}

// The step that some source starts with, and its size there. A method isn't a step, since it may
// read all of its receiver.
fn first_step(source: Str) -> (Step, Int)? {
  if source.starts_with(".") {
    end = source.bytes.skip(1, word_bytes)
    if end > 1 and source.get(end) != '(' { return (:field(source[1..end]), end) }
  } else if source.starts_with("[") {
    end = source.bytes.skip(1, digit_bytes)
    if end > 1 and source.get(end) == ']' { return (:index(source[1..end]), end + 1) }
  }

  none
}
