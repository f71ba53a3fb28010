// Paths to the values in a stage, such as "ladder.sections[2].shunt". The stage's own is empty.

// The parts of a tuple or a case may have no names, and then go by their positions.
pub inline fn part_path(path: Str, name: Str, index: Int) -> Text {
  if name == "" {
    return if path == "" { "{index}" } else { "{path}.{index}" }
  }

  if path == "" { name } else { "{path}.{name}" }
}

const plain_bytes = ascii_set_where(byte => byte is not '.' | '[' | ']' | '%')

// A Map's key, with nothing left in it that could be taken for the start or the end of a step. The
// functions below need paths whose keys are escaped.
pub fn escaped(key: Str) -> Text { key.percent_encode(keep: plain_bytes) }

// The path with its keys as they print.
pub fn unescaped(path: Str) -> Text {
  path.percent_decode() else panic("a path only has a % where a key was escaped")
}

// Whether `inner` is the value at `outer`, or something inside it.
pub fn is_within(inner: Str, outer: Str) -> Bool {
  // Deep paths share long prefixes, so the byte where `outer` would end is tested first.
  is_at_step = inner.size == outer.size or inner.get(outer.size) is some('.' | '[')
  outer == "" or (is_at_step and inner.starts_with(outer))
}

// Whether one of these values is within the other.
pub fn overlaps(first: Str, second: Str) -> Bool {
  is_within(first, second) or is_within(second, first)
}

// The innermost value that holds both.
pub fn shared_path(first: Str, second: Str) -> Str {
  var shared = first
  while not is_within(second, shared) { shared = parent_path(shared) }
  shared
}

// The values that hold this one, from the innermost to the stage.
pub fn holders(path: Str) -> List<Str> {
  var found = List<Str>(), holder = path
  while holder != "" {
    holder = parent_path(holder)
    found.push(holder)
  }

  found
}

fn parent_path(path: Str) -> Str {
  path[..path.bytes.find_last_where(byte => byte is '.' | '[') else 0]
}

// The outermost list, array or Map that holds `inner` and is within `outer`, or else `inner`.
pub fn collection_path(inner: Str, outer: Str) -> Str {
  require is_within(inner, outer)

  inner[..outer.size + inner[outer.size..].cut('[').0.size]
}

// Returns the values that a condition may read, of those that hold any of the `components`. The
// condition belongs to the value at `path`, and `reads` has the steps from there to each part that
// it names. This may return too much, but never too little.
pub fn paths_read(reads: [List<Text>], path: Str, components: [Str]) -> List<Text> {
  var found = List<Text>()
  for steps in reads {
    var reached: Text? = if steps.is_empty() { copy path } else { none }
    var longer: Text = path
    for step in steps {
      longer.add(if longer == "" { step.trim_prefix(".") } else { step })
      if not components.any(component => is_within(component, longer)) { break }
      reached = copy longer
    }

    if reached is some(value) { found.push_unique(value) }
  }

  found
}

// The terms that a condition joins with `and`, each of which holds or breaks whatever the others
// read. It's all one term if that's in doubt, as when a pattern could bind a name for the rest.
pub fn terms_of(condition: Str) -> List<Text> {
  has_doubt = condition.bytes.any(byte => byte is '"' | '\'' | '`' | '{')
    or mentions(condition).any(mention => mention[0] is ".or" | ".is")

  var terms: List<Text> = [""], depth = 0
  for word in condition.words() {
    if word == "and" and depth == 0 and not has_doubt {
      terms.push("")
      continue
    }

    depth += word.count("(") + word.count("[") - word.count(")") - word.count("]")
    terms[terms.size - 1].add("{word} ")
  }

  terms.map(term => copy term.trim_end())
}

// The steps to each part that a condition names, from the value that it's on. It can only get at
// one through `self`, `it` or one of that value's `fields`, which may itself be called `it`.
pub fn parts_named(condition: Str, fields: [Str]) -> List<List<Text>> {
  mentions(condition).filter_map(mention => {
    name = mention[0][1..]
    if name != "self" and fields.has(name) { return copy mention }
    if name is "self" | "it" { copy mention[1..] } else { none }
  })
}

const word_bytes = ascii_set_where(byte => byte.is_letter() or byte.is_digit() or byte == '_')
const digits = ascii_set_where(byte => byte.is_digit())

// Splits out each name in a condition, with the fields and literal indexes that follow it. So
// `a.taps[0].abs() < b` has [".a", ".taps", "[0]"] and [".b"].
fn mentions(condition: Str) -> List<List<Text>> {
  source = condition.replace("@", "self.").replace("?.", ".")
  var found = List<List<Text>>(), at = 0

  // With none of these, each quote begins or ends a string, and there's no code inside one.
  has_plain_strings = not ["\{", "\\", "'", "`", "\"\"\""].any(mark => source.contains(mark))
  while at < source.size {
    if has_plain_strings and source[at] == '"' {
      at += source[at + 1..].cut('"').0.size + 2
      continue
    }

    word_end = source.bytes.skip(at, word_bytes)
    if word_end == at {
      at += 1
      continue
    }

    var steps: List<Text> = [".{source[at..word_end]}"]
    at = word_end
    while first_step(source[at..]) is some(step) {
      steps.push(step)
      at += step.size
    }

    found.push(steps)
  }

  found
}

// The ".name" or "[2]" that some source starts with. A method isn't a step, since it may read all
// of its receiver.
fn first_step(source: Str) -> Str? {
  if source.starts_with(".") {
    end = source.bytes.skip(1, word_bytes)
    if end > 1 and source.get(end) != '(' { return source[..end] }
  } else if source.starts_with("[") {
    end = source.bytes.skip(1, digits)
    if end > 1 and source.get(end) == ']' { return source[..=end] }
  }

  none
}
