// Paths to the values in a stage, such as "ladder.sections[2].shunt". The stage's own is empty.

// The parts of a tuple or a case may have no names, and then go by their positions.
pub inline fn part_path(path: Str, name: Str, index: Int) -> Text {
  if name == "" {
    return if path == "" { "{index}" } else { "{path}.{index}" }
  }

  if path == "" { name } else { "{path}.{name}" }
}

const plain_bytes = ascii_set_where(byte => byte is not '.' | '[' | ']' | '%')

// A Map's key, with nothing left in it that could be taken for the start or the end of a step. The
// functions below need paths whose keys are escaped.
pub fn escaped(key: Str) -> Text { key.percent_encode(keep: plain_bytes) }

// The path with its keys as they print.
pub fn unescaped(path: Str) -> Text {
  path.percent_decode() else panic("a path only has a % where a key was escaped")
}

// Whether `inner` is the value at `outer`, or something inside it.
pub fn is_within(inner: Str, outer: Str) -> Bool {
  // Deep paths share long prefixes, so the byte where `outer` would end is tested first.
  is_at_step = inner.size == outer.size or inner.get(outer.size) is some('.' | '[')
  outer == "" or (is_at_step and inner.starts_with(outer))
}

// Whether one of these values is within the other.
pub fn overlaps(first: Str, second: Str) -> Bool {
  is_within(first, second) or is_within(second, first)
}

// The innermost value that holds both.
pub fn shared_path(first: Str, second: Str) -> Str {
  var shared = first
  while not is_within(second, shared) { shared = parent_path(shared) }
  shared
}

// The values that hold this one, from the innermost to the stage.
pub fn holders(path: Str) -> List<Str> {
  var found = List<Str>(), holder = path
  while holder != "" {
    holder = parent_path(holder)
    found.push(holder)
  }

  found
}

fn parent_path(path: Str) -> Str {
  path[..path.bytes.find_last_where(byte => byte is '.' | '[') else 0]
}

// The outermost list, array or Map that holds `inner` and is within `outer`, or else `inner`.
pub fn collection_path(inner: Str, outer: Str) -> Str {
  require is_within(inner, outer)

  inner[..outer.size + inner[outer.size..].cut('[').0.size]
}
