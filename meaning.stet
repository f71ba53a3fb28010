// The words that the claims about reading a stage are written in. None of this runs.
part of partsheet

// A resistor or a capacitor in a stage. It has no parts if there's nothing to build it from.
internal spec data Component { stage: Text, path: Text, parts: Parts? }

internal spec fn listed(fields: [Field]) -> [Component] {
  fields.map(field => Component {
    stage: field.place.stage,
    path: field.place.field,
    parts: field.parts,
  })
}

spec fn component(
  stage: Str,
  path: Str,
  kind: Kind,
  series: Series,
  ideal: F64,
  accuracy: Accuracy?,
) -> [Component] {
  [Component { stage, path, parts: parts_for(choice_for(kind, series, ideal, accuracy)) }]
}

// This is apart from Parts.from_choice, so that a slip in one doesn't change the other.
spec fn parts_for(choice: Choice?) -> Parts? {
  match try choice {
    :single(part) => :single(part)
    :pair(pair) => :pair(Box.of(Halves { larger: pair.larger, smaller: pair.smaller }))
  }
}

// The nearest member if it will do, or else the nearest pair if that will.
spec fn choice_for(kind: Kind, series: Series, ideal: F64, accuracy: Accuracy?) -> Choice? {
  single = Choice.single(try Part.nearest(kind, series, ideal))
  wanted = accuracy else return single
  if is_near(single, wanted, ideal) { return single }

  pair = Choice.pair(try Pair.nearest(kind, series, ideal))
  if is_near(pair, wanted, ideal) { pair } else { none }
}

// This is apart from part_path, so that a slip in one doesn't change the other.
spec fn path_to(path: Str, name: Str, index: Int) -> Str {
  if path == "" {
    if name == "" { "{index}" } else { name }
  } else if name == "" {
    "{path}.{index}"
  } else {
    "{path}.{name}"
  }
}

spec fn item_components<T: Stage>(
  items: [T],
  stage: Str,
  path: Str,
  accuracy: Accuracy?,
) -> [Component] {
  last = items.size - 1
  if last < 0 { return [] }
  item_components(items[..last], stage, path, accuracy)
    + items[last].components(stage, "{path}[{last}]", accuracy)
}

// The components of a Map's first `count` values.
spec fn entry_components<K: Key + Shown, V: Stage>(
  map: Map<K, V>,
  count: Int,
  stage: Str,
  path: Str,
  accuracy: Accuracy?,
) -> [Component] {
  if not (0 < count <= map.size) { return [] }
  last = count - 1
  entry_components(map, last, stage, path, accuracy)
    + map.value_at(last).components(stage, "{path}[{map.key_at(last)}]", accuracy)
}

// What the claims know of a reader. Each reader gives just the fields that it has.
spec data Progress {
  stage: Text = "",
  accuracy: Accuracy?,
  chosen: [Text] = [],
  ordered: [Component] = [],
  refusal_count: Int = 0,
}

// The name of the stage that it's reading, and the accuracy that's wanted.
spec fn Reader.name(self) -> Str { @progress().stage }
spec fn Reader.wanted(self) -> Accuracy? { @progress().accuracy }

// Whether this is the same reader after one more value, which has a refusal unless it's accepted. A
// reader that orders parts leaves the refusals to a diagnosis.
spec fn Reader.follows(self, before: Self, is_accepted: Bool) -> Bool {
  (now, then) = (@progress(), before.progress())
  now.stage == then.stage
    and now.accuracy == then.accuracy
    and now.chosen == then.chosen
    and now.refusal_count >= then.refusal_count
    and (Self.orders_parts or is_accepted == (now.refusal_count == then.refusal_count))
}

// Whether just these components have been ordered since `before`, if this reader orders any.
spec fn Reader.adds(self, before: Self, found: [Component]) -> Bool {
  not Self.orders_parts or @progress().ordered == before.progress().ordered + found
}

spec fn built_value(kind: Kind, series: Series, ideal: F64, accuracy: Accuracy?) -> F64? {
  choice = try choice_for(kind, series, ideal, accuracy)
  choice.to_float()
}

spec fn items_as_built<T: Stage>(items: [T], accuracy: Accuracy?) -> List<T>? {
  if items.any(item => item.as_built(accuracy) is none) { return none }
  items.map(item => item.as_built(accuracy) else item)
}

// Whether `accepted` has all the items that are done, as built, or is short since one was refused.
spec fn is_built_so_far<T: Stage>(accepted: [T], done: [T], accuracy: Accuracy?) -> Bool {
  if items_as_built(done, accuracy) is some(built) {
    identical(accepted, built)
  } else {
    accepted.size < done.size
  }
}
