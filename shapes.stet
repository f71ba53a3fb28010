// Goes through each shape of value that a stage can hold, down to its components.
//
// A range is the `where` on a field's type. To test it, each value is built again from its snapped
// parts, so a range means here exactly what it means in the rest of the caller's program.
part of partsheet

List<T: Stage> is Stage {
  fn snapped<R: Reader>(self, path: Str, edit reader: R) -> List<T>? {
    snapped_items(self, path, edit reader)
  }

  fn layout() -> Layout { :collection(deferred_layout<T>()) }

  spec fn components(self, stage: Str, path: Str, accuracy: Accuracy?) -> [Component] {
    item_components(self, stage, path, accuracy)
  }

  spec fn as_built(self, accuracy: Accuracy?) -> Self? { items_as_built(self, accuracy) }
}

Array<T: Stage, n> is Stage {
  fn snapped<R: Reader>(self, path: Str, edit reader: R) -> [T; n]? {
    items = try snapped_items(self, path, edit reader)
    var array = copy self
    for at in 0..n { array[at] = items[at] }
    array
  }

  fn layout() -> Layout { :collection(deferred_layout<T>()) }

  spec fn components(self, stage: Str, path: Str, accuracy: Accuracy?) -> [Component] {
    item_components(self, stage, path, accuracy)
  }

  spec fn as_built(self, accuracy: Accuracy?) -> Self? {
    items = try items_as_built(self, accuracy)
    var array = copy self
    for at in 0..n { array[at] = items[at] }
    array
  }
}

fn snapped_items<T: Stage, R: Reader>(items: [T], path: Str, edit reader: R) -> List<T>? {
  from items
  claim reader.follows(old reader, result is not none)
  claim if result is not none {
    reader.adds(old reader, item_components(items, reader.name(), path, reader.wanted()))
  }

  claim if R.snaps_all { identical(result, items_as_built(items, reader.wanted())) }

  if reader.passes_over(path) { return copy items }

  var accepted = List<T>()
  for at, item in items {
    // An item is missing exactly when one has been turned down.
    invariant accepted.size <= at and reader.follows(old reader, accepted.size == at)
    invariant if accepted.size == at {
      reader.adds(old reader, item_components(items[..at], reader.name(), path, reader.wanted()))
    }

    invariant if R.snaps_all { is_built_so_far(accepted, items[..at], reader.wanted()) }

    if item.snapped("{path}[{at}]", edit reader) is some(snapped) { accepted.push(snapped) }
  }

  if accepted.size == items.size { accepted } else { none }
}

Map<K: Key + Shown + Owned + Copy, V: Stage> is Stage {
  fn snapped<R: Reader>(self, path: Str, edit reader: R) -> Map<K, V>? {
    if reader.passes_over(path) { return self }

    var accepted = List<V>()
    for at in 0..@size {
      invariant accepted.size <= at and reader.follows(old reader, accepted.size == at)
      invariant if accepted.size == at {
        reader.adds(old reader, entry_components(self, at, reader.name(), path, reader.wanted()))
      }

      invariant if R.snaps_all { is_built_so_far(accepted, @values()[..at], reader.wanted()) }

      inner = R.entry_path(path, @key_at(at))
      if @value_at(at).snapped(inner, edit reader) is some(snapped) { accepted.push(snapped) }
    }

    if accepted.size == @size { with_values(self, accepted) } else { none }
  }

  fn layout() -> Layout { :collection(deferred_layout<V>()) }

  spec fn components(self, stage: Str, path: Str, accuracy: Accuracy?) -> [Component] {
    entry_components(self, @size, stage, path, accuracy)
  }

  spec fn as_built(self, accuracy: Accuracy?) -> Self? {
    with_values(self, try items_as_built(@values(), accuracy))
  }
}

fn with_values<K: Key + Copy, V: Copy>(map: Map<K, V>, values: [V]) -> Map<K, V> {
  require values.size == map.size
  claim result.size == map.size
  claim every at in 0..map.size {
    identical(result.key_at(at), map.key_at(at)) and identical(result.value_at(at), values[at])
  }

  var changed = copy map
  for at, value in values { changed.value_at(at) = value }
  changed
}

// A stage's other data, such as its gain or its title, holds no components.
trait Inert {}

Bool is Inert
Char is Inert
Str is Inert
Text is Inert
Duration is Inert
Moment is Inert
F32 is Inert
F64 is Inert
Int is Inert
i8 is Inert
i16 is Inert
i32 is Inert
i128 is Inert
u8 is Inert
u16 is Inert
u32 is Inert
u64 is Inert
every Decimal is Inert {}

every Inert is Stage {
  fn snapped<R: Reader>(self, _path: Str, edit _reader: R) -> Self? { self }

  fn layout() -> Layout { :leaf }

  spec fn components(self, _stage: Str, _path: Str, _accuracy: Accuracy?) -> [Component] { [] }

  spec fn as_built(self, _accuracy: Accuracy?) -> Self? { self }
}

// Only the case that a value has is read, so an optional component counts only if it's there.
every variant of Stage is Stage {
  fn snapped<R: Reader>(self, path: Str, edit reader: R) -> Self? {
    if reader.passes_over(path) { return self }

    var is_whole = true
    snapped = match self {
      for case(values) => case {
        for value => {
          inner: Text = if case.size == 1 { path } else { part_path(path, value.name, value.index) }
          values[value].snapped(inner, edit reader) else {
            is_whole = false
            copy values[value]
          }
        }
      }
    }

    if is_whole { snapped } else { none }
  }

  fn layout() -> Layout {
    var values = List<fn() -> Layout>()
    for case in Self {
      for _<F> in case { values.push(deferred_layout<F>()) }
    }

    :variant(Self.facts.full_name, values)
  }

  spec fn components(self, stage: Str, path: Str, accuracy: Accuracy?) -> [Component] {
    var found: List<Component> = []
    match self {
      for case(values) => {
        for value in case {
          found += values[value].components(
            stage,
            if case.size == 1 { path } else { path_to(path, value.name, value.index) },
            accuracy,
          )
        }
      }
    }

    found
  }

  spec fn as_built(self, accuracy: Accuracy?) -> Self? {
    match self {
      for case(values) => case { for value => try values[value].as_built(accuracy) }
    }
  }
}

// A block is for one shape, so a wrapper and a record each have to hand the reader their own
// `rebuilt`.
every wrapper of Stage is Stage {
  const rules: [Rule] = rules_of(Self.facts.rules, layout_of<Self>())

  fn snapped<R: Reader>(self, path: Str, edit reader: R) -> Self? {
    reader.build(
      path,
      rules,
      (edit same) => rebuilt(self, path, edit same),
      (edit trial) => rebuilt(self, path, edit trial),
    )
  }

  fn rebuilt<R: Reader>(ideal: Self, path: Str, edit reader: R) -> Self fails Unbuilt {
    from ideal

    Self {
      for inner => ideal[inner].snapped(path, edit reader) else fail Unbuilt { rule: none }
    } catch type_parts.Unmet(unmet) {
      fail Unbuilt { rule: unmet.rule }
    }
  }

  fn layout() -> Layout {
    for _<F> in Self {
      return :wrapper(Self.facts.full_name, not Self.facts.rules.is_empty(), deferred_layout<F>())
    }

    panic("a wrapper has one part")
  }

  spec fn components(self, stage: Str, path: Str, accuracy: Accuracy?) -> [Component] {
    var found: List<Component> = []
    for inner in Self { found += self[inner].components(stage, path, accuracy) }
    found
  }

  spec fn as_built(self, accuracy: Accuracy?) -> Self? {
    Self { for inner => try self[inner].as_built(accuracy) } catch _ { return none }
  }
}

every record of Stage is Stage {
  const rules: [Rule] = rules_of(Self.facts.rules, layout_of<Self>())

  fn snapped<R: Reader>(self, path: Str, edit reader: R) -> Self? {
    if reader.passes_over(path) { return self }

    reader.build(
      path,
      rules,
      (edit same) => rebuilt(self, path, edit same),
      (edit trial) => rebuilt(self, path, edit trial),
    )
  }

  fn rebuilt<R: Reader>(ideal: Self, path: Str, edit reader: R) -> Self fails Unbuilt {
    from ideal

    // Every field is visited before any is given up on, so that all the refusals are reported.
    fields = Each<Self, Optional> {
      for field => ideal[field].snapped(part_path(path, field.name, field.index), edit reader)
    }

    Self {
      for field => fields[field] else fail Unbuilt { rule: none }
    } catch type_parts.Unmet(unmet) {
      fail Unbuilt { rule: unmet.rule }
    }
  }

  fn layout() -> Layout {
    var fields = List<FieldLayout>()
    for field<F> in Self {
      fields.push(FieldLayout {
        name: part_path("", field.name, field.index),
        layout: deferred_layout<F>(),
      })
    }

    :record(Record {
      id: Self.facts.full_name,
      name: Self.facts.name,
      fields,
      skipped: Self.facts.skipped.map(name => copy name),
    })
  }

  spec fn components(self, stage: Str, path: Str, accuracy: Accuracy?) -> [Component] {
    var found: List<Component> = []
    for field in Self {
      found += self[field].components(stage, path_to(path, field.name, field.index), accuracy)
    }

    found
  }

  spec fn as_built(self, accuracy: Accuracy?) -> Self? {
    Self { for field => try self[field].as_built(accuracy) } catch _ { return none }
  }
}
