// Reads the components of any stage record, by going through its type's parts.
//
// A range is the `where` on a field's type. To test it, each value is built again from its snapped
// parts, so a range means here exactly what it means in the rest of the caller's program.
part of partsheet

// The ideal value of a resistor that's bought from the series S, as in `Ohms<E96>`.
pub type Ohms<S> = distinct F64

// The ideal value of a capacitor that's bought from the series S, as in `Farads<E12>`.
pub type Farads<S> = distinct F64

pub data E3 {}
pub data E6 {}
pub data E12 {}
pub data E24 {}
pub data E48 {}
pub data E96 {}
pub data E192 {}

trait NamesSeries {
  const series: Series

  else "Name one of the series E3, E6, E12, E24, E48, E96 and E192."
}

E3 is NamesSeries { series = :e3 }
E6 is NamesSeries { series = :e6 }
E12 is NamesSeries { series = :e12 }
E24 is NamesSeries { series = :e24 }
E48 is NamesSeries { series = :e48 }
E96 is NamesSeries { series = :e96 }
E192 is NamesSeries { series = :e192 }

// A stage's record, or anything inside one. There's no catch-all for other types, since one that
// hid a component would leave it off the sheet.
pub trait Stage: Copy reads, builds {
  // Returns this value with its components snapped, and records them in the survey. Returns none
  // after recording a refusal.
  internal snapped(self, path: Str, edit survey: Survey) -> Self?
    from self
    claim survey.follows(old survey, result is not none)
    claim if result is not none {
      survey.adds(old survey, @components(survey.stage, path, survey.accuracy))
    }
    claim if survey.only is none { identical(result, @as_built(survey.accuracy)) }

  // What this type holds, which is how conditions.stet follows a condition through it.
  internal layout() -> Layout uses nothing

  // Each component in this value, in order, with its place and what it's built from.
  internal spec components(self, stage: Str, path: Str, accuracy: Accuracy?) -> [Component]

  // This value with each component as it's built, or none if one can't be, or its type rules that
  // out.
  internal spec as_built(self, accuracy: Accuracy?) -> Self?

  else "A `Stage` line for a record can lend its private fields, or `skip` one with no components."
}

fn layout_of<T: Stage>() -> Layout { T.layout() }

// What has been found in one stage so far.
type Survey {
  stage: Str,
  accuracy: Accuracy? = none,
  // Whether the stage is known to be refused, and this is finding out why (see blame.stet). Such a
  // survey has to take paths apart, so the keys in them are escaped.
  is_explaining: Bool = false,
  // Such a survey also keeps each component's ideal value by its path, and the ties so far.
  ideals: Map<Text, F64> = Map(),
  ties: List<Tie> = [],
  // A trial snaps only what's within these paths.
  only: List<Text>? = none,
  // Hundreds of trials may snap the same values, so they remember the searches for pairs.
  remembered: Map<(Kind, Series, u64), Selection> = Map(),
  fields: List<Field> = [],
  refusals: List<AccuracyRefusal> = [],
}

fn Survey.within(stage: Str, percent: F64) -> Survey fails AccuracyRefused {
  accuracy = Accuracy.from_percent(percent) else {
    place = Place { stage, field: "" }
    fail AccuracyRefused {
      refusals: [AccuracyRefusal { place, reason: :invalid_accuracy(percent) }],
    }
  }

  Survey { stage, accuracy }
}

// Returns the stage with its components snapped, or none after recording what's wrong with it.
fn Survey.read<T: Stage>(edit self, stage: T) -> T? {
  from stage
  require @only is none and not @is_explaining and @refusals.is_empty()
  claim identical(result, stage.as_built(old @accuracy))
  claim @refusals.is_empty() == (result is not none)
  claim if result is not none {
    listed(@fields) == listed(old @fields) + stage.components(old @stage, "", old @accuracy)
  }

  built = stage.snapped("", edit self)
  if built is none {
    self = Survey { stage: @stage, accuracy: @accuracy, is_explaining: true }
    _ = stage.snapped("", edit self)
    for edit refusal in @refusals { refusal.place.field = unescaped(refusal.place.field) }
  }

  built
}

fn Survey.snap(edit self, path: Str, kind: Kind, series: Series, ideal: F64) -> F64? {
  claim @follows(old self, result is not none)
  claim if result is not none {
    @adds(old self, component(@stage, path, kind, series, ideal, @accuracy))
  }

  claim if @only is none {
    identical(result, built_value(kind, series, ideal, @accuracy))
  }

  claim if result is none {
    @refusals.last() is some(last) and last.place.stage == @stage and last.place.field == path
  }

  if @only is some(chosen) and not is_chosen(path, chosen) { return ideal }

  selection = if @is_explaining {
    @select_to_explain(path, kind, series, ideal)
  } else {
    select(kind, series, ideal, @accuracy)
  }

  place = Place { stage: @stage, field: path }
  match selection {
    :chosen(choice) => {
      @fields.push(Field { place, choice })
      return choice.to_float()
    }

    :not_positive =>
      @refusals.push(AccuracyRefusal { place, reason: :ordinary(:not_positive(ideal)) })
    :inaccurate(nearest, pair, percent) => {
      // It's still recorded, so that a condition which reads it isn't tried on its ideal value.
      @fields.push(Field { place, choice: :pair(Box.of(pair)) })
      @refusals.push(AccuracyRefusal { place, reason: :inaccurate(nearest, pair, percent) })
    }
  }

  none
}

// Selects as usual, and keeps what a later trial will need.
fn Survey.select_to_explain(
  edit self,
  path: Str,
  kind: Kind,
  series: Series,
  ideal: F64,
) -> Selection {
  claim if @only is none { identical(result, select(kind, series, ideal, @accuracy)) }

  if @only is none { @ideals[path] = ideal }
  if @only is none or @accuracy is none { return select(kind, series, ideal, @accuracy) }
  @remembered.get_or_insert_by(
    (kind, series, ideal.bits()),
    () => select(kind, series, ideal, @accuracy),
  )
}

// Whether this is a trial that snaps nothing in the value at `path`, which can then stay as it is.
fn Survey.passes_over(self, path: Str) -> Bool {
  @only is some(chosen) and not chosen.any(other => overlaps(path, other))
}

// Notes what each term reads, in the rules of the value at `path`. Its components are the fields
// from `start` on.
fn Survey.note_ties(edit self, path: Str, start: Int, rules: [Rule]) {
  if @only is not none or rules.is_empty() { return }

  components = @fields[start..].map(field => field.place.field[..])
  if components.size <= 1 { return }
  for rule in rules {
    for term in rule.terms {
      @ties.push(Tie { start, paths: paths_read(term.trails, path, components) })
    }
  }
}

// Records why the value at `path` breaks its own rules. Its components are the fields from `start`
// on, and Inquiry.refusals explains the rest.
fn Survey.refuse(
  edit self,
  path: Str,
  start: Int,
  rules: [Rule],
  broken: Int?,
  attempt: fn(edit Survey) fails Unbuilt,
) {
  claim @stage == old @stage, @accuracy == old @accuracy, @only == old @only, @fields == old @fields
  claim @is_explaining == old @is_explaining
  claim @refusals.size >= old @refusals.size + if broken is none { 0 } else { 1 }

  trial = Survey { stage: @stage, accuracy: @accuracy, is_explaining: true }
  if @is_explaining { @note_ties(path, start, rules) }
  ties = @ties[@ties.partition_point(tie => tie.start < start)..]
  var inquiry = Inquiry { path, rules, fields: @fields[start..], ideals: @ideals, ties, trial }
  if @is_explaining and @only is none {
    @refusals.append(inquiry.refusals(broken, attempt))
  } else if broken is some(at) {
    // Other surveys only have to know which value broke, so they start no trials.
    @refusals.push(inquiry.refusal(path, at))
  }
}

pub Ohms<S: NamesSeries> is Stage {
  fn snapped(self, path: Str, edit survey: Survey) -> Ohms<S>? {
    Ohms<S>(try survey.snap(path, :resistor, S.series, F64(self)))
  }

  fn layout() -> Layout { :leaf }

  spec fn components(self, stage: Str, path: Str, accuracy: Accuracy?) -> [Component] {
    component(stage, path, :resistor, S.series, F64(self), accuracy)
  }

  spec fn as_built(self, accuracy: Accuracy?) -> Self? {
    Ohms<S>(try built_value(:resistor, S.series, F64(self), accuracy))
  }
}

pub Farads<S: NamesSeries> is Stage {
  fn snapped(self, path: Str, edit survey: Survey) -> Farads<S>? {
    Farads<S>(try survey.snap(path, :capacitor, S.series, F64(self)))
  }

  fn layout() -> Layout { :leaf }

  spec fn components(self, stage: Str, path: Str, accuracy: Accuracy?) -> [Component] {
    component(stage, path, :capacitor, S.series, F64(self), accuracy)
  }

  spec fn as_built(self, accuracy: Accuracy?) -> Self? {
    Farads<S>(try built_value(:capacitor, S.series, F64(self), accuracy))
  }
}

List<T: Stage> is Stage {
  fn snapped(self, path: Str, edit survey: Survey) -> List<T>? {
    snapped_items(self, path, edit survey)
  }

  fn layout() -> Layout { :collection(layout_of<T>) }

  spec fn components(self, stage: Str, path: Str, accuracy: Accuracy?) -> [Component] {
    item_components(self, stage, path, accuracy)
  }

  spec fn as_built(self, accuracy: Accuracy?) -> Self? { items_as_built(self, accuracy) }
}

Array<T: Stage, n> is Stage {
  fn snapped(self, path: Str, edit survey: Survey) -> [T; n]? {
    items = try snapped_items(self, path, edit survey)
    var array = copy self
    for at in 0..n { array[at] = items[at] }
    array
  }

  fn layout() -> Layout { :collection(layout_of<T>) }

  spec fn components(self, stage: Str, path: Str, accuracy: Accuracy?) -> [Component] {
    item_components(self, stage, path, accuracy)
  }

  spec fn as_built(self, accuracy: Accuracy?) -> Self? {
    items = try items_as_built(self, accuracy)
    var array = copy self
    for at in 0..n { array[at] = items[at] }
    array
  }
}

fn snapped_items<T: Stage>(items: [T], path: Str, edit survey: Survey) -> List<T>? {
  from items
  claim survey.follows(old survey, result is not none)
  claim if result is not none {
    survey.adds(old survey, item_components(items, survey.stage, path, survey.accuracy))
  }

  claim if survey.only is none { identical(result, items_as_built(items, survey.accuracy)) }

  if survey.passes_over(path) { return copy items }

  var accepted = List<T>()
  for at, item in items {
    // An item is missing exactly when there's a new refusal.
    invariant accepted.size <= at and survey.follows(old survey, accepted.size == at)
    invariant if accepted.size == at {
      survey.adds(old survey, item_components(items[..at], survey.stage, path, survey.accuracy))
    }

    invariant if survey.only is none { is_built_so_far(accepted, items[..at], survey.accuracy) }

    if item.snapped("{path}[{at}]", edit survey) is some(snapped) { accepted.push(snapped) }
  }

  if accepted.size == items.size { accepted } else { none }
}

Map<K: Key + Shown + Owned + Copy, V: Stage> is Stage {
  fn snapped(self, path: Str, edit survey: Survey) -> Map<K, V>? {
    if survey.passes_over(path) { return self }

    var accepted = List<V>()
    for at in 0..@size {
      invariant accepted.size <= at and survey.follows(old survey, accepted.size == at)
      invariant if accepted.size == at {
        survey.adds(old survey, entry_components(self, at, survey.stage, path, survey.accuracy))
      }

      invariant if survey.only is none {
        is_built_so_far(accepted, @values()[..at], survey.accuracy)
      }

      inner = if survey.is_explaining {
        "{path}[{escaped("{@key_at(at)}")}]"
      } else {
        "{path}[{@key_at(at)}]"
      }

      if @value_at(at).snapped(inner, edit survey) is some(snapped) { accepted.push(snapped) }
    }

    if accepted.size == @size { with_values(self, accepted) } else { none }
  }

  fn layout() -> Layout { :collection(layout_of<V>) }

  spec fn components(self, stage: Str, path: Str, accuracy: Accuracy?) -> [Component] {
    entry_components(self, @size, stage, path, accuracy)
  }

  spec fn as_built(self, accuracy: Accuracy?) -> Self? {
    with_values(self, try items_as_built(@values(), accuracy))
  }
}

fn with_values<K: Key + Copy, V: Copy>(map: Map<K, V>, values: [V]) -> Map<K, V> {
  require values.size == map.size
  claim result.size == map.size
  claim every at in 0..map.size {
    identical(result.key_at(at), map.key_at(at)) and identical(result.value_at(at), values[at])
  }

  var changed = copy map
  for at, value in values { changed.value_at(at) = value }
  changed
}

// A stage's other data, such as its gain or its title, holds no components.
trait Inert {}

Bool is Inert
Char is Inert
Str is Inert
Text is Inert
Duration is Inert
Moment is Inert
F32 is Inert
F64 is Inert
Int is Inert
i8 is Inert
i16 is Inert
i32 is Inert
i128 is Inert
u8 is Inert
u16 is Inert
u32 is Inert
u64 is Inert
every Decimal is Inert {}

every Inert is Stage {
  fn snapped(self, _path: Str, edit _survey: Survey) -> Self? { self }

  fn layout() -> Layout { :leaf }

  spec fn components(self, _stage: Str, _path: Str, _accuracy: Accuracy?) -> [Component] { [] }

  spec fn as_built(self, _accuracy: Accuracy?) -> Self? { self }
}

// Only the case that a value has is read, so an optional component counts only if it's there.
every variant of Stage is Stage {
  fn snapped(self, path: Str, edit survey: Survey) -> Self? {
    if survey.passes_over(path) { return self }

    var is_whole = true
    snapped = match self {
      for case(values) => case {
        for value => {
          inner: Text = if case.size == 1 { path } else { part_path(path, value.name, value.index) }
          values[value].snapped(inner, edit survey) else {
            is_whole = false
            copy values[value]
          }
        }
      }
    }

    if is_whole { snapped } else { none }
  }

  fn layout() -> Layout {
    var values = List<fn() -> Layout>()
    for case in Self {
      for _<F> in case { values.push(layout_of<F>) }
    }

    :variant(Self.facts.full_name, values)
  }

  spec fn components(self, stage: Str, path: Str, accuracy: Accuracy?) -> [Component] {
    var found: List<Component> = []
    match self {
      for case(values) => {
        for value in case {
          found += values[value].components(
            stage,
            if case.size == 1 { path } else { path_to(path, value.name, value.index) },
            accuracy,
          )
        }
      }
    }

    found
  }

  spec fn as_built(self, accuracy: Accuracy?) -> Self? {
    match self {
      for case(values) => case { for value => try values[value].as_built(accuracy) }
    }
  }
}

every wrapper of Stage is Stage {
  const rules: [Rule] = rules_of(Self.facts.rules, layout_of<Self>())

  fn snapped(self, path: Str, edit survey: Survey) -> Self? {
    start = survey.fields.size
    built = rebuilt(self, path, edit survey) catch unbuilt {
      survey.refuse(path, start, rules, unbuilt.rule, (edit trial) => {
        _ = rebuilt(self, path, edit trial)
      })

      return none
    }

    if survey.is_explaining { survey.note_ties(path, start, rules) }
    built
  }

  fn rebuilt(ideal: Self, path: Str, edit survey: Survey) -> Self fails Unbuilt {
    from ideal

    Self {
      for inner => ideal[inner].snapped(path, edit survey) else fail Unbuilt { rule: none }
    } catch type_parts.Unmet(unmet) {
      fail Unbuilt { rule: unmet.rule }
    }
  }

  fn layout() -> Layout {
    for _<F> in Self {
      return :wrapper(Self.facts.full_name, not Self.facts.rules.is_empty(), layout_of<F>)
    }

    panic("a wrapper has one part")
  }

  spec fn components(self, stage: Str, path: Str, accuracy: Accuracy?) -> [Component] {
    var found: List<Component> = []
    for inner in Self { found += self[inner].components(stage, path, accuracy) }
    found
  }

  spec fn as_built(self, accuracy: Accuracy?) -> Self? {
    Self { for inner => try self[inner].as_built(accuracy) } catch _ { return none }
  }
}

every record of Stage is Stage {
  const rules: [Rule] = rules_of(Self.facts.rules, layout_of<Self>())

  fn snapped(self, path: Str, edit survey: Survey) -> Self? {
    if survey.passes_over(path) { return self }

    start = survey.fields.size
    built = rebuilt(self, path, edit survey) catch unbuilt {
      survey.refuse(path, start, rules, unbuilt.rule, (edit trial) => {
        _ = rebuilt(self, path, edit trial)
      })

      return none
    }

    if survey.is_explaining { survey.note_ties(path, start, rules) }
    built
  }

  fn rebuilt(ideal: Self, path: Str, edit survey: Survey) -> Self fails Unbuilt {
    from ideal

    // Every field is visited before any is given up on, so that all the refusals are reported.
    fields = Each<Self, Optional> {
      for field => ideal[field].snapped(part_path(path, field.name, field.index), edit survey)
    }

    Self {
      for field => fields[field] else fail Unbuilt { rule: none }
    } catch type_parts.Unmet(unmet) {
      fail Unbuilt { rule: unmet.rule }
    }
  }

  fn layout() -> Layout {
    var fields = List<FieldLayout>()
    for field<F> in Self {
      fields.push(FieldLayout {
        name: part_path("", field.name, field.index),
        layout: layout_of<F>,
      })
    }

    :record(Record {
      id: Self.facts.full_name,
      name: Self.facts.name,
      fields,
      skipped: Self.facts.skipped,
    })
  }

  spec fn components(self, stage: Str, path: Str, accuracy: Accuracy?) -> [Component] {
    var found: List<Component> = []
    for field in Self {
      found += self[field].components(stage, path_to(path, field.name, field.index), accuracy)
    }

    found
  }

  spec fn as_built(self, accuracy: Accuracy?) -> Self? {
    Self { for field => try self[field].as_built(accuracy) } catch _ { return none }
  }
}

// A value couldn't be built from its snapped parts. `rule` is the first of its own that they broke,
// or none if one of them was refused.
data Unbuilt { rule: Int? }
