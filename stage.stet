// What the package asks of a stage's type, and how it reads a stage.
part of partsheet

// A stage's record, or anything inside one. There's no catch-all for other types, since one that
// hid a component would leave it off the sheet.
pub trait Stage: Copy reads, builds {
  // Returns this value with its components snapped, and records them in the survey. Returns none
  // after recording a refusal.
  internal snapped(self, path: Str, edit survey: Survey) -> Self?
    from self
    claim survey.follows(old survey, result is not none)
    claim if result is not none {
      survey.adds(old survey, @components(survey.stage, path, survey.accuracy))
    }
    claim if survey.only is none { identical(result, @as_built(survey.accuracy)) }

  // What this type holds, which is how conditions.stet follows a condition through it.
  internal layout() -> Layout uses nothing

  // Each component in this value, in order, with its place and what it's built from.
  internal spec components(self, stage: Str, path: Str, accuracy: Accuracy?) -> [Component]

  // This value with each component as it's built, or none if one can't be, or its type rules that
  // out.
  internal spec as_built(self, accuracy: Accuracy?) -> Self?

  else "A `Stage` line for a record can lend its private fields, or `skip` one with no components."
}

fn layout_of<T: Stage>() -> Layout { T.layout() }

// What has been found in one stage so far.
type Survey {
  stage: Str,
  accuracy: Accuracy? = none,
  // Whether the stage is known to be refused, and this is finding out why (see blame.stet). Such a
  // survey has to take paths apart, so the keys in them are escaped.
  is_explaining: Bool = false,
  // Such a survey also keeps each component's ideal value by its path, and the ties so far.
  ideals: Map<Text, F64> = Map(),
  ties: List<Tie> = [],
  // A trial snaps only what's within these paths.
  only: List<Text>? = none,
  // Hundreds of trials may snap the same values, so they remember the searches for pairs.
  remembered: Map<(Kind, Series, u64), Selection> = Map(),
  fields: List<Field> = [],
  refusals: List<AccuracyRefusal> = [],
}

fn Survey.within(stage: Str, percent: F64) -> Survey fails AccuracyRefused {
  accuracy = Accuracy.from_percent(percent) else {
    place = Place { stage, field: "" }
    fail AccuracyRefused {
      refusals: [AccuracyRefusal { place, reason: :invalid_accuracy(percent) }],
    }
  }

  Survey { stage, accuracy }
}

// Returns the stage with its components snapped, or none after recording what's wrong with it.
fn Survey.read<T: Stage>(edit self, stage: T) -> T? {
  from stage
  require @only is none and not @is_explaining and @refusals.is_empty()
  claim identical(result, stage.as_built(old @accuracy))
  claim @refusals.is_empty() == (result is not none)
  claim if result is not none {
    listed(@fields) == listed(old @fields) + stage.components(old @stage, "", old @accuracy)
  }

  built = stage.snapped("", edit self)
  if built is none {
    self = Survey { stage: @stage, accuracy: @accuracy, is_explaining: true }
    _ = stage.snapped("", edit self)
    for edit refusal in @refusals { refusal.place.field = unescaped(refusal.place.field) }
  }

  built
}

fn Survey.snap(edit self, path: Str, kind: Kind, series: Series, ideal: F64) -> F64? {
  claim @follows(old self, result is not none)
  claim if result is not none {
    @adds(old self, component(@stage, path, kind, series, ideal, @accuracy))
  }

  claim if @only is none {
    identical(result, built_value(kind, series, ideal, @accuracy))
  }

  claim if result is none {
    @refusals.last() is some(last) and last.place.stage == @stage and last.place.field == path
  }

  if @only is some(chosen) and not is_chosen(path, chosen) { return ideal }

  selection = if @is_explaining {
    @select_to_explain(path, kind, series, ideal)
  } else {
    select(kind, series, ideal, @accuracy)
  }

  place = Place { stage: @stage, field: path }
  match selection {
    :chosen(choice) => {
      @fields.push(Field { place, choice })
      return choice.to_float()
    }

    :not_positive =>
      @refusals.push(AccuracyRefusal { place, reason: :ordinary(:not_positive(ideal)) })
    :inaccurate(nearest, pair, percent) => {
      // It's still recorded, so that a condition which reads it isn't tried on its ideal value.
      @fields.push(Field { place, choice: :pair(Box.of(pair)) })
      @refusals.push(AccuracyRefusal { place, reason: :inaccurate(nearest, pair, percent) })
    }
  }

  none
}

// Selects as usual, and keeps what a later trial will need.
fn Survey.select_to_explain(
  edit self,
  path: Str,
  kind: Kind,
  series: Series,
  ideal: F64,
) -> Selection {
  claim if @only is none { identical(result, select(kind, series, ideal, @accuracy)) }

  if @only is none { @ideals[path] = ideal }
  if @only is none or @accuracy is none { return select(kind, series, ideal, @accuracy) }
  @remembered.get_or_insert_by(
    (kind, series, ideal.bits()),
    () => select(kind, series, ideal, @accuracy),
  )
}

// Whether this is a trial that snaps nothing in the value at `path`, which can then stay as it is.
fn Survey.passes_over(self, path: Str) -> Bool {
  @only is some(chosen) and not chosen.any(other => overlaps(path, other))
}

// Notes what each term reads, in the rules of the value at `path`. Its components are the fields
// from `start` on.
fn Survey.note_ties(edit self, path: Str, start: Int, rules: [Rule]) {
  if @only is not none or rules.is_empty() { return }

  components = @fields[start..].map(field => field.place.field[..])
  if components.size <= 1 { return }
  for rule in rules {
    for term in rule.terms {
      @ties.push(Tie { start, paths: paths_read(term.trails, path, components) })
    }
  }
}

// Records why the value at `path` breaks its own rules. Its components are the fields from `start`
// on, and Inquiry.refusals explains the rest.
fn Survey.refuse(
  edit self,
  path: Str,
  start: Int,
  rules: [Rule],
  broken: Int?,
  attempt: fn(edit Survey) fails Unbuilt,
) {
  claim @stage == old @stage, @accuracy == old @accuracy, @only == old @only, @fields == old @fields
  claim @is_explaining == old @is_explaining
  claim @refusals.size >= old @refusals.size + if broken is none { 0 } else { 1 }

  trial = Survey { stage: @stage, accuracy: @accuracy, is_explaining: true }
  if @is_explaining { @note_ties(path, start, rules) }
  ties = @ties[@ties.partition_point(tie => tie.start < start)..]
  var inquiry = Inquiry { path, rules, fields: @fields[start..], ideals: @ideals, ties, trial }
  if @is_explaining and @only is none {
    @refusals.append(inquiry.refusals(broken, attempt))
  } else if broken is some(at) {
    // Other surveys only have to know which value broke, so they start no trials.
    @refusals.push(inquiry.refusal(path, at))
  }
}

// A value couldn't be built from its snapped parts. `rule` is the first of its own that they broke,
// or none if one of them was refused.
data Unbuilt { rule: Int? }
