// The second reading of a stage, which finds out why its survey turned it down.
//
// Finding what's at fault takes paths apart, so from here on a Map's keys are escaped in them. The
// refusals get the keys back as they print.
part of partsheet

type Diagnosis {
  stage: Text,
  accuracy: Accuracy?,
  // Each component so far that has a nearest part or pair, even one that misses the accuracy.
  components: List<Snapped> = [],
  // Each component's ideal value, by its path.
  ideals: Map<Text, F64> = Map(),
  // The ties so far. A value's own come after those of the values inside it.
  ties: List<Tie> = [],
  refusals: List<AccuracyRefusal> = [],
}

data Snapped { path: Text, choice: Choice }

// The values that one term of a condition reads together.
data Tie { paths: List<Text> }

// The failure for a stage that its survey turned down. `diagnose` is only proved for the sample
// stages, so this checks that there's a refusal.
fn why_refused(name: Str, stage: any Stage, accuracy: Accuracy?) -> AccuracyRefused {
  claim not result.refusals.is_empty()

  refusals = diagnose(name, stage, accuracy)
  if refusals.is_empty() { panic("a stage that isn't accepted has a refusal") }
  AccuracyRefused { refusals }
}

fn diagnose(name: Str, stage: any Stage, accuracy: Accuracy?) -> List<AccuracyRefusal> {
  claim result.is_empty() == (stage.as_built(accuracy) is not none)

  var diagnosis = Diagnosis { stage: name, accuracy }
  _ = stage.snapped("", edit diagnosis)
  for edit refusal in diagnosis.refusals { refusal.place.field = unescaped(refusal.place.field) }
  diagnosis.refusals
}

Diagnosis is Reader {
  fn snap(edit self, path: Str, kind: Kind, series: Series, ideal: F64) -> F64? {
    claim if result is none {
      @refusals.last() is some(last) and last.place.stage == @stage and last.place.field == path
    }

    @ideals[path] = ideal
    reason: AccuracyReason = match select(kind, series, ideal, @accuracy) {
      :chosen(choice) => {
        @components.push(Snapped { path, choice })
        return choice.to_float()
      }

      :not_positive => :ordinary(:not_positive(ideal))
      :inaccurate(nearest, pair, percent) => {
        // It's still recorded, so that a condition which reads it isn't tried on its ideal value.
        @components.push(Snapped { path, choice: :pair(pair) })
        :inaccurate(nearest, pair, percent)
      }
    }

    @refusals.push(AccuracyRefusal { place: Place { stage: @stage, field: path }, reason })
    none
  }

  fn build<T>(
    edit self,
    path: Str,
    rules: [Rule],
    rebuild: fn(edit Diagnosis) -> T fails Unbuilt,
    attempt: fn(edit Trial) -> T fails Unbuilt,
  ) -> T? {
    start = Start { component: @components.size, tie: @ties.size }
    built = rebuild(edit self) catch unbuilt {
      @refuse(path, start, rules, unbuilt.rule, (edit trial) => { _ = attempt(edit trial) })
      return none
    }

    @ties.append(ties_of(rules, path, @components[start.component..]))
    built
  }

  fn entry_path(path: Str, key: any Shown) -> Text { "{path}[{escaped("{key}")}]" }

  spec fn progress(self) -> Progress {
    Progress { stage: @stage, accuracy: @accuracy, refusal_count: @refusals.size }
  }
}

// Where one value's components and ties begin in a diagnosis.
data Start { component: Int, tie: Int }

// Records why the value at `path` breaks its own rules, if it does. Inquiry.refusals explains the
// last two arguments.
fn Diagnosis.refuse(
  edit self,
  path: Str,
  start: Start,
  rules: [Rule],
  broken: Int?,
  attempt: fn(edit Trial) fails Unbuilt,
) {
  claim @stage == old @stage, @accuracy == old @accuracy, @components == old @components
  claim @refusals.size >= old @refusals.size + if broken is none { 0 } else { 1 }

  if broken is none and rules.is_empty() { return }

  components = @components[start.component..]
  first_own_tie = @ties.size
  @ties.append(ties_of(rules, path, components))
  var inquiry = Inquiry {
    stage: @stage,
    path,
    rules,
    components,
    ideals: @ideals,
    own_ties: @ties[first_own_tie..],
    ties: @ties[start.tie..],
    trial: Trial { accuracy: @accuracy },
  }

  @refusals.append(inquiry.refusals(broken, attempt))
}

// A tie for each term in the rules of the value at `path`, unless there's nothing to tie together.
fn ties_of(rules: [Rule], path: Str, components: [Snapped]) -> List<Tie> {
  var ties = List<Tie>()
  if rules.is_empty() or components.size <= 1 { return ties }

  paths = components.map(component => component.path[..])
  for rule in rules {
    for term in rule.terms {
      ties.push(Tie { paths: paths_read(term.trails, path, paths) })
    }
  }

  ties
}
