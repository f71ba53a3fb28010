// Finds the components that are at fault when a value's own conditions break.
//
// Building a value only tells the first condition that it breaks. So this runs trials, each of
// which builds the value with just some of its components snapped. They only decide what a refusal
// says, and never whether a stage is accepted.
part of partsheet

// A record or a refined value that couldn't be built from its snapped parts.
type Inquiry {
  stage: Str,
  path: Str,
  rules: [type_parts.Rule],
  // The components inside it.
  fields: [Field],
}

// Returns a refusal for each component that breaks one of the rules, in the order of the fields.
// `broken` is the first rule that the snapped parts break together. It's none if a part was
// refused, so that they couldn't be tried together. `attempt` builds the value under a trial.
fn Inquiry.refusals(self, broken: Int?, attempt: fn(edit Survey) fails Unbuilt) -> List<Refusal> {
  claim if broken is not none { not result.is_empty() }

  var refusals = List<Refusal>()
  if broken is some(at) { refusals = @blame(at, attempt) }
  for at in (broken else -1) + 1..@rules.size {
    if @breaking_trial(at, @paths_read(at), attempt) is not none {
      refusals.append(@blame(at, attempt))
    }
  }

  refusals.sort_by(refusal => @last_field_in(refusal.place.field) else @fields.size)
  refusals
}

// Refuses each value that breaks this rule alone. If none does, it refuses whatever holds them all.
fn Inquiry.blame(self, at: Int, attempt: fn(edit Survey) fails Unbuilt) -> List<Refusal> {
  claim not result.is_empty()

  suspects = @suspects(at)
  if suspects.size > 1 {
    culprits = suspects.filter(suspect => {
      chosen = @breaking_trial(at, [copy suspect], attempt) else return false
      suspects.all(other => other == suspect or not is_chosen(other, chosen))
    })

    if not culprits.is_empty() { return culprits.map(culprit => @refusal(culprit, at)) }
  }

  var holder: Str = suspects.first() else @path
  for suspect in suspects { holder = shared_path(holder, suspect) }
  [@refusal(holder, at)]
}

// The components that a rule may read. A list that it reads as a whole is one suspect, since a
// trial for each item would take quadratic time.
fn Inquiry.suspects(self, at: Int) -> List<Text> {
  var suspects = Set<Text>()
  for outer in @paths_read(at) {
    for field in @fields {
      inner = field.place.field
      if is_within(inner, outer) { suspects.add(collection_path(inner, outer)) }
    }
  }

  suspects.keys()
}

// Looks for a trial that snaps these paths and breaks this rule, and returns all that it snapped.
// Another condition may break first, as `r1 == r2` does when only r1 is snapped. Then what that one
// reads is snapped too, until there's nothing more to add.
fn Inquiry.breaking_trial(
  self,
  at: Int,
  take paths: List<Text>,
  attempt: fn(edit Survey) fails Unbuilt,
) -> List<Text>? {
  var chosen = paths
  loop {
    var trial = Survey { stage: @stage, only: chosen }
    var in_the_way = List<Text>()
    attempt(edit trial) catch unbuilt {
      match unbuilt.rule {
        none => in_the_way = trial.refusals.map(refusal => refusal.place.field)
        some(first) if first < at => in_the_way = @paths_read(first)
        some(first) => return if first == at { chosen } else { none }
      }
    }

    more = in_the_way.filter(path => not is_chosen(path, chosen))
    if more.is_empty() { return none }
    chosen.append(more)
  }
}

fn is_chosen(path: Str, chosen: [Text]) -> Bool { chosen.any(outer => is_within(path, outer)) }

fn Inquiry.paths_read(self, at: Int) -> List<Text> {
  paths_read(@rule(at).source, @path, @fields.map(field => field.place.field))
}

fn Inquiry.refusal(self, path: Str, at: Int) -> Refusal {
  rule = @rule(at)
  condition: Text = rule.message else rule.source
  reason: Reason = if @fields.first_where(field => field.place.field == path) is some(field) {
    :out_of_range(field.part, condition)
  } else {
    :broken_condition(condition)
  }

  Refusal { place: Place { stage: @stage, field: path }, reason }
}

fn Inquiry.last_field_in(self, path: Str) -> Int? {
  @fields.find_last_where(field => is_within(field.place.field, path))
}

fn Inquiry.rule(self, at: Int) -> type_parts.Rule {
  @rules.get(at) else panic("only a rule that the type has can be unmet")
}
