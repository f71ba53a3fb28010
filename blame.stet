// Finds the components that are at fault when a value's own conditions break.
//
// Building a value only tells the first condition that it breaks. So this runs trials, each of
// which builds the value with just some of its components snapped. They only decide what a refusal
// says, and never whether a stage is accepted.
part of partsheet

// A record or a refined value that couldn't be built from its snapped parts.
type Inquiry {
  path: Str,
  rules: [Rule],
  // The components inside it.
  fields: [Field],
  // The ideal value of each of those, by its path.
  ideals: read Map<Text, F64>,
  // The survey that each trial uses in turn.
  trial: Survey,
}

// Returns a refusal for each component that breaks one of the rules, in the order of the fields.
// `broken` is the first rule that the snapped parts break together. It's none if a part was
// refused, so that they couldn't be tried together. `attempt` builds the value under a trial.
fn Inquiry.refusals(
  edit self,
  broken: Int?,
  attempt: fn(edit Survey) fails Unbuilt,
) -> List<AccuracyRefusal> {
  claim if broken is not none { not result.is_empty() }

  var refusals = List<AccuracyRefusal>()
  if broken is some(at) { refusals = @blame(at, attempt) }
  for at in (broken else -1) + 1..@rules.size {
    if @verdict(at, @paths_read(at), attempt) is :breaks(_) { refusals.append(@blame(at, attempt)) }
  }

  refusals.sort_by(refusal => @last_field_in(refusal.place.field) else @fields.size)
  refusals
}

// Refuses each place that's at fault. If none is by itself, it refuses whatever holds them all.
fn Inquiry.blame(
  edit self,
  at: Int,
  attempt: fn(edit Survey) fails Unbuilt,
) -> List<AccuracyRefusal> {
  claim not result.is_empty()

  suspects = @suspects(at)
  if suspects.size > 1 {
    places = places_at_fault(suspects, copy @path, paths => @verdict(at, copy paths, attempt))
    if not places.is_empty() { return places.map(place => @refusal(place, at)) }
  }

  var holder: Str = suspects.first()?.path else @path
  for suspect in suspects { holder = shared_path(holder, suspect.path) }
  [@refusal(holder, at)]
}

// The components that a rule may read. In a large value, each list is one suspect.
fn Inquiry.suspects(self, at: Int) -> List<Suspect> {
  var suspects = Map<Text, Suspect>()
  for outer in @paths_read(at) {
    is_long = @fields.count(field => is_within(field.place.field, outer)) > max_itemized
    for field in @fields {
      inner = field.place.field
      if not is_within(inner, outer) { continue }

      path: Str = if is_long { collection_path(inner, outer) } else { inner }
      _ = suspects.get_or_insert_by(path, () => {
        if path != inner { return Suspect { path } }
        ideal = @ideals.get(path) else panic("every component has an ideal value")
        Suspect { path, ideal, snapped: field.choice.to_float() }
      })
    }
  }

  suspects.values()
}

// Tests this rule in a trial that snaps these paths. Another condition may break first, as
// `r1 == r2` does when only r1 is snapped. Then what that one reads is snapped too, until there's
// nothing more to add.
fn Inquiry.verdict(
  edit self,
  at: Int,
  take paths: List<Text>,
  attempt: fn(edit Survey) fails Unbuilt,
) -> Verdict {
  var chosen = paths
  loop {
    @trial.only = chosen
    @trial.fields.clear()
    @trial.refusals.clear()
    attempt(edit @trial) catch unbuilt {
      in_the_way = match unbuilt.rule {
        none => @trial.refusals.map(refusal => refusal.place.field)
        some(first) if first < at => @paths_read(first)
        some(first) => return if first == at { :breaks(chosen) } else { :holds }
      }

      more = in_the_way.filter(path => not is_chosen(path, chosen))
      if more.is_empty() { return :blocked }
      chosen.append(more)
      continue
    }

    return :holds
  }
}

fn is_chosen(path: Str, chosen: [Text]) -> Bool { chosen.any(outer => is_within(path, outer)) }

fn Inquiry.paths_read(self, at: Int) -> List<Text> {
  paths_read(@rule(at).reads, @path, @fields.map(field => field.place.field[..]))
}

fn Inquiry.refusal(self, path: Str, at: Int) -> AccuracyRefusal {
  condition = @rule(at).text
  reason: AccuracyReason = match @fields.first_where(field => field.place.field == path)?.choice {
    some(:single(part)) => :ordinary(:out_of_range(part, condition))
    some(:pair(pair)) => :pair_out_of_range(pair.value, condition)
    none => :ordinary(:broken_condition(condition))
  }

  AccuracyRefusal { place: Place { stage: @trial.stage, field: path }, reason }
}

fn Inquiry.last_field_in(self, path: Str) -> Int? {
  @fields.find_last_where(field => is_within(field.place.field, path))
}

fn Inquiry.rule(self, at: Int) -> read Rule {
  @rules.get(at) else panic("only a rule that the type has can be unmet")
}
