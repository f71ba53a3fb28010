// Finds the components that are at fault when a value's own conditions break.
//
// Building a value only tells the first condition that it breaks. So an inquiry runs trials, each
// of which builds the value with just some of its components snapped. It has three passes:
// 1. `set_aside_harmless_values` finds what can be snapped without breaking anything. This comes
//    first so that the later passes never snap those values apart, which could make a helper panic.
// 2. `verdict` tries each later rule with all that it reads snapped, to see whether it breaks too.
// 3. `blame` narrows each broken rule down to its places, by the search in culprits.stet. That
//    takes the most trials, so it's only done for a rule that's known to break.
part of partsheet

// The most components in a value that a condition names, for each to be a suspect. Trying them one
// by one takes quadratic time, so in a larger value each list is a single suspect.
const max_itemized = 100

// The most values that are followed from a term through its ties, since each pass over the ties
// looks at all of them. If there are more, none of them is set aside.
const max_tied = 100

// A record or a refined value that couldn't be built from its snapped parts.
type Inquiry {
  stage: Str,
  path: Str,
  rules: [Rule],
  // The components inside it.
  components: [Snapped],
  // The ideal value of each of those, by its path.
  ideals: read Map<Text, F64>,
  // The ties of its own rules, and then all of its ties, including those of the values inside it.
  own_ties: [Tie],
  ties: [Tie],
  // The values that the first pass found harmless. They're no rule's suspects.
  set_aside: List<Text> = [],
  trial: Trial,
}

// Returns a refusal for each component that breaks one of the rules, in the order of the fields.
// `broken` is the first rule that the snapped parts break together. It's none if a part was
// refused, so that they couldn't be tried together. `attempt` builds the value under a trial.
fn Inquiry.refusals(
  edit self,
  broken: Int?,
  attempt: fn(edit Trial) fails Unbuilt,
) -> List<AccuracyRefusal> {
  claim if broken is not none { not result.is_empty() }

  @set_aside_harmless_values(attempt)
  var refusals = List<AccuracyRefusal>()
  if broken is some(at) { refusals = @blame(at, attempt) }
  for at in (broken else -1) + 1..@rules.size {
    if @verdict(at, @paths_read(at), attempt) is :breaks(_) { refusals.append(@blame(at, attempt)) }
  }

  refusals.sort_by(refusal => @last_field_in(refusal.place.field) else @components.size)
  refusals
}

// Tries what each term reads, along with all that's tied to it, so that no term sees some of its
// values snapped and others not. A helper may rely on something that's only true of such a whole,
// such as `low <= high`, and panic otherwise.
fn Inquiry.set_aside_harmless_values(edit self, attempt: fn(edit Trial) fails Unbuilt) {
  var tried = List<Text>()

  // Only what its own terms read can be a suspect here. The ties further in just widen a group.
  for tie in @own_ties {
    if tie.paths.all(path => is_chosen(path, tried)) { continue }
    group = @tied_to(tie.paths) else continue
    tried.extend(group)
    @trial.run(group, attempt) catch _ { continue }
    @set_aside.extend(group)
  }
}

// These values, and all that are tied to them by a chain of terms. It's none if there are too many.
fn Inquiry.tied_to(self, paths: [Text]) -> List<Text>? {
  var group = copy paths
  loop {
    size = group.size
    for tie in reverse @ties {
      if not tie.paths.any(path => group.any(other => overlaps(path, other))) { continue }
      group.append(tie.paths.filter(path => not is_chosen(path, group)))
      if group.size > max_tied { return none }
    }

    if group.size == size { return group }
  }
}

// Refuses each place that's at fault. If none is by itself, it refuses whatever holds them all.
fn Inquiry.blame(
  edit self,
  at: Int,
  attempt: fn(edit Trial) fails Unbuilt,
) -> List<AccuracyRefusal> {
  claim not result.is_empty()

  suspects = @suspects(at)
  if suspects.size > 1 {
    places = places_at_fault(suspects, copy @path, paths => @verdict(at, copy paths, attempt))
    if not places.is_empty() { return places.map(place => @refusal(place, at)) }
  }

  var holder: Str = suspects.first()?.path else @path
  for suspect in suspects { holder = shared_path(holder, suspect.path) }
  [@refusal(holder, at)]
}

// The components that a rule may read. In a large value, each list is one suspect.
fn Inquiry.suspects(self, at: Int) -> List<Suspect> {
  var suspects = Map<Text, Suspect>()
  for outer in @paths_read(at) {
    is_long = @components.count(component => is_within(component.path, outer)) > max_itemized
    for component in @components {
      inner = component.path
      if not is_within(inner, outer) { continue }

      path: Str = if is_long { collection_path(inner, outer) } else { inner }
      _ = suspects.get_or_insert_by(path, () => {
        if path != inner { return Suspect { path, shift: none } }
        ideal = @ideals.get(path) else panic("every component has an ideal value")
        Suspect { path, shift: Shift { ideal, snapped: component.choice.to_float() } }
      })
    }
  }

  suspects.values()
}

// Tests this rule in a trial that snaps these paths. Another condition may break first, as
// `r1 == r2` does when only r1 is snapped. Then what that one reads is snapped too, until there's
// nothing more to add.
fn Inquiry.verdict(
  edit self,
  at: Int,
  take paths: List<Text>,
  attempt: fn(edit Trial) fails Unbuilt,
) -> Verdict {
  var chosen = paths
  loop {
    @trial.run(chosen, attempt) catch unbuilt {
      in_the_way = match unbuilt.rule {
        none => copy @trial.refused
        some(first) if first < at => @paths_read(first)
        some(first) => return if first == at { :breaks(chosen) } else { :holds }
      }

      more = in_the_way.filter(path => not is_chosen(path, chosen))
      if more.is_empty() { return :blocked }
      chosen.append(more)
      continue
    }

    return :holds
  }
}

// The values that a rule may read, apart from those that are set aside.
fn Inquiry.paths_read(self, at: Int) -> List<Text> {
  trails = @rule(at).terms.flat_map(term => term.trails)
  paths_read(trails, @path, @components.map(component => component.path[..]))
    .filter(path => not is_chosen(path, @set_aside))
}

fn Inquiry.refusal(self, path: Str, at: Int) -> AccuracyRefusal {
  condition = @rule(at).text
  refused = @components.first_where(component => component.path == path)
  reason: AccuracyReason = match refused?.choice {
    some(:single(part)) => :ordinary(:out_of_range(part, condition))
    some(:pair(pair)) => :pair_out_of_range(pair, condition)
    none => :ordinary(:broken_condition(condition))
  }

  AccuracyRefusal { place: Place { stage: @stage, field: path }, reason }
}

fn Inquiry.last_field_in(self, path: Str) -> Int? {
  @components.find_last_where(component => is_within(component.path, path))
}

fn Inquiry.rule(self, at: Int) -> read Rule {
  @rules.get(at) else panic("only a rule that the type has can be unmet")
}
