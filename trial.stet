// A reading of one value that snaps just some of its components, and leaves the others ideal.
// blame.stet runs these. They only decide what a refusal says, and never whether there is one.
part of partsheet

type Trial {
  accuracy: Accuracy?,
  // It snaps what's within these paths.
  chosen: List<Text> = [],
  // The paths of the values that it has turned down.
  refused: List<Text> = [],
  // Hundreds of runs may snap the same values, so it remembers the searches for pairs.
  remembered: Map<(Kind, Series, u64), Selection> = Map(),
}

// Builds the value by `attempt`, with just what's within these paths snapped.
fn Trial.run(edit self, paths: [Text], attempt: fn(edit Trial) fails Unbuilt) fails Unbuilt {
  @chosen = copy paths
  @refused.clear()
  attempt(edit self)
}

Trial is Reader {
  snaps_all = false

  fn snap(edit self, path: Str, kind: Kind, series: Series, ideal: F64) -> F64? {
    claim if result is none { @refused.last() is some(last) and last == path }

    if not is_chosen(path, @chosen) { return ideal }

    selection = if @accuracy is none {
      select(kind, series, ideal, none)
    } else {
      key = (kind, series, ideal.bits())
      @remembered.get_or_insert_by(key, () => select(kind, series, ideal, @accuracy))
    }

    if selection is :chosen(choice) { return choice.to_float() }
    @refused.push(path)
    none
  }

  fn build<T>(
    edit self,
    path: Str,
    _rules: [Rule],
    rebuild: fn(edit Trial) -> T fails Unbuilt,
    _attempt: fn(edit Trial) -> T fails Unbuilt,
  ) -> T? {
    rebuild(edit self) catch unbuilt {
      if unbuilt.rule is not none { @refused.push(path) }
      none
    }
  }

  // These have to be the same paths as its diagnosis has.
  fn entry_path(path: Str, key: any Shown) -> Text { Diagnosis.entry_path(path, key) }

  fn passes_over(self, path: Str) -> Bool { not @chosen.any(other => overlaps(path, other)) }

  spec fn progress(self) -> Progress {
    Progress { accuracy: @accuracy, chosen: @chosen, refusal_count: @refused.size }
  }
}

fn is_chosen(path: Str, chosen: [Text]) -> Bool { chosen.any(outer => is_within(path, outer)) }
