// The first reading of a stage, and the only one that an accepted stage gets.
part of partsheet

// `fields` has what's to be ordered for each component so far.
type Survey { stage: Text, accuracy: Accuracy? = none, fields: List<Field> = [] }

fn Survey.within(stage: Str, percent: F64) -> Survey fails AccuracyRefused {
  accuracy = Accuracy.from_percent(percent) else {
    place = Place { stage, field: "" }
    fail AccuracyRefused {
      refusals: [AccuracyRefusal { place, reason: :invalid_accuracy(percent) }],
    }
  }

  Survey { stage, accuracy }
}

// Returns the stage with its components snapped, or fails with what's wrong with it.
fn Survey.read<T: Stage>(edit self, stage: T) -> T fails AccuracyRefused {
  from stage
  claim succeeds == (stage.as_built(old @accuracy) is not none)
  claim if fails AccuracyRefused(refused) { not refused.refusals.is_empty() }
  claim if succeeds {
    identical(some(result), stage.as_built(old @accuracy))
      and listed(@fields) == listed(old @fields) + stage.components(old @stage, "", old @accuracy)
  }

  stage.snapped("", edit self) else {
    // A long stage's fields would otherwise take up memory all through its diagnosis.
    @fields = []
    fail why_refused(@stage, stage, @accuracy)
  }
}

Survey is Reader {
  orders_parts = true

  fn snap(edit self, path: Str, kind: Kind, series: Series, ideal: F64) -> F64? {
    :chosen(choice) = select(kind, series, ideal, @accuracy) else return none
    place = Place { stage: @stage, field: path }
    @fields.push(Field { place, parts: Parts.from_choice(choice) })
    choice.to_float()
  }

  fn build<T>(
    edit self,
    _path: Str,
    _rules: [Rule],
    rebuild: fn(edit Survey) -> T fails Unbuilt,
    _attempt: fn(edit Trial) -> T fails Unbuilt,
  ) -> T? {
    rebuild(edit self) catch _ { none }
  }

  fn entry_path(path: Str, key: any Shown) -> Text { "{path}[{key}]" }

  spec fn progress(self) -> Progress {
    Progress { stage: @stage, accuracy: @accuracy, ordered: listed(@fields) }
  }
}
