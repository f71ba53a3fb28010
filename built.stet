// Gives a stage back with the values that a sheet would order for it.
part of partsheet

// Returns the stage with each component holding its part's value, and its other data as it was. It
// fails as `Sheet.add` would. The name is only for the places of the refusals.
pub fn as_built<T: Stage>(name: Str, stage: T) -> T fails Refused {
  from stage
  claim succeeds == (stage.as_built(none) is not none)
  claim if succeeds { identical(some(result), stage.as_built(none)) }
  claim if fails Refused(refused) { not refused.refusals.is_empty() }

  Survey { stage: name }.give_back(stage) catch refused { fail refused.into_ordinary() }
}

// The same for `Sheet.add_within`. A component that gets a pair holds its sum.
pub fn as_built_within<T: Stage>(name: Str, stage: T, percent: F64) -> T fails AccuracyRefused {
  from stage
  spec wanted = Accuracy.from_percent(percent)

  claim succeeds == (wanted is not none and stage.as_built(wanted) is not none)
  claim if succeeds { identical(some(result), stage.as_built(wanted)) }
  claim if fails AccuracyRefused(refused) { not refused.refusals.is_empty() }

  Survey.within(name, percent).give_back(stage)
}

fn Survey.give_back<T: Stage>(take self, stage: T) -> T fails AccuracyRefused {
  from stage

  _ = keeps_every_field<T>
  var survey = self
  survey.read(stage)
}

// Naming this stops the build if a T could hold a skipped field, which would come back as its
// default.
const keeps_every_field<T: Stage>: Bool = refuse_if_skipping(layout_of<T>())

fn refuse_if_skipping(layout: Layout) -> Bool fails type_parts.Refused {
  field = first_skipped_field(layout) else return true
  fail type_parts.Refused {
    message: "This stage can't be given back as built, since the skipped field `{field}` would "
      + "lose its value. Keep that field outside the stage, or give it a type that can be read.",
  }
}
