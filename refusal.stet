// Why a stage can't go on the sheet.
import ./part { Pair, Part }
import ./tally { Place }

// `not_positive` holds an ideal value that has no nearest member: zero, a negative, an infinity or
// NaN. `out_of_range` holds the part that a field snapped to, and the condition that it breaks.
// `broken_condition` is for a condition that fails on snapped values, but isn't on one component.
pub type Reason = not_positive(F64) | out_of_range(Part, Text) | broken_condition(Text)

pub data Refusal { place: Place, reason: Reason }

// What's wrong with one stage. There's at least one refusal.
pub data Refused { refusals: List<Refusal> }

Refusal is Shown {
  fn text(self) -> Text {
    match @reason {
      :not_positive(ideal) => "{@place}: {ideal} isn't a positive, finite value"
      :out_of_range(part, condition) => "{@place}: snaps to {part}, out of range ({condition})"
      :broken_condition(condition) => "{@place}: the snapped values break a condition ({condition})"
    }
  }
}

Refused is Shown {
  fn text(self) -> Text { @refusals.map(refusal => "{refusal}").join("; ") }
}

// The reasons of a call that's given an accuracy. They aren't cases of Reason, since a caller that
// matches on all of those would stop building.
pub type AccuracyReason =
  // One that needs no accuracy to happen.
  | ordinary(Reason)
  // Neither the nearest member nor the nearest pair is within the accuracy.
  | inaccurate(nearest: Part, pair: Pair, percent: F64)
  // The pair's sum breaks this condition.
  | pair_out_of_range(Pair, Text)
  // This accuracy is negative, infinite or NaN.
  | invalid_accuracy(F64)

pub data AccuracyRefusal { place: Place, reason: AccuracyReason }

// What's wrong with one stage at an accuracy. There's at least one refusal.
pub data AccuracyRefused { refusals: List<AccuracyRefusal> }

// The same refusals, for a call that had no accuracy.
internal fn AccuracyRefused.into_ordinary(take self) -> Refused {
  claim result.refusals.size == (old self).refusals.size

  var refusals = List<Refusal>()
  for refusal in take @refusals {
    AccuracyRefusal { place, reason } = take refusal
    :ordinary(ordinary) = take reason else panic("the other reasons need an accuracy")
    refusals.push(Refusal { place, reason: ordinary })
  }

  Refused { refusals }
}

AccuracyRefusal is Shown {
  fn text(self) -> Text {
    match @reason {
      :ordinary(reason) => "{Refusal { place: @place, reason }}"
      :inaccurate(nearest, pair, percent) =>
        "{@place}: neither {nearest} nor {pair} is within {percent}%"
      :pair_out_of_range(pair, condition) => "{@place}: snaps to {pair}, out of range ({condition})"
      :invalid_accuracy(percent) =>
        "{@place}: the accuracy {percent}% isn't a finite number, zero or more"
    }
  }
}

AccuracyRefused is Shown {
  fn text(self) -> Text { @refusals.map(refusal => "{refusal}").join("; ") }
}
