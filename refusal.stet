// Why a stage can't go on the sheet.
import ./part { Part }
import ./tally { Place }

// `not_positive` holds an ideal value that has no nearest member: zero, a negative, an infinity or
// NaN. `out_of_range` holds the part that a field snapped to, and the condition that it breaks.
// `broken_condition` is for a condition that fails on snapped values, but isn't on one component.
pub type Reason = not_positive(F64) | out_of_range(Part, Text) | broken_condition(Text)

pub data Refusal { place: Place, reason: Reason }

// What's wrong with one stage. There's at least one refusal.
pub data Refused { refusals: List<Refusal> }

Refusal is Shown {
  fn text(self) -> Text {
    match @reason {
      :not_positive(ideal) => "{@place}: {ideal} isn't a positive, finite value"
      :out_of_range(part, condition) => "{@place}: snaps to {part}, out of range ({condition})"
      :broken_condition(condition) => "{@place}: the snapped values break a condition ({condition})"
    }
  }
}

Refused is Shown {
  fn text(self) -> Text { @refusals.map(refusal => "{refusal}").join("; ") }
}
