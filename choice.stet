// What a component is built from.
import ./accuracy { Accuracy, is_within_accuracy }
import ./part { Kind, Pair, Part }
import ./series { Series }
import ./snap { Ideal }

pub type Choice = single(Part) | pair(Pair)

pub type Selection =
  | chosen(Choice)
  | not_positive
  | inaccurate(nearest: Part, pair: Pair, percent: F64)

// Chooses the nearest member if it will do, or else the nearest pair if that will.
pub fn select(kind: Kind, series: Series, ideal: F64, accuracy: Accuracy?) -> Selection {
  part = Part.nearest(kind, series, ideal) else return :not_positive
  wanted = accuracy else return :chosen(:single(part))
  if Choice.single(part).is_within(wanted, ideal) { return :chosen(:single(part)) }

  pair = Pair.nearest(kind, series, ideal) else return :not_positive
  choice = Choice.pair(pair)
  if choice.is_within(wanted, ideal) {
    :chosen(choice)
  } else {
    :inaccurate(part, pair, wanted.percent())
  }
}

pub fn Choice.to_float(self) -> F64 {
  match self {
    :single(part) => part.to_float()
    :pair(pair) => pair.to_float()
  }
}

fn Choice.is_within(self, accuracy: Accuracy, ideal: F64) -> Bool {
  claim result == is_near(self, accuracy, ideal)

  (digits, exponent) = match self {
    :single(part) => (Int(part.value.mantissa), Int(part.value.exponent))
    :pair(pair) => pair.sum()
  }

  accuracy.allows(Ideal.from_float(ideal) else return false, digits, exponent)
}

// Whether the parts' exact values add up to within the accuracy of the decimal that `ideal` prints
// as.
pub spec fn is_near(choice: Choice, accuracy: Accuracy, ideal: F64) -> Bool {
  total = match choice {
    :single(part) => part.exact_value()
    :pair(pair) => pair.larger.exact_value() + pair.smaller.exact_value()
  }

  ideal.decimal_digits() is some((digits, exponent))
    and digits > 0
    and is_within_accuracy(accuracy, Ideal { digits, exponent }, total)
}
