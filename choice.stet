// What a component is built from.
import ./part { Pair, Part }

pub type Choice = single(Part) | pair(Pair)

pub fn Choice.to_float(self) -> F64 {
  match self {
    :single(part) => part.to_float()
    :pair(pair) => pair.to_float()
  }
}
