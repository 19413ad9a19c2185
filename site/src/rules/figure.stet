// A derived length of time, which says how much is known about it.

pub type Figure =
  | exactly(Int)
  // It depends on something that's unknown. The parts that are known come to this much.
  | unknown(at_least: Int)
  // No length of time is enough: the system never comes back, or all of its data could go.
  | endless

// The figure itself, if it's known.
pub fn Figure.known(self) -> Int? {
  if self is :exactly(length) { length } else { none }
}

// The least that it could turn out to be, if it has an end.
pub fn Figure.least(self) -> Int? {
  match self {
    :exactly(length) | :unknown(length) => length
    :endless => none
  }
}
