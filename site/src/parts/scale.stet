// Drawing to scale.

// Where a time or a length falls on a scale from 0 to `span`, in percent.
pub fn percent(amount: Int, span: Int) -> F64 {
  (F64(amount) * 10_000.0 / F64(max(span, 1))).round() / 100.0
}
