// Compares the absolute errors of two fits or tables, exactly.

part of medians

type AbsoluteError { amount: i128 }

AbsoluteError is Cost {
  fn adds_up_to_less(a: [AbsoluteError], b: [AbsoluteError]) -> Bool {
    claim succeeds and result == (a.sum(error => error.amount) < b.sum(error => error.amount))

    wide_sum(a) < wide_sum(b)
  }

  spec fn can_be_nan() -> Bool { false }
  spec fn scaled(self, scale: Int) -> Int { scale * @amount }
}

AbsoluteError is ExactError {
  fn rounded(self) -> Integer { Integer.from_i128(@amount).shl(grouping.fraction_bits) }
  fn is_sum_less(a: [AbsoluteError], b: [AbsoluteError]) -> Bool { wide_sum(a) < wide_sum(b) }
  spec fn scale() -> Int { 1 }
  spec fn exact(self) -> Int { @amount }
}

// Returns a sum's high bits and its low 64, so that no list of errors can overflow it.
fn wide_sum(errors: [AbsoluteError]) -> (i128, u64) {
  claim (result.0 << 64) + result.1 == errors.sum(error => error.amount)

  high = errors.sum(error => error.amount >> 64)
  low = errors.sum(error => i128(u64.wrap(error.amount)))
  (high + (low >> 64), u64.wrap(low))
}
