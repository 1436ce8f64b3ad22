fn blocks(pairs: [(Int, Int)]) -> List<SquaredError> {
  pairs.map(((total, weight)) => SquaredError { total, weight })
}

fn is_less(a: [(Int, Int)], b: [(Int, Int)]) -> Bool {
  SquaredError.adds_up_to_less(blocks(a), blocks(b))
}

expect is_less([(3, 1)], [(-2, 1)])
expect not is_less([], [])

test "sums of unlike fractions can tie" {
  parts = [(1, 2), (-1, 3), (1, 6)]
  expect not is_less(parts, [(1, 1)]) and not is_less([(1, 1)], parts)
}

test "a difference that's too small for floats still decides" {
  n = 1 << 61
  more = [(n, 1), (1, n)]
  less = [(n, 1), (1, n + 1)]
  expect is_less(more, less) and not is_less(less, more)
}

// Floats near 2^60 are 256 apart. So each saving of 11² is lost, and each of 12² counts as 256.
test "rounding that builds up over many blocks doesn't decide" {
  small = each(11, 12)
  root = each(2, 5, 30, 200)
  extra = each(-1, 0, 1)
  many = [(1 << 30, 1)].list() + List.filled(root * root, (small, 1))
  few = [(1 << 30, 1), (small * root + extra, 1)]
  expect is_less(many, few) == (extra < 0)
  expect is_less(few, many) == (extra > 0)
}

type Total = Int where -6 <= it <= 6
type Sixth = Int where 1 <= it <= 6

test "small savings are compared exactly, even beside a huge one" (
  a: [(Total, Sixth)],
  b: [(Total, Sixth)],
  common: Int,
) {
  // Every weight divides 60.
  a_saving = a.sum(((total, weight)) => total * total * 60 / weight)
  b_saving = b.sum(((total, weight)) => total * total * 60 / weight)
  left = a.map(((total, weight)) => (Int(total), Int(weight))) + [(common, 7)]
  right = b.map(((total, weight)) => (Int(total), Int(weight))) + [(common, 7)]
  expect is_less(left, right) == (a_saving > b_saving)
  expect saves_more(blocks(left), blocks(right)) == (a_saving > b_saving)
}
