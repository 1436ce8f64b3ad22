// Compares the squared errors of two fits by means, exactly.

part proofs/savings

import big { Integer }
import ./private_grouping as grouping { ExactError }
import ./peaks { Cost }
import ./rivals { Unit }
import ./weights { Weight }

// A block's squared error is the weighted sum of its values' squares, less `total² / weight`. The
// first part adds up to the same for all fits, so this stands for the second, the block's *saving*.
pub data SquaredError { total: i128, weight: Weight }

pub SquaredError is Cost {
  fn adds_up_to_less(a: [SquaredError], b: [SquaredError]) -> Bool {
    claim if floats_are_right() { succeeds and is_verdict(result, a, b) }

    clearly_saves_more(a, b) else saves_more(a, b)
  }

  spec fn can_be_nan() -> Bool { false }
  spec fn scaled(self, scale: Int) -> Int { -scale * saving(self, scale) }
}

pub SquaredError is ExactError {
  fn rounded(self) -> Integer {
    division = square(@total)
        .neg()
        .shl(grouping.fraction_bits)
        .div_rem_floor(Integer.from_int(@weight))
      else panic("a weight isn't 0")
    proof quotient_is_rounded(self, division)
    division.quotient
  }

  fn is_sum_less(a: [SquaredError], b: [SquaredError]) -> Bool {
    proof exact_errors_compare(a, b)
    saves_more(a, b)
  }

  spec fn scale() -> Int { common_factor() }
  spec fn exact(self) -> Int {
    opaque
    -saving(self, common_factor())
  }
}

// Compares in floats, and returns none if that's too close to call.
fn clearly_saves_more(a: [SquaredError], b: [SquaredError]) -> Bool? {
  tested claim if result is some(verdict) { verdict == saves_more(a, b) }

  a_saving = a.sum(approximate_saving)
  b_saving = b.sum(approximate_saving)

  // A saving is rounded five times, and a sum once more for each. None is negative, so each
  // rounding moves the sum by at most half an epsilon of itself. This allows twice that.
  doubt = (a_saving + b_saving) * F64(a.size + b.size + 5) * F64.epsilon()
  if (a_saving - b_saving).abs() > doubt { a_saving > b_saving } else { none }
}

fn approximate_saving(block: SquaredError) -> F64 {
  F64(block.total) * F64(block.total) / F64(block.weight)
}

// Denominators multiply when fractions are added, so this leaves as few to add as it can.
fn saves_more(a: [SquaredError], b: [SquaredError]) -> Bool {
  claim is_verdict(result, a, b)

  squares = net_squares_by_weight(a, b)
  var whole = Integer.from_int(0), parts = List<Fraction>()
  spec var done = 0
  for weight, numerator in squares {
    invariant done == squares.size - _rest.size()
    invariant are_proper(parts) and adds_up_to(whole, parts, squares.entry_list()[..done])

    spec before = whole
    spec earlier_parts = parts
    denominator = Integer.from_int(weight)
    division = numerator.div_rem_floor(denominator) else panic("a weight isn't 0")
    spec divided = division
    whole = whole.add(division.quotient)
    if not division.remainder.is_zero() {
      parts.push(Fraction { numerator: division.remainder, denominator })
    }

    proof division_keeps_sum(
      squares.entry_list(),
      done,
      divided,
      before,
      earlier_parts,
      whole,
      parts,
    )
    spec done += 1
  }

  proof parts_are_under_one(parts)

  // Each part is between 0 and 1, so the whole number often decides.
  if whole.sign() > 0 { return true }
  if whole.add_int(parts.size).sign() <= 0 { return false }
  rest = add_up(parts)
  proof sign_decides(whole, parts, rest)
  whole.mul(rest.denominator).add(rest.numerator).sign() > 0
}

// For each weight, returns the squares of the totals in `a`, less those in `b`.
fn net_squares_by_weight(a: [SquaredError], b: [SquaredError]) -> Map<Weight, Integer> {
  claim every unit: Unit {
    net_saving(result.entry_list(), unit.scale) == savings(a, unit.scale) - savings(b, unit.scale)
  }

  var squares = Map<Weight, Integer>()
  for at, block in a {
    invariant every unit: Unit {
      net_saving(squares.entry_list(), unit.scale) == savings(a[..at], unit.scale)
    }

    add_to(edit squares, block.weight, square(block.total))
  }

  for at, block in b {
    invariant every unit: Unit {
      net_saving(squares.entry_list(), unit.scale)
        == savings(a, unit.scale) - savings(b[..at], unit.scale)
    }

    add_to(edit squares, block.weight, square(block.total).neg())
  }

  squares
}

fn add_to(edit squares: Map<Weight, Integer>, weight: Weight, amount: Integer) {
  claim every unit: Unit {
    net_saving(squares.entry_list(), unit.scale)
      == net_saving((old squares).entry_list(), unit.scale)
        + amount.value() * share(unit.scale, weight)
  }

  spec before = squares.entry_list()
  edit net = squares.get_or_insert(weight, Integer.from_int(0))
  net = net.add(amount)
  spec after = net
  proof entry_adds_its_change(before, weight, after, amount.value())
}

fn square(total: i128) -> Integer {
  claim result.value() == total * total

  wide = Integer.from_i128(total)
  wide.mul(wide)
}

// The denominator is positive.
type Fraction { numerator: Integer, denominator: Integer }

// Adds by halves, so that only a few of the products are long.
fn add_up(parts: [Fraction]) -> Fraction {
  require parts.size > 0
  claim if are_proper(parts) { result.is_sum_of(parts) }

  if parts.size == 1 { return parts[0] }

  // allow(may-not-terminate): each call has half of the parts, so it's under 50 levels deep.
  left = add_up(parts[..parts.size / 2])
  right = add_up(parts[parts.size / 2..])
  sum = Fraction {
    numerator: left.numerator.mul(right.denominator).add(right.numerator.mul(left.denominator)),
    denominator: left.denominator.mul(right.denominator),
  }

  proof if are_proper(parts) { halves_add_up(parts, parts.size / 2, left, right, sum) }
  sum
}

// Whenever the floats give a verdict, it's the right one. The prover can't follow rounding in
// numbers this large, so this is only tested, and the claims that need it have it as their
// condition.
pub spec fn floats_are_right() -> Bool {
  opaque
  every a: List<SquaredError> {
    every b: List<SquaredError> {
      if clearly_saves_more(a, b) is some(verdict) { is_verdict(verdict, a, b) }
    }
  }
}

// The verdict is true just when `a` saves strictly more than `b`.
spec fn is_verdict(verdict: Bool, a: [SquaredError], b: [SquaredError]) -> Bool {
  every unit: Unit {
    if is_common(unit.scale) { verdict == (savings(a, unit.scale) > savings(b, unit.scale)) }
  }
}

// Every weight divides the scale, so all savings are whole numbers in units of `1 / scale`.
pub spec fn is_common(scale: Int) -> Bool {
  opaque
  scale > 0 and every weight: Weight { scale % weight == 0 }
}

spec fn savings(blocks: [SquaredError], scale: Int) -> Int {
  blocks.sum(block => saving(block, scale))
}

spec fn saving(block: SquaredError, scale: Int) -> Int {
  block.total * block.total * share(scale, block.weight)
}

pub spec fn share(scale: Int, weight: Int) -> Int {
  opaque

  claim if is_common(scale) and 1 <= weight <= Int.max_value() {
    result > 0 and result * weight == scale
  }

  if weight > 0 { scale / weight } else { 0 }
}
