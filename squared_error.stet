// Compares the squared errors of two fits by means, exactly.

import big { Integer }
import ./peaks { Cost }
import ./weights { Weight }

// A block's squared error is the weighted sum of its values' squares, less `total² / weight`. The
// first part adds up to the same for all fits, so this stands for the second, the block's *saving*.
pub data SquaredError { total: i128, weight: Weight }

pub SquaredError is Cost {
  fn adds_up_to_less(a: [SquaredError], b: [SquaredError]) -> Bool {
    a_saving = a.sum(approximate_saving)
    b_saving = b.sum(approximate_saving)

    // A saving is rounded five times, and a sum once more for each. None is negative, so each
    // rounding moves the sum by at most half an epsilon of itself. This allows twice that.
    doubt = (a_saving + b_saving) * F64(a.size + b.size + 5) * F64.epsilon()
    if (a_saving - b_saving).abs() > doubt { a_saving > b_saving } else { saves_more(a, b) }
  }

  spec fn can_be_nan() -> Bool { false }
}

fn approximate_saving(block: SquaredError) -> F64 {
  F64(block.total) * F64(block.total) / F64(block.weight)
}

// Denominators multiply when fractions are added, so this leaves as few to add as it can.
fn saves_more(a: [SquaredError], b: [SquaredError]) -> Bool {
  var whole = Integer.from_int(0), parts = List<Fraction>()
  for weight, numerator in net_squares_by_weight(a, b) {
    denominator = Integer.from_int(weight)
    division = numerator.div_rem_floor(denominator) else panic("a weight isn't 0")
    whole = whole.add(division.quotient)
    if not division.remainder.is_zero() {
      parts.push(Fraction { numerator: division.remainder, denominator })
    }
  }

  // Each part is between 0 and 1, so the whole number often decides.
  if whole.sign() > 0 { return true }
  if whole.add_int(parts.size).sign() <= 0 { return false }
  rest = add_up(parts)
  whole.mul(rest.denominator).add(rest.numerator).sign() > 0
}

// For each weight, returns the squares of the totals in `a`, less those in `b`.
fn net_squares_by_weight(a: [SquaredError], b: [SquaredError]) -> Map<Weight, Integer> {
  var squares = Map<Weight, Integer>()
  for block in a {
    edit net = squares.get_or_insert(block.weight, Integer.from_int(0))
    net = net.add(square(block.total))
  }

  for block in b {
    edit net = squares.get_or_insert(block.weight, Integer.from_int(0))
    net = net.sub(square(block.total))
  }

  squares
}

fn square(total: i128) -> Integer {
  wide = Integer.from_i128(total)
  wide.mul(wide)
}

// The denominator is positive.
type Fraction { numerator: Integer, denominator: Integer }

// Adds by halves, so that only a few of the products are long.
fn add_up(parts: [Fraction]) -> Fraction {
  require parts.size > 0

  if parts.size == 1 { return parts[0] }

  // allow(may-not-terminate): each call has half of the parts, so it's under 50 levels deep.
  left = add_up(parts[..parts.size / 2])
  right = add_up(parts[parts.size / 2..])
  Fraction {
    numerator: left.numerator.mul(right.denominator).add(right.numerator.mul(left.denominator)),
    denominator: left.denominator.mul(right.denominator),
  }
}
