// Why `saves_more` is exact: at each stage, its numbers add up to the difference of the savings.
// Those are measured at a scale that every weight divides, and the last lemmas show that there is
// one.

part of private_squared_error

spec fn net_saving(squares: [MapEntry<Weight, Integer>], scale: Int) -> Int {
  squares.sum(entry => entry.value.value() * share(scale, entry.key))
}

spec fn Fraction.scaled(self, scale: Int) -> Int {
  @numerator.value() * share(scale, @denominator.value())
}

spec fn sum_of(parts: [Fraction], scale: Int) -> Int { parts.sum(part => part.scaled(scale)) }

spec fn are_proper(parts: [Fraction]) -> Bool {
  every part in parts {
    0 < part.numerator.value() < part.denominator.value() <= Int.max_value()
  }
}

spec fn adds_up_to(
  whole: Integer,
  parts: [Fraction],
  squares: [MapEntry<Weight, Integer>],
) -> Bool {
  every unit: Unit {
    if is_common(unit.scale) {
      whole.value() * unit.scale + sum_of(parts, unit.scale) == net_saving(squares, unit.scale)
    }
  }
}

spec fn Fraction.is_sum_of(self, parts: [Fraction]) -> Bool {
  @denominator.value() > 0 and every unit: Unit {
    if is_common(unit.scale) {
      @numerator.value() * unit.scale == sum_of(parts, unit.scale) * @denominator.value()
    }
  }
}

proof fn entry_adds_its_change(
  squares: [MapEntry<Weight, Integer>],
  weight: Weight,
  net: Integer,
  change: Int,
) {
  require net.value()
    == change + if map_get(squares, weight) is some(was) { was.value() } else { 0 }
  claim every unit: Unit {
    net_saving(map_with_entry(squares, weight, net), unit.scale)
      == net_saving(squares, unit.scale) + change * share(unit.scale, weight)
  } by {
    map_sum_with(squares, weight, net, entry => entry.value.value() * share(unit.scale, entry.key))
  }
}

proof fn division_keeps_sum(
  squares: [MapEntry<Weight, Integer>],
  at: Int,
  division: big.Division,
  earlier_whole: Integer,
  earlier_parts: [Fraction],
  whole: Integer,
  parts: [Fraction],
) {
  spec weight = squares[at].key
  spec quotient = division.quotient.value()
  spec remainder = division.remainder.value()

  require 0 <= at < squares.size, adds_up_to(earlier_whole, earlier_parts, squares[..at])
  require quotient * weight + remainder == squares[at].value.value()
  require whole.value() == earlier_whole.value() + quotient
  require every unit: Unit {
    sum_of(parts, unit.scale)
      == sum_of(earlier_parts, unit.scale) + remainder * share(unit.scale, weight)
  }

  claim adds_up_to(whole, parts, squares[..at + 1])
}

proof fn parts_are_under_one(parts: [Fraction]) {
  require are_proper(parts)
  claim every unit: Unit {
    if is_common(unit.scale) {
      unit.scale > 0 and 0 <= sum_of(parts, unit.scale) <= parts.size * unit.scale
    }
  }
}

proof fn halves_add_up(
  parts: [Fraction],
  middle: Int,
  left: Fraction,
  right: Fraction,
  sum: Fraction,
) {
  require 0 <= middle <= parts.size,
    left.is_sum_of(parts[..middle]),
    right.is_sum_of(parts[middle..])
  require sum.denominator.value() == left.denominator.value() * right.denominator.value()
  require sum.numerator.value()
    == left.numerator.value() * right.denominator.value()
      + right.numerator.value() * left.denominator.value()
  claim sum.is_sum_of(parts)

  prove every unit: Unit {
    sum_of(parts, unit.scale)
      == sum_of(parts[..middle], unit.scale) + sum_of(parts[middle..], unit.scale)
  }
}

proof fn sign_decides(whole: Integer, parts: [Fraction], rest: Fraction) {
  require rest.is_sum_of(parts)

  spec numerator = whole.value() * rest.denominator.value() + rest.numerator.value()
  claim every unit: Unit {
    if is_common(unit.scale) {
      (numerator > 0) == (whole.value() * unit.scale + sum_of(parts, unit.scale) > 0)
    }
  } by {
    prove unit.scale > 0
    prove numerator * unit.scale
      == (whole.value() * unit.scale + sum_of(parts, unit.scale)) * rest.denominator.value()
  }
}

proof fn errors_scale(blocks: [SquaredError], scale: Int) {
  claim peaks.scaled_sum(blocks, scale) == -scale * savings(blocks, scale)
}

internal proof fn errors_compare_exactly(unit: Unit) {
  require floats_are_right(), is_common(unit.scale)
  claim peaks.compares_exactly<SquaredError>(unit.scale)

  prove every blocks: List<SquaredError> {
    peaks.scaled_sum(blocks, unit.scale) == -unit.scale * savings(blocks, unit.scale)
  } by {
    errors_scale(blocks, unit.scale)
  }
}

spec fn factorial(n: Int) -> Int {
  opaque

  claim result > 0

  if n <= 0 { 1 } else { n * factorial(n - 1) }
}

proof fn factorial_divides(n: Int, divisor: Int) {
  require 1 <= divisor <= n
  decreases n
  claim factorial(n) % divisor == 0

  if divisor < n { factorial_divides(n - 1, divisor) }
}

// Any scale times this is common to all weights. It's far too large to work out.
internal spec fn common_factor() -> Int {
  opaque

  claim result > 0

  factorial(Int.max_value())
}

internal proof fn scale_can_be_common(scale: Int) {
  require scale > 0
  claim is_common(scale * common_factor())

  prove every weight: Weight { (scale * common_factor()) % weight == 0 } by {
    factorial_divides(Int.max_value(), weight)
  }
}

proof fn exact_errors_compare(a: [SquaredError], b: [SquaredError]) {
  claim every verdict: Bool {
    if is_verdict(verdict, a, b) { verdict == (grouping.exact_sum(a) < grouping.exact_sum(b)) }
  }

  unit = Unit { scale: common_factor() }
  scale_can_be_common(1)
  prove grouping.exact_sum(a) == -savings(a, unit.scale)
}

proof fn quotient_is_rounded(error: SquaredError, division: big.Division) {
  spec quotient = division.quotient.value()
  spec remainder = division.remainder.value()
  spec one = 2.power(grouping.fraction_bits)

  require quotient * error.weight + remainder == -error.total * error.total * one
  require 0 <= remainder < error.weight

  claim grouping.is_rounded(quotient, 1, error.exact(), common_factor())

  scale_can_be_common(1)
  part = share(common_factor(), error.weight)
  prove quotient * common_factor() + remainder * part == error.exact() * one
}
