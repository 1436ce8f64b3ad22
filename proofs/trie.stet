// Why a tally keeps its values in order.
//
// The *spread* of two values is a kind of distance, and steps of some spread never add up to a
// larger one. So the values of each half stay near each other, and on one side of the other half's.

part of private_tally

// A proof's Ints have no limit, and these facts only hold for 64 bits.
type Value = Int where Int.min_value() <= it <= Int.max_value()

spec fn spread_of(a: Value, b: Value) -> Int {
  opaque

  claim 0 <= result <= 64 and (result == 0) == (a == b)

  64 - (key(a) ^ key(b)).leading_zeros()
}

// The highest of a value's lowest `spread` bits.
spec fn bit_of(value: Value, spread: Int) -> u64 {
  require 1 <= spread <= 64

  (key(value) >> (spread - 1)) & 1
}

spec fn Halves.part_at(self, spread: Int) -> Bool {
  @low.value < @high.value
    and spread_of(@low.value, @high.value) == spread
    and @low.spread < spread
    and @high.spread < spread
}

proof fn high_bits_agree(a: Value, b: Value, spread: Int) {
  require 0 <= spread < 64
  claim (spread_of(a, b) <= spread) == (key(a) >> spread == key(b) >> spread) by bits
}

proof fn spreads_join(a: Value, b: Value, c: Value) {
  spec larger = max(spread_of(a, b), spread_of(b, c))
  claim spread_of(a, c) <= larger
  claim spread_of(a, b) == spread_of(b, a)

  if larger < 64 {
    high_bits_agree(a, b, larger)
    high_bits_agree(b, c, larger)
    high_bits_agree(a, c, larger)
  }
}

proof fn stays_on_its_side(value: Value, near: Value, far: Value) {
  require spread_of(value, near) < spread_of(value, far)
  claim (near < far) == (value < far) by bits
  claim spread_of(near, far) == spread_of(value, far), spread_of(far, near) == spread_of(far, value)

  spreads_join(value, near, far)
  spreads_join(near, value, far)
}

proof fn bit_tells_side(low: Value, high: Value, value: Value, spread: Int) {
  require low < high, spread_of(low, high) == spread, spread_of(low, value) <= spread
  claim if bit_of(value, spread) == 0 {
    spread_of(low, value) < spread
  } else {
    spread_of(high, value) < spread
  }

  lower_has_the_zero(low, high)
  spreads_join(high, low, value)
  next_bit_decides(low, value, spread)
  next_bit_decides(high, value, spread)
}

proof fn next_bit_decides(a: Value, b: Value, spread: Int) {
  require 1 <= spread <= 64, spread_of(a, b) <= spread
  claim (spread_of(a, b) < spread) == (bit_of(a, spread) == bit_of(b, spread)) by bits
}

proof fn near_values_part_alike(low: Value, high: Value, near_low: Value, near_high: Value) {
  spec spread = spread_of(low, high)

  require low < high, spread_of(low, near_low) < spread, spread_of(high, near_high) < spread

  claim near_low < near_high and spread_of(near_low, near_high) == spread

  stays_on_its_side(low, near_low, high)
  stays_on_its_side(high, near_high, near_low)
}

proof fn halves_line_up(low: Value, high: Value, other_low: Value, other_high: Value) {
  spec spread = spread_of(low, high)

  require low < high, other_low < other_high
  require spread_of(other_low, other_high) == spread, spread_of(low, other_low) <= spread

  claim spread_of(low, other_low) < spread and spread_of(high, other_high) < spread

  spreads_join(low, other_low, other_high)
  bit_tells_side(low, high, other_low, spread)
  bit_tells_side(low, high, other_high, spread)
  lower_has_the_zero(other_low, other_high)
}

proof fn lower_has_the_zero(low: Value, high: Value) {
  require low < high
  claim bit_of(low, spread_of(low, high)) == 0 and bit_of(high, spread_of(low, high)) == 1 by bits
}

// A level that's outside a tally's spread has all of the tally's values on one side of it.
proof fn all_on_one_side(tally: Tally, level: Value) {
  require spread_of(tally.value, level) > tally.spread
  decreases tally.spread

  spec weight_below = if tally.value < level { tally.weight } else { 0 }
  spec excess = tally.total - level * tally.weight
  claim tally.sum(:weight_up_to(level)) == weight_below
  claim tally.sum(:weight_up_to(level - 1)) == weight_below
  claim tally.sum(:distance_from(level)) == if tally.value < level { -excess } else { excess }

  if tally.halves is some(halves) {
    spreads_join(tally.value, halves.low.value, halves.high.value)
    stays_on_its_side(tally.value, halves.low.value, level)
    stays_on_its_side(tally.value, halves.high.value, level)
    all_on_one_side(halves.low, level)
    all_on_one_side(halves.high, level)
  }
}
