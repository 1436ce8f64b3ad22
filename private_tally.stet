// Weighted values that can be merged with others and asked for their median.
//
// It's a binary trie that has a node only where its values' bits part. So it's at most 64 levels
// deep, whatever the data, and a merge only visits the nodes where two tries overlap. Two heaps
// would be simpler, but a heavy value can drag any number of light ones from one to the other.

part proofs/trie

import ./weights { Weight }

pub type Tally {
  // Any one of the values. They all agree with it, apart from their lowest `spread` bits.
  value: Int,
  spread: Int,
  pub readonly weight: Weight,
  // The sum of each value times its weight.
  total: i128,
  // This is none if there's only one distinct value.
  halves: Box<Halves>?,
}
  claim 0 <= @spread <= 64
  claim Int.min_value() * @weight <= @total <= Int.max_value() * @weight
  claim if @halves is some(halves) {
    @weight == halves.low.weight + halves.high.weight
      and @total == halves.low.total + halves.high.total
      and halves.part_at(@spread)
      and spread_of(@value, halves.low.value) <= @spread
  } else {
    @spread == 0 and @total == @value * @weight
  }

// A tally's values, parted by the highest bit in which they differ.
type Halves { low: Tally, high: Tally }

pub fn Tally.new(value: Int, weight: Weight) -> Tally {
  claim result.weight == weight
  claim every measure: Measure { result.sum(measure) == measure.at(value, weight) }

  Tally { value, spread: 0, weight, total: i128(value) * weight, halves: none }
}

// Adds another tally's values.
pub fn Tally.absorb(edit self, take other: Tally) {
  require @weight + other.weight <= Int.max_value()
  decreases 2 * max(@spread, other.spread) + 1
  claim terminates
  claim @is_merger_of(old self, other)

  // The level above needs these to keep its halves apart.
  claim @value == old @value or @value == other.value
  claim @spread == max(max(old @spread, other.spread), spread_of(old @value, other.value))

  var narrower = other
  if narrower.spread > @spread { swap(edit self, edit narrower) }

  weight = @weight + narrower.weight
  total = @total + narrower.total
  spread = spread_between(@value, narrower.value)
  if spread > @spread {
    value = @value
    wider = replace(edit self, Tally.new(value, 1))
    self = Tally { value, spread, weight, total, halves: Box.of(Halves.in_order(wider, narrower)) }
  } else {
    @weight = weight
    @total = total

    // allow(may-not-terminate): `stet prove` shows that each level down has a smaller spread.
    if edit @halves is some(halves) {
      spec low = halves.low.value
      proof spreads_join(low, @value, narrower.value)
      halves.absorb(narrower, @spread)
      proof spreads_join(@value, low, halves.low.value)
    }
  }
}

fn Halves.in_order(take a: Tally, take b: Tally) -> Halves {
  if a.value < b.value { Halves { low: a, high: b } } else { Halves { low: b, high: a } }
}

// Adds values that agree with these, apart from their lowest `spread` bits.
fn Halves.absorb(edit self, take other: Tally, spread: Int) {
  proved require @part_at(spread)
  proved require other.spread <= spread and spread_of(@low.value, other.value) <= spread
  proved require @low.weight + @high.weight + other.weight <= Int.max_value()
  decreases 2 * spread
  claim @part_at(spread) and spread_of(old @low.value, @low.value) < spread
  claim @low.weight + @high.weight == old @low.weight + old @high.weight + other.weight
  claim @low.total + @high.total == old @low.total + old @high.total + other.total
  claim every measure: Measure {
    @low.sum(measure) + @high.sum(measure)
      == (old @low).sum(measure) + (old @high).sum(measure) + other.sum(measure)
  }

  proof bit_tells_side(@low.value, @high.value, other.value, spread)
  if other.spread == spread {
    spec value = other.value
    halves = take other.halves else panic("a tally with a spread has halves")
    Halves { low, high } = take halves.value
    proof spreads_join(@low.value, value, low.value)
    proof halves_line_up(@low.value, @high.value, low.value, high.value)
    @low.absorb(low)
    @high.absorb(high)
  } else if (key(other.value) >> (spread - 1)) & 1 == 0 {
    @low.absorb(other)
  } else {
    @high.absorb(other)
  }

  proof near_values_part_alike(old @low.value, old @high.value, @low.value, @high.value)
}

// `error` is the weighted sum of all the values' distances from `value`.
pub data Median { value: Int, error: i128 }

// Finds the least value that has at least half of the weight at or below it.
pub fn Tally.median(self) -> Median {
  claim @has_median(result)

  @value_reaching(@weight.ceil_div(2))
}

// Finds the least value that has at least this much weight at or below it.
fn Tally.value_reaching(self, weight: Int) -> Median {
  proved require 1 <= weight <= @weight
  claim @sum(:weight_up_to(result.value - 1)) < weight <= @sum(:weight_up_to(result.value))
  claim result.error == @sum(:distance_from(result.value))
  claim result.error <= (Int.max_value() - Int.min_value()) * @weight
  claim spread_of(@value, result.value) <= @spread

  halves = @halves else return Median { value: @value, error: 0 }
  Halves { low, high } = halves.value
  if weight <= low.weight {
    median = low.value_reaching(weight)
    proof {
      spreads_join(@value, low.value, median.value)
      stays_on_its_side(low.value, median.value, high.value)
      all_on_one_side(high, median.value)
    }

    high.add_distances(median)
  } else {
    median = high.value_reaching(weight - low.weight)
    proof {
      spreads_join(@value, low.value, median.value)
      stays_on_its_side(high.value, median.value, low.value)
      all_on_one_side(low, median.value)
    }

    low.add_distances(median)
  }
}

// Adds these values' distances to the error of a median that they're all on one side of.
fn Tally.add_distances(self, median: Median) -> Median {
  Median { ..median, error: median.error + (@total - i128(median.value) * @weight).abs() }
}

// Counts the bits from the highest in which two values differ, down to the lowest of all.
fn spread_between(a: Int, b: Int) -> Int {
  claim result == spread_of(a, b) and result == spread_of(b, a)

  64 - (key(a) ^ key(b)).leading_zeros()
}

// Flipping the sign bit puts the bits in the same order as the values.
fn key(value: Int) -> u64 { u64.wrap(value) ^ (1 << 63) }

// Something to add up over weighted values. The claims say what a tally holds in these terms.
pub spec type Measure = weight_up_to(Int) | distance_from(Int)

pub spec fn Measure.at(self, value: Int, weight: Int) -> Int {
  match self {
    :weight_up_to(level) => if value <= level { weight } else { 0 }
    :distance_from(level) => (value - level).abs() * weight
  }
}

pub spec fn Tally.sum(self, measure: Measure) -> Int {
  claim result >= 0

  halves = @halves else return measure.at(@value, @weight)
  halves.low.sum(measure) + halves.high.sum(measure)
}

pub spec fn Tally.has_median(self, median: Median) -> Bool {
  2 * @sum(:weight_up_to(median.value - 1)) < @weight <= 2 * @sum(:weight_up_to(median.value))
    and median.error == @sum(:distance_from(median.value))
}

pub spec fn Tally.is_merger_of(self, a: Tally, b: Tally) -> Bool {
  @weight == a.weight + b.weight
    and @total == a.total + b.total
    and every measure: Measure { @sum(measure) == a.sum(measure) + b.sum(measure) }
}
