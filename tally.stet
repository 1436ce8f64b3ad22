// Weighted values that can be merged with others and asked for their median.
//
// It's a binary trie that has a node only where its values' bits part. So it's at most 64 levels
// deep, whatever the data, and a merge only visits the nodes where two tries overlap. Two heaps
// would be simpler, but a heavy value can drag any number of light ones from one to the other.

import ./weights { Weight }

pub type Tally {
  // Any one of the values. They all agree with it, apart from their lowest `spread` bits.
  value: Int,
  spread: Int,
  weight: Weight,
  // The sum of each value times its weight.
  total: i128,
  // This is none if there's only one distinct value.
  halves: Box<Halves>?,
}

// A tally's values, parted by the highest bit in which they differ.
type Halves { low: Tally, high: Tally }

pub fn Tally.new(value: Int, weight: Weight) -> Tally {
  Tally { value, spread: 0, weight, total: i128(value) * weight, halves: none }
}

// Adds another tally's values. The two weights together have to fit in an Int.
pub fn Tally.absorb(edit self, take other: Tally) {
  var narrower = other
  if narrower.spread > @spread { swap(edit self, edit narrower) }

  weight = @weight + narrower.weight
  total = @total + narrower.total
  spread = 64 - (key(@value) ^ key(narrower.value)).leading_zeros()
  if spread > @spread {
    wider = replace(edit self, Tally { value: @value, spread, weight, total, halves: none })
    @halves = Box.of(Halves.in_order(wider, narrower))
  } else {
    @weight = weight
    @total = total

    // allow(may-not-terminate): each level down has a smaller spread, and the first is at most 64.
    if edit @halves is some(halves) { halves.absorb(narrower, @spread) }
  }
}

fn Halves.in_order(take a: Tally, take b: Tally) -> Halves {
  if a.value < b.value { Halves { low: a, high: b } } else { Halves { low: b, high: a } }
}

// Adds values that agree with these, apart from their lowest `spread` bits.
fn Halves.absorb(edit self, take other: Tally, spread: Int) {
  if other.spread == spread {
    halves = take other.halves else panic("a tally with a spread has halves")
    Halves { low, high } = take halves.value
    @low.absorb(low)
    @high.absorb(high)
  } else if (key(other.value) >> (spread - 1)) & 1 == 0 {
    @low.absorb(other)
  } else {
    @high.absorb(other)
  }
}

// `error` is the weighted sum of all the values' distances from `value`.
pub data Median { value: Int, error: i128 }

// Finds the least value that has at least half of the weight at or below it.
pub fn Tally.median(self) -> Median { @value_reaching(@weight.ceil_div(2)) }

// Finds the least value that has at least this much weight at or below it.
fn Tally.value_reaching(self, weight: Int) -> Median {
  halves = @halves else return Median { value: @value, error: 0 }
  Halves { low, high } = halves.value
  if weight <= low.weight {
    high.add_distances(low.value_reaching(weight))
  } else {
    low.add_distances(high.value_reaching(weight - low.weight))
  }
}

// Adds these values' distances to the error of a median that they're all on one side of.
fn Tally.add_distances(self, median: Median) -> Median {
  Median { ..median, error: median.error + (@total - i128(median.value) * @weight).abs() }
}

// Flipping the sign bit puts the bits in the same order as the values.
fn key(value: Int) -> u64 { u64.wrap(value) ^ (1 << 63) }
