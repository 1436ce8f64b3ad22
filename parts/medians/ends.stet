// Finds where two bands may do best to meet, among blocks with one median. Unlike blocks with one
// mean, these can differ over which band suits them, since their other values differ.

part of medians

// Returns the pairs of medians that these blocks could differ over: one below their own, and one
// above. It gives up if trying those would take more than a pass over all the points for each
// block.
fn MedianScorer.disputed_pairs(self, blocks: [Block<Int>]) -> List<(Int, Int)>? {
  proved require grouping.is_stretch(blocks, self)
  claim if result is some(pairs) { @has_disputed_pairs(pairs, blocks, @medians.size) }

  own = @ranking.entries[blocks[0].start..blocks[blocks.size - 1].end]
  values = own.map(entry => entry.value)
  least = values.min() else panic("a block has points")
  greatest = values.max() else panic("a block has points")
  median = blocks[0].summary
  var pairs = List<(Int, Int)>()
  for at, below in @medians {
    invariant @has_disputed_pairs(pairs, blocks, at)

    if below < median {
      // Every value is nearer to the same one of a pair, unless their midpoint is among the values.
      first =
        @medians.partition_point(above => above <= median or i128(below) + above < 2 * i128(least))
      end = @medians.partition_point(above => i128(below) + above <= 2 * i128(greatest))
      if first < end {
        pairs.append(@medians[first..end].map(above => (below, above)))
      }

      if i128(pairs.size) * own.size > i128(blocks.size) * @ranking.entries.size { return none }
      prove every other, above in @medians {
        if @is_disputed(below, above, blocks) { pairs.has((below, above)) }
      } by {
        prove first <= other < end
      }
    }
  }

  pairs
}

// Returns the earliest place where bands with these two medians meet with the least error.
fn MedianScorer.best_end(self, blocks: [Block<Int>], before: Int, after: Int) -> Size {
  spec levels = Levels { before, after }
  proved require grouping.is_stretch(blocks, self)
  claim @is_best_end(result, blocks, before, after)

  var best = blocks[0].start, least: i128 = 0, gap: i128 = 0
  for at, block in blocks {
    spec start = blocks[0].start
    spec end = if at == 0 { start } else { blocks[at - 1].end }

    invariant gap == levels.gap(end, self) - levels.gap(start, self)
    invariant least == levels.gap(best, self) - levels.gap(start, self)
    invariant best == start or bands.is_end_of_block(best, blocks)
    invariant every earlier in 0..at {
      levels.gap(best, self) <= levels.gap(blocks[earlier].end, self)
    }

    proof gap_fits(self, start, block.end, before, after)
    gap += @lean(block, before, after)
    if gap < least {
      least = gap
      best = block.end
    }
  }

  best
}

// How much more error the block has at `before` than at `after`.
fn MedianScorer.lean(self, block: Block<Int>, before: Int, after: Int) -> i128 {
  spec levels = Levels { before, after }
  proved require block.start <= block.end <= @ranking.entries.size
  claim result == levels.lean(block, self)

  var lean: i128 = 0
  for at in block.start..block.end {
    invariant lean == levels.gap(at, self) - levels.gap(block.start, self)

    proof gap_fits(self, block.start, at + 1, before, after)
    proof entry_adds_to_gap(self, at, levels)
    Entry { value, weight, .. } = @ranking.entries[at]
    lean += ((i128(value) - before).abs() - (i128(value) - after).abs()) * weight
  }

  lean
}

// A band at or above these blocks' median may as well take them all from a higher one. But the last
// few may do as well in either, if their weight splits evenly, and then the earliest end wins.
//
// Only tests hold this right, since the proofs don't say which table wins a tie. It could return
// nothing and they'd all pass. tests/groupings.tests has the ties inside a run.
fn MedianScorer.tied_ends(self, blocks: [Block<Int>], min_weight: Int) -> Set<Size> {
  proved require grouping.is_stretch(blocks, self)

  var ends = Set<Size>(), least_upper = Int.max_value()
  for block in reverse blocks {
    upper = upper_median(@ranking.entries[block.start..block.end], block.summary)

    // The earlier band may need this block for its weight, since each point weighs at least 1.
    if upper < least_upper or block.start - blocks[0].start < min_weight { _ = ends.add(block.end) }
    if upper == block.summary { break }
    least_upper = min(least_upper, upper)
  }

  ends
}

// The greatest value that fits the entries as well as their lower median does.
fn upper_median(entries: [Entry], median: Int) -> Int {
  above = entries.filter(entry => entry.value > median)
  next = above.min_by(entry => entry.value) else return median
  is_even = 2 * above.sum(entry => i128(entry.weight)) == entries.sum(entry => i128(entry.weight))
  if is_even { next.value } else { median }
}

spec fn MedianScorer.is_disputed(self, below: Int, above: Int, blocks: [Block<Int>]) -> Bool {
  opaque
  last = blocks.last() else return false
  own = @entries_in(blocks[0].start, last.end)
  below < blocks[0].summary < above
    and (any entry in own { 2 * entry.value <= below + above })
    and any entry in own { 2 * entry.value >= below + above }
}

// It has those whose lower one is among the first `count` medians.
spec fn MedianScorer.has_disputed_pairs(
  self,
  pairs: [(Int, Int)],
  blocks: [Block<Int>],
  count: Int,
) -> Bool {
  count <= @medians.size and every at in 0..count {
    every above in @medians {
      if @is_disputed(@medians[at], above, blocks) { pairs.has((@medians[at], above)) }
    }
  }
}

spec fn MedianScorer.is_best_end(
  self,
  end: Size,
  blocks: [Block<Int>],
  before: Int,
  after: Int,
) -> Bool {
  blocks.size > 0
    and (end == blocks[0].start or bands.is_end_of_block(end, blocks))
    and Levels { before, after }.is_best_end(end, blocks, self)
}

spec fn MedianScorer.settles(
  self,
  ends: Set<Size>,
  blocks: [Block<Int>],
  before: Int,
  after: Int,
) -> Bool {
  any end in ends { @is_best_end(end, blocks, before, after) }
}
