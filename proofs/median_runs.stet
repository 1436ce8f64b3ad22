// Why blocks with one median only differ over the disputed pairs. A block's error grows as its
// level moves away from its median, so of two levels on one side, every block prefers the nearer.

part of medians

// A proof's Ints have no limit, and some of these facts only hold for 64 bits.
type Value = Int where Int.min_value() <= it <= Int.max_value()

// The least level from this one up that has at least half of the weight at or below it.
spec fn median_from(entries: [Entry], level: Value) -> Value {
  opaque

  decreases Int.max_value() - level
  claim if 2 * ranking.weight_up_to(entries, level - 1) < ranking.weight_of(entries) {
    ranking.is_lower_median(result, entries)
  }

  is_enough = ranking.weight_of(entries) <= 2 * ranking.weight_up_to(entries, level)
  if is_enough or level == Int.max_value() { level } else { median_from(entries, level + 1) }
}

proof fn entry_adds_to_gap(scorer: MedianScorer, at: Int, levels: Levels) {
  spec entry = scorer.ranking.entries[at]

  require 0 <= at < scorer.size()

  claim levels.gap(at + 1, scorer) - levels.gap(at, scorer)
    == ((entry.value - levels.before).abs() - (entry.value - levels.after).abs()) * entry.weight
}

proof fn error_is_distance(scorer: MedianScorer, start: Int, end: Int, level: Int) {
  require 0 <= start <= end <= scorer.size()
  claim grouping.error_at(start, end, level, scorer)
    == ranking.distance_of(scorer.ranking.entries[start..end], level)
}

proof fn gap_fits(scorer: MedianScorer, start: Int, end: Int, before: Value, after: Value) {
  spec levels = Levels { before, after }

  require 0 <= start <= end <= scorer.size()

  claim -i128.max_value() <= levels.gap(end, scorer) - levels.gap(start, scorer) <= i128.max_value()

  ranking.sums_fit(scorer.ranking, start, end, Entry { value: before, index: 0, weight: 1 })
  ranking.sums_fit(scorer.ranking, start, end, Entry { value: after, index: 0, weight: 1 })
}

// From one level to a higher one, the error's slope is between those at the two levels.
proof fn distance_is_convex(entries: [Entry], low: Int, high: Int) {
  require low <= high
  decreases entries.size

  spec rise = ranking.distance_of(entries, high) - ranking.distance_of(entries, low)
  spec weight = ranking.weight_of(entries)
  claim rise >= (high - low) * (2 * ranking.weight_up_to(entries, low) - weight)
  claim rise <= (high - low) * (2 * ranking.weight_up_to(entries, high - 1) - weight)

  if entries.size > 0 { distance_is_convex(entries[..entries.size - 1], low, high) }
}

proof fn nearer_level_is_better(scorer: MedianScorer, block: Block<Int>, near: Int, far: Int) {
  require scorer.describes(block), block.summary <= near <= far or far <= near <= block.summary
  claim grouping.error_at(block.start, block.end, near, scorer)
    <= grouping.error_at(block.start, block.end, far, scorer)

  own = scorer.entries_in(block.start, block.end)
  error_is_distance(scorer, block.start, block.end, near)
  if near < far {
    weight_grows_with_level(own, block.summary, near)
    distance_is_convex(own, near, far)
  } else {
    weight_grows_with_level(own, near - 1, block.summary - 1)
    distance_is_convex(own, far, near)
  }
}

spec fn are_nearer(entries: [Entry], start: Int, end: Int, near: Int, far: Int) -> Bool {
  0 <= start <= end <= entries.size and every at in start..end {
    (entries[at].value - near).abs() <= (entries[at].value - far).abs()
  }
}

proof fn nearer_values_have_less_error(
  scorer: MedianScorer,
  start: Int,
  end: Int,
  near: Int,
  far: Int,
) {
  require are_nearer(scorer.ranking.entries, start, end, near, far)
  decreases end
  claim grouping.error_at(start, end, near, scorer) <= grouping.error_at(start, end, far, scorer)

  if start < end {
    nearer_values_have_less_error(scorer, start, end - 1, near, far)
  }
}

spec fn MedianScorer.all_prefer(self, blocks: [Block<Int>], near: Int, far: Int) -> Bool {
  opaque
  last = blocks.last() else return false
  last.summary <= near <= far
    or far <= near <= last.summary
    or are_nearer(@ranking.entries, blocks[0].start, last.end, near, far)
}

proof fn block_goes_along(
  scorer: MedianScorer,
  blocks: [Block<Int>],
  at: Int,
  near: Int,
  far: Int,
) {
  spec block = blocks[at]

  require grouping.is_level_stretch(blocks, scorer),
    scorer.all_prefer(blocks, near, far),
    0 <= at < blocks.size

  claim grouping.error_at(block.start, block.end, near, scorer)
    <= grouping.error_at(block.start, block.end, far, scorer)

  if block.summary <= near <= far or far <= near <= block.summary {
    nearer_level_is_better(scorer, block, near, far)
  } else {
    nearer_values_have_less_error(scorer, block.start, block.end, near, far)
  }
}

proof fn undisputed_blocks_go_together(
  scorer: MedianScorer,
  blocks: [Block<Int>],
  ends: Set<Size>,
  levels: Levels,
) {
  spec (before, after) = (levels.before, levels.after)

  require grouping.is_level_stretch(blocks, scorer),
    not scorer.is_disputed(min(before, after), max(before, after), blocks)

  claim levels.has_best_end(ends, blocks, scorer)

  if scorer.all_prefer(blocks, before, after) {
    prove every at in 0..blocks.size { levels.lean(blocks[at], scorer) <= 0 } by {
      block_goes_along(scorer, blocks, at, before, after)
    }
  } else {
    prove every at in 0..blocks.size { levels.lean(blocks[at], scorer) >= 0 } by {
      block_goes_along(scorer, blocks, at, after, before)
    }
  }

  grouping.unanimous_blocks_go_together(blocks, levels, scorer)
}

proof fn disputed_pairs_are_enough(
  scorer: MedianScorer,
  blocks: [Block<Int>],
  pairs: [(Int, Int)],
  ends: Set<Size>,
) {
  require grouping.is_level_stretch(blocks, scorer),
    scorer.has_disputed_pairs(pairs, blocks, scorer.medians.size)
  require every (below, above) in pairs {
    scorer.settles(ends, blocks, below, above) and scorer.settles(ends, blocks, above, below)
  }

  claim grouping.has_best_ends(ends, blocks, scorer)

  prove every levels: Levels {
    if scorer.expects(levels.before) and scorer.expects(levels.after) {
      levels.has_best_end(ends, blocks, scorer)
    }
  } by {
    if scorer.is_disputed(
      min(levels.before, levels.after),
      max(levels.before, levels.after),
      blocks,
    ) {
      prove scorer.settles(ends, blocks, levels.before, levels.after)
    } else {
      undisputed_blocks_go_together(scorer, blocks, ends, levels)
    }
  }
}

proof fn median_is_a_value(entries: [Entry], level: Int) {
  require ranking.weight_up_to(entries, level - 1) < ranking.weight_up_to(entries, level)
  claim any entry in entries { entry.value == level }
}

proof fn scorer_is_sound(scorer: MedianScorer, blocks: [Block<Int>]) {
  require scorer.spans(blocks)
  claim grouping.is_sound(scorer) and grouping.expects_every_band(scorer, blocks)

  scorer_balances(scorer)
  prove grouping.expects_every_band(scorer, blocks) by {
    prove every group: Block<Int> {
      if scorer.describes(group) and grouping.is_bracketed<MedianScorer>(group, blocks) {
        scorer.expects(group.summary)
      }
    } by {
      median_is_a_value(scorer.entries_in(group.start, group.end), group.summary)
    }
  }

  prove grouping.blocks_add_up(scorer) by {
    prove every block: Block<Int> {
      if scorer.describes(block) { grouping.adds_up(block, scorer) }
    } by {
      error_is_distance(scorer, block.start, block.end, block.summary)
    }
  }

  prove every block: Block<Int> {
    every level: grouping.Unbounded {
      if scorer.describes(block) { grouping.fits_best(block, level.exact, scorer) }
    }
  } by {
    nearer_level_is_better(scorer, block, block.summary, level.exact)
  }
}
