// Why the search's scores are those of the points' own medians, and why the least total score is
// the least absolute error.

part of medians

proof fn same_sums<Position: Ordered + Copy>(
  points: [Point<Position>],
  scorer: MedianScorer,
  start: Int,
  end: Int,
  level: Int,
) {
  require scorer.is_for(points), 0 <= start <= end <= points.size
  decreases end

  spec (own, entries) = (points[start..end], scorer.ranking.entries)
  claim entries.size == points.size
  claim ranking.weight_of(entries[start..end]) == own.sum(point => point.weight)
  claim ranking.weight_up_to(entries[start..end], level - 1)
    == own.sum(point => if point.value < level { point.weight } else { 0 })
  claim ranking.weight_up_to(entries[start..end], level)
    == own.sum(point => if point.value <= level { point.weight } else { 0 })
  claim ranking.distance_of(entries[start..end], level)
    == own.sum(point => (point.value - level).abs() * point.weight)

  if start < end { same_sums(points, scorer, start, end - 1, level) }
}

spec fn MedianScorer.agrees_on<Position: Ordered + Copy>(
  self,
  points: [Point<Position>],
  block: Block<Int>,
) -> Bool {
  @describes(block) == has_lower_median(points, block)
    and @error_of(block) == block_error(points, block)
    and if block.start <= block.end <= points.size {
      @weight_of(block.start, block.end) == weight_of(points, block.start, block.end)
    }
}

proof fn scorer_agrees<Position: Ordered + Copy>(points: [Point<Position>], scorer: MedianScorer) {
  require scorer.is_for(points)
  claim scorer.size() == points.size
  claim every block: Block<Int> { scorer.agrees_on(points, block) } by {
    if block.start <= block.end <= points.size {
      same_sums(points, scorer, block.start, block.end, block.summary)
    }
  }
}

proof fn fit_is_accepted<Position: Ordered + Copy>(
  points: [Point<Position>],
  blocks: [Block<Int>],
  scorer: MedianScorer,
) {
  require scorer.is_for(points)
  claim if are_own_medians(points, blocks) { grouping.are_described(blocks, 0, scorer) }
  claim scorer.weight_of(0, scorer.size()) == points.sum(point => point.weight)

  scorer_agrees(points, scorer)
}

proof fn weight_grows_with_level(entries: [Entry], low: Int, high: Int) {
  claim if low <= high {
    ranking.weight_up_to(entries, low) <= ranking.weight_up_to(entries, high)
  }
}

proof fn median_is_score(
  scorer: MedianScorer,
  score: Score<Int, AbsoluteError>,
  start: Size,
  end: Size,
) {
  spec own = scorer.entries_in(start, end)

  require ranking.is_lower_median(score.summary, own), score.weight == ranking.weight_of(own)
  require score.error.amount == ranking.distance_of(own, score.summary)

  claim grouping.is_score(score, start, end, scorer)

  prove every block: Block<Int> {
    if block.start == start and block.end == end and scorer.describes(block) {
      block.summary == score.summary
    }
  }
}

proof fn groupings_agree<Position: Ordered + Copy>(
  points: [Point<Position>],
  blocks: [Block<Int>],
  limits: Limits,
  groups: [Block<Int>],
  scorer: MedianScorer,
) {
  require scorer.is_for(points), is_partition(points, blocks)
  claim is_grouping(points, blocks, limits, groups)
    == grouping.is_grouping(groups, blocks, limits, scorer)
  claim if grouping.is_grouping(groups, blocks, limits, scorer) {
    fit_error(points, groups) == grouping.total_error(groups, scorer)
  }

  scorer_agrees(points, scorer)
  prove every group in groups { scorer.agrees_on(points, group) }
}

proof fn best_score_is_least_error<Position: Ordered + Copy>(
  points: [Point<Position>],
  blocks: [Block<Int>],
  limits: Limits,
  groups: [Block<Int>],
  scorer: MedianScorer,
) {
  about scorer.is_for(points), grouping.is_best(groups, blocks, limits, scorer)

  require scorer.is_for(points),
    is_partition(points, blocks),
    grouping.is_best(groups, blocks, limits, scorer)

  claim is_best_grouping(points, blocks, limits, groups)

  groupings_agree(points, blocks, limits, groups, scorer)
  prove every rival: List<Block<Int>> {
    if is_grouping(points, blocks, limits, rival) {
      fit_error(points, groups) <= fit_error(points, rival)
    }
  } by {
    groupings_agree(points, blocks, limits, rival, scorer)
  }
}

proof fn block_balances(scorer: MedianScorer, block: Block<Int>, level: Int) {
  require scorer.describes(block)
  claim grouping.balances(block, level, scorer)

  own = scorer.entries_in(block.start, block.end)
  weight_grows_with_level(own, level, block.summary - 1)
}

proof fn scorer_balances(scorer: MedianScorer) {
  claim grouping.levels_balance(scorer)

  prove every block: Block<Int> {
    every level: grouping.Unbounded {
      if scorer.describes(block) { grouping.balances(block, level.exact, scorer) }
    }
  } by {
    block_balances(scorer, block, level.exact)
  }
}
