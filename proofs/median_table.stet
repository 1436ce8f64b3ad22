// Why the search's scores are those of the points' own medians, and why the least total score is
// the least absolute error.

part of medians

spec fn MedianScorer.entries_in(self, start: Int, end: Int) -> [Entry] {
  if 0 <= start <= end <= @ranking.entries.size { @ranking.entries[start..end] } else { [] }
}

spec fn are_entries(entries: [Entry], points: [Point<Int>]) -> Bool {
  entries.size == points.size and every at, entry in entries {
    entry.value == points[at].value and entry.weight == points[at].weight
  }
}

proof fn same_sums(points: [Point<Int>], entries: [Entry], start: Int, end: Int, level: Int) {
  require are_entries(entries, points), 0 <= start <= end <= points.size
  decreases end

  spec own = points[start..end]
  claim ranking.weight_of(entries[start..end]) == own.sum(point => point.weight)
  claim ranking.weight_up_to(entries[start..end], level - 1)
    == own.sum(point => if point.value < level { point.weight } else { 0 })
  claim ranking.weight_up_to(entries[start..end], level)
    == own.sum(point => if point.value <= level { point.weight } else { 0 })
  claim ranking.distance_of(entries[start..end], level)
    == own.sum(point => (point.value - level).abs() * point.weight)

  if start < end { same_sums(points, entries, start, end - 1, level) }
}

spec fn MedianScorer.agrees_on(self, points: [Point<Int>], block: Block<Int>) -> Bool {
  @describes(block) == has_lower_median(points, block)
    and @error_of(block) == block_error(points, block)
    and if block.start <= block.end <= points.size {
      @weight_of(block.start, block.end) == weight_of(points, block.start, block.end)
    }
}

proof fn scorer_agrees(points: [Point<Int>], scorer: MedianScorer) {
  require are_entries(scorer.ranking.entries, points)
  claim every block: Block<Int> { scorer.agrees_on(points, block) } by {
    if block.start <= block.end <= points.size {
      same_sums(points, scorer.ranking.entries, block.start, block.end, block.summary)
    }
  }
}

proof fn weight_grows_with_level(entries: [Entry], low: Int, high: Int) {
  claim if low <= high {
    ranking.weight_up_to(entries, low) <= ranking.weight_up_to(entries, high)
  }
}

proof fn median_is_score(
  scorer: MedianScorer,
  score: Score<Int, AbsoluteError>,
  start: Size,
  end: Size,
) {
  spec own = scorer.entries_in(start, end)

  require ranking.is_lower_median(score.summary, own), score.weight == ranking.weight_of(own)
  require score.error.amount == ranking.distance_of(own, score.summary)

  claim grouping.is_score(score, start, end, scorer)

  prove every block: Block<Int> {
    if block.start == start and block.end == end and scorer.describes(block) {
      block.summary == score.summary
    }
  }
}

proof fn groupings_agree(
  points: [Point<Int>],
  blocks: [Block<Int>],
  limits: Limits,
  groups: [Block<Int>],
  scorer: MedianScorer,
) {
  require are_entries(scorer.ranking.entries, points), is_partition(points, blocks)
  claim is_grouping(points, blocks, limits, groups)
    == grouping.is_grouping(groups, blocks, limits, scorer)
  claim if grouping.is_grouping(groups, blocks, limits, scorer) {
    fit_error(points, groups) == grouping.total_error(groups, scorer)
  }

  scorer_agrees(points, scorer)
  prove every group in groups { scorer.agrees_on(points, group) }
}

proof fn best_score_is_least_error(
  points: [Point<Int>],
  blocks: [Block<Int>],
  limits: Limits,
  groups: [Block<Int>],
  scorer: MedianScorer,
) {
  require are_entries(scorer.ranking.entries, points),
    is_partition(points, blocks),
    grouping.is_best(groups, blocks, limits, scorer)
  claim is_best_grouping(points, blocks, limits, groups)

  groupings_agree(points, blocks, limits, groups, scorer)
  prove every rival: List<Block<Int>> {
    if is_grouping(points, blocks, limits, rival) {
      fit_error(points, groups) <= fit_error(points, rival)
    }
  } by {
    groupings_agree(points, blocks, limits, rival, scorer)
  }
}

proof fn block_balances(scorer: MedianScorer, block: Block<Int>, level: Int) {
  require scorer.describes(block)
  claim grouping.balances(block, level, scorer)

  own = scorer.entries_in(block.start, block.end)
  weight_grows_with_level(own, level, block.summary - 1)
}

proof fn scorer_balances(scorer: MedianScorer) {
  claim grouping.levels_balance(scorer)

  prove every block: Block<Int> {
    every level: grouping.Unbounded {
      if scorer.describes(block) { grouping.balances(block, level.exact, scorer) }
    }
  } by {
    block_balances(scorer, block, level.exact)
  }
}

// The blocks are those of a fit, and the limits have been checked.
spec fn is_task<Position: Ordered + Copy>(
  points: [Point<Position>],
  blocks: [Block<Int>],
  limits: Limits,
) -> Bool {
  limits.are_valid()
    and are_valid(points)
    and is_partition(points, blocks)
    and every block in blocks { has_lower_median(points, block) }
}

spec fn is_numbered(points: [Point<Int>]) -> Bool {
  every at, point in points { point.position == at }
}

spec fn is_numbering<Position: Ordered + Copy>(
  by_index: [Point<Int>],
  points: [Point<Position>],
) -> Bool {
  by_index.size == points.size and is_numbered(by_index) and every at, point in by_index {
    point.value == points[at].value and point.weight == points[at].weight
  }
}

proof fn numbering_keeps_sums<Position: Ordered + Copy>(
  by_index: [Point<Int>],
  points: [Point<Position>],
  start: Int,
  end: Int,
  level: Int,
) {
  require is_numbering(by_index, points), 0 <= start <= end <= points.size
  decreases end

  spec (copies, own) = (by_index[start..end], points[start..end])
  claim copies.sum(point => point.weight) == own.sum(point => point.weight)
  claim copies.sum(point => if point.value < level { point.weight } else { 0 })
    == own.sum(point => if point.value < level { point.weight } else { 0 })
  claim copies.sum(point => if point.value <= level { point.weight } else { 0 })
    == own.sum(point => if point.value <= level { point.weight } else { 0 })
  claim copies.sum(point => (point.value - level).abs() * point.weight)
    == own.sum(point => (point.value - level).abs() * point.weight)

  if start < end {
    numbering_keeps_sums(by_index, points, start, end - 1, level)
  }
}

proof fn numbering_keeps_grouping<Position: Ordered + Copy>(
  by_index: [Point<Int>],
  points: [Point<Position>],
  blocks: [Block<Int>],
  limits: Limits,
  groups: [Block<Int>],
) {
  require is_numbering(by_index, points), is_task(points, blocks, limits)
  claim every group in groups {
    has_lower_median(by_index, group) == has_lower_median(points, group)
      and block_error(by_index, group) == block_error(points, group)
      and if group.start <= group.end <= points.size {
        weight_of(by_index, group.start, group.end) == weight_of(points, group.start, group.end)
      }
  } by {
    if group.start <= group.end <= points.size {
      numbering_keeps_sums(by_index, points, group.start, group.end, group.summary)
    }
  }

  claim is_grouping(by_index, blocks, limits, groups) == is_grouping(points, blocks, limits, groups)
  claim fit_error(by_index, groups) == fit_error(points, groups)
}

proof fn numbering_changes_nothing<Position: Ordered + Copy>(
  by_index: [Point<Int>],
  points: [Point<Position>],
  blocks: [Block<Int>],
  limits: Limits,
) {
  require is_numbering(by_index, points), is_task(points, blocks, limits)
  claim is_task(by_index, blocks, limits)
  claim can_tabulate(by_index, limits) == can_tabulate(points, limits)
  claim every groups: List<Block<Int>> {
    is_grouping(by_index, blocks, limits, groups) == is_grouping(points, blocks, limits, groups)
      and fit_error(by_index, groups) == fit_error(points, groups)
  } by {
    numbering_keeps_grouping(by_index, points, blocks, limits, groups)
  }

  numbering_keeps_sums(by_index, points, 0, points.size, 0)
  numbering_keeps_grouping(by_index, points, blocks, limits, blocks)
}
