// Why the search's scores are those of the points' own means, and why the least total score is the
// least squared error.

part of means

proof fn next_block_adds_up(scorer: MeanScorer, start: Size, block: Block<Mean>) {
  spec points = scorer.points

  require start <= block.start, has_exact_sums(points, block)

  spec total = total_of(points, start, block.end)
  spec weight = weight_of(points, start, block.end)
  claim total == total_of(points, start, block.start) + block.summary.total
  claim weight == weight_of(points, start, block.start) + block.summary.weight
  claim 1 <= weight <= Int.max_value()
  claim Int.min_value() * weight <= total <= Int.max_value() * weight
}

proof fn sums_are_score(
  scorer: MeanScorer,
  score: Score<Mean, SquaredError>,
  start: Size,
  end: Size,
) {
  require has_exact_sums(scorer.points, Block { start, end, summary: score.summary })
  require score.weight == score.summary.weight
  require score.error.total == score.summary.total, score.error.weight == score.weight
  claim grouping.is_score(score, start, end, scorer)
}

proof fn error_expands(points: [Point<Int>], start: Int, end: Int, level: Int) {
  require 0 <= start <= end <= points.size
  decreases end

  spec squares = error_around(points, 0, end, 0) - error_around(points, 0, start, 0)
  spec total = total_of(points, start, end) * squared_error.common_factor()
  claim error_around(points, start, end, level)
    == squares + (weight_of(points, start, end) * level - 2 * total) * level

  if start < end { error_expands(points, start, end - 1, level) }
}

proof fn group_has_its_error(scorer: MeanScorer, group: Block<Mean>) {
  spec points = scorer.points

  require has_exact_sums(points, group)

  spec squares = error_around(points, 0, group.end, 0) - error_around(points, 0, group.start, 0)
  claim error_around(points, group.start, group.end, group.summary.level())
    == squares + squared_error.common_factor() * scorer.error_of(group)

  error_expands(points, group.start, group.end, group.summary.level())
  prove scorer.error_of(group) == -group.summary.total * group.summary.level()
}

// A score leaves out the squares of the points' own values.
proof fn prefix_has_its_error(scorer: MeanScorer, groups: [Block<Mean>], count: Int) {
  require grouping.are_described(groups, 0, scorer), 0 <= count <= groups.size
  decreases count

  spec squares =
    error_around(scorer.points, 0, if count == 0 { 0 } else { groups[count - 1].end }, 0)
  claim table_error(scorer.points, groups[..count])
    == squares + squared_error.common_factor() * grouping.total_error(groups[..count], scorer)

  if count > 0 {
    prefix_has_its_error(scorer, groups, count - 1)
    group_has_its_error(scorer, groups[count - 1])
  }
}

proof fn groupings_agree(
  points: [Point<Int>],
  blocks: [Block<Mean>],
  limits: Limits,
  groups: [Block<Mean>],
  scorer: MeanScorer,
) {
  require identical(scorer.points, points), is_partition(points, blocks)
  claim is_grouping(points, blocks, limits, groups)
    == grouping.is_grouping(groups, blocks, limits, scorer)
  claim if grouping.is_grouping(groups, blocks, limits, scorer) {
    table_error(points, groups)
      == error_around(points, 0, points.size, 0)
        + squared_error.common_factor() * grouping.total_error(groups, scorer)
  }

  if grouping.is_grouping(groups, blocks, limits, scorer) {
    prefix_has_its_error(scorer, groups, groups.size)
  }
}

proof fn best_score_is_least_error(
  points: [Point<Int>],
  blocks: [Block<Mean>],
  limits: Limits,
  groups: [Block<Mean>],
  scorer: MeanScorer,
) {
  require identical(scorer.points, points),
    is_partition(points, blocks),
    grouping.is_best(groups, blocks, limits, scorer)
  claim is_best_grouping(points, blocks, limits, groups)

  groupings_agree(points, blocks, limits, groups, scorer)
  prove every rival: List<Block<Mean>> {
    if is_grouping(points, blocks, limits, rival) {
      table_error(points, groups) <= table_error(points, rival)
    }
  } by {
    groupings_agree(points, blocks, limits, rival, scorer)
  }
}

proof fn levels_compare_as_means(a: Mean, b: Mean) {
  about a.level(), b.level()

  claim (a.level() < b.level()) == (a.total * b.weight < b.total * a.weight)

  prove (b.level() - a.level()) * (a.weight * b.weight)
    == (b.total * a.weight - a.total * b.weight) * squared_error.common_factor()
}

proof fn block_balances(scorer: MeanScorer, block: Block<Mean>, level: Int) {
  require scorer.describes(block)
  claim grouping.balances(block, level, scorer)

  prove scorer.surplus(block.end, level) - scorer.surplus(block.start, level)
    == (level - block.summary.level()) * block.summary.weight
}

proof fn scorer_balances(scorer: MeanScorer) {
  claim grouping.levels_balance(scorer)

  prove every block: Block<Mean> {
    every level: grouping.Unbounded {
      if scorer.describes(block) { grouping.balances(block, level.exact, scorer) }
    }
  } by {
    block_balances(scorer, block, level.exact)
  }
}

// The blocks are those of a fit, and the limits have been checked.
spec fn is_task<Position: Ordered + Copy>(
  points: [Point<Position>],
  blocks: [Block<Mean>],
  limits: Limits,
) -> Bool {
  limits.are_valid() and are_valid(points) and is_partition(points, blocks)
}

spec fn is_numbered(points: [Point<Int>]) -> Bool {
  every at, point in points { point.position == at }
}

spec fn is_numbering<Position: Ordered + Copy>(
  by_index: [Point<Int>],
  points: [Point<Position>],
) -> Bool {
  by_index.size == points.size
    and is_numbered(by_index)
    and every at, point in by_index { point.mean == points[at].mean }
}

proof fn numbering_keeps_sums<Position: Ordered + Copy>(
  by_index: [Point<Int>],
  points: [Point<Position>],
  start: Int,
  end: Int,
  level: Int,
) {
  require is_numbering(by_index, points), 0 <= start <= end <= points.size
  decreases end

  spec (copies, own) = (by_index[start..end], points[start..end])
  claim copies.sum(point => point.mean.total) == own.sum(point => point.mean.total)
  claim copies.sum(point => point.mean.weight) == own.sum(point => point.mean.weight)
  claim error_around(by_index, start, end, level) == error_around(points, start, end, level)

  if start < end {
    numbering_keeps_sums(by_index, points, start, end - 1, level)
  }
}

proof fn numbering_keeps_grouping<Position: Ordered + Copy>(
  by_index: [Point<Int>],
  points: [Point<Position>],
  blocks: [Block<Mean>],
  limits: Limits,
  groups: [Block<Mean>],
) {
  require is_numbering(by_index, points), is_task(points, blocks, limits)
  claim every group in groups {
    has_exact_sums(by_index, group) == has_exact_sums(points, group)
      and error_around(by_index, group.start, group.end, group.summary.level())
        == error_around(points, group.start, group.end, group.summary.level())
  } by {
    if group.start <= group.end <= points.size {
      numbering_keeps_sums(by_index, points, group.start, group.end, group.summary.level())
    }
  }

  claim is_grouping(by_index, blocks, limits, groups) == is_grouping(points, blocks, limits, groups)
  claim table_error(by_index, groups) == table_error(points, groups)
}

proof fn numbering_changes_nothing<Position: Ordered + Copy>(
  by_index: [Point<Int>],
  points: [Point<Position>],
  blocks: [Block<Mean>],
  limits: Limits,
) {
  require is_numbering(by_index, points), is_task(points, blocks, limits)
  claim is_task(by_index, blocks, limits)
  claim can_tabulate(by_index, limits) == can_tabulate(points, limits)
  claim can_tabulate_above_zero(by_index, limits) == can_tabulate_above_zero(points, limits)
  claim every groups: List<Block<Mean>> {
    is_grouping(by_index, blocks, limits, groups) == is_grouping(points, blocks, limits, groups)
      and table_error(by_index, groups) == table_error(points, groups)
  } by {
    numbering_keeps_grouping(by_index, points, blocks, limits, groups)
  }

  numbering_keeps_sums(by_index, points, 0, points.size, 0)
  numbering_keeps_grouping(by_index, points, blocks, limits, blocks)
}
