// Why the search's scores are those of the points' own means, and why the least total score is the
// least squared error.

part of means

proof fn next_block_adds_up(scorer: MeanScorer, start: Size, block: Block<Mean>) {
  spec points = scorer.points

  require start <= block.start, has_exact_sums(points, block)

  spec total = total_of(points, start, block.end)
  spec weight = weight_of(points, start, block.end)
  claim total == total_of(points, start, block.start) + block.summary.total
  claim weight == weight_of(points, start, block.start) + block.summary.weight
  claim 1 <= weight <= Int.max_value()
  claim Int.min_value() * weight <= total <= Int.max_value() * weight
}

proof fn sums_are_score(
  scorer: MeanScorer,
  score: Score<Mean, SquaredError>,
  start: Size,
  end: Size,
) {
  require has_exact_sums(scorer.points, Block { start, end, summary: score.summary })
  require score.weight == score.summary.weight
  require score.error.total == score.summary.total, score.error.weight == score.weight
  claim grouping.is_score(score, start, end, scorer)
}

proof fn error_expands(points: [Unplaced], start: Int, end: Int, level: Int) {
  require 0 <= start <= end <= points.size
  decreases end

  spec squares = error_around(points, 0, end, 0) - error_around(points, 0, start, 0)
  spec total = total_of(points, start, end) * squared_error.common_factor()
  claim error_around(points, start, end, level)
    == squares + (weight_of(points, start, end) * level - 2 * total) * level

  if start < end { error_expands(points, start, end - 1, level) }
}

proof fn group_has_its_error(scorer: MeanScorer, group: Block<Mean>) {
  spec points = scorer.points

  require has_exact_sums(points, group)

  spec squares = error_around(points, 0, group.end, 0) - error_around(points, 0, group.start, 0)
  claim error_around(points, group.start, group.end, group.summary.level())
    == squares + squared_error.common_factor() * scorer.error_of(group)

  error_expands(points, group.start, group.end, group.summary.level())
  prove scorer.error_of(group) == -group.summary.total * group.summary.level()
}

// A score leaves out the squares of the points' own values.
proof fn prefix_has_its_error(scorer: MeanScorer, groups: [Block<Mean>], count: Int) {
  require grouping.are_described(groups, 0, scorer), 0 <= count <= groups.size
  decreases count

  spec squares =
    error_around(scorer.points, 0, if count == 0 { 0 } else { groups[count - 1].end }, 0)
  claim table_error(scorer.points, groups[..count])
    == squares + squared_error.common_factor() * grouping.total_error(groups[..count], scorer)

  if count > 0 {
    prefix_has_its_error(scorer, groups, count - 1)
    group_has_its_error(scorer, groups[count - 1])
  }
}

proof fn copies_have_same_sums<Position: Ordered + Copy>(
  points: [Point<Position>],
  scorer: MeanScorer,
  start: Int,
  end: Int,
  level: Int,
) {
  require scorer.is_for(points), 0 <= start <= end <= points.size
  decreases end

  claim scorer.points.size == points.size
  claim total_of(scorer.points, start, end) == total_of(points, start, end)
  claim weight_of(scorer.points, start, end) == weight_of(points, start, end)
  claim error_around(scorer.points, start, end, level) == error_around(points, start, end, level)

  if start < end { copies_have_same_sums(points, scorer, start, end - 1, level) }
}

proof fn scorer_agrees<Position: Ordered + Copy>(
  points: [Point<Position>],
  groups: [Block<Mean>],
  scorer: MeanScorer,
) {
  require scorer.is_for(points)
  claim scorer.size() == points.size
  claim every group in groups {
    scorer.describes(group) == has_exact_sums(points, group)
      and error_around(scorer.points, group.start, group.end, group.summary.level())
        == error_around(points, group.start, group.end, group.summary.level())
  } by {
    if group.start <= group.end <= points.size {
      copies_have_same_sums(points, scorer, group.start, group.end, group.summary.level())
    }
  }

  claim table_error(scorer.points, groups) == table_error(points, groups)
}

proof fn fit_is_accepted<Position: Ordered + Copy>(
  points: [Point<Position>],
  blocks: [Block<Mean>],
  scorer: MeanScorer,
) {
  about scorer.is_for(points), is_partition(points, blocks)

  require scorer.is_for(points), is_partition(points, blocks)

  claim grouping.are_described(blocks, 0, scorer) and scorer.size() == points.size
  claim scorer.weight_of(0, points.size) == points.sum(point => point.mean.weight)
  claim total_of(scorer.points, 0, points.size) == points.sum(point => point.mean.total)
}

proof fn groupings_agree<Position: Ordered + Copy>(
  points: [Point<Position>],
  blocks: [Block<Mean>],
  limits: Limits,
  groups: [Block<Mean>],
  scorer: MeanScorer,
) {
  require scorer.is_for(points), is_partition(points, blocks)
  claim is_grouping(points, blocks, limits, groups)
    == grouping.is_grouping(groups, blocks, limits, scorer)
  claim if grouping.is_grouping(groups, blocks, limits, scorer) {
    table_error(points, groups)
      == error_around(scorer.points, 0, points.size, 0)
        + squared_error.common_factor() * grouping.total_error(groups, scorer)
  }

  scorer_agrees(points, groups, scorer)
  if grouping.is_grouping(groups, blocks, limits, scorer) {
    prefix_has_its_error(scorer, groups, groups.size)
  }
}

proof fn best_score_is_least_error<Position: Ordered + Copy>(
  points: [Point<Position>],
  blocks: [Block<Mean>],
  limits: Limits,
  groups: [Block<Mean>],
  scorer: MeanScorer,
) {
  about scorer.is_for(points), grouping.is_best(groups, blocks, limits, scorer)

  require scorer.is_for(points), is_partition(points, blocks)
  require grouping.is_best(groups, blocks, limits, scorer)

  claim is_best_grouping(points, blocks, limits, groups)

  groupings_agree(points, blocks, limits, groups, scorer)
  prove every rival: List<Block<Mean>> {
    if is_grouping(points, blocks, limits, rival) {
      table_error(points, groups) <= table_error(points, rival)
    }
  } by {
    groupings_agree(points, blocks, limits, rival, scorer)
  }
}

proof fn levels_compare_as_means(a: Mean, b: Mean) {
  about a.level(), b.level()

  claim (a.level() < b.level()) == (a.total * b.weight < b.total * a.weight)

  prove (b.level() - a.level()) * (a.weight * b.weight)
    == (b.total * a.weight - a.total * b.weight) * squared_error.common_factor()
}

proof fn levels_follow_as_means(blocks: [Block<Mean>], direction: Direction) {
  claim follows(blocks, direction)
    == grouping.follows<MeanScorer>(blocks, 0, blocks.size, direction)
}

proof fn block_balances(scorer: MeanScorer, block: Block<Mean>, level: Int) {
  require scorer.describes(block)
  claim grouping.balances(block, level, scorer)

  prove scorer.surplus(block.end, level) - scorer.surplus(block.start, level)
    == (level - block.summary.level()) * block.summary.weight
}

proof fn scorer_balances(scorer: MeanScorer) {
  claim grouping.levels_balance(scorer)

  prove every block: Block<Mean> {
    every level: grouping.Unbounded {
      if scorer.describes(block) { grouping.balances(block, level.exact, scorer) }
    }
  } by {
    block_balances(scorer, block, level.exact)
  }
}
