// Why joining a fit's low ends leaves just the groupings whose totals are all above zero. Such a
// grouping has a total above zero on each side of every cut. And if the cuts are like that, then
// the first and last groups are above zero, so any other that wasn't would be a valley.

part of means

proof fn total_fits(points: [Unplaced], start: Int, end: Int) {
  require points.sum(point => point.mean.weight) <= Int.max_value(),
    0 <= start <= end <= points.size
  claim i128.min_value() <= total_of(points, start, end) <= i128.max_value()

  total_is_within_ints(points, start, end)
}

proof fn kept_cuts_give_totals_above_zero(
  scorer: MeanScorer,
  blocks: [Block<Mean>],
  limits: Limits,
  groups: [Block<Mean>],
) {
  require scorer.can_group_above_zero(limits), grouping.are_described(blocks, 0, scorer)
  require grouping.has_no_valley<MeanScorer>(blocks)
  require grouping.is_grouping(groups, blocks, limits, scorer)
  require every group in groups { can_end_band(scorer.points, group.end) }
  claim every group in groups { group.summary.total > 0 }

  if not groups.is_empty() {
    last = groups.size - 1
    scorer_balances(scorer)
    grouping.groups_keep_shape(groups, blocks, scorer)
    prove groups[0].summary.total > 0
    prove groups[last].summary.total > 0 by {
      prove total_of(scorer.points, 0, scorer.size())
        == total_of(scorer.points, 0, groups[last].start) + groups[last].summary.total
      prove if last > 0 { can_end_band(scorer.points, groups[last - 1].end) }
    }

    prove every at in 1..last { groups[at].summary.total > 0 } by {
      grouping.middle_is_no_valley<MeanScorer>(groups, at)
    }
  }
}

proof fn running_total_rises(scorer: MeanScorer, groups: [Block<Mean>], first: Int, last: Int) {
  require grouping.are_described(groups, 0, scorer), 0 <= first <= last < groups.size
  require every group in groups { group.summary.total > 0 }
  decreases last

  claim total_of(scorer.points, 0, groups[first].start)
    < total_of(scorer.points, 0, groups[last].end)

  if first < last { running_total_rises(scorer, groups, first, last - 1) }
}

proof fn totals_above_zero_use_kept_cuts(scorer: MeanScorer, groups: [Block<Mean>]) {
  require grouping.are_described(groups, 0, scorer),
    every group in groups { group.summary.total > 0 }
  claim every group in groups { can_end_band(scorer.points, group.end) }

  prove every at in 0..groups.size - 1 { can_end_band(scorer.points, groups[at].end) } by {
    // The total is above zero before the cut, and after it.
    running_total_rises(scorer, groups, 0, at)
    running_total_rises(scorer, groups, at + 1, groups.size - 1)
  }
}

proof fn joining_first_is_best(
  scorer: MeanScorer,
  blocks: [Block<Mean>],
  joined: [Block<Mean>],
  limits: Limits,
  groups: [Block<Mean>],
) {
  require scorer.can_group_above_zero(limits), grouping.are_described(blocks, 0, scorer)
  require grouping.has_no_valley<MeanScorer>(blocks)
  require is_joining(scorer, blocks, joined), grouping.is_best(groups, joined, limits, scorer)
  claim scorer.is_above_zero(groups, blocks, limits)
  claim every rival: List<Block<Mean>> {
    if scorer.is_above_zero(rival, blocks, limits) {
      grouping.total_error(groups, scorer) <= grouping.total_error(rival, scorer)
    }
  } by {
    if scorer.is_above_zero(rival, blocks, limits) {
      // The search has tried this rival.
      totals_above_zero_use_kept_cuts(scorer, rival)
      prove grouping.is_grouping(rival, joined, limits, scorer)
    }
  }

  kept_cuts_give_totals_above_zero(scorer, blocks, limits, groups)
}

proof fn joining_last_is_allowed(
  scorer: MeanScorer,
  blocks: [Block<Mean>],
  limits: Limits,
  groups: [Block<Mean>],
  joined: [Block<Mean>],
) {
  require scorer.can_group_above_zero(limits), grouping.are_described(blocks, 0, scorer)
  require grouping.has_no_valley<MeanScorer>(blocks)
  require grouping.is_grouping(groups, blocks, limits, scorer), is_joining(scorer, groups, joined)
  claim scorer.is_above_zero(joined, blocks, limits)

  kept_cuts_give_totals_above_zero(scorer, blocks, limits, joined)
}

proof fn errors_add_up(
  scorer: MeanScorer,
  groups: [Block<Mean>],
  errors: [SquaredError],
  count: Int,
) {
  require are_errors_of(groups, errors), 0 <= count <= groups.size
  decreases count

  claim grouping.exact_sum(errors[..count]) == grouping.total_error(groups[..count], scorer)

  if count > 0 { errors_add_up(scorer, groups, errors, count - 1) }
}

spec fn are_errors_of(groups: [Block<Mean>], errors: [SquaredError]) -> Bool {
  errors.size == groups.size and every at, group in groups {
    errors[at].total == group.summary.total and errors[at].weight == group.summary.weight
  }
}

proof fn best_score_above_zero_is_least_error<Position: Ordered + Copy>(
  points: [Point<Position>],
  blocks: [Block<Mean>],
  limits: Limits,
  groups: [Block<Mean>],
  scorer: MeanScorer,
) {
  about scorer.is_for(points), scorer.is_best_above_zero(groups, blocks, limits)

  require scorer.is_for(points), is_partition(points, blocks)
  require scorer.is_best_above_zero(groups, blocks, limits)

  claim is_best_grouping_above_zero(points, blocks, limits, groups)

  groupings_agree(points, blocks, limits, groups, scorer)
  prove every rival: List<Block<Mean>> {
    if is_grouping_above_zero(points, blocks, limits, rival) {
      table_error(points, groups) <= table_error(points, rival)
    }
  } by {
    groupings_agree(points, blocks, limits, rival, scorer)
  }
}
