// Why joining a fit's low ends leaves just the groupings whose totals are all above zero. Such a
// grouping has a total above zero on each side of every cut. And if the cuts are like that, then
// the first and last groups are above zero, so any other that wasn't would be a valley.

part of means

spec fn can_end_band(points: [Point<Int>], end: Int) -> Bool {
  end == points.size
    or (0 <= end < points.size and 0 < total_of(points, 0, end) < total_of(points, 0, points.size))
}

// The block ends with one of the groups, at a cut that's kept.
spec fn is_joined(points: [Point<Int>], groups: [Block<Mean>], block: Block<Mean>) -> Bool {
  has_exact_sums(points, block) and can_end_band(points, block.end) and any group in groups {
    group.end == block.end and group.summary.weight <= block.summary.weight
  }
}

spec fn is_joining(points: [Point<Int>], groups: [Block<Mean>], joined: [Block<Mean>]) -> Bool {
  is_partition(points, joined)
    and joined.size <= groups.size
    and (every block in joined { is_joined(points, groups, block) })
    and every group in groups {
      if can_end_band(points, group.end) { bands.is_end_of_block(group.end, joined) }
    }
}

proof fn total_fits(points: [Point<Int>], start: Int, end: Int) {
  require points.sum(point => point.mean.weight) <= Int.max_value(),
    0 <= start <= end <= points.size
  claim i128.min_value() <= total_of(points, start, end) <= i128.max_value()

  total_is_within_ints(points, start, end)
}

proof fn grouping_keeps_shape(
  points: [Point<Int>],
  blocks: [Block<Mean>],
  limits: Limits,
  groups: [Block<Mean>],
) {
  require are_valid(points),
    is_partition(points, blocks),
    is_grouping(points, blocks, limits, groups)
  claim grouping.keeps_shape<MeanScorer>(groups, blocks)

  scorer = MeanScorer { points: proof_only(points) }
  scorer_balances(scorer)
  grouping.groups_keep_shape(groups, blocks, scorer)
}

proof fn kept_cuts_give_totals_above_zero(
  points: [Point<Int>],
  blocks: [Block<Mean>],
  limits: Limits,
  groups: [Block<Mean>],
) {
  require can_tabulate_above_zero(points, limits), is_partition(points, blocks)
  require grouping.has_no_valley<MeanScorer>(blocks)
  require is_grouping(points, blocks, limits, groups)
  require every group in groups { can_end_band(points, group.end) }
  claim every group in groups { group.summary.total > 0 }

  if not groups.is_empty() {
    last = groups.size - 1
    grouping_keeps_shape(points, blocks, limits, groups)
    prove groups[0].summary.total > 0
    prove groups[last].summary.total > 0 by {
      prove total_of(points, 0, points.size)
        == total_of(points, 0, groups[last].start) + groups[last].summary.total
      prove if last > 0 { can_end_band(points, groups[last - 1].end) }
    }

    prove every at in 1..last { groups[at].summary.total > 0 } by {
      grouping.middle_is_no_valley<MeanScorer>(groups, at)
    }
  }
}

proof fn running_total_rises(points: [Point<Int>], groups: [Block<Mean>], first: Int, last: Int) {
  require is_partition(points, groups), 0 <= first <= last < groups.size
  require every group in groups { group.summary.total > 0 }
  decreases last

  claim total_of(points, 0, groups[first].start) < total_of(points, 0, groups[last].end)

  if first < last { running_total_rises(points, groups, first, last - 1) }
}

proof fn totals_above_zero_use_kept_cuts(points: [Point<Int>], groups: [Block<Mean>]) {
  require is_partition(points, groups), every group in groups { group.summary.total > 0 }
  claim every group in groups { can_end_band(points, group.end) }

  prove every at in 0..groups.size - 1 { can_end_band(points, groups[at].end) } by {
    // The total is above zero before the cut, and after it.
    running_total_rises(points, groups, 0, at)
    running_total_rises(points, groups, at + 1, groups.size - 1)
  }
}

proof fn joining_first_is_best(
  points: [Point<Int>],
  blocks: [Block<Mean>],
  joined: [Block<Mean>],
  limits: Limits,
  groups: [Block<Mean>],
) {
  require can_tabulate_above_zero(points, limits), is_partition(points, blocks)
  require grouping.has_no_valley<MeanScorer>(blocks)
  require is_joining(points, blocks, joined), is_best_grouping(points, joined, limits, groups)
  claim is_grouping_above_zero(points, blocks, limits, groups)
  claim every rival: List<Block<Mean>> {
    if is_grouping_above_zero(points, blocks, limits, rival) {
      table_error(points, groups) <= table_error(points, rival)
    }
  } by {
    if is_grouping_above_zero(points, blocks, limits, rival) {
      // The search has tried this rival.
      totals_above_zero_use_kept_cuts(points, rival)
      prove is_grouping(points, joined, limits, rival)
    }
  }

  kept_cuts_give_totals_above_zero(points, blocks, limits, groups)
}

proof fn joining_last_is_allowed(
  points: [Point<Int>],
  blocks: [Block<Mean>],
  limits: Limits,
  groups: [Block<Mean>],
  joined: [Block<Mean>],
) {
  require can_tabulate_above_zero(points, limits), is_partition(points, blocks)
  require grouping.has_no_valley<MeanScorer>(blocks)
  require is_grouping(points, blocks, limits, groups), is_joining(points, groups, joined)
  claim is_grouping_above_zero(points, blocks, limits, joined)

  kept_cuts_give_totals_above_zero(points, blocks, limits, joined)
}

proof fn errors_add_up(
  scorer: MeanScorer,
  groups: [Block<Mean>],
  errors: [SquaredError],
  count: Int,
) {
  require are_errors_of(groups, errors), 0 <= count <= groups.size
  decreases count

  claim grouping.exact_sum(errors[..count]) == grouping.total_error(groups[..count], scorer)

  if count > 0 { errors_add_up(scorer, groups, errors, count - 1) }
}

spec fn are_errors_of(groups: [Block<Mean>], errors: [SquaredError]) -> Bool {
  errors.size == groups.size and every at, group in groups {
    errors[at].total == group.summary.total and errors[at].weight == group.summary.weight
  }
}

proof fn errors_compare(
  points: [Point<Int>],
  blocks: [Block<Mean>],
  limits: Limits,
  a: [Block<Mean>],
  b: [Block<Mean>],
  a_errors: [SquaredError],
  b_errors: [SquaredError],
) {
  require are_valid(points), is_partition(points, blocks)
  require is_grouping(points, blocks, limits, a), is_grouping(points, blocks, limits, b)
  require are_errors_of(a, a_errors), are_errors_of(b, b_errors)
  claim if grouping.exact_sum(b_errors) <= grouping.exact_sum(a_errors) {
    table_error(points, b) <= table_error(points, a)
  }

  scorer = MeanScorer { points: proof_only(points) }
  groupings_agree(points, blocks, limits, a, scorer)
  groupings_agree(points, blocks, limits, b, scorer)
  errors_add_up(scorer, a, a_errors, a.size)
  errors_add_up(scorer, b, b_errors, b.size)
}
