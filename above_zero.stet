// Tables by means with one more limit: every band's total is above zero. They have functions of
// their own, so that callers of `tabulate` needn't handle a failure that they can't get.

part of means

// All of the points together have too low a total for even one band.
pub data TotalNotPositive { total: i128 }

pub TotalNotPositive is Shown {
  fn text(self) -> Text {
    "the points have a total of {@total}, but a band's total has to be above zero"
  }
}

// Like `tabulate`, but each band whose total is zero or less is joined to its higher neighbor. If
// another grouping has totals above zero and less error within the limits, this gives the best one.
pub fn tabulate_above_zero<Position: Ordered + Copy>(
  points: [Point<Position>],
  direction: Direction,
  limits: Limits = Limits {},
) -> Table<Position, Mean>
    fails bands.LimitError | isotonic.Unsorted | weights.WeightError | bands.TooLight | TotalNotPositive {
  claim never panics except ["deep recursion"]
  claim terminates
  claim succeeds == can_tabulate_above_zero(points, limits)
  claim if succeeds {
    every band in result.bands { band.summary.total > 0 }
  }

  claim if succeeds {
    is_best_above_zero(points, fit(points, direction).blocks, limits, result)
  }

  claim if succeeds { follows(result.blocks(), direction) }

  limits.check()
  blocks = fit(points, direction).blocks
  proof if not blocks.is_empty() {
    top = if direction == :rising { blocks.size - 1 } else { 0 }
    grouping.peak_has_no_valley<MeanScorer>(blocks, top)
  }

  tabulate_blocks_above_zero(points, blocks, limits)
}

// Does the same for `tabulate_peak`.
pub fn tabulate_peak_above_zero<Position: Ordered + Copy>(
  points: [Point<Position>],
  limits: Limits = Limits {},
) -> PeakTable<Position, Mean>
    fails bands.LimitError | isotonic.Unsorted | weights.WeightError | bands.TooLight | TotalNotPositive {
  claim never panics except ["deep recursion"]
  claim terminates
  claim succeeds == can_tabulate_above_zero(points, limits)
  claim if succeeds {
    every band in result.table.bands { band.summary.total > 0 }
  }

  claim if succeeds {
    is_best_above_zero(points, fit_peak(points).fit.blocks, limits, result.table)
  }

  claim if succeeds { has_one_peak(result.table.blocks(), result.top) }

  limits.check()
  peak = fit_peak(points)
  proof grouping.peak_has_no_valley<MeanScorer>(peak.fit.blocks, peak.top)
  table = tabulate_blocks_above_zero(points, peak.fit.blocks, limits)
  grouping.with_top<Position, MeanScorer>(table)
}

fn tabulate_blocks_above_zero<Position: Ordered + Copy>(
  points: [Point<Position>],
  blocks: [Block<Mean>],
  limits: Limits,
) -> Table<Position, Mean> {
  spec is_valid = is_task(points, blocks, limits) and grouping.has_no_valley<MeanScorer>(blocks)
  claim if is_valid { succeeds == can_tabulate_above_zero(points, limits) }
  claim if is_valid and succeeds { is_best_above_zero(points, blocks, limits, result) }
  claim if is_valid and succeeds { grouping.keeps_shape<MeanScorer>(result.blocks(), blocks) }

  by_index = numbered(points)
  proof if is_valid { numbering_changes_nothing(by_index, points, blocks, limits) }
  labeled(points, group_above_zero(by_index, blocks, limits))
}

fn group_above_zero(
  points: [Point<Int>],
  blocks: [Block<Mean>],
  limits: Limits,
) -> List<Block<Mean>> {
  spec has_no_valley = grouping.has_no_valley<MeanScorer>(blocks)
  require can_group(points, blocks, limits)
  claim succeeds == can_tabulate_above_zero(points, limits)
  claim if has_no_valley and succeeds {
    is_best_grouping_above_zero(points, blocks, limits, result)
  }

  claim if has_no_valley and succeeds { grouping.keeps_shape<MeanScorer>(result, blocks) }

  // The groupings of the joined blocks are just those whose totals are all above zero. If there are
  // none, the blocks are joined into one, so no refusal waits for a search.
  total = sum_totals(points)
  joined_blocks = join_low_ends(points, blocks, total)
  best = group_blocks(points, joined_blocks, limits)
  if total <= 0 and not points.is_empty() { fail TotalNotPositive { total } }
  proof if has_no_valley {
    joining_first_is_best(points, blocks, joined_blocks, limits, best)
  }

  // Joining after the search can waste one of the allowed bands, or take in more blocks than it
  // needs to, so that table is only used if it's as good.
  plain = group_blocks(points, blocks, limits)
  joined = join_low_ends(points, plain, total)
  (best_errors, joined_errors) = (errors_of(best), errors_of(joined))
  proof if has_no_valley {
    joining_last_is_allowed(points, blocks, limits, plain, joined)
    errors_compare(points, blocks, limits, best, joined, best_errors, joined_errors)
    grouping_keeps_shape(points, blocks, limits, best)
    grouping_keeps_shape(points, blocks, limits, joined)
  }

  if SquaredError.is_sum_less(best_errors, joined_errors) { best } else { joined }
}

// Joins each group whose total is zero or less to its higher neighbor, the lowest first, until none
// is left. The groups have no valley, so the lowest is always at an end. That leaves just the cuts
// with a total above zero on each side.
fn join_low_ends(
  _points: [Point<Int>],
  groups: [Block<Mean>],
  whole_total: i128,
) -> List<Block<Mean>> {
  proved require are_valid(_points) and is_partition(_points, groups)
  proved require whole_total == total_of(_points, 0, _points.size)
  claim is_joining(_points, groups, result)

  var joined = List<Block<Mean>>(), total_so_far: i128 = 0
  var start: Size = 0, total: i128 = 0, weight = 0
  for at, group in groups {
    spec end = if at == 0 { 0 } else { groups[at - 1].end }

    invariant start <= end and (if at == groups.size { start == end })
    invariant total_so_far == total_of(_points, 0, end)
    invariant total == total_of(_points, start, end) and weight == weight_of(_points, start, end)
    invariant joined.size <= at and isotonic.covers(joined, 0, start)
    invariant every block in joined { is_joined(_points, groups, block) }
    invariant every earlier in 0..at {
      if can_end_band(_points, groups[earlier].end) {
        bands.is_end_of_block(groups[earlier].end, joined)
      }
    }

    proof {
      scorer = MeanScorer { points: proof_only(_points) }
      next_block_adds_up(scorer, 0, group)
      next_block_adds_up(scorer, start, group)
    }

    total_so_far += group.summary.total
    total += group.summary.total
    weight += group.summary.weight
    if 0 < total_so_far < whole_total or at == groups.size - 1 {
      joined.push(Block { start, end: group.end, summary: Mean { total, weight } })
      start = group.end
      total = 0
      weight = 0
    }
  }

  joined
}

fn errors_of(groups: [Block<Mean>]) -> List<SquaredError> {
  groups.map(group => SquaredError { total: group.summary.total, weight: group.summary.weight })
}

pub spec fn can_tabulate_above_zero<Position: Ordered + Copy>(
  points: [Point<Position>],
  limits: Limits,
) -> Bool {
  can_tabulate(points, limits) and (points.is_empty() or points.sum(point => point.mean.total) > 0)
}

pub spec fn is_grouping_above_zero<Position: Ordered + Copy>(
  points: [Point<Position>],
  blocks: [Block<Mean>],
  limits: Limits,
  groups: [Block<Mean>],
) -> Bool {
  is_grouping(points, blocks, limits, groups) and every group in groups { group.summary.total > 0 }
}

pub spec fn is_best_above_zero<Position: Ordered + Copy>(
  points: [Point<Position>],
  blocks: [Block<Mean>],
  limits: Limits,
  table: Table<Position, Mean>,
) -> Bool {
  is_best_grouping_above_zero(points, blocks, limits, table.blocks())
    and is_labeled(points, table)
    and table.is_in_order()
}

pub spec fn is_best_grouping_above_zero<Position: Ordered + Copy>(
  points: [Point<Position>],
  blocks: [Block<Mean>],
  limits: Limits,
  groups: [Block<Mean>],
) -> Bool {
  is_grouping_above_zero(points, blocks, limits, groups) and every rival: List<Block<Mean>> {
    if is_grouping_above_zero(points, blocks, limits, rival) {
      table_error(points, groups) <= table_error(points, rival)
    }
  }
}
