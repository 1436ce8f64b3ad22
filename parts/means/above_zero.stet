// Tables by means with one more limit: every band's total is above zero. They have functions of
// their own, so that callers of `tabulate` needn't handle a failure that they can't get.

part of means

// All of the points together have too low a total for even one band.
pub data TotalNotPositive { total: i128 }

pub TotalNotPositive is Shown {
  fn text(self) -> Text {
    "the points have a total of {@total}, but a band's total has to be above zero"
  }
}

// Like `tabulate`, but each band whose total is zero or less is joined to its higher neighbor. If
// another grouping has totals above zero and less error within the limits, this gives the best one.
pub fn tabulate_above_zero<Position: Ordered + Copy>(
  points: [Point<Position>],
  direction: Direction,
  limits: Limits = Limits {},
) -> Table<Position, Mean>
    fails bands.LimitError | isotonic.Unsorted | weights.WeightError | bands.TooLight | TotalNotPositive {
  claim never panics except ["deep recursion"]
  claim terminates
  claim succeeds == can_tabulate_above_zero(points, limits)
  claim if succeeds {
    every band in result.bands { band.summary.total > 0 }
  }

  claim if succeeds {
    is_best_above_zero(points, fit(points, direction).blocks, limits, result)
  }

  claim if succeeds { follows(result.blocks(), direction) }

  limits.check()
  blocks = fit(points, direction).blocks
  proof levels_follow_as_means(blocks, direction)
  proof if not blocks.is_empty() {
    top = if direction == :rising { blocks.size - 1 } else { 0 }
    grouping.peak_has_no_valley<MeanScorer>(blocks, top)
  }

  groups = group_above_zero(blocks, limits, scorer_of(points))
  proof levels_follow_as_means(groups, direction)
  labeled(points, groups)
}

// Does the same for `tabulate_peak`.
pub fn tabulate_peak_above_zero<Position: Ordered + Copy>(
  points: [Point<Position>],
  limits: Limits = Limits {},
) -> PeakTable<Position, Mean>
    fails bands.LimitError | isotonic.Unsorted | weights.WeightError | bands.TooLight | TotalNotPositive {
  claim never panics except ["deep recursion"]
  claim terminates
  claim succeeds == can_tabulate_above_zero(points, limits)
  claim if succeeds {
    every band in result.table.bands { band.summary.total > 0 }
  }

  claim if succeeds {
    is_best_above_zero(points, fit_peak(points).fit.blocks, limits, result.table)
  }

  claim if succeeds { has_one_peak(result.table.blocks(), result.top) }

  limits.check()
  peak = fit_peak(points)
  proof grouping.peak_has_no_valley<MeanScorer>(peak.fit.blocks, peak.top)
  table = labeled(points, group_above_zero(peak.fit.blocks, limits, scorer_of(points)))
  grouping.with_top<Position, MeanScorer>(table)
}

fn group_above_zero(
  blocks: [Block<Mean>],
  limits: Limits,
  scorer: MeanScorer,
) -> List<Block<Mean>> {
  spec has_no_valley = grouping.has_no_valley<MeanScorer>(blocks)
  require limits.are_positive(), scorer.accepts(blocks)
  claim succeeds == scorer.can_group_above_zero(limits)
  claim if has_no_valley and succeeds {
    scorer.is_best_above_zero(result, blocks, limits)
      and grouping.keeps_shape<MeanScorer>(result, blocks)
  }

  // The groupings of the joined blocks are just those whose totals are all above zero. If there are
  // none, the blocks are joined into one, so no refusal waits for a search.
  total = sum_totals(scorer.points)
  joined_blocks = join_low_ends(blocks, total, scorer)
  best = grouping.best_grouping(joined_blocks, limits, scorer)
  if total <= 0 and not blocks.is_empty() { fail TotalNotPositive { total } }
  proof if has_no_valley {
    joining_first_is_best(scorer, blocks, joined_blocks, limits, best)
  }

  // Joining after the search can waste one of the allowed bands, or take in more blocks than it
  // needs to, so that table is only used if it's as good.
  plain = grouping.best_grouping(blocks, limits, scorer)
  joined = join_low_ends(plain, total, scorer)
  (best_errors, joined_errors) = (errors_of(best), errors_of(joined))
  proof if has_no_valley {
    joining_last_is_allowed(scorer, blocks, limits, plain, joined)
    errors_add_up(scorer, best, best_errors, best.size)
    errors_add_up(scorer, joined, joined_errors, joined.size)
    grouping.groups_keep_shape(best, blocks, scorer)
    grouping.groups_keep_shape(joined, blocks, scorer)
  }

  if SquaredError.is_sum_less(best_errors, joined_errors) { best } else { joined }
}

// Joins each group whose total is zero or less to its higher neighbor, the lowest first, until none
// is left. The groups have no valley, so the lowest is always at an end. That leaves just the cuts
// with a total above zero on each side.
fn join_low_ends(
  groups: [Block<Mean>],
  whole_total: i128,
  _scorer: MeanScorer,
) -> List<Block<Mean>> {
  spec points = _scorer.points
  proved require grouping.are_described(groups, 0, _scorer)
  proved require whole_total == total_of(points, 0, points.size)
  claim is_joining(_scorer, groups, result)

  var joined = List<Block<Mean>>(), total_so_far: i128 = 0
  var start: Size = 0, total: i128 = 0, weight = 0
  for at, group in groups {
    spec end = if at == 0 { 0 } else { groups[at - 1].end }

    invariant start <= end and (if at == groups.size { start == end })
    invariant total_so_far == total_of(points, 0, end)
    invariant total == total_of(points, start, end) and weight == weight_of(points, start, end)
    invariant joined.size <= at and isotonic.covers(joined, 0, start)
    invariant every block in joined { is_joined(points, groups, block) }
    invariant every earlier in 0..at {
      if can_end_band(points, groups[earlier].end) {
        bands.is_end_of_block(groups[earlier].end, joined)
      }
    }

    proof {
      next_block_adds_up(_scorer, 0, group)
      next_block_adds_up(_scorer, start, group)
    }

    total_so_far += group.summary.total
    total += group.summary.total
    weight += group.summary.weight
    if 0 < total_so_far < whole_total or at == groups.size - 1 {
      joined.push(Block { start, end: group.end, summary: Mean { total, weight } })
      start = group.end
      total = 0
      weight = 0
    }
  }

  joined
}

fn errors_of(groups: [Block<Mean>]) -> List<SquaredError> {
  groups.map(group => SquaredError { total: group.summary.total, weight: group.summary.weight })
}

spec fn MeanScorer.can_group_above_zero(self, limits: Limits) -> Bool {
  @points.is_empty()
    or (@weight_of(0, @size()) >= limits.min_weight and total_of(@points, 0, @size()) > 0)
}

spec fn MeanScorer.is_above_zero(
  self,
  groups: [Block<Mean>],
  blocks: [Block<Mean>],
  limits: Limits,
) -> Bool {
  grouping.is_grouping(groups, blocks, limits, self)
    and every group in groups { group.summary.total > 0 }
}

spec fn MeanScorer.is_best_above_zero(
  self,
  groups: [Block<Mean>],
  blocks: [Block<Mean>],
  limits: Limits,
) -> Bool {
  @is_above_zero(groups, blocks, limits) and every rival: List<Block<Mean>> {
    if @is_above_zero(rival, blocks, limits) {
      grouping.total_error(groups, self) <= grouping.total_error(rival, self)
    }
  }
}

spec fn can_end_band(points: [Unplaced], end: Int) -> Bool {
  end == points.size
    or (0 <= end < points.size and 0 < total_of(points, 0, end) < total_of(points, 0, points.size))
}

// The block ends with one of the groups, at a cut that's kept.
spec fn is_joined(points: [Unplaced], groups: [Block<Mean>], block: Block<Mean>) -> Bool {
  has_exact_sums(points, block) and can_end_band(points, block.end) and any group in groups {
    group.end == block.end and group.summary.weight <= block.summary.weight
  }
}

spec fn is_joining(scorer: MeanScorer, groups: [Block<Mean>], joined: [Block<Mean>]) -> Bool {
  points = scorer.points
  grouping.are_described(joined, 0, scorer)
    and joined.size <= groups.size
    and (every block in joined { is_joined(points, groups, block) })
    and every group in groups {
      if can_end_band(points, group.end) { bands.is_end_of_block(group.end, joined) }
    }
}
