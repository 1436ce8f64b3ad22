// Tables by medians. Each makes a fit, has the search group its blocks, and labels the groups.

part of medians

// Groups the blocks of `fit` into the bands with the least absolute error that the limits allow.
// Ties go to the fewest bands, and then to the bands that end earliest.
pub fn tabulate<Position: Ordered + Copy>(
  points: [Point<Position>],
  direction: Direction,
  limits: Limits = Limits {},
) -> Table<Position, Int>
    fails bands.LimitError | isotonic.Unsorted | weights.WeightError | bands.TooLight {
  claim never panics except ["deep recursion"]
  claim terminates
  claim succeeds == can_tabulate(points, limits)
  claim if succeeds {
    is_best_table(points, fit(points, direction).blocks, limits, result)
  }

  claim if succeeds { follows(result.blocks(), direction) }

  limits.check()
  blocks = fit(points, direction).blocks
  labeled(points, grouping.best_grouping(blocks, limits, scorer_of(points, blocks)))
}

// Groups the blocks of `fit_peak` in the same way.
pub fn tabulate_peak<Position: Ordered + Copy>(
  points: [Point<Position>],
  limits: Limits = Limits {},
) -> PeakTable<Position, Int>
    fails bands.LimitError | isotonic.Unsorted | weights.WeightError | bands.TooLight {
  claim never panics except ["deep recursion"]
  claim terminates
  claim succeeds == can_tabulate(points, limits)
  claim if succeeds {
    is_best_table(points, fit_peak(points).fit.blocks, limits, result.table)
  }

  claim if succeeds { has_one_peak(result.table.blocks(), result.top) }

  limits.check()
  peak = fit_peak(points)
  proof grouping.peak_has_no_valley<MedianScorer>(peak.fit.blocks, peak.top)
  blocks = peak.fit.blocks
  table = labeled(points, grouping.best_grouping(blocks, limits, scorer_of(points, blocks)))
  grouping.with_top<Position, MedianScorer>(table)
}

fn labeled<Position: Ordered + Copy>(
  points: [Point<Position>],
  groups: [Block<Int>],
) -> Table<Position, Int> {
  require isotonic.share_out(groups, points.size)
  require points.sum(point => i128(point.weight)) <= Int.max_value()
  claim identical(result.blocks(), groups)
  claim if are_valid(points) and is_partition(points, groups) {
    is_labeled(points, result) and result.is_in_order()
  }

  // Unlike a mean, a median doesn't hold its weight.
  sums = groups.map(group => Weight(points[group.start..group.end].sum(point => point.weight)))
  labeling.table_of(points, groups, sums, point => point.position)
}
