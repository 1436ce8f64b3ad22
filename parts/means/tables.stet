// Tables by means. Each makes a fit, has the search group its blocks, and labels the groups.

part of means

// Groups the blocks of `fit` into the bands with the least squared error that the limits allow.
// Ties go to the fewest bands, and then to the bands that end earliest.
pub fn tabulate<Position: Ordered + Copy>(
  points: [Point<Position>],
  direction: Direction,
  limits: Limits = Limits {},
) -> Table<Position, Mean>
    fails bands.LimitError | isotonic.Unsorted | weights.WeightError | bands.TooLight {
  claim never panics except ["deep recursion"]
  claim terminates
  claim succeeds == can_tabulate(points, limits)
  claim if succeeds {
    is_best_table(points, fit(points, direction).blocks, limits, result)
  }

  claim if succeeds { follows(result.blocks(), direction) }

  limits.check()
  blocks = fit(points, direction).blocks
  groups = grouping.best_grouping(blocks, limits, scorer_of(points))

  // The search keeps the order of its levels, and that's the order of the means.
  proof {
    levels_follow_as_means(blocks, direction)
    levels_follow_as_means(groups, direction)
  }

  labeled(points, groups)
}

// Groups the blocks of `fit_peak` in the same way.
pub fn tabulate_peak<Position: Ordered + Copy>(
  points: [Point<Position>],
  limits: Limits = Limits {},
) -> PeakTable<Position, Mean>
    fails bands.LimitError | isotonic.Unsorted | weights.WeightError | bands.TooLight {
  claim never panics except ["deep recursion"]
  claim terminates
  claim succeeds == can_tabulate(points, limits)
  claim if succeeds {
    is_best_table(points, fit_peak(points).fit.blocks, limits, result.table)
  }

  claim if succeeds { has_one_peak(result.table.blocks(), result.top) }

  limits.check()
  peak = fit_peak(points)
  proof grouping.peak_has_no_valley<MeanScorer>(peak.fit.blocks, peak.top)
  table = labeled(points, grouping.best_grouping(peak.fit.blocks, limits, scorer_of(points)))
  grouping.with_top<Position, MeanScorer>(table)
}

fn labeled<Position: Ordered + Copy>(
  points: [Point<Position>],
  groups: [Block<Mean>],
) -> Table<Position, Mean> {
  require isotonic.share_out(groups, points.size)
  claim identical(result.blocks(), groups)
  claim if are_valid(points) and is_partition(points, groups) {
    is_labeled(points, result) and result.is_in_order()
  }

  labeling.table_of(
    points,
    groups,
    groups.map(group => group.summary.weight),
    point => point.position,
  )
}
