// The terms in which a table by means is claimed to be right. Users can put them in their claims.

part of means

pub spec fn can_tabulate<Position: Ordered + Copy>(
  points: [Point<Position>],
  limits: Limits,
) -> Bool {
  limits.are_valid()
    and are_valid(points)
    and (points.is_empty() or points.sum(point => point.mean.weight) >= limits.min_weight)
}

// The groups are made of whole blocks, have their own points' sums, and meet the limits.
pub spec fn is_grouping<Position: Ordered + Copy>(
  points: [Point<Position>],
  blocks: [Block<Mean>],
  limits: Limits,
  groups: [Block<Mean>],
) -> Bool {
  is_partition(points, groups) and limits.allow_count(groups.size) and every group in groups {
    bands.is_end_of_block(group.end, blocks) and group.summary.weight >= limits.min_weight
  }
}

pub spec fn is_best_table<Position: Ordered + Copy>(
  points: [Point<Position>],
  blocks: [Block<Mean>],
  limits: Limits,
  table: Table<Position, Mean>,
) -> Bool {
  is_best_grouping(points, blocks, limits, table.blocks())
    and is_labeled(points, table)
    and table.is_in_order()
}

pub spec fn is_best_grouping<Position: Ordered + Copy>(
  points: [Point<Position>],
  blocks: [Block<Mean>],
  limits: Limits,
  groups: [Block<Mean>],
) -> Bool {
  is_grouping(points, blocks, limits, groups) and every rival: List<Block<Mean>> {
    if is_grouping(points, blocks, limits, rival) {
      table_error(points, groups) <= table_error(points, rival)
    }
  }
}

// Each band has its own points' first position, last position and weight.
pub spec fn is_labeled<Position: Ordered + Copy>(
  points: [Point<Position>],
  table: Table<Position, Mean>,
) -> Bool {
  every band in table.bands {
    band.start < band.end <= points.size
      and identical(band.first_position, points[band.start].position)
      and identical(band.last_position, points[band.end - 1].position)
      and band.weight == points[band.start..band.end].sum(point => point.mean.weight)
  }
}

// The weighted squared error of the groups' means, over the points.
pub spec fn table_error<Position: Ordered + Copy>(
  points: [Point<Position>],
  groups: [Block<Mean>],
) -> Int {
  groups.sum(group => error_around(points, group.start, group.end, group.summary.level()))
}

pub spec fn error_around<Position: Ordered + Copy>(
  points: [Point<Position>],
  start: Int,
  end: Int,
  level: Int,
) -> Int {
  opaque
  if not (0 <= start < end <= points.size) { return 0 }
  mean = points[end - 1].mean
  error_around(points, start, end - 1, level)
    + mean.weight * (mean.level() - level) * (mean.level() - level)
}

pub spec fn can_tabulate_above_zero<Position: Ordered + Copy>(
  points: [Point<Position>],
  limits: Limits,
) -> Bool {
  can_tabulate(points, limits) and (points.is_empty() or points.sum(point => point.mean.total) > 0)
}

pub spec fn is_grouping_above_zero<Position: Ordered + Copy>(
  points: [Point<Position>],
  blocks: [Block<Mean>],
  limits: Limits,
  groups: [Block<Mean>],
) -> Bool {
  is_grouping(points, blocks, limits, groups) and every group in groups { group.summary.total > 0 }
}

pub spec fn is_best_above_zero<Position: Ordered + Copy>(
  points: [Point<Position>],
  blocks: [Block<Mean>],
  limits: Limits,
  table: Table<Position, Mean>,
) -> Bool {
  is_best_grouping_above_zero(points, blocks, limits, table.blocks())
    and is_labeled(points, table)
    and table.is_in_order()
}

pub spec fn is_best_grouping_above_zero<Position: Ordered + Copy>(
  points: [Point<Position>],
  blocks: [Block<Mean>],
  limits: Limits,
  groups: [Block<Mean>],
) -> Bool {
  is_grouping_above_zero(points, blocks, limits, groups) and every rival: List<Block<Mean>> {
    if is_grouping_above_zero(points, blocks, limits, rival) {
      table_error(points, groups) <= table_error(points, rival)
    }
  }
}

// The mean's value, in a unit so small that every mean is a whole number.
pub spec fn Mean.level(self) -> Int {
  opaque

  claim result * @weight == @total * squared_error.common_factor() by {
    squared_error.scale_can_be_common(1)
  }

  level_of(self, squared_error.common_factor())
}

spec fn level_of(mean: Mean, scale: Int) -> Int {
  opaque

  claim if squared_error.is_common(scale) {
    scale > 0 and result * mean.weight == mean.total * scale
  }

  mean.total * squared_error.share(scale, mean.weight)
}
