// The terms in which a table by medians is claimed to be right. Users can put them in their claims.

part of medians

pub spec fn can_tabulate<Position: Ordered + Copy>(
  points: [Point<Position>],
  limits: Limits,
) -> Bool {
  limits.are_valid()
    and are_valid(points)
    and (points.is_empty() or points.sum(point => point.weight) >= limits.min_weight)
}

// The groups are made of whole blocks, have their own points' medians, and meet the limits.
pub spec fn is_grouping<Position: Ordered + Copy>(
  points: [Point<Position>],
  blocks: [Block<Int>],
  limits: Limits,
  groups: [Block<Int>],
) -> Bool {
  is_partition(points, groups) and limits.allow_count(groups.size) and every group in groups {
    bands.is_end_of_block(group.end, blocks)
      and has_lower_median(points, group)
      and points[group.start..group.end].sum(point => point.weight) >= limits.min_weight
  }
}

pub spec fn is_best_table<Position: Ordered + Copy>(
  points: [Point<Position>],
  blocks: [Block<Int>],
  limits: Limits,
  table: Table<Position, Int>,
) -> Bool {
  is_best_grouping(points, blocks, limits, table.blocks())
    and is_labeled(points, table)
    and table.is_in_order()
}

pub spec fn is_best_grouping<Position: Ordered + Copy>(
  points: [Point<Position>],
  blocks: [Block<Int>],
  limits: Limits,
  groups: [Block<Int>],
) -> Bool {
  is_grouping(points, blocks, limits, groups) and every rival: List<Block<Int>> {
    if is_grouping(points, blocks, limits, rival) {
      fit_error(points, groups) <= fit_error(points, rival)
    }
  }
}

// Each band has its own points' first position, last position and weight.
pub spec fn is_labeled<Position: Ordered + Copy>(
  points: [Point<Position>],
  table: Table<Position, Int>,
) -> Bool {
  every band in table.bands {
    band.start < band.end <= points.size
      and identical(band.first_position, points[band.start].position)
      and identical(band.last_position, points[band.end - 1].position)
      and band.weight == points[band.start..band.end].sum(point => point.weight)
  }
}
