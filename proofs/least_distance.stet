// Why each block's summary is the median of its points, and why no fit in the same direction has a
// smaller absolute error.
//
// A rising fit's block is *balanced* if no leading part of it has a median below the block's, and
// no trailing part has one above. Pooling keeps blocks balanced. Within such a block, a rival can
// only be below the median on a leading part and above it on a trailing one, and neither gains it
// anything. In a falling fit, the two parts change places.

part of medians

spec fn sum_of<Position: Ordered + Copy>(
  points: [Point<Position>],
  start: Int,
  end: Int,
  measure: Measure,
) -> Int {
  require 0 <= start <= end <= points.size

  points[start..end].sum(point => measure.at(point.value, point.weight))
}

spec fn weight_of<Position: Ordered + Copy>(
  points: [Point<Position>],
  start: Int,
  end: Int,
) -> Int {
  require 0 <= start <= end <= points.size

  points[start..end].sum(point => point.weight)
}

spec fn holds_its_points<Position: Ordered + Copy>(
  points: [Point<Position>],
  block: Block<Group>,
) -> Bool {
  block.start <= block.end <= points.size
    and block.summary.values.weight == weight_of(points, block.start, block.end)
    and every measure: Measure {
      block.summary.values.sum(measure) == sum_of(points, block.start, block.end, measure)
    }
}

proof fn neighbors_weigh_at_most_all<Position: Ordered + Copy>(
  points: [Point<Position>],
  earlier: Block<Group>,
  later: Block<Group>,
) {
  about holds_its_points(points, earlier), holds_its_points(points, later)

  require holds_its_points(points, earlier),
    holds_its_points(points, later),
    earlier.end == later.start

  claim earlier.summary.values.weight + later.summary.values.weight
    <= points.sum(point => i128(point.weight))
}

proof fn pooling_keeps_points<Position: Ordered + Copy>(
  points: [Point<Position>],
  earlier: Block<Group>,
  later: Block<Group>,
  pooled: Block<Group>,
) {
  about holds_its_points(points, earlier),
    holds_its_points(points, later),
    holds_its_points(points, pooled)

  require holds_its_points(points, earlier), holds_its_points(points, later)
  require pooled.start == earlier.start, earlier.end == later.start, later.end == pooled.end
  require pooled.summary.values.is_merger_of(earlier.summary.values, later.summary.values)

  claim holds_its_points(points, pooled)
}

proof fn group_has_lower_median<Position: Ordered + Copy>(
  points: [Point<Position>],
  group: Block<Group>,
  block: Block<Int>,
) {
  about holds_its_points(points, group), has_lower_median(points, block)

  require holds_its_points(points, group)
  require block.start == group.start, block.end == group.end
  require block.summary == group.summary.median.value

  claim has_lower_median(points, block)

  own = points[block.start..block.end]
  prove sum_of(points, block.start, block.end, :weight_up_to(block.summary - 1))
    == own.sum(point => if point.value < block.summary { point.weight } else { 0 })
  prove sum_of(points, block.start, block.end, :weight_up_to(block.summary))
    == own.sum(point => if point.value <= block.summary { point.weight } else { 0 })
}

// How much more of the weight in `start..end` is at or below a level than above it. The lower
// median is the first level at which that isn't negative.
spec fn surplus<Position: Ordered + Copy>(
  points: [Point<Position>],
  start: Int,
  end: Int,
  level: Int,
) -> Int {
  opaque

  require 0 <= start <= end <= points.size

  2 * sum_of(points, start, end, :weight_up_to(level)) - weight_of(points, start, end)
}

spec fn leans<Position: Ordered + Copy>(
  points: [Point<Position>],
  block: Block<Group>,
  cut: Int,
  direction: Direction,
) -> Bool {
  require block.start <= cut <= block.end <= points.size

  median = block.summary.median.value
  if direction == :rising {
    surplus(points, block.start, cut, median - 1) < 0 <= surplus(points, cut, block.end, median)
  } else {
    surplus(points, cut, block.end, median - 1) < 0 <= surplus(points, block.start, cut, median)
  }
}

spec fn is_balanced<Position: Ordered + Copy>(
  points: [Point<Position>],
  block: Block<Group>,
  direction: Direction,
) -> Bool {
  block.end <= points.size and every cut in block.start + 1..block.end {
    if points[cut - 1].position != points[cut].position { leans(points, block, cut, direction) }
  }
}

proof fn surplus_splits<Position: Ordered + Copy>(
  points: [Point<Position>],
  start: Int,
  cut: Int,
  end: Int,
  level: Int,
) {
  require 0 <= start <= cut <= end <= points.size
  claim surplus(points, start, end, level)
    == surplus(points, start, cut, level) + surplus(points, cut, end, level)
  claim surplus(points, start, end, level - 1)
    == surplus(points, start, cut, level - 1) + surplus(points, cut, end, level - 1)
}

proof fn surplus_grows<Position: Ordered + Copy>(
  points: [Point<Position>],
  start: Int,
  end: Int,
  low: Int,
  high: Int,
) {
  about surplus(points, start, end, low), surplus(points, start, end, high)

  require 0 <= start <= end <= points.size, low <= high

  claim surplus(points, start, end, low) <= surplus(points, start, end, high)
}

proof fn surplus_at_median<Position: Ordered + Copy>(
  points: [Point<Position>],
  block: Block<Group>,
) {
  require holds_its_points(points, block)

  spec median = block.summary.median.value
  claim surplus(points, block.start, block.end, median - 1) < 0
  claim surplus(points, block.start, block.end, median) >= 0
}

// Whether `pooled` is made of two balanced neighbors that were out of order.
spec fn is_pooled<Position: Ordered + Copy>(
  points: [Point<Position>],
  earlier: Block<Group>,
  later: Block<Group>,
  pooled: Block<Group>,
  direction: Direction,
) -> Bool {
  step = later.summary.median.value - earlier.summary.median.value
  holds_its_points(points, earlier)
    and is_balanced(points, earlier, direction)
    and holds_its_points(points, later)
    and is_balanced(points, later, direction)
    and holds_its_points(points, pooled)
    and pooled.start == earlier.start
    and earlier.end == later.start
    and later.end == pooled.end
    and (if direction == :rising { step < 0 } else { step > 0 })
}

proof fn pooled_median_is_between<Position: Ordered + Copy>(
  points: [Point<Position>],
  earlier: Block<Group>,
  later: Block<Group>,
  pooled: Block<Group>,
  direction: Direction,
) {
  require is_pooled(points, earlier, later, pooled, direction)

  spec a = earlier.summary.median.value
  spec b = later.summary.median.value
  spec median = pooled.summary.median.value
  claim min(a, b) <= median <= max(a, b)

  surplus_at_median(points, earlier)
  surplus_at_median(points, later)
  surplus_at_median(points, pooled)
  surplus_splits(points, pooled.start, later.start, pooled.end, median)
}

proof fn pooled_block_leans<Position: Ordered + Copy>(
  points: [Point<Position>],
  earlier: Block<Group>,
  later: Block<Group>,
  pooled: Block<Group>,
  cut: Int,
  direction: Direction,
) {
  require is_pooled(points, earlier, later, pooled, direction)
  require pooled.start < cut < pooled.end, points[cut - 1].position != points[cut].position
  claim leans(points, pooled, cut, direction)

  (start, seam, end) = (pooled.start, later.start, pooled.end)
  median = pooled.summary.median.value

  // Pooling moves each block's median toward the other's, so its outer part leans even more.
  pooled_median_is_between(points, earlier, later, pooled, direction)
  surplus_at_median(points, earlier)
  surplus_at_median(points, later)
  surplus_at_median(points, pooled)
  surplus_splits(points, start, cut, end, median)
  if cut < seam {
    prove leans(points, earlier, cut, direction)
    surplus_splits(points, cut, seam, end, median)
  }

  if cut > seam { surplus_splits(points, start, seam, cut, median) }
}

proof fn pooling_keeps_balance<Position: Ordered + Copy>(
  points: [Point<Position>],
  earlier: Block<Group>,
  later: Block<Group>,
  pooled: Block<Group>,
  direction: Direction,
) {
  about is_balanced(points, earlier, direction),
    is_balanced(points, later, direction),
    is_balanced(points, pooled, direction)

  require is_pooled(points, earlier, later, pooled, direction)

  claim is_balanced(points, pooled, direction)

  prove every cut in pooled.start + 1..pooled.end {
    if points[cut - 1].position != points[cut].position { leans(points, pooled, cut, direction) }
  } by {
    pooled_block_leans(points, earlier, later, pooled, cut, direction)
  }
}

// How much more error the rival has than a level does, over the points in `start..end`.
spec fn lead<Position: Ordered + Copy>(
  points: [Point<Position>],
  rival: Rival,
  start: Int,
  end: Int,
  level: Int,
) -> Int {
  opaque

  require 0 <= start <= end <= points.size, end <= rival.values.size

  rival_error(points, rival, end)
    - rival_error(points, rival, start)
    - rival.scale * sum_of(points, start, end, :distance_from(level))
}

spec fn height_above(rival: Rival, at: Int, level: Int) -> Int {
  require 0 <= at < rival.values.size

  max(rival.values[at] - level * rival.scale, 0)
}

spec fn depth_below(rival: Rival, at: Int, level: Int) -> Int {
  require 0 <= at < rival.values.size

  max(level * rival.scale - rival.values[at], 0)
}

// Moving away from a value costs the whole distance moved, and moving toward it saves at most that.
proof fn lead_at_one_point<Position: Ordered + Copy>(
  points: [Point<Position>],
  rival: Rival,
  start: Int,
  at: Int,
  level: Int,
) {
  require is_rival(points, rival), 0 <= start <= at < points.size
  claim lead(points, rival, start, at + 1, level) - lead(points, rival, start, at, level)
    >= surplus(points, at, at + 1, level) * height_above(rival, at, level)
      - surplus(points, at, at + 1, level - 1) * depth_below(rival, at, level)

  value = points[at].value
  weight = points[at].weight
  prove surplus(points, at, at + 1, level) == if value <= level { weight } else { -weight }
}

// The bound survives each step of the rival, since the block's parts lean against that step.
proof fn lead_within_block<Position: Ordered + Copy>(
  points: [Point<Position>],
  rival: Rival,
  block: Block<Group>,
  end: Int,
  direction: Direction,
) {
  require is_rival(points, rival), rival.follows(block.start, block.end, direction)
  require holds_its_points(points, block), is_balanced(points, block, direction)
  require block.start < end <= block.end
  decreases end

  spec median = block.summary.median.value
  claim lead(points, rival, block.start, end, median)
    >= bound(points, rival, block, end, end - 1, direction)

  at = end - 1
  lead_at_one_point(points, rival, block.start, at, median)
  bound_at_one_point(points, rival, block, at, direction)
  if at == block.start {
    surplus_at_median(points, block)
  } else {
    lead_within_block(points, rival, block, at, direction)
    bound_survives_step(points, rival, block, at, direction)
  }
}

// The least lead that a rival can have at a cut in a block, given its value at a point beside it.
spec fn bound<Position: Ordered + Copy>(
  points: [Point<Position>],
  rival: Rival,
  block: Block<Group>,
  cut: Int,
  at: Int,
  direction: Direction,
) -> Int {
  opaque

  require block.start <= cut <= block.end <= points.size, 0 <= at < rival.values.size

  median = block.summary.median.value
  above = height_above(rival, at, median)
  below = depth_below(rival, at, median)
  if direction == :rising {
    -surplus(points, cut, block.end, median) * above
      - surplus(points, block.start, cut, median - 1) * below
  } else {
    surplus(points, block.start, cut, median) * above
      + surplus(points, cut, block.end, median - 1) * below
  }
}

proof fn bound_at_one_point<Position: Ordered + Copy>(
  points: [Point<Position>],
  rival: Rival,
  block: Block<Group>,
  at: Int,
  direction: Direction,
) {
  require block.start <= at < block.end <= points.size, at < rival.values.size

  spec median = block.summary.median.value
  claim bound(points, rival, block, at + 1, at, direction)
      - bound(points, rival, block, at, at, direction)
    == surplus(points, at, at + 1, median) * height_above(rival, at, median)
      - surplus(points, at, at + 1, median - 1) * depth_below(rival, at, median)

  surplus_splits(points, block.start, at, at + 1, median)
  surplus_splits(points, at, at + 1, block.end, median)
}

proof fn bound_survives_step<Position: Ordered + Copy>(
  points: [Point<Position>],
  rival: Rival,
  block: Block<Group>,
  cut: Int,
  direction: Direction,
) {
  require is_rival(points, rival), rival.follows(block.start, block.end, direction)
  require is_balanced(points, block, direction), block.start < cut < block.end
  claim bound(points, rival, block, cut, cut, direction)
    <= bound(points, rival, block, cut, cut - 1, direction)
}

proof fn balanced_block_is_best<Position: Ordered + Copy>(
  points: [Point<Position>],
  rival: Rival,
  block: Block<Group>,
  direction: Direction,
) {
  require is_rival(points, rival), rival.follows(block.start, block.end, direction)
  require holds_its_points(points, block),
    is_balanced(points, block, direction),
    block.start < block.end
  claim rival.scale * block.summary.median.error
    <= rival_error(points, rival, block.end) - rival_error(points, rival, block.start)

  lead_within_block(points, rival, block, block.end, direction)
  prove bound(points, rival, block, block.end, block.end - 1, direction) >= 0
}

spec fn are_medians_of(groups: [Block<Group>], blocks: [Block<Int>]) -> Bool {
  blocks.size == groups.size and every at, group in groups {
    blocks[at].start == group.start
      and blocks[at].end == group.end
      and blocks[at].summary == group.summary.median.value
  }
}

proof fn group_has_its_error<Position: Ordered + Copy>(
  points: [Point<Position>],
  group: Block<Group>,
  block: Block<Int>,
) {
  require holds_its_points(points, group)
  require block.start == group.start, block.end == group.end
  require block.summary == group.summary.median.value
  claim block_error(points, block) == group.summary.median.error

  prove block_error(points, block)
    == sum_of(points, block.start, block.end, :distance_from(block.summary))
}

proof fn lead_after_blocks<Position: Ordered + Copy>(
  points: [Point<Position>],
  rival: Rival,
  groups: [Block<Group>],
  blocks: [Block<Int>],
  last: Int,
  direction: Direction,
) {
  require is_rival(points, rival), rival.follows(0, points.size, direction)
  require isotonic.covers(groups, 0, points.size), are_medians_of(groups, blocks)
  require every group in groups {
    holds_its_points(points, group) and is_balanced(points, group, direction)
  }

  require 0 <= last < groups.size
  decreases last
  claim rival.scale * fit_error(points, blocks[..last + 1])
    <= rival_error(points, rival, groups[last].end)

  if last > 0 {
    lead_after_blocks(points, rival, groups, blocks, last - 1, direction)
  }

  balanced_block_is_best(points, rival, groups[last], direction)
  group_has_its_error(points, groups[last], blocks[last])
}

proof fn balanced_blocks_are_best<Position: Ordered + Copy>(
  points: [Point<Position>],
  groups: [Block<Group>],
  blocks: [Block<Int>],
  direction: Direction,
) {
  require isotonic.covers(groups, 0, points.size), are_medians_of(groups, blocks)
  require every group in groups {
    holds_its_points(points, group) and is_balanced(points, group, direction)
  }

  claim has_least_error(points, blocks, direction)

  prove every rival: Rival {
    if is_rival(points, rival) and rival.follows(0, points.size, direction) {
      rival.scale * fit_error(points, blocks) <= rival_error(points, rival, points.size)
    }
  } by {
    if not groups.is_empty() {
      lead_after_blocks(points, rival, groups, blocks, groups.size - 1, direction)
    }
  }
}
