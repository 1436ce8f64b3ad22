// Why no fit in the same direction has a smaller squared error than the pooled means.
//
// A rising fit's block is *balanced* if no leading part of it has a mean below the block's. Pooling
// keeps blocks balanced. Within such a block, a rival could only gain by starting higher and ending
// lower, and it isn't allowed to fall. A falling fit is the same, upside down.

part of means

proof fn total_is_within_ints<Position: Ordered + Copy>(
  points: [Point<Position>],
  start: Int,
  end: Int,
) {
  require 0 <= start <= end <= points.size
  decreases end

  spec weight = weight_of(points, start, end)
  claim Int.min_value() * weight <= total_of(points, start, end) <= Int.max_value() * weight

  if start < end { total_is_within_ints(points, start, end - 1) }
}

// So a block's total fits in an i128 if its weight fits in an Int.
proof fn mean_is_within_an_int<Position: Ordered + Copy>(
  points: [Point<Position>],
  block: Block<Mean>,
) {
  about has_exact_sums(points, block)

  require has_exact_sums(points, block)

  spec mean = block.summary
  claim Int.min_value() * mean.weight <= mean.total <= Int.max_value() * mean.weight

  total_is_within_ints(points, block.start, block.end)
}

// A user's release has to prove again that means can be combined, and this shortens that search.
proof fn neighbors_add_up_safely<Position: Ordered + Copy>(
  points: [Point<Position>],
  earlier: Block<Mean>,
  later: Block<Mean>,
) {
  about has_exact_sums(points, earlier), has_exact_sums(points, later)

  require points.sum(point => i128(point.mean.weight)) <= Int.max_value()
  require has_exact_sums(points, earlier), has_exact_sums(points, later), earlier.end == later.start

  claim earlier.summary.weight + later.summary.weight <= Int.max_value()
  claim i128.min_value() <= earlier.summary.total + later.summary.total <= i128.max_value()
}

// Whether a leading part with this total and weight leans the way that a balanced block's does.
spec fn leans(
  total: Int,
  weight: Int,
  block_total: Int,
  block_weight: Int,
  direction: Direction,
) -> Bool {
  opaque
  is_toward(block_total * weight, total * block_weight, direction)
}

spec fn is_balanced<Position: Ordered + Copy>(
  points: [Point<Position>],
  block: Block<Mean>,
  direction: Direction,
) -> Bool {
  block.end <= points.size and every cut in block.start + 1..block.end {
    if points[cut - 1].position != points[cut].position {
      leans(
        total_of(points, block.start, cut),
        weight_of(points, block.start, cut),
        block.summary.total,
        block.summary.weight,
        direction,
      )
    }
  }
}

// Whether two neighbors are out of order.
spec fn clash(earlier: Mean, later: Mean, direction: Direction) -> Bool {
  not is_toward(earlier.total * later.weight, later.total * earlier.weight, direction)
}

proof fn later_part_leans(
  total: Int,
  weight: Int,
  earlier: Mean,
  later: Mean,
  direction: Direction,
) {
  require weight <= later.weight, clash(earlier, later, direction)
  require leans(total, weight, later.total, later.weight, direction)
  claim leans(
    earlier.total + total,
    earlier.weight + weight,
    earlier.total + later.total,
    earlier.weight + later.weight,
    direction,
  )

  rest_weight = later.weight - weight
  prove is_toward(
    later.total * earlier.weight * rest_weight,
    earlier.total * later.weight * rest_weight,
    direction,
  )
}

proof fn pooled_part_leans<Position: Ordered + Copy>(
  points: [Point<Position>],
  earlier: Block<Mean>,
  later: Block<Mean>,
  cut: Int,
  direction: Direction,
) {
  require has_exact_sums(points, earlier), is_balanced(points, earlier, direction)
  require has_exact_sums(points, later), is_balanced(points, later, direction)
  require earlier.end == later.start, clash(earlier.summary, later.summary, direction)
  require earlier.start < cut < later.end, points[cut - 1].position != points[cut].position
  claim leans(
    total_of(points, earlier.start, cut),
    weight_of(points, earlier.start, cut),
    earlier.summary.total + later.summary.total,
    earlier.summary.weight + later.summary.weight,
    direction,
  )

  // A cut in the earlier block needs no help, since pooling only moves the mean away from its part.
  if cut >= earlier.end {
    total = total_of(points, later.start, cut)
    weight = weight_of(points, later.start, cut)
    later_part_leans(total, weight, earlier.summary, later.summary, direction)
  }
}

proof fn pooling_keeps_balance<Position: Ordered + Copy>(
  points: [Point<Position>],
  earlier: Block<Mean>,
  later: Block<Mean>,
  pooled: Block<Mean>,
  direction: Direction,
) {
  about is_balanced(points, earlier, direction),
    is_balanced(points, later, direction),
    is_balanced(points, pooled, direction)

  require has_exact_sums(points, earlier), is_balanced(points, earlier, direction)
  require has_exact_sums(points, later), is_balanced(points, later, direction)
  require earlier.end == later.start, clash(earlier.summary, later.summary, direction)
  require pooled.start == earlier.start, pooled.end == later.end
  require pooled.summary.total == earlier.summary.total + later.summary.total
  require pooled.summary.weight == earlier.summary.weight + later.summary.weight

  claim is_balanced(points, pooled, direction)

  prove every cut in pooled.start + 1..pooled.end {
    if points[cut - 1].position != points[cut].position {
      leans(
        total_of(points, pooled.start, cut),
        weight_of(points, pooled.start, cut),
        pooled.summary.total,
        pooled.summary.weight,
        direction,
      )
    }
  } by {
    pooled_part_leans(points, earlier, later, cut, direction)
  }
}

// How much more error the rival has than the means, over the first `count` points.
spec fn Contest.lead<Position: Ordered + Copy>(self, points: [Point<Position>], count: Int) -> Int {
  require 0 <= count <= points.size,
    count <= @observed.size,
    count <= @fitted.size,
    count <= @rival.size

  @error(points, @rival, count) - @error(points, @fitted, count)
}

// How far the points in `start..end` are above a level, in all.
spec fn Contest.excess<Position: Ordered + Copy>(
  self,
  points: [Point<Position>],
  start: Int,
  end: Int,
  level: Int,
) -> Int {
  require 0 <= start <= end <= points.size

  @scale * total_of(points, start, end) - level * weight_of(points, start, end)
}

// With value y, mean m and rival r, (y - r)² - (y - m)² is (m - r)² + 2 (y - m) (m - r).
proof fn lead_at_one_point<Position: Ordered + Copy>(
  points: [Point<Position>],
  contest: Contest,
  start: Int,
  at: Int,
) {
  require contest.has_points(points), 0 <= start <= at < points.size

  spec level = contest.fitted[at]
  claim contest.lead(points, at + 1) - contest.lead(points, at)
    >= 2 * (contest.excess(points, start, at + 1, level) - contest.excess(points, start, at, level))
      * (level - contest.rival[at])

  mean = points[at].mean
  observed = contest.observed[at]
  prove contest.excess(points, start, at + 1, level) - contest.excess(points, start, at, level)
    == mean.weight * (observed - level)
}

proof fn excess_leans(
  total: Int,
  weight: Int,
  mean: Mean,
  scale: Int,
  level: Int,
  direction: Direction,
) {
  require scale > 0, level * mean.weight == mean.total * scale
  require leans(total, weight, mean.total, mean.weight, direction)
  claim is_toward(0, scale * total - level * weight, direction)
}

// The bound survives each step of the rival, since the excess so far has that step's sign. At the
// block's end the excess is 0, so the rival has gained nothing.
proof fn lead_within_block<Position: Ordered + Copy>(
  points: [Point<Position>],
  contest: Contest,
  block: Block<Mean>,
  end: Int,
  direction: Direction,
) {
  require contest.has_points(points), contest.has_mean(block)
  require contest.as_rival().follows(block.start, block.end, direction)
  require is_balanced(points, block, direction), block.start < end <= block.end
  decreases end

  spec level = contest.fitted[block.start]
  claim contest.lead(points, end) - contest.lead(points, block.start)
    >= 2 * contest.excess(points, block.start, end, level) * (level - contest.rival[end - 1])

  at = end - 1
  prove contest.fitted[at] == level
  lead_at_one_point(points, contest, block.start, at)
  excess = contest.excess(points, block.start, at, level)
  if at > block.start {
    lead_within_block(points, contest, block, at, direction)
    if points[at - 1].position != points[at].position {
      excess_leans(
        total_of(points, block.start, at),
        weight_of(points, block.start, at),
        block.summary,
        contest.scale,
        level,
        direction,
      )
    }

    prove excess * (contest.rival[at] - contest.rival[at - 1]) >= 0
  }
}

proof fn lead_after_blocks<Position: Ordered + Copy>(
  points: [Point<Position>],
  contest: Contest,
  blocks: [Block<Mean>],
  last: Int,
  direction: Direction,
) {
  require contest.is_for(points, direction), isotonic.covers(blocks, 0, points.size)
  require every block in blocks {
    contest.has_mean(block)
      and has_exact_sums(points, block)
      and is_balanced(points, block, direction)
  }

  require 0 <= last < blocks.size
  decreases last
  claim contest.lead(points, blocks[last].end) >= 0

  block = blocks[last]
  if last > 0 {
    lead_after_blocks(points, contest, blocks, last - 1, direction)
  }

  lead_within_block(points, contest, block, block.end, direction)
}

proof fn balanced_blocks_are_best<Position: Ordered + Copy>(
  points: [Point<Position>],
  blocks: [Block<Mean>],
  direction: Direction,
) {
  require isotonic.covers(blocks, 0, points.size)
  require every block in blocks {
    has_exact_sums(points, block) and is_balanced(points, block, direction)
  }

  claim has_least_error(points, blocks, direction)

  prove every contest: Contest {
    if contest.is_for(points, direction) and every block in blocks { contest.has_mean(block) } {
      contest.lead(points, points.size) >= 0
    }
  } by {
    if not blocks.is_empty() {
      lead_after_blocks(points, contest, blocks, blocks.size - 1, direction)
    }
  }
}
