// The terms in which a fit by means is claimed to be right. Users can put them in their claims.

part of means

pub spec fn are_valid<Position: Ordered + Copy>(points: [Point<Position>]) -> Bool {
  points.sum(point => point.mean.weight) <= Int.max_value() and every at in 1..points.size {
    isotonic.are_in_order(points[at - 1].position, points[at].position)
  }
}

// The blocks share out the points, and no position, total or weight is split or lost.
pub spec fn is_partition<Position: Ordered + Copy>(
  points: [Point<Position>],
  blocks: [Block<Mean>],
) -> Bool {
  isotonic.covers(blocks, 0, points.size) and every block in blocks {
    has_exact_sums(points, block) and every before in 0..block.end {
      every after in block.end..points.size { points[before].position != points[after].position }
    }
  }
}

pub spec fn follows(blocks: [Block<Mean>], direction: Direction) -> Bool {
  every at in 1..blocks.size {
    earlier = blocks[at - 1].summary
    later = blocks[at].summary
    is_toward(earlier.total * later.weight, later.total * earlier.weight, direction)
  }
}

pub spec fn is_toward(earlier: Int, later: Int, direction: Direction) -> Bool {
  if direction == :rising { earlier <= later } else { earlier >= later }
}

// The blocks rise as far as `top`, and then fall. `top` is only none if there are no blocks.
pub spec fn has_one_peak(blocks: [Block<Mean>], top: Size?) -> Bool {
  highest = top else return blocks.is_empty()
  highest < blocks.size
    and follows(blocks[..highest + 1], :rising)
    and follows(blocks[highest..], :falling)
}

pub spec fn has_exact_sums<Position: Ordered + Copy>(
  points: [Point<Position>],
  block: Block<Mean>,
) -> Bool {
  block.start <= block.end <= points.size
    and block.summary.total == points[block.start..block.end].sum(point => point.mean.total)
    and block.summary.weight == points[block.start..block.end].sum(point => point.mean.weight)
}

// The blocks' means beside a rival fit. The lists have a number for each point, in units of
// `1 / scale`. That leaves out no rival made of fractions, since they all have a common
// denominator.
pub spec data Contest { scale: Int, observed: List<Int>, fitted: List<Int>, rival: List<Int> }

pub spec fn has_least_error<Position: Ordered + Copy>(
  points: [Point<Position>],
  blocks: [Block<Mean>],
  direction: Direction,
) -> Bool {
  every contest: Contest {
    if contest.is_for(points, direction) and every block in blocks { contest.has_mean(block) } {
      contest.error(points, contest.fitted, points.size)
        <= contest.error(points, contest.rival, points.size)
    }
  }
}

// No rival with one peak has a smaller error, or has the same error and starts to fall earlier.
pub spec fn is_best_peak<Position: Ordered + Copy>(
  points: [Point<Position>],
  peak: Peak<Mean>,
) -> Bool {
  every contest: Contest {
    every cut in 0..=points.size {
      if contest.is_for_peak(points, peak, cut) { contest.is_won(points, peak, cut) }
    }
  }
}

pub spec fn Contest.is_for<Position: Ordered + Copy>(
  self,
  points: [Point<Position>],
  direction: Direction,
) -> Bool {
  @has_points(points) and @as_rival().follows(0, points.size, direction)
}

pub spec fn Contest.is_for_peak<Position: Ordered + Copy>(
  self,
  points: [Point<Position>],
  peak: Peak<Mean>,
  cut: Int,
) -> Bool {
  @has_points(points)
    and @as_rival().turns_at(cut)
    and every block in peak.fit.blocks { @has_mean(block) }
}

pub spec fn Contest.is_won<Position: Ordered + Copy>(
  self,
  points: [Point<Position>],
  peak: Peak<Mean>,
  cut: Int,
) -> Bool {
  require @has_points(points)

  peaks.beats(
    @error(points, @fitted, points.size),
    peak.turn(),
    @error(points, @rival, points.size),
    cut,
  )
}

pub spec fn Contest.as_rival(self) -> Rival { Rival { scale: @scale, values: @rival } }

// It has the points' values, and a rival with one value at each position.
pub spec fn Contest.has_points<Position: Ordered + Copy>(self, points: [Point<Position>]) -> Bool {
  @scale > 0
    and @observed.size == points.size
    and @fitted.size == points.size
    and @rival.size == points.size
    and (every at, point in points {
      @observed[at] * point.mean.weight == point.mean.total * @scale
    })
    and every at in 1..points.size {
      if points[at - 1].position == points[at].position { @rival[at - 1] == @rival[at] }
    }
}

pub spec fn Contest.has_mean(self, block: Block<Mean>) -> Bool {
  block.end <= @fitted.size and every at in block.start..block.end {
    @fitted[at] * block.summary.weight == block.summary.total * @scale
  }
}

// The weighted squared error of a fit, over the first `count` points.
pub spec fn Contest.error<Position: Ordered + Copy>(
  self,
  points: [Point<Position>],
  values: [Int],
  count: Int,
) -> Int {
  require 0 <= count <= points.size, count <= @observed.size, count <= values.size

  if count == 0 { return 0 }
  miss = @observed[count - 1] - values[count - 1]
  @error(points, values, count - 1) + points[count - 1].mean.weight * miss * miss
}
