// The terms in which a fit by medians is claimed to be right. Users can put them in their claims.

part of medians

pub spec fn are_valid<Position: Ordered + Copy>(points: [Point<Position>]) -> Bool {
  points.sum(point => point.weight) <= Int.max_value() and every at in 1..points.size {
    isotonic.are_in_order(points[at - 1].position, points[at].position)
  }
}

// The blocks share out the points, and no position is split.
pub spec fn is_partition<Position: Ordered + Copy>(
  points: [Point<Position>],
  blocks: [Block<Int>],
) -> Bool {
  isotonic.covers(blocks, 0, points.size) and every block in blocks {
    every before in 0..block.end {
      every after in block.end..points.size { points[before].position != points[after].position }
    }
  }
}

pub spec fn follows(blocks: [Block<Int>], direction: Direction) -> Bool {
  every at in 1..blocks.size {
    earlier = blocks[at - 1].summary
    later = blocks[at].summary
    if direction == :rising { earlier <= later } else { earlier >= later }
  }
}

// The blocks rise as far as `top`, and then fall. `top` is only none if there are no blocks.
pub spec fn has_one_peak(blocks: [Block<Int>], top: Size?) -> Bool {
  highest = top else return blocks.is_empty()
  highest < blocks.size
    and follows(blocks[..highest + 1], :rising)
    and follows(blocks[highest..], :falling)
}

// The points at or below the block's summary have at least half of its weight, and those below it
// have less. So it's one of their values.
pub spec fn has_lower_median<Position: Ordered + Copy>(
  points: [Point<Position>],
  block: Block<Int>,
) -> Bool {
  if not (block.start <= block.end <= points.size) { return false }
  own = points[block.start..block.end]
  below = own.sum(point => if point.value < block.summary { point.weight } else { 0 })
  up_to = own.sum(point => if point.value <= block.summary { point.weight } else { 0 })
  2 * below < own.sum(point => point.weight) <= 2 * up_to
}

pub spec fn has_least_error<Position: Ordered + Copy>(
  points: [Point<Position>],
  blocks: [Block<Int>],
  direction: Direction,
) -> Bool {
  every rival: Rival {
    if is_rival(points, rival) and rival.follows(0, points.size, direction) {
      rival.scale * fit_error(points, blocks) <= rival_error(points, rival, points.size)
    }
  }
}

// No rival with one peak has a smaller error, or has the same error and starts to fall earlier.
pub spec fn is_best_peak<Position: Ordered + Copy>(
  points: [Point<Position>],
  peak: Peak<Int>,
) -> Bool {
  every rival: Rival {
    every cut in 0..=points.size {
      if is_rival(points, rival) and rival.turns_at(cut) { beats(points, peak, rival, cut) }
    }
  }
}

pub spec fn beats<Position: Ordered + Copy>(
  points: [Point<Position>],
  peak: Peak<Int>,
  rival: Rival,
  cut: Int,
) -> Bool {
  require rival.values.size == points.size

  error = rival.scale * fit_error(points, peak.fit.blocks)
  peaks.beats(error, peak.turn(), rival_error(points, rival, points.size), cut)
}

// It has a value for each point, and only one at each position.
pub spec fn is_rival<Position: Ordered + Copy>(points: [Point<Position>], rival: Rival) -> Bool {
  rival.scale > 0 and rival.values.size == points.size and every at in 1..points.size {
    if points[at - 1].position == points[at].position { rival.values[at - 1] == rival.values[at] }
  }
}

// The weighted absolute error of a fit.
pub spec fn fit_error<Position: Ordered + Copy>(
  points: [Point<Position>],
  blocks: [Block<Int>],
) -> Int {
  blocks.sum(block => block_error(points, block))
}

pub spec fn block_error<Position: Ordered + Copy>(
  points: [Point<Position>],
  block: Block<Int>,
) -> Int {
  if not (block.start <= block.end <= points.size) { return 0 }
  points[block.start..block.end].sum(point => (point.value - block.summary).abs() * point.weight)
}

// The weighted absolute error of a rival over the first `count` points, in its own units.
pub spec fn rival_error<Position: Ordered + Copy>(
  points: [Point<Position>],
  rival: Rival,
  count: Int,
) -> Int {
  require 0 <= count <= points.size, count <= rival.values.size

  if count == 0 { return 0 }
  point = points[count - 1]
  miss = point.value * rival.scale - rival.values[count - 1]
  rival_error(points, rival, count - 1) + miss.abs() * point.weight
}
