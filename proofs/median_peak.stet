// Why medians get the best peak: their rule is sound at every scale, and its errors are the
// absolute errors that the claims are about.

part of medians

proof fn errors_scale(errors: [AbsoluteError], scale: Int) {
  claim peaks.scaled_sum(errors, scale) == scale * errors.sum(error => error.amount)
}

proof fn errors_compare_exactly(scale: Int) {
  require scale > 0
  claim peaks.compares_exactly<AbsoluteError>(scale)

  prove every errors: List<AbsoluteError> {
    peaks.scaled_sum(errors, scale) == scale * errors.sum(error => error.amount)
  } by {
    errors_scale(errors, scale)
  }
}

proof fn rival_errors_agree<Position: Ordered + Copy>(
  points: [Point<Position>],
  rival: Rival,
  start: Int,
  end: Int,
) {
  require 0 <= start <= end <= points.size, rival.values.size == points.size
  decreases end
  claim peaks.rival_error(points, rival, start, end, ByMedian<Position> {})
    == rival_error(points, rival, end) - rival_error(points, rival, start)

  if start < end { rival_errors_agree(points, rival, start, end - 1) }
}

proof fn distances_scale<Position: Ordered + Copy>(
  points: [Point<Position>],
  level: Int,
  scale: Int,
) {
  require scale > 0
  decreases points.size
  claim points.sum(point => ByMedian<Position> {}.item_error(point, level * scale, scale))
    == scale * sum_of(points, 0, points.size, :distance_from(level))

  if points.size > 0 { distances_scale(points[..points.size - 1], level, scale) }
}

proof fn block_errors_agree<Position: Ordered + Copy>(
  points: [Point<Position>],
  block: Block<Group>,
  scale: Int,
) {
  require scale > 0, holds_its_points(points, block)
  claim peaks.block_error(points, block, scale, ByMedian<Position> {})
    == scale * block.summary.median.error

  median = block.summary.median
  distances_scale(points[block.start..block.end], median.value, scale)
}

proof fn block_is_sound<Position: Ordered + Copy>(
  points: [Point<Position>],
  block: Block<Group>,
  direction: Direction,
  scale: Int,
) {
  spec rule = ByMedian<Position> {}

  require scale > 0, block.start < block.end, rule.describes(points, block, direction)

  claim peaks.is_sound_block(points, block, direction, scale, rule)

  side = peaks.Side { start: block.start, end: block.end, direction, scale }
  block_errors_agree(points, block, scale)
  prove every rival: Rival {
    if peaks.competes(points, rival, side, rule) {
      scale * block.summary.median.error
        <= peaks.rival_error(points, rival, block.start, block.end, rule)
    }
  } by {
    balanced_block_is_best(points, rival, block, direction)
    rival_errors_agree(points, rival, block.start, block.end)
  }
}

proof fn rule_is_sound<Position: Ordered + Copy>(points: [Point<Position>], scale: Int) {
  spec rule = ByMedian<Position> {}

  require scale > 0

  claim peaks.is_sound(points, scale, rule)

  prove every block: Block<Group> {
    every direction: Direction {
      if block.start < block.end <= points.size and rule.describes(points, block, direction) {
        peaks.is_sound_block(points, block, direction, scale, rule)
      }
    }
  } by {
    block_is_sound(points, block, direction, scale)
  }
}

proof fn fit_errors_agree<Position: Ordered + Copy>(
  points: [Point<Position>],
  groups: [Block<Group>],
  blocks: [Block<Int>],
  scale: Int,
) {
  require scale > 0,
    are_medians_of(groups, blocks),
    every group in groups { holds_its_points(points, group) }
  decreases groups.size
  claim peaks.fit_error(points, groups, scale, ByMedian<Position> {})
    == scale * fit_error(points, blocks)

  last = groups.size - 1
  if last >= 0 {
    fit_errors_agree(points, groups[..last], blocks[..last], scale)
    block_errors_agree(points, groups[last], scale)
    group_has_its_error(points, groups[last], blocks[last])
  }
}

proof fn chosen_peak_beats<Position: Ordered + Copy>(
  points: [Point<Position>],
  groups: Peak<Group>,
  peak: Peak<Int>,
  rival: Rival,
  cut: Int,
) {
  require peaks.is_best(points, groups, ByMedian<Position> {})
  require are_medians_of(groups.fit.blocks, peak.fit.blocks), peak.top == groups.top
  require every group in groups.fit.blocks { holds_its_points(points, group) }
  require is_rival(points, rival), rival.turns_at(cut)
  claim beats(points, peak, rival, cut)

  rule_is_sound(points, rival.scale)
  errors_compare_exactly(rival.scale)
  prove peaks.is_contender(points, rival, cut, ByMedian<Position> {})
  fit_errors_agree(points, groups.fit.blocks, peak.fit.blocks, rival.scale)
  rival_errors_agree(points, rival, 0, points.size)
}

proof fn chosen_peak_is_best<Position: Ordered + Copy>(
  points: [Point<Position>],
  groups: Peak<Group>,
  peak: Peak<Int>,
) {
  require peaks.is_best(points, groups, ByMedian<Position> {})
  require are_medians_of(groups.fit.blocks, peak.fit.blocks), peak.top == groups.top
  require every group in groups.fit.blocks { holds_its_points(points, group) }
  claim is_best_peak(points, peak)

  prove every rival: Rival {
    every cut in 0..=points.size {
      if is_rival(points, rival) and rival.turns_at(cut) { beats(points, peak, rival, cut) }
    }
  } by {
    chosen_peak_beats(points, groups, peak, rival, cut)
  }
}
