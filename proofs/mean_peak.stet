// Why means get the best peak. Their rule is sound at any scale that all weights divide, where
// every mean is a whole number. Any contest can be multiplied up to such a scale, and has the same
// winner.

part of means

proof fn levels_are_in_order(a: Mean, b: Mean, scale: Int) {
  require squared_error.is_common(scale), a.total * b.weight >= b.total * a.weight
  claim level_of(a, scale) >= level_of(b, scale)
}

// The part of the error that's the same for all fits, over the first `count` points.
spec fn Contest.squares<Position: Ordered + Copy>(
  self,
  points: [Point<Position>],
  count: Int,
) -> Int {
  require 0 <= count <= points.size, count <= @observed.size

  if count == 0 { return 0 }
  observed = @observed[count - 1]
  @squares(points, count - 1) + points[count - 1].mean.weight * observed * observed
}

spec fn Contest.enlarged(self, values: [Int], factor: Int) -> Rival {
  opaque

  claim result.scale == @scale * factor and result.values.size == values.size
  claim every at, value in result.values { value == values[at] * factor }

  Rival { scale: @scale * factor, values: values.map(value => value * factor) }
}

proof fn errors_agree<Position: Ordered + Copy>(
  points: [Point<Position>],
  contest: Contest,
  values: [Int],
  factor: Int,
  start: Int,
  end: Int,
) {
  require contest.has_points(points), values.size == points.size, 0 <= start <= end <= points.size
  decreases end

  spec rule = ByMean<Position> {}
  spec rival = contest.enlarged(values, factor)
  spec error = contest.error(points, values, end) - contest.error(points, values, start)
  spec squares = contest.squares(points, end) - contest.squares(points, start)
  claim peaks.rival_error(points, rival, start, end, rule) == factor * factor * (error - squares)

  at = end - 1
  if start <= at {
    errors_agree(points, contest, values, factor, start, at)
    observed = contest.observed[at]
    prove observed * points[at].mean.weight == points[at].mean.total * contest.scale
  }
}

proof fn error_at_one_level<Position: Ordered + Copy>(
  points: [Point<Position>],
  level: Int,
  scale: Int,
) {
  decreases points.size
  claim points.sum(point => ByMean<Position> {}.item_error(point, level, scale))
    == (weight_of(points, 0, points.size) * level - 2 * total_of(points, 0, points.size) * scale)
      * level

  if points.size > 0 { error_at_one_level(points[..points.size - 1], level, scale) }
}

proof fn block_has_its_error<Position: Ordered + Copy>(
  points: [Point<Position>],
  block: Block<Mean>,
  scale: Int,
) {
  require squared_error.is_common(scale), has_exact_sums(points, block)
  claim peaks.has_its_error(points, block, scale, ByMean<Position> {})

  level = level_of(block.summary, scale)
  error_at_one_level(points[block.start..block.end], level, scale)
}

proof fn block_beats_rival<Position: Ordered + Copy>(
  points: [Point<Position>],
  block: Block<Mean>,
  rival: Rival,
  direction: Direction,
) {
  spec rule = ByMean<Position> {}
  spec scale = rival.scale

  require squared_error.is_common(scale),
    block.start < block.end,
    rule.describes(points, block, direction)
  require peaks.is_rival(points, rival, rule), rival.follows(block.start, block.end, direction)

  claim peaks.block_error(points, block, scale, rule)
    <= peaks.rival_error(points, rival, block.start, block.end, rule)

  contest = Contest {
    scale,
    observed: points.map(point => level_of(point.mean, scale)),
    fitted: points.map(_ => level_of(block.summary, scale)),
    rival: rival.values,
  }

  lead_within_block(points, contest, block, block.end, direction)
  errors_agree(points, contest, contest.fitted, 1, block.start, block.end)
  errors_agree(points, contest, contest.rival, 1, block.start, block.end)
  peaks.same_level_same_error(points, contest.enlarged(contest.fitted, 1), block, rule)
}

proof fn block_is_sound<Position: Ordered + Copy>(
  points: [Point<Position>],
  block: Block<Mean>,
  direction: Direction,
  scale: Int,
) {
  spec rule = ByMean<Position> {}

  require squared_error.is_common(scale),
    block.start < block.end,
    rule.describes(points, block, direction)

  claim peaks.is_sound_block(points, block, direction, scale, rule)

  side = peaks.Side { start: block.start, end: block.end, direction, scale }
  block_has_its_error(points, block, scale)
  prove every rival: Rival {
    if peaks.competes(points, rival, side, rule) {
      peaks.block_error(points, block, scale, rule)
        <= peaks.rival_error(points, rival, block.start, block.end, rule)
    }
  } by {
    block_beats_rival(points, block, rival, direction)
  }
}

proof fn rule_is_sound<Position: Ordered + Copy>(points: [Point<Position>], scale: Int) {
  spec rule = ByMean<Position> {}

  require squared_error.is_common(scale)

  claim peaks.is_sound(points, scale, rule)

  prove every a: Mean {
    every b: Mean {
      if a.total * b.weight >= b.total * a.weight { level_of(a, scale) >= level_of(b, scale) }
    }
  } by {
    levels_are_in_order(a, b, scale)
  }

  prove peaks.orders_by_level(scale, rule)
  prove every block: Block<Mean> {
    every direction: Direction {
      if block.start < block.end <= points.size and rule.describes(points, block, direction) {
        peaks.is_sound_block(points, block, direction, scale, rule)
      }
    }
  } by {
    block_is_sound(points, block, direction, scale)
  }

  unfold peaks.is_sound(points, scale, rule)
}

proof fn enlarged_fit_has_level(contest: Contest, block: Block<Mean>, factor: Int, at: Int) {
  require contest.has_mean(block),
    squared_error.is_common(contest.scale * factor),
    block.start <= at < block.end

  spec level = level_of(block.summary, contest.scale * factor)
  claim contest.fitted[at] * factor == level
}

proof fn enlarged_rival_contends<Position: Ordered + Copy>(
  points: [Point<Position>],
  contest: Contest,
  factor: Int,
  cut: Int,
) {
  require contest.has_points(points), contest.as_rival().turns_at(cut), factor > 0

  spec rival = contest.enlarged(contest.rival, factor)
  claim peaks.is_rival(points, rival, ByMean<Position> {}) and rival.turns_at(cut)
}

proof fn chosen_peak_wins<Position: Ordered + Copy>(
  points: [Point<Position>],
  peak: Peak<Mean>,
  contest: Contest,
  cut: Int,
) {
  spec rule = ByMean<Position> {}

  require squared_error.floats_are_right(), peaks.is_best(points, peak, rule)
  require isotonic.covers(peak.fit.blocks, 0, points.size), contest.is_for_peak(points, peak, cut)

  claim contest.is_won(points, peak, cut)

  factor = squared_error.common_factor()
  own = contest.enlarged(contest.fitted, factor)
  rival = contest.enlarged(contest.rival, factor)
  squared_error.scale_can_be_common(contest.scale)
  squared_error.errors_compare_exactly(Unit { scale: rival.scale })
  rule_is_sound(points, rival.scale)
  enlarged_rival_contends(points, contest, factor, cut)
  prove peaks.is_contender(points, rival, cut, rule)
  unfold peaks.is_best(points, peak, rule)

  prove every block in peak.fit.blocks { peaks.has_level(own, block, rule) } by {
    prove every at in block.start..block.end {
      own.values[at] == level_of(block.summary, own.scale)
    } by {
      enlarged_fit_has_level(contest, block, factor, at)
    }
  }

  peaks.same_levels_same_error(points, own, peak.fit.blocks, 0, points.size, rule)
  errors_agree(points, contest, contest.fitted, factor, 0, points.size)
  errors_agree(points, contest, contest.rival, factor, 0, points.size)
  prove peaks.beats(0, peak.turn(), factor * factor * contest.lead(points, points.size), cut)
}

proof fn chosen_peak_is_best<Position: Ordered + Copy>(
  points: [Point<Position>],
  peak: Peak<Mean>,
) {
  require squared_error.floats_are_right(), peaks.is_best(points, peak, ByMean<Position> {})
  require isotonic.covers(peak.fit.blocks, 0, points.size)
  claim is_best_peak(points, peak)

  prove every contest: Contest {
    every cut in 0..=points.size {
      if contest.is_for_peak(points, peak, cut) { contest.is_won(points, peak, cut) }
    }
  } by {
    chosen_peak_wins(points, peak, contest, cut)
  }
}
