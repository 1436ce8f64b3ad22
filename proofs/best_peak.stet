// Why a sound rule gets the best peak, and the earliest in a tie.
//
// After each step, a climb's blocks are a fit of one side, so the errors that it has noted add up
// to that side's least. The knockout finds the first cut at which the two sides' sum is least. And
// a rival with one peak is a rival on each side of some cut.

part of peaks

spec fn gap<Error: Cost>(a: [Error], b: [Error], unit: Unit) -> Int {
  scaled_sum(a, unit.scale) - scaled_sum(b, unit.scale)
}

// The whole error of a climb's fit after some steps.
spec fn error_after<Error: Cost>(last_blocks: [LastBlock<Error>], steps: Int, unit: Unit) -> Int {
  require 0 <= steps <= last_blocks.size
  decreases steps

  if steps == 0 { return 0 }
  last = last_blocks[steps - 1]
  error_after(last_blocks, min(last.start, steps - 1), unit) + last.error.scaled(unit.scale)
}

spec fn error_at<Error: Cost>(
  rising: Int,
  rises: Climb<Error>,
  falls: Climb<Error>,
  unit: Unit,
) -> Int {
  require 0 <= rising <= rises.last_blocks.size, rises.last_blocks.size == falls.last_blocks.size

  error_after(rises.last_blocks, rising, unit)
    + error_after(falls.last_blocks, falls.last_blocks.size - rising, unit)
}

spec fn is_first_best<Error: Cost>(
  best: Int,
  least: Int,
  most: Int,
  rises: Climb<Error>,
  falls: Climb<Error>,
  unit: Unit,
) -> Bool {
  0 <= least <= best <= most <= rises.last_blocks.size
    and rises.last_blocks.size == falls.last_blocks.size
    and every other in least..=most {
      lead = error_at(other, rises, falls, unit) - error_at(best, rises, falls, unit)
      if other < best { lead > 0 } else { lead >= 0 }
    }
}

// The items that a walk has met after some steps.
spec fn Walk.side(self, steps: Int, unit: Unit) -> Side {
  require 0 <= steps < @cuts.size

  Side {
    start: @start_of(0, steps),
    end: @end_of(0, steps),
    direction: @direction,
    scale: unit.scale,
  }
}

spec fn has_least_errors<R: PeakRule>(
  items: [R.Item],
  last_blocks: [LastBlock<R.Error>],
  walk: Walk<R>,
) -> Bool {
  opaque
  last_blocks.size < walk.cuts.size and every unit: Unit {
    every steps in 1..=last_blocks.size {
      if is_sound(items, unit.scale, walk.rule) {
        is_least_error(
          error_after(last_blocks, steps, unit),
          items,
          walk.side(steps, unit),
          walk.rule,
        )
      }
    }
  }
}

// The climb has kept this block's start and its error.
spec fn is_noted<R: PeakRule>(
  items: [R.Item],
  block: Block<R.Summary>,
  last_blocks: [LastBlock<R.Error>],
  walk: Walk<R>,
) -> Bool {
  0 < block.end <= last_blocks.size
    and last_blocks[block.end - 1].start == block.start
    and is_error_of(items, block, last_blocks[block.end - 1].error, walk)
}

spec fn is_error_of<R: PeakRule>(
  items: [R.Item],
  block: Block<R.Summary>,
  error: R.Error,
  walk: Walk<R>,
) -> Bool {
  opaque
  block.start < block.end < walk.cuts.size and every unit: Unit {
    if is_sound(items, unit.scale, walk.rule) {
      error.scaled(unit.scale) == block_error(items, walk.placed(block), unit.scale, walk.rule)
    }
  }
}

proof fn cuts_are_in_order<R: Rule>(items: [R.Item], walk: Walk<R>, first: Int, later: Int) {
  require walk.is_for(items), 0 <= first < later < walk.cuts.size
  decreases later
  claim walk.cuts[first] < walk.cuts[later]

  if first < later - 1 { cuts_are_in_order(items, walk, first, later - 1) }
}

proof fn placed_block_is_described<R: Rule>(
  items: [R.Item],
  block: Block<R.Summary>,
  walk: Walk<R>,
) {
  require walk.is_for(items), isotonic.is_described(items, block, :rising, walk)
  require block.start < block.end < walk.cuts.size

  spec placed = walk.placed(block)
  claim placed.start < placed.end <= items.size and isotonic.is_cut(items, placed.end, walk.rule)
  claim isotonic.is_described(items, placed, walk.direction, walk.rule)

  count = walk.cuts.size - 1
  cuts_are_in_order(items, walk, block.start, block.end)
  cuts_are_in_order(items, walk, count - block.end, count - block.start)
}

proof fn noted_error_is_right<R: PeakRule>(
  items: [R.Item],
  block: Block<R.Summary>,
  error: R.Error,
  walk: Walk<R>,
) {
  require walk.is_for(items), isotonic.is_described(items, block, :rising, walk)
  require block.start < block.end < walk.cuts.size, identical(error, walk.rule.error(block.summary))
  claim is_error_of(items, block, error, walk)

  placed_block_is_described(items, block, walk)
  prove every unit: Unit {
    if is_sound(items, unit.scale, walk.rule) {
      has_its_error(items, walk.placed(block), unit.scale, walk.rule)
    }
  }
}

// A walk's blocks, counted in items and in the items' order.
spec fn Walk.placed_fit(self, blocks: [Block<R.Summary>]) -> [Block<R.Summary>] {
  require every block in blocks { block.start <= block.end < @cuts.size }
  claim result.size == blocks.size

  last = blocks.last() else return []
  rest = @placed_fit(blocks[..blocks.size - 1])
  if @direction == :rising { rest + [@placed(last)] } else { [@placed(last)] + rest }
}

// A block can join a fit on the side of the peak, if it's no lower than its neighbor.
proof fn fit_grows_toward_peak<R: Rule>(
  items: [R.Item],
  rest: [Block<R.Summary>],
  block: Block<R.Summary>,
  side: Side,
  rule: R,
) {
  require is_fit_of(items, rest, side, rule), block.start < block.end <= items.size
  require isotonic.is_cut(items, block.end, rule),
    isotonic.is_described(items, block, side.direction, rule)
  claim if side.direction == :rising
      and block.start == side.end
      and (rest.is_empty() or not rule.is_below(block.summary, rest[rest.size - 1].summary)) {
    is_fit_of(items, rest + [block], Side { ..side, end: block.end }, rule)
  }

  claim if side.direction == :falling
      and block.end == side.start
      and (rest.is_empty() or not rule.is_below(block.summary, rest[0].summary)) {
    is_fit_of(items, [block] + rest, Side { ..side, start: block.start }, rule)
  }
}

proof fn climb_is_a_fit<R: PeakRule>(
  items: [R.Item],
  blocks: [Block<R.Summary>],
  last_blocks: [LastBlock<R.Error>],
  steps: Int,
  unit: Unit,
  walk: Walk<R>,
) {
  require walk.is_for(items), is_sound(items, unit.scale, walk.rule)
  require 0 <= steps <= last_blocks.size < walk.cuts.size
  require isotonic.is_fit(items, blocks, 0, steps, :rising, walk)
  require every block in blocks { is_noted(items, block, last_blocks, walk) }
  decreases blocks.size
  claim is_fit_of(items, walk.placed_fit(blocks), walk.side(steps, unit), walk.rule)
  claim fit_error(items, walk.placed_fit(blocks), unit.scale, walk.rule)
    == error_after(last_blocks, steps, unit)

  if blocks.last() is some(last) {
    rest = blocks[..blocks.size - 1]
    climb_is_a_fit(items, rest, last_blocks, last.start, unit, walk)
    placed_block_is_described(items, last, walk)
    fit_grows_toward_peak(
      items,
      walk.placed_fit(rest),
      walk.placed(last),
      walk.side(last.start, unit),
      walk.rule,
    )
    unfold is_error_of(items, last, last_blocks[steps - 1].error, walk)
  }
}

proof fn earlier_errors_stay<Error: Cost>(
  earlier: [LastBlock<Error>],
  later: [LastBlock<Error>],
  steps: Int,
  unit: Unit,
) {
  require 0 <= steps <= earlier.size <= later.size, identical(earlier, later[..earlier.size])
  decreases steps
  claim error_after(later, steps, unit) == error_after(earlier, steps, unit)

  if steps > 0 {
    earlier_errors_stay(earlier, later, min(earlier[steps - 1].start, steps - 1), unit)
  }
}

proof fn step_has_least_error<R: PeakRule>(
  items: [R.Item],
  blocks: [Block<R.Summary>],
  earlier: [LastBlock<R.Error>],
  later: [LastBlock<R.Error>],
  walk: Walk<R>,
) {
  require walk.is_for(items), has_least_errors(items, earlier, walk)
  require earlier.size + 1 == later.size,
    later.size < walk.cuts.size,
    identical(earlier, later[..earlier.size])
  require isotonic.is_fit(items, blocks, 0, later.size, :rising, walk)
  require every block in blocks { is_noted(items, block, later, walk) }
  claim has_least_errors(items, later, walk)

  prove every unit: Unit {
    every steps in 1..=later.size {
      if is_sound(items, unit.scale, walk.rule) {
        is_least_error(error_after(later, steps, unit), items, walk.side(steps, unit), walk.rule)
      }
    }
  } by {
    if steps < later.size {
      earlier_errors_stay(earlier, later, steps, unit)
    } else {
      climb_is_a_fit(items, blocks, later, steps, unit, walk)
      fit_has_least_error(items, walk.placed_fit(blocks), walk.side(steps, unit), walk.rule)
    }
  }
}

proof fn step_extends_climb<R: PeakRule>(
  items: [R.Item],
  blocks: [Block<R.Summary>],
  earlier: [LastBlock<R.Error>],
  later: [LastBlock<R.Error>],
  walk: Walk<R>,
) {
  require walk.is_for(items), has_least_errors(items, earlier, walk)
  require earlier.size + 1 == later.size,
    later.size < walk.cuts.size,
    identical(earlier, later[..earlier.size])
  require isotonic.is_fit(items, blocks, 0, later.size, :rising, walk)
  require every step, block in earlier { block.start <= step }
  require every at in 0..blocks.size - 1 { is_noted(items, blocks[at], earlier, walk) }

  spec (last, noted) = (blocks[blocks.size - 1], later[earlier.size])

  require noted.start == last.start, identical(noted.error, walk.rule.error(last.summary))

  claim is_climb_so_far(items, blocks, later, walk)

  noted_error_is_right(items, last, noted.error, walk)
  step_has_least_error(items, blocks, earlier, later, walk)
}

spec data Errors { rise: Int, fall: Int }

spec fn sides(cut: Int, size: Int, scale: Int) -> (Side, Side) {
  (
    Side { start: 0, end: cut, direction: :rising, scale },
    Side { start: cut, end: size, direction: :falling, scale },
  )
}

// They're the least errors on each side of `best`, and they beat a rival that turns at `cut`.
spec fn are_better<R: PeakRule>(
  items: [R.Item],
  errors: Errors,
  best: Int,
  rival: Rival,
  cut: Int,
  rule: R,
) -> Bool {
  (rising, falling) = sides(best, items.size, rival.scale)
  rival.values.size == items.size
    and is_least_error(errors.rise, items, rising, rule)
    and is_least_error(errors.fall, items, falling, rule)
    and beats(errors.rise + errors.fall, best, rival_error(items, rival, 0, items.size, rule), cut)
}

spec fn cut_beats<R: PeakRule>(
  items: [R.Item],
  best: Int,
  rival: Rival,
  cut: Int,
  rule: R,
) -> Bool {
  opaque
  any errors: Errors { are_better(items, errors, best, rival, cut, rule) }
}

spec fn is_best_cut<R: PeakRule>(items: [R.Item], best: Int, rule: R) -> Bool {
  opaque
  every rival: Rival {
    every cut in 0..=items.size {
      if is_contender(items, rival, cut, rule) { cut_beats(items, best, rival, cut, rule) }
    }
  }
}

// Finds the last of the first `count` cuts that isn't after `at`.
spec fn cut_before(cuts: [Size], count: Int, at: Int) -> Int {
  require 1 <= count <= cuts.size, cuts[0] <= at
  claim 0 <= result < count
    and cuts[result] <= at
    and (result == count - 1 or at < cuts[result + 1])

  if cuts[count - 1] <= at { count - 1 } else { cut_before(cuts, count - 1, at) }
}

// A rival that turns inside a position is flat there, so it also turns at that position's start.
proof fn rival_turns_between_positions<R: Rule>(
  items: [R.Item],
  rival: Rival,
  cut: Int,
  walk: Walk<R>,
) {
  require walk.is_for(items), is_rival(items, rival, walk.rule), rival.turns_at(cut)

  spec steps = cut_before(walk.cuts, walk.cuts.size, cut)
  claim rival.turns_at(walk.cuts[steps])
}

proof fn climb_has_least_error<R: PeakRule>(
  items: [R.Item],
  last_blocks: [LastBlock<R.Error>],
  steps: Int,
  unit: Unit,
  walk: Walk<R>,
) {
  require walk.is_for(items), has_least_errors(items, last_blocks, walk)
  require 0 <= steps <= last_blocks.size < walk.cuts.size, is_sound(items, unit.scale, walk.rule)
  claim is_least_error(
    error_after(last_blocks, steps, unit),
    items,
    walk.side(steps, unit),
    walk.rule,
  )

  if steps == 0 {
    fit_has_least_error(items, [], walk.side(0, unit), walk.rule)
  }
}

proof fn climb_beats_rival<R: PeakRule>(
  items: [R.Item],
  last_blocks: [LastBlock<R.Error>],
  steps: Int,
  rival: Rival,
  walk: Walk<R>,
) {
  spec unit = Unit { scale: rival.scale }
  spec side = walk.side(steps, unit)
  spec error = error_after(last_blocks, steps, unit)

  require walk.is_for(items), has_least_errors(items, last_blocks, walk)
  require 0 <= steps <= last_blocks.size < walk.cuts.size
  require is_sound(items, rival.scale, walk.rule), competes(items, rival, side, walk.rule)

  claim error <= rival_error(items, rival, side.start, side.end, walk.rule)
}

// Whether `best` won the knockout between the climbs from each end.
spec fn is_winner<R: PeakRule>(
  items: [R.Item],
  best: Int,
  rises: Climb<R.Error>,
  falls: Climb<R.Error>,
  forward: Walk<R>,
  backward: Walk<R>,
) -> Bool {
  count = forward.cuts.size - 1
  forward.is_for(items)
    and forward.direction == :rising
    and backward.direction == :falling
    and identical(backward.rule, forward.rule)
    and backward.cuts == forward.cuts
    and rises.last_blocks.size == count
    and has_least_errors(items, rises.last_blocks, forward)
    and falls.last_blocks.size == count
    and has_least_errors(items, falls.last_blocks, backward)
    and 0 <= best <= count
    and every unit: Unit {
      if compares_exactly<R.Error>(unit.scale) { is_first_best(best, 0, count, rises, falls, unit) }
    }
}

proof fn winner_beats_rival<R: PeakRule>(
  items: [R.Item],
  best: Int,
  rises: Climb<R.Error>,
  falls: Climb<R.Error>,
  forward: Walk<R>,
  backward: Walk<R>,
  rival: Rival,
  cut: Int,
) {
  spec rule = forward.rule
  spec cuts = forward.cuts

  require is_winner(items, best, rises, falls, forward, backward)
  require is_contender(items, rival, cut, rule)

  claim cut_beats(items, cuts[best], rival, cut, rule)

  count = cuts.size - 1
  unit = Unit { scale: rival.scale }
  steps = cut_before(cuts, cuts.size, cut)
  rival_turns_between_positions(items, rival, cut, forward)
  climb_beats_rival(items, rises.last_blocks, steps, rival, forward)
  climb_beats_rival(items, falls.last_blocks, count - steps, rival, backward)
  rival_error_splits(items, rival, 0, cuts[steps], items.size, rule)
  prove is_first_best(best, 0, count, rises, falls, unit)
  if best < steps { cuts_are_in_order(items, forward, best, steps) }
  prove beats(
    error_at(best, rises, falls, unit),
    cuts[best],
    error_at(steps, rises, falls, unit),
    cut,
  )

  climb_has_least_error(items, rises.last_blocks, best, unit, forward)
  climb_has_least_error(items, falls.last_blocks, count - best, unit, backward)
  errors = Errors {
    rise: error_after(rises.last_blocks, best, unit),
    fall: error_after(falls.last_blocks, count - best, unit),
  }

  errors_beat_rival(items, errors, cuts[best], rival, cut, rule)
}

proof fn winner_is_best_cut<R: PeakRule>(
  items: [R.Item],
  best: Int,
  rises: Climb<R.Error>,
  falls: Climb<R.Error>,
  forward: Walk<R>,
  backward: Walk<R>,
) {
  require is_winner(items, best, rises, falls, forward, backward)
  claim is_best_cut(items, forward.cuts[best], forward.rule)

  prove every rival: Rival {
    every cut in 0..=items.size {
      if is_contender(items, rival, cut, forward.rule) {
        cut_beats(items, forward.cuts[best], rival, cut, forward.rule)
      }
    }
  } by {
    winner_beats_rival(items, best, rises, falls, forward, backward, rival, cut)
  }
}

proof fn errors_beat_rival<R: PeakRule>(
  items: [R.Item],
  errors: Errors,
  best: Int,
  rival: Rival,
  cut: Int,
  rule: R,
) {
  require are_better(items, errors, best, rival, cut, rule)
  claim cut_beats(items, best, rival, cut, rule)
}

proof fn fit_at_best_cut_is_best<R: PeakRule>(
  items: [R.Item],
  rise: [Block<R.Summary>],
  fall: [Block<R.Summary>],
  best: Int,
  peak: Peak<R.Summary>,
  rule: R,
) {
  require 0 <= best <= items.size, is_best_cut(items, best, rule)
  require isotonic.is_fit(items, rise, 0, best, :rising, rule)
  require isotonic.is_fit(items, fall, best, items.size, :falling, rule)
  require every block in rise { isotonic.is_cut(items, block.end, rule) }
  require every block in fall { isotonic.is_cut(items, block.end, rule) }
  require identical(peak.fit.blocks, rise + fall), peak.turn() <= best
  claim is_best(items, peak, rule)

  unfold is_best_cut(items, best, rule)
  prove every rival: Rival {
    every cut in 0..=items.size {
      if is_contender(items, rival, cut, rule) {
        beats(
          fit_error(items, peak.fit.blocks, rival.scale, rule),
          peak.turn(),
          rival_error(items, rival, 0, items.size, rule),
          cut,
        )
      }
    }
  } by {
    (rising, falling) = sides(best, items.size, rival.scale)

    // The sides were pooled afresh, but a side has only one least error, so theirs are the climbs'.
    fit_has_least_error(items, rise, rising, rule)
    fit_has_least_error(items, fall, falling, rule)
  }
}
