// Why the knockout finds the earliest of the best cuts.

part of peaks

// Unlike `every scale: Int`, `every unit: Unit` isn't limited to 64 bits.
spec data Unit { scale: Int }

spec fn gap<Error: Cost>(a: [Error], b: [Error], unit: Unit) -> Int {
  scaled_sum(a, unit.scale) - scaled_sum(b, unit.scale)
}

// The whole error of a climb's fit after some steps.
spec fn error_after<Error: Cost>(last_blocks: [LastBlock<Error>], steps: Int, unit: Unit) -> Int {
  require 0 <= steps <= last_blocks.size
  decreases steps

  if steps == 0 { return 0 }
  last = last_blocks[steps - 1]
  error_after(last_blocks, min(last.start, steps - 1), unit) + last.error.scaled(unit.scale)
}

spec fn error_at<Error: Cost>(
  rising: Int,
  rises: Climb<Error>,
  falls: Climb<Error>,
  unit: Unit,
) -> Int {
  require 0 <= rising <= rises.last_blocks.size, rises.last_blocks.size == falls.last_blocks.size

  error_after(rises.last_blocks, rising, unit)
    + error_after(falls.last_blocks, falls.last_blocks.size - rising, unit)
}

spec fn is_first_best<Error: Cost>(
  best: Int,
  least: Int,
  most: Int,
  rises: Climb<Error>,
  falls: Climb<Error>,
  unit: Unit,
) -> Bool {
  0 <= least <= best <= most <= rises.last_blocks.size
    and rises.last_blocks.size == falls.last_blocks.size
    and every other in least..=most {
      lead = error_at(other, rises, falls, unit) - error_at(best, rises, falls, unit)
      if other < best { lead > 0 } else { lead >= 0 }
    }
}

// The items that a walk has met after some steps.
spec fn Walk.side(self, steps: Int, unit: Unit) -> Side {
  require 0 <= steps < @cuts.size

  Side {
    start: @start_of(0, steps),
    end: @end_of(0, steps),
    direction: @direction,
    scale: unit.scale,
  }
}

spec fn has_least_errors<R: PeakRule>(
  items: [R.Item],
  last_blocks: [LastBlock<R.Error>],
  walk: Walk<R>,
) -> Bool {
  opaque
  last_blocks.size < walk.cuts.size and every unit: Unit {
    every steps in 1..=last_blocks.size {
      if is_sound(items, unit.scale, walk.rule) {
        is_least_error(
          error_after(last_blocks, steps, unit),
          items,
          walk.side(steps, unit),
          walk.rule,
        )
      }
    }
  }
}

// The climb has kept this block's start and its error.
spec fn is_noted<R: PeakRule>(
  items: [R.Item],
  block: Block<R.Summary>,
  last_blocks: [LastBlock<R.Error>],
  walk: Walk<R>,
) -> Bool {
  0 < block.end <= last_blocks.size
    and last_blocks[block.end - 1].start == block.start
    and is_error_of(items, block, last_blocks[block.end - 1].error, walk)
}

spec fn is_error_of<R: PeakRule>(
  items: [R.Item],
  block: Block<R.Summary>,
  error: R.Error,
  walk: Walk<R>,
) -> Bool {
  opaque
  block.start < block.end < walk.cuts.size and every unit: Unit {
    if is_sound(items, unit.scale, walk.rule) {
      error.scaled(unit.scale) == block_error(items, walk.placed(block), unit.scale, walk.rule)
    }
  }
}

proof fn cuts_are_in_order<R: Rule>(items: [R.Item], walk: Walk<R>, first: Int, later: Int) {
  require walk.is_for(items), 0 <= first < later < walk.cuts.size
  decreases later
  claim walk.cuts[first] < walk.cuts[later]

  if first < later - 1 { cuts_are_in_order(items, walk, first, later - 1) }
}

proof fn placed_block_is_described<R: Rule>(
  items: [R.Item],
  block: Block<R.Summary>,
  walk: Walk<R>,
) {
  require walk.is_for(items), isotonic.is_described(items, block, :rising, walk)
  require block.start < block.end < walk.cuts.size

  spec placed = walk.placed(block)
  claim placed.start < placed.end <= items.size and isotonic.is_cut(items, placed.end, walk.rule)
  claim isotonic.is_described(items, placed, walk.direction, walk.rule)

  count = walk.cuts.size - 1
  cuts_are_in_order(items, walk, block.start, block.end)
  cuts_are_in_order(items, walk, count - block.end, count - block.start)
}

proof fn noted_error_is_right<R: PeakRule>(
  items: [R.Item],
  block: Block<R.Summary>,
  error: R.Error,
  walk: Walk<R>,
) {
  require walk.is_for(items), isotonic.is_described(items, block, :rising, walk)
  require block.start < block.end < walk.cuts.size, identical(error, walk.rule.error(block.summary))
  claim is_error_of(items, block, error, walk)

  placed_block_is_described(items, block, walk)
  prove every unit: Unit {
    if is_sound(items, unit.scale, walk.rule) {
      has_its_error(items, walk.placed(block), unit.scale, walk.rule)
    }
  } by {
    sound_block(items, walk.placed(block), walk.direction, unit.scale, walk.rule)
  }
}

// A walk's blocks, counted in items and in the items' order.
spec fn Walk.placed_fit(self, blocks: [Block<R.Summary>]) -> [Block<R.Summary>] {
  require every block in blocks { block.start <= block.end < @cuts.size }
  claim result.size == blocks.size

  last = blocks.last() else return []
  rest = @placed_fit(blocks[..blocks.size - 1])
  if @direction == :rising { rest + [@placed(last)] } else { [@placed(last)] + rest }
}

// A block can join a fit on the side of the peak, if it's no lower than its neighbor.
proof fn fit_grows_toward_peak<R: Rule>(
  items: [R.Item],
  rest: [Block<R.Summary>],
  block: Block<R.Summary>,
  side: Side,
  rule: R,
) {
  require is_fit_of(items, rest, side, rule), block.start < block.end <= items.size
  require isotonic.is_cut(items, block.end, rule),
    isotonic.is_described(items, block, side.direction, rule)
  claim if side.direction == :rising
      and block.start == side.end
      and (rest.is_empty() or not rule.is_below(block.summary, rest[rest.size - 1].summary)) {
    is_fit_of(items, rest + [block], Side { ..side, end: block.end }, rule)
  }

  claim if side.direction == :falling
      and block.end == side.start
      and (rest.is_empty() or not rule.is_below(block.summary, rest[0].summary)) {
    is_fit_of(items, [block] + rest, Side { ..side, start: block.start }, rule)
  }
}

proof fn climb_is_a_fit<R: PeakRule>(
  items: [R.Item],
  blocks: [Block<R.Summary>],
  last_blocks: [LastBlock<R.Error>],
  steps: Int,
  unit: Unit,
  walk: Walk<R>,
) {
  require walk.is_for(items), is_sound(items, unit.scale, walk.rule)
  require 0 <= steps <= last_blocks.size < walk.cuts.size
  require isotonic.is_fit(items, blocks, 0, steps, :rising, walk)
  require every block in blocks { is_noted(items, block, last_blocks, walk) }
  decreases blocks.size
  claim is_fit_of(items, walk.placed_fit(blocks), walk.side(steps, unit), walk.rule)
  claim fit_error(items, walk.placed_fit(blocks), unit.scale, walk.rule)
    == error_after(last_blocks, steps, unit)

  if blocks.last() is some(last) {
    rest = blocks[..blocks.size - 1]
    climb_is_a_fit(items, rest, last_blocks, last.start, unit, walk)
    placed_block_is_described(items, last, walk)
    fit_grows_toward_peak(
      items,
      walk.placed_fit(rest),
      walk.placed(last),
      walk.side(last.start, unit),
      walk.rule,
    )
    unfold is_error_of(items, last, last_blocks[steps - 1].error, walk)
  }
}

proof fn earlier_errors_stay<Error: Cost>(
  earlier: [LastBlock<Error>],
  later: [LastBlock<Error>],
  steps: Int,
  unit: Unit,
) {
  require 0 <= steps <= earlier.size <= later.size, identical(earlier, later[..earlier.size])
  decreases steps
  claim error_after(later, steps, unit) == error_after(earlier, steps, unit)

  if steps > 0 {
    earlier_errors_stay(earlier, later, min(earlier[steps - 1].start, steps - 1), unit)
  }
}

proof fn step_has_least_error<R: PeakRule>(
  items: [R.Item],
  blocks: [Block<R.Summary>],
  earlier: [LastBlock<R.Error>],
  later: [LastBlock<R.Error>],
  walk: Walk<R>,
) {
  require walk.is_for(items), has_least_errors(items, earlier, walk)
  require earlier.size + 1 == later.size,
    later.size < walk.cuts.size,
    identical(earlier, later[..earlier.size])
  require isotonic.is_fit(items, blocks, 0, later.size, :rising, walk)
  require every block in blocks { is_noted(items, block, later, walk) }
  claim has_least_errors(items, later, walk)

  unfold has_least_errors(items, earlier, walk)
  prove every unit: Unit {
    every steps in 1..=later.size {
      if is_sound(items, unit.scale, walk.rule) {
        is_least_error(error_after(later, steps, unit), items, walk.side(steps, unit), walk.rule)
      }
    }
  } by {
    if steps < later.size {
      earlier_errors_stay(earlier, later, steps, unit)
    } else {
      climb_is_a_fit(items, blocks, later, steps, unit, walk)
      fit_has_least_error(items, walk.placed_fit(blocks), walk.side(steps, unit), walk.rule)
    }
  }
}
