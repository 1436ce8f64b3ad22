// What it means for a peak to be the best, and what a rule has to meet for `pool` to find that one.
// Only claims use these.

part of peaks

// No rival with one peak has less error, at any scale at which the rule is sound and its errors are
// compared exactly.
pub spec fn is_best<R: PeakRule>(items: [R.Item], peak: Peak<R.Summary>, rule: R) -> Bool {
  opaque
  every rival: Rival {
    every cut in 0..=items.size {
      if is_contender(items, rival, cut, rule) {
        beats(
          fit_error(items, peak.fit.blocks, rival.scale, rule),
          peak.turn(),
          rival_error(items, rival, 0, items.size, rule),
          cut,
        )
      }
    }
  }
}

pub spec fn is_contender<R: PeakRule>(items: [R.Item], rival: Rival, cut: Int, rule: R) -> Bool {
  is_rival(items, rival, rule)
    and rival.turns_at(cut)
    and is_sound(items, rival.scale, rule)
    and compares_exactly<R.Error>(rival.scale)
}

// The smaller error wins, and in a tie, the fit whose falling part starts first.
pub spec fn beats(error: Int, cut: Int, other_error: Int, other_cut: Int) -> Bool {
  error < other_error or (error == other_error and cut <= other_cut)
}

// The index from which the fit only falls.
pub spec fn Peak.turn(self) -> Int { @fit.blocks.get(@top else 0)?.start else 0 }

// The rule orders summaries by their levels, gives each block its items' error, and only makes
// blocks on which no rival in the same direction does better.
pub spec fn is_sound<R: PeakRule>(items: [R.Item], scale: Int, rule: R) -> Bool {
  opaque
  orders_by_level(scale, rule) and every block: Block<R.Summary> {
    every direction: Direction {
      if block.start < block.end <= items.size and rule.describes(items, block, direction) {
        is_sound_block(items, block, direction, scale, rule)
      }
    }
  }
}

pub spec fn is_sound_block<R: PeakRule>(
  items: [R.Item],
  block: Block<R.Summary>,
  direction: Direction,
  scale: Int,
  rule: R,
) -> Bool {
  opaque
  side = Side { start: block.start, end: block.end, direction, scale }
  has_its_error(items, block, scale, rule)
    and is_lower_bound(block_error(items, block, scale, rule), items, side, rule)
}

pub spec fn orders_by_level<R: PeakRule>(scale: Int, rule: R) -> Bool {
  every a: R.Summary {
    every b: R.Summary {
      if not rule.is_below(a, b) { rule.level(a, scale) >= rule.level(b, scale) }
    }
  }
}

pub spec fn has_its_error<R: PeakRule>(
  items: [R.Item],
  block: Block<R.Summary>,
  scale: Int,
  rule: R,
) -> Bool {
  rule.error(block.summary).scaled(scale) == block_error(items, block, scale, rule)
}

// The items in `start..end`, to be fitted in one direction and in units of `1 / scale`.
pub spec data Side { start: Int, end: Int, direction: Direction, scale: Int }

pub spec fn is_lower_bound<R: PeakRule>(error: Int, items: [R.Item], side: Side, rule: R) -> Bool {
  every rival: Rival {
    if competes(items, rival, side, rule) {
      error <= rival_error(items, rival, side.start, side.end, rule)
    }
  }
}

pub spec fn competes<R: Rule>(items: [R.Item], rival: Rival, side: Side, rule: R) -> Bool {
  is_rival(items, rival, rule)
    and rival.scale == side.scale
    and rival.follows(side.start, side.end, side.direction)
}

// It has a value for each item, and only one at each position.
pub spec fn is_rival<R: Rule>(items: [R.Item], rival: Rival, rule: R) -> Bool {
  rival.values.size == items.size and every at in 1..items.size {
    if rule.position(items[at - 1]) == rule.position(items[at]) {
      rival.values[at - 1] == rival.values[at]
    }
  }
}

pub spec fn rival_error<R: PeakRule>(
  items: [R.Item],
  rival: Rival,
  start: Int,
  end: Int,
  rule: R,
) -> Int {
  require 0 <= start <= end <= items.size, end <= rival.values.size

  if start == end { return 0 }
  rival_error(items, rival, start, end - 1, rule)
    + rule.item_error(items[end - 1], rival.values[end - 1], rival.scale)
}

pub spec fn fit_error<R: PeakRule>(
  items: [R.Item],
  blocks: [Block<R.Summary>],
  scale: Int,
  rule: R,
) -> Int {
  blocks.sum(block => block_error(items, block, scale, rule))
}

pub spec fn block_error<R: PeakRule>(
  items: [R.Item],
  block: Block<R.Summary>,
  scale: Int,
  rule: R,
) -> Int {
  opaque
  if not (block.start <= block.end <= items.size) { return 0 }
  level = rule.level(block.summary, scale)
  items[block.start..block.end].sum(item => rule.item_error(item, level, scale))
}

pub spec fn compares_exactly<Error: Cost>(scale: Int) -> Bool {
  opaque
  every a: List<Error> {
    every b: List<Error> {
      if Error.adds_up_to_less(a, b) returns is_less {
        is_less == (scaled_sum(a, scale) < scaled_sum(b, scale))
      }
    }
  }
}

pub spec fn scaled_sum<Error: Cost>(errors: [Error], scale: Int) -> Int {
  errors.sum(error => error.scaled(scale))
}
