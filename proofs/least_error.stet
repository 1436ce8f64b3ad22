// Why a sound rule's fit of one side has exactly the least error, in whatever order it was pooled.
//
// No rival does better on any block, so none does on the whole side. And the fit is itself a rival.

part of peaks

spec fn is_fit_of<R: Rule>(
  items: [R.Item],
  blocks: [Block<R.Summary>],
  side: Side,
  rule: R,
) -> Bool {
  0 <= side.start <= side.end <= items.size
    and isotonic.is_fit(items, blocks, side.start, side.end, side.direction, rule)
    and every block in blocks { isotonic.is_cut(items, block.end, rule) }
}

spec fn is_least_error<R: PeakRule>(error: Int, items: [R.Item], side: Side, rule: R) -> Bool {
  opaque
  is_lower_bound(error, items, side, rule) and any rival: Rival {
    competes(items, rival, side, rule)
      and error == rival_error(items, rival, side.start, side.end, rule)
  }
}

internal proof fn rival_error_splits<R: PeakRule>(
  items: [R.Item],
  rival: Rival,
  start: Int,
  cut: Int,
  end: Int,
  rule: R,
) {
  require 0 <= start <= cut <= end <= items.size, end <= rival.values.size
  decreases end
  claim rival_error(items, rival, start, end, rule)
    == rival_error(items, rival, start, cut, rule) + rival_error(items, rival, cut, end, rule)

  if cut < end { rival_error_splits(items, rival, start, cut, end - 1, rule) }
}

proof fn sound_block<R: PeakRule>(
  items: [R.Item],
  block: Block<R.Summary>,
  direction: Direction,
  scale: Int,
  rule: R,
) {
  require is_sound(items, scale, rule), block.start < block.end <= items.size
  require isotonic.is_described(items, block, direction, rule)

  spec side = Side { start: block.start, end: block.end, direction, scale }
  claim has_its_error(items, block, scale, rule)
  claim is_lower_bound(block_error(items, block, scale, rule), items, side, rule)
}

proof fn sound_order<R: PeakRule>(
  items: [R.Item],
  a: R.Summary,
  b: R.Summary,
  scale: Int,
  rule: R,
) {
  require is_sound(items, scale, rule)
  claim if not rule.is_below(a, b) { rule.level(a, scale) >= rule.level(b, scale) }

  unfold is_sound(items, scale, rule)
}

proof fn fit_beats_rival<R: PeakRule>(
  items: [R.Item],
  blocks: [Block<R.Summary>],
  side: Side,
  rival: Rival,
  rule: R,
) {
  require is_sound(items, side.scale, rule), is_fit_of(items, blocks, side, rule)
  require competes(items, rival, side, rule)
  decreases blocks.size
  claim fit_error(items, blocks, side.scale, rule)
    <= rival_error(items, rival, side.start, side.end, rule)

  if blocks.last() is some(last) {
    fit_without_last(items, blocks, side, rule)
    fit_beats_rival(items, blocks[..blocks.size - 1], Side { ..side, end: last.start }, rival, rule)
    sound_block(items, last, side.direction, side.scale, rule)
    prove competes(items, rival, Side { ..side, start: last.start }, rule)
    rival_error_splits(items, rival, side.start, last.start, side.end, rule)
  }
}

proof fn fit_without_last<R: PeakRule>(
  items: [R.Item],
  blocks: [Block<R.Summary>],
  side: Side,
  rule: R,
) {
  require is_fit_of(items, blocks, side, rule), blocks.size > 0

  spec last = blocks[blocks.size - 1]
  claim is_fit_of(items, blocks[..blocks.size - 1], Side { ..side, end: last.start }, rule)
}

internal spec fn has_level<R: PeakRule>(rival: Rival, block: Block<R.Summary>, rule: R) -> Bool {
  block.end <= rival.values.size and every at in block.start..block.end {
    rival.values[at] == rule.level(block.summary, rival.scale)
  }
}

internal proof fn same_level_same_error<R: PeakRule>(
  items: [R.Item],
  rival: Rival,
  block: Block<R.Summary>,
  rule: R,
) {
  require block.start <= block.end <= items.size, has_level(rival, block, rule)
  claim rival_error(items, rival, block.start, block.end, rule)
    == block_error(items, block, rival.scale, rule)
}

internal proof fn same_levels_same_error<R: PeakRule>(
  items: [R.Item],
  rival: Rival,
  blocks: [Block<R.Summary>],
  start: Int,
  end: Int,
  rule: R,
) {
  require 0 <= start <= end <= items.size, rival.values.size == items.size
  require isotonic.covers(blocks, start, end),
    every block in blocks { has_level(rival, block, rule) }
  decreases blocks.size
  claim rival_error(items, rival, start, end, rule) == fit_error(items, blocks, rival.scale, rule)

  if blocks.last() is some(last) {
    same_levels_same_error(items, rival, blocks[..blocks.size - 1], start, last.start, rule)
    same_level_same_error(items, rival, last, rule)
    rival_error_splits(items, rival, start, last.start, end, rule)
  }
}

// The fit's level at an item. Outside the fit, it's that of the nearest block.
spec fn level_at<R: PeakRule>(blocks: [Block<R.Summary>], at: Int, scale: Int, rule: R) -> Int {
  last = blocks.last() else return 0
  if at >= last.start or blocks.size == 1 { return rule.level(last.summary, scale) }
  level_at(blocks[..blocks.size - 1], at, scale, rule)
}

proof fn level_in_block<R: PeakRule>(
  items: [R.Item],
  blocks: [Block<R.Summary>],
  side: Side,
  index: Int,
  at: Int,
  rule: R,
) {
  require is_fit_of(items, blocks, side, rule), 0 <= index < blocks.size
  require blocks[index].start <= at < blocks[index].end
  decreases blocks.size
  claim level_at(blocks, at, side.scale, rule) == rule.level(blocks[index].summary, side.scale)

  last = blocks.size - 1
  if index < last {
    fit_without_last(items, blocks, side, rule)
    level_in_block(items, blocks[..last], Side { ..side, end: blocks[last].start }, index, at, rule)
  }
}

proof fn level_steps<R: PeakRule>(
  items: [R.Item],
  blocks: [Block<R.Summary>],
  side: Side,
  at: Int,
  rule: R,
) {
  require is_sound(items, side.scale, rule), is_fit_of(items, blocks, side, rule)
  decreases blocks.size

  spec step = level_at(blocks, at, side.scale, rule) - level_at(blocks, at - 1, side.scale, rule)
  claim step == 0
    or (isotonic.is_cut(items, at, rule) and (step > 0) == (side.direction == :rising))

  last = blocks.size - 1
  if last > 0 {
    fit_without_last(items, blocks, side, rule)
    level_steps(items, blocks[..last], Side { ..side, end: blocks[last].start }, at, rule)
    if at == blocks[last].start {
      level_in_block(items, blocks, side, last - 1, at - 1, rule)
      sound_order(items, blocks[last - 1].summary, blocks[last].summary, side.scale, rule)
      sound_order(items, blocks[last].summary, blocks[last - 1].summary, side.scale, rule)
    }
  }
}

spec fn as_rival<R: PeakRule>(
  items: [R.Item],
  blocks: [Block<R.Summary>],
  scale: Int,
  rule: R,
) -> Rival {
  opaque

  claim result.scale == scale and result.values.size == items.size
  claim every at, value in result.values { value == level_at(blocks, at, scale, rule) }

  Rival { scale, values: range_list(0, items.size).map(at => level_at(blocks, at, scale, rule)) }
}

proof fn fit_is_a_rival<R: PeakRule>(
  items: [R.Item],
  blocks: [Block<R.Summary>],
  side: Side,
  rule: R,
) {
  require is_sound(items, side.scale, rule), is_fit_of(items, blocks, side, rule)

  spec own = as_rival(items, blocks, side.scale, rule)
  claim competes(items, own, side, rule)
  claim every block in blocks { has_level(own, block, rule) }

  prove every at in 1..items.size {
    step = own.values[at] - own.values[at - 1]
    step == 0 or (isotonic.is_cut(items, at, rule) and (step > 0) == (side.direction == :rising))
  } by {
    level_steps(items, blocks, side, at, rule)
  }

  prove every index in 0..blocks.size { has_level(own, blocks[index], rule) } by {
    prove every at in blocks[index].start..blocks[index].end {
      own.values[at] == rule.level(blocks[index].summary, side.scale)
    } by {
      level_in_block(items, blocks, side, index, at, rule)
    }
  }
}

proof fn fit_has_least_error<R: PeakRule>(
  items: [R.Item],
  blocks: [Block<R.Summary>],
  side: Side,
  rule: R,
) {
  require is_sound(items, side.scale, rule), is_fit_of(items, blocks, side, rule)

  spec error = fit_error(items, blocks, side.scale, rule)
  claim is_least_error(error, items, side, rule)

  prove every rival: Rival {
    if competes(items, rival, side, rule) {
      error <= rival_error(items, rival, side.start, side.end, rule)
    }
  } by {
    fit_beats_rival(items, blocks, side, rival, rule)
  }

  fit_is_a_rival(items, blocks, side, rule)
  same_levels_same_error(
    items,
    as_rival(items, blocks, side.scale, rule),
    blocks,
    side.start,
    side.end,
    rule,
  )
}
