// Pools adjacent items into blocks until the blocks' summaries only rise or only fall. This is the
// pool adjacent violators algorithm, for any rule that can summarize, combine and compare.
//
// The claims here have conditions where you might expect a `proved require` (RELEASES.md, rule 2).

pub module

// Neighbors with equal summaries follow either direction.
pub type Direction = rising | falling

// How to pool one kind of item.
pub trait Rule {
  type Item
  type Position: Ordered
  type Summary: Owned
  type Failure

  // Where an item is, such as its age. Items at the same position always share a block.
  position(self, item: Self.Item) -> Self.Position

  // Summarizes a group of one item.
  summarize(self, item: Self.Item) -> Self.Summary fails Self.Failure

  // Summarizes two adjacent groups as one.
  combine(self, take earlier: Self.Summary, take later: Self.Summary) -> Self.Summary
    fails Self.Failure

  // Whether `a` is strictly less than `b`.
  is_below(self, a: Self.Summary, b: Self.Summary) -> Bool

  // This is optional. It says whether the rule is safe to use on these items, as when their sums
  // have to fit. Pooling panics if it isn't, so that proofs about the rule can assume it.
  accepts(self, _items: [Self.Item]) -> Bool uses nothing { true }

  // So is this. It says whether `combine` is safe to use on two summaries, which should follow from
  // `accepts` and `describes`. Pooling panics if it isn't.
  can_combine(self, _earlier: Self.Summary, _later: Self.Summary) -> Bool uses nothing { true }

  // This is optional, and only for proofs. It states something that `summarize` makes true of a
  // block and `combine` keeps true, and pooling then claims it of each block that it returns.
  spec describes(
    self,
    _items: [Self.Item],
    _block: Block<Self.Summary>,
    _direction: Direction,
  ) -> Bool {
    true
  }
}

// The items in `start..end`, and their summary.
pub data Block<Summary: Owned> { start: Size, end: Size, summary: Summary }

pub data Fit<Summary: Owned> { blocks: List<Block<Summary>> }

// The item at `index` belongs before the previous one, or one of their positions holds a NaN.
pub data Unsorted { index: Size }

pub Unsorted is Shown {
  fn text(self) -> Text { "the items aren't sorted by position, at index {@index}" }
}

// A rule's `can_combine` was false. This only ever becomes a panic (RELEASES.md, rule 4).
internal data CannotCombine {}

internal inline fn rule_is_unsafe() -> never {
  panic("a rule can't combine items that it accepted")
}

// Pools items that are sorted by position. It summarizes each item once, combines fewer times than
// that, and compares at most twice for each item.
pub fn pool<R: Rule>(items: [R.Item], direction: Direction, rule: R) -> Fit<R.Summary>
    fails R.Failure | Unsorted {
  require rule.accepts(items)
  claim if succeeds { covers(result.blocks, 0, items.size) }
  claim if succeeds { follows(result.blocks, direction, rule) }
  claim if succeeds { keeps_positions_whole(items, result.blocks, rule) }
  claim if succeeds {
    every block in result.blocks { rule.describes(items, block, direction) }
  }

  claim if is_sorted(items, rule) { never fails Unsorted { .. } } else { fails Unsorted { .. } }

  check_sorted(items, rule)
  blocks = pool_range(items, 0, items.size, direction, rule) catch CannotCombine(_) {
    rule_is_unsafe()
  }

  proof cuts_separate(items, blocks, rule)
  Fit { blocks }
}

// Returns a fitted value for each item, which is the summary of its block.
pub fn Fit.fitted<Summary: Owned + Copy>(self) -> List<Summary> {
  claim never panics
  claim if covers(@blocks, 0, @blocks.last()?.end else 0) {
    result.size == (@blocks.last()?.end else 0) and every block in @blocks {
      every at in block.start..block.end { identical(result[at], block.summary) }
    }
  }

  var values = List<Summary>()
  for block in @blocks { values.grow_by(block.end - block.start, block.summary) }
  values
}

internal fn check_sorted<R: Rule>(items: [R.Item], rule: R) {
  claim succeeds == is_sorted(items, rule)

  for index in 1..items.size {
    (earlier, later) = (rule.position(items[index - 1]), rule.position(items[index]))

    // A tuple that holds a NaN can still be ordered by its earlier parts.
    has_nan = earlier != earlier or later != later
    if has_nan or not (earlier <= later) { fail Unsorted { index } }
  }
}

// Pools the items in `first..end`.
internal fn pool_range<R: Rule>(
  items: [R.Item],
  first: Size,
  end: Size,
  direction: Direction,
  rule: R,
) -> List<Block<R.Summary>> {
  spec is_valid = rule.accepts(items) and is_cut(items, end, rule)
  require first <= end <= items.size
  claim if is_valid { never fails CannotCombine {} }
  claim if is_valid and succeeds { is_fit(items, result, first, end, direction, rule) }
  claim if is_valid and succeeds {
    every block in result { is_cut(items, block.end, rule) }
  }

  var blocks = List<Block<R.Summary>>(), start = first
  while start < end {
    // The blocks are always a finished fit of the items so far.
    invariant if is_valid {
      start <= end and is_fit(items, blocks, first, start, direction, rule)
    }

    // No block ends inside a position.
    invariant if is_valid {
      every block in blocks { is_cut(items, block.end, rule) }
    }

    decreases end - start

    // A position is summarized in full before it's compared. Part of one could look out of order
    // when the whole isn't, and pooling can't be undone.
    block = block_at(items, start, rule)
    start = block.end
    push_pooled(items, edit blocks, block, direction, rule)
  }

  blocks
}

// Returns one block of the items from `start` on that share its position.
internal fn block_at<R: Rule>(items: [R.Item], start: Size, rule: R) -> Block<R.Summary> {
  require start < items.size
  claim if rule.accepts(items) { never fails CannotCombine {} }
  claim if succeeds { result.start == start and start < result.end <= items.size }
  claim if succeeds { is_cut(items, result.end, rule) }
  claim if succeeds {
    every at in start + 1..result.end { not is_cut(items, at, rule) }
  }

  claim if rule.accepts(items) and succeeds {
    is_described(items, result, :rising, rule) and is_described(items, result, :falling, rule)
  }

  var summary = rule.summarize(items[start]), end = start + 1
  while end < items.size and rule.position(items[end - 1]) == rule.position(items[end]) {
    invariant start < end <= items.size
    invariant every at in start + 1..end { not is_cut(items, at, rule) }
    invariant if rule.accepts(items) {
      rule.describes(items, Block { start, end, summary }, :rising)
        and rule.describes(items, Block { start, end, summary }, :falling)
    }

    summary = combined(summary, rule.summarize(items[end]), rule)
    end += 1
  }

  Block { start, end, summary }
}

// Adds a block at the end, pooled with as many of those before it as are out of order. Only the
// proofs read `items`.
internal fn push_pooled<R: Rule>(
  items: [R.Item],
  edit blocks: List<Block<R.Summary>>,
  take block: Block<R.Summary>,
  direction: Direction,
  rule: R,
) {
  spec next = old block
  spec first = if (old blocks).is_empty() { next.start } else { (old blocks)[0].start }
  spec extends_fit = rule.accepts(items)
    and is_fit(items, old blocks, first, next.start, direction, rule)
    and next.start < next.end
    and is_described(items, next, direction, rule)
  claim if extends_fit { never fails CannotCombine {} }
  claim if extends_fit and succeeds { is_fit(items, blocks, first, block.end, direction, rule) }

  // Only the last block is new.
  claim if succeeds {
    1 <= blocks.size <= (old blocks).size + 1
      and every at in 0..blocks.size - 1 { identical(blocks[at], (old blocks)[at]) }
  }

  spec unpooled = blocks
  spec end = block.end
  var last = block
  while blocks.last() is some(before)
      and is_out_of_order(before.summary, last.summary, direction, rule) {
    invariant blocks.size <= unpooled.size and identical(blocks, unpooled[..blocks.size])
    invariant if extends_fit {
      last.start == (blocks.last()?.end else first) and last.start < last.end and last.end == end
    }

    invariant if extends_fit { is_described(items, last, direction, rule) }

    last = merge(items, blocks.remove(blocks.size - 1), last, direction, rule)
  }

  blocks.push(last)
}

// Pools two neighbors. This is where each rule is proved to keep what it describes.
fn merge<R: Rule>(
  _items: [R.Item],
  take earlier: Block<R.Summary>,
  take later: Block<R.Summary>,
  _direction: Direction,
  rule: R,
) -> Block<R.Summary> {
  spec left = old earlier
  spec right = old later
  spec need_pooling = rule.accepts(_items)
    and left.start < left.end
    and left.end == right.start
    and right.start < right.end
    and is_described(_items, left, _direction, rule)
    and is_described(_items, right, _direction, rule)
    and is_out_of_order(left.summary, right.summary, _direction, rule)
  claim if succeeds { result.start == earlier.start and result.end == later.end }
  claim if need_pooling { never fails CannotCombine {} }
  claim if need_pooling and succeeds { is_described(_items, result, _direction, rule) }

  prove if need_pooling {
    rule.describes(_items, earlier, _direction) and rule.describes(_items, later, _direction)
  }

  pooled = Block {
    start: earlier.start,
    end: later.end,
    summary: combined(earlier.summary, later.summary, rule),
  }

  // A user's release has to find this proof again, and this step shortens that search.
  prove if need_pooling { rule.describes(_items, pooled, _direction) } by { cases _direction }
  pooled
}

inline fn combined<R: Rule>(take earlier: R.Summary, take later: R.Summary, rule: R) -> R.Summary {
  if not rule.can_combine(earlier, later) { fail CannotCombine {} }
  rule.combine(earlier, later)
}

fn is_out_of_order<R: Rule>(
  earlier: R.Summary,
  later: R.Summary,
  direction: Direction,
  rule: R,
) -> Bool {
  match direction {
    :rising => rule.is_below(later, earlier)
    :falling => rule.is_below(earlier, later)
  }
}

// Whether the blocks are consecutive, and each of `size` items is in exactly one.
internal fn share_out<Summary: Owned>(blocks: [Block<Summary>], size: Size) -> Bool {
  claim result == covers(blocks, 0, size)

  (blocks.last()?.end else 0) == size and every at, block in blocks {
    block.start == (if at == 0 { 0 } else { blocks[at - 1].end })
      and block.start < block.end <= size
  }
}

// The blocks are consecutive, and each index in `start..end` is in exactly one.
pub spec fn covers<Summary: Owned>(blocks: [Block<Summary>], start: Int, end: Int) -> Bool {
  if blocks.is_empty() { return start == end }
  blocks[0].start == start
    and blocks[blocks.size - 1].end == end
    and (every block in blocks { start <= block.start < block.end <= end })
    and (every at in 1..blocks.size { blocks[at - 1].end == blocks[at].start })
}

pub spec fn follows<R: Rule>(blocks: [Block<R.Summary>], direction: Direction, rule: R) -> Bool {
  every at in 1..blocks.size {
    if direction == :rising {
      not rule.is_below(blocks[at].summary, blocks[at - 1].summary)
    } else {
      not rule.is_below(blocks[at - 1].summary, blocks[at].summary)
    }
  }
}

pub spec fn is_sorted<R: Rule>(items: [R.Item], rule: R) -> Bool {
  every at in 1..items.size {
    are_in_order(rule.position(items[at - 1]), rule.position(items[at]))
  }
}

// A position that holds a NaN isn't equal to itself, and isn't in order with any other.
pub spec fn are_in_order<Position: Ordered>(earlier: Position, later: Position) -> Bool {
  earlier <= later and earlier == earlier and later == later
}

// Whether `at` is one of the two ends, or has different positions on each side.
internal spec fn is_cut<R: Rule>(items: [R.Item], at: Int, rule: R) -> Bool {
  at == 0
    or at == items.size
    or (0 < at < items.size and rule.position(items[at - 1]) != rule.position(items[at]))
}

// No position has items on both sides of a block's end.
pub spec fn keeps_positions_whole<R: Rule>(
  items: [R.Item],
  blocks: [Block<R.Summary>],
  rule: R,
) -> Bool {
  every block in blocks { separates(items, block.end, rule) }
}

internal spec fn separates<R: Rule>(items: [R.Item], cut: Int, rule: R) -> Bool {
  0 <= cut <= items.size and every before in 0..cut {
    every after in cut..items.size { rule.position(items[before]) != rule.position(items[after]) }
  }
}

internal spec fn is_fit<R: Rule>(
  items: [R.Item],
  blocks: [Block<R.Summary>],
  start: Int,
  end: Int,
  direction: Direction,
  rule: R,
) -> Bool {
  covers(blocks, start, end)
    and follows(blocks, direction, rule)
    and every block in blocks { is_described(items, block, direction, rule) }
}

// Most proofs only pass this fact along, and are quicker for not looking inside it.
internal spec fn is_described<R: Rule>(
  items: [R.Item],
  block: Block<R.Summary>,
  direction: Direction,
  rule: R,
) -> Bool {
  opaque
  rule.describes(items, block, direction)
}

internal proof fn cuts_separate<R: Rule>(items: [R.Item], blocks: [Block<R.Summary>], rule: R) {
  require is_sorted(items, rule), every block in blocks { is_cut(items, block.end, rule) }
  claim keeps_positions_whole(items, blocks, rule)
}
