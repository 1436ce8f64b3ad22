// Why any grouping of a fit's blocks has the fit's shape. A group has a block that's no higher than
// itself and one that's no lower, so groups that were out of order would hold blocks that are.

part of private_grouping

spec fn is_inside<Summary: Owned>(block: Block<Summary>, group: Block<Summary>) -> Bool {
  group.start <= block.start and block.end <= group.end
}

// The blocks' surpluses add up, so one of them has the same sign as their total.
proof fn surplus_is_in_some_block<S: Scorer>(
  blocks: [Block<S.Summary>],
  first: Int,
  last: Int,
  level: Unbounded,
  scorer: S,
) {
  require are_described(blocks, 0, scorer), levels_balance(scorer), 0 <= first <= last < blocks.size
  decreases last

  spec is_enough = has_surplus(blocks[first].start, blocks[last].end, level.exact, scorer)
  claim any at in first..=last { (S.level(blocks[at].summary) <= level.exact) == is_enough }

  prove balances(blocks[last], level.exact, scorer)
  if first < last {
    surplus_is_in_some_block(blocks, first, last - 1, level, scorer)
  }
}

internal proof fn ends_are_in_order<Summary: Owned>(blocks: [Block<Summary>], size: Int) {
  require isotonic.covers(blocks, 0, size)
  claim every later in 0..blocks.size {
    every earlier in 0..later { blocks[earlier].end <= blocks[later].start }
  }
}

pub spec fn is_bracketed<S: Scorer>(group: Block<S.Summary>, blocks: [Block<S.Summary>]) -> Bool {
  level = S.level(group.summary)
  (any block in blocks { is_inside(block, group) and S.level(block.summary) <= level })
    and any block in blocks { is_inside(block, group) and S.level(block.summary) >= level }
}

proof fn group_is_bracketed<S: Scorer>(
  groups: [Block<S.Summary>],
  at: Int,
  blocks: [Block<S.Summary>],
  scorer: S,
) {
  require are_pooled(groups, blocks, scorer), 0 <= at < groups.size
  claim is_bracketed<S>(groups[at], blocks)

  group = groups[at]
  ends_are_in_order(blocks, scorer.size())
  first = if at == 0 {
    0
  } else {
    (blocks.find_where(block => block.end == groups[at - 1].end) else 0) + 1
  }

  last = blocks.find_where(block => block.end == group.end) else 0
  prove blocks[last].end == group.end
  prove if at > 0 { blocks[first - 1].end == group.start }
  span_is_bracketed(group, blocks, first, last, scorer)
}

proof fn span_is_bracketed<S: Scorer>(
  group: Block<S.Summary>,
  blocks: [Block<S.Summary>],
  first: Int,
  last: Int,
  scorer: S,
) {
  require are_described(blocks, 0, scorer), levels_balance(scorer), 0 <= first <= last < blocks.size
  require scorer.describes(group), group.start == blocks[first].start, group.end == blocks[last].end
  claim is_bracketed<S>(group, blocks)

  ends_are_in_order(blocks, scorer.size())
  level = S.level(group.summary)
  (own, below) = (Unbounded { exact: level }, Unbounded { exact: level - 1 })
  prove balances(group, own.exact, scorer) and balances(group, below.exact, scorer)
  surplus_is_in_some_block(blocks, first, last, own, scorer)
  surplus_is_in_some_block(blocks, first, last, below, scorer)
}

proof fn order_carries_on<S: Scorer>(
  blocks: [Block<S.Summary>],
  first: Int,
  end: Int,
  direction: Direction,
) {
  require follows<S>(blocks, first, end, direction)
  claim every later in first..end {
    every earlier in first..later { is_toward<S>(blocks[earlier], blocks[later], direction) }
  }
}

proof fn groups_keep_direction<S: Scorer>(
  groups: [Block<S.Summary>],
  blocks: [Block<S.Summary>],
  direction: Direction,
  scorer: S,
) {
  require are_pooled(groups, blocks, scorer), follows<S>(blocks, 0, blocks.size, direction)
  claim follows<S>(groups, 0, groups.size, direction)

  ends_are_in_order(blocks, scorer.size())
  order_carries_on<S>(blocks, 0, blocks.size, direction)
  prove every at in 1..groups.size { is_toward<S>(groups[at - 1], groups[at], direction) } by {
    group_is_bracketed(groups, at - 1, blocks, scorer)
    group_is_bracketed(groups, at, blocks, scorer)
  }
}

internal proof fn peak_has_no_valley<S: Scorer>(blocks: [Block<S.Summary>], top: Size?) {
  require peaks_at<S>(blocks, top)
  claim has_no_valley<S>(blocks)

  if top is some(highest) {
    order_carries_on<S>(blocks, 0, highest + 1, :rising)
    order_carries_on<S>(blocks, highest, blocks.size, :falling)
  }
}

internal proof fn middle_is_no_valley<S: Scorer>(blocks: [Block<S.Summary>], at: Int) {
  require has_no_valley<S>(blocks), 0 < at < blocks.size - 1
  claim S.level(blocks[at].summary)
    >= min(S.level(blocks[0].summary), S.level(blocks[blocks.size - 1].summary))
}

// The index of a block in the group that's no lower than it if `:rising`, and else no higher.
spec fn peer_of<S: Scorer>(
  group: Block<S.Summary>,
  blocks: [Block<S.Summary>],
  direction: Direction,
) -> Int {
  opaque

  claim if is_bracketed<S>(group, blocks) {
    0 <= result < blocks.size
      and is_inside(blocks[result], group)
      and is_toward<S>(group, blocks[result], direction)
  }

  blocks.find_where(block => is_inside(block, group) and is_toward<S>(group, block, direction))
    else 0
}

proof fn peers_are_in_order<S: Scorer>(
  groups: [Block<S.Summary>],
  blocks: [Block<S.Summary>],
  earlier: Int,
  later: Int,
  first: Int,
  second: Int,
  scorer: S,
) {
  require isotonic.covers(groups, 0, scorer.size()), isotonic.covers(blocks, 0, scorer.size())
  require 0 <= earlier < later < groups.size, 0 <= first < blocks.size, 0 <= second < blocks.size
  require is_inside(blocks[first], groups[earlier]), is_inside(blocks[second], groups[later])
  claim first < second

  ends_are_in_order(blocks, scorer.size())

  // The earlier group ends before the later one starts.
  ends_are_in_order(groups, scorer.size())
}

proof fn three_groups_are_no_valley<S: Scorer>(
  groups: [Block<S.Summary>],
  blocks: [Block<S.Summary>],
  left: Int,
  middle: Int,
  right: Int,
  scorer: S,
) {
  require are_pooled(groups, blocks, scorer),
    has_no_valley<S>(blocks),
    0 <= left < middle < right < groups.size
  claim not is_valley<S>(groups[left], groups[middle], groups[right])

  // These blocks would make a valley if the groups did. Keep the steps, since a user's release
  // doesn't always find the proof without them.
  before = peer_of<S>(groups[left], blocks, :rising)
  low = peer_of<S>(groups[middle], blocks, :falling)
  after = peer_of<S>(groups[right], blocks, :rising)
  group_is_bracketed(groups, left, blocks, scorer)
  group_is_bracketed(groups, middle, blocks, scorer)
  group_is_bracketed(groups, right, blocks, scorer)
  peers_are_in_order(groups, blocks, left, middle, before, low, scorer)
  peers_are_in_order(groups, blocks, middle, right, low, after, scorer)
  prove not is_valley<S>(blocks[before], blocks[low], blocks[after])
}

internal proof fn groups_keep_shape<S: Scorer>(
  groups: [Block<S.Summary>],
  blocks: [Block<S.Summary>],
  scorer: S,
) {
  require are_pooled(groups, blocks, scorer)
  claim keeps_shape<S>(groups, blocks)

  if follows<S>(blocks, 0, blocks.size, :rising) {
    groups_keep_direction(groups, blocks, :rising, scorer)
  }

  // The same argument goes for a falling fit.
  if follows<S>(blocks, 0, blocks.size, :falling) {
    groups_keep_direction(groups, blocks, :falling, scorer)
  }

  if has_no_valley<S>(blocks) {
    prove every right in 0..groups.size {
      every middle in 0..right {
        every left in 0..middle {
          not is_valley<S>(groups[left], groups[middle], groups[right])
        }
      }
    } by {
      three_groups_are_no_valley(groups, blocks, left, middle, right, scorer)
    }
  }
}

spec fn are_pooled<S: Scorer>(
  groups: [Block<S.Summary>],
  blocks: [Block<S.Summary>],
  scorer: S,
) -> Bool {
  levels_balance(scorer)
    and are_described(blocks, 0, scorer)
    and are_described(groups, 0, scorer)
    and every group in groups { bands.is_end_of_block(group.end, blocks) }
}
