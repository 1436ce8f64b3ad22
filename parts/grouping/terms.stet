// What it means for a grouping to be the best, and what a scorer has to meet for the search to find
// that one. Only claims use these.

part of private_grouping

// The blocks share out the points from `start` on, and each has the summary of its own.
pub spec fn are_described<S: Scorer>(blocks: [Block<S.Summary>], start: Int, scorer: S) -> Bool {
  isotonic.covers(blocks, start, scorer.size())
    and every block in blocks { scorer.describes(block) }
}

// They're one or more consecutive blocks, and each has the summary of its own points.
pub spec fn is_stretch<S: Scorer>(blocks: [Block<S.Summary>], scorer: S) -> Bool {
  last = blocks.last() else return false
  isotonic.covers(blocks, blocks[0].start, last.end)
    and last.end <= scorer.size()
    and every block in blocks { scorer.describes(block) }
}

pub spec fn is_level_stretch<S: Scorer>(blocks: [Block<S.Summary>], scorer: S) -> Bool {
  is_stretch(blocks, scorer)
    and every block in blocks { S.level(block.summary) == S.level(blocks[0].summary) }
}

pub spec fn is_sound<S: Scorer>(scorer: S) -> Bool {
  weighs_parts_less(scorer)
    and levels_balance(scorer)
    and has_best_summaries(scorer)
    and blocks_add_up(scorer)
}

pub spec fn error_at<S: Scorer>(start: Int, end: Int, level: Int, scorer: S) -> Int {
  scorer.error_up_to(end, level) - scorer.error_up_to(start, level)
}

// No level gives a block less error than its own.
pub spec fn has_best_summaries<S: Scorer>(scorer: S) -> Bool {
  opaque
  every block: Block<S.Summary> {
    every level: Unbounded {
      if scorer.describes(block) { fits_best(block, level.exact, scorer) }
    }
  }
}

pub spec fn fits_best<S: Scorer>(block: Block<S.Summary>, level: Int, scorer: S) -> Bool {
  error_at(block.start, block.end, S.level(block.summary), scorer)
    <= error_at(block.start, block.end, level, scorer)
}

// A block's weight and error are those of the points up to its end, less those before its start.
pub spec fn blocks_add_up<S: Scorer>(scorer: S) -> Bool {
  opaque
  every block: Block<S.Summary> {
    if scorer.describes(block) { adds_up(block, scorer) }
  }
}

pub spec fn adds_up<S: Scorer>(block: Block<S.Summary>, scorer: S) -> Bool {
  Block { start, end, summary } = block
  0 <= scorer.weight_of(start, end)
    and scorer.weight_of(start, end) == scorer.weight_of(0, end) - scorer.weight_of(0, start)
    and S.Error.scale() > 0
    and error_at(start, end, S.level(summary), scorer) == S.Error.scale() * scorer.error_of(block)
}

pub spec fn expects_every_band<S: Scorer>(scorer: S, blocks: [Block<S.Summary>]) -> Bool {
  opaque
  every group: Block<S.Summary> {
    if scorer.describes(group) and is_bracketed<S>(group, blocks) {
      scorer.expects(S.level(group.summary))
    }
  }
}

// The levels of two bands that meet.
pub spec data Levels { before: Int, after: Int }

// Their error if they meet before the point at `index`, less a part that's the same for any index.
pub spec fn Levels.gap<S: Scorer>(self, index: Int, scorer: S) -> Int {
  scorer.error_up_to(index, @before) - scorer.error_up_to(index, @after)
}

// How much more error the block has in the earlier band than in the later one.
pub spec fn Levels.lean<S: Scorer>(self, block: Block<S.Summary>, scorer: S) -> Int {
  @gap(block.end, scorer) - @gap(block.start, scorer)
}

pub spec fn Levels.is_best_end<S: Scorer>(
  self,
  end: Int,
  blocks: [Block<S.Summary>],
  scorer: S,
) -> Bool {
  opaque
  every block in blocks { @gap(end, scorer) <= @gap(block.end, scorer) }
}

// The bands do best to meet before all of the blocks, after them all, or at one of `ends`.
pub spec fn Levels.has_best_end<S: Scorer>(
  self,
  ends: Set<Size>,
  blocks: [Block<S.Summary>],
  scorer: S,
) -> Bool {
  last = blocks.last() else return true
  @is_best_end(blocks[0].start, blocks, scorer)
    or @is_best_end(last.end, blocks, scorer)
    or any block in blocks {
      ends.has(block.end) and @is_best_end(block.end, blocks, scorer)
    }
}

pub spec fn has_best_ends<S: Scorer>(
  ends: Set<Size>,
  blocks: [Block<S.Summary>],
  scorer: S,
) -> Bool {
  opaque
  every levels: Levels {
    if scorer.expects(levels.before) and scorer.expects(levels.after) {
      levels.has_best_end(ends, blocks, scorer)
    }
  }
}

// No band weighs more than all of the points from its start on.
pub spec fn weighs_parts_less<S: Scorer>(scorer: S) -> Bool {
  opaque
  every end in 0..=scorer.size() {
    every start in 0..=end {
      scorer.weight_of(start, end) <= scorer.weight_of(start, scorer.size())
    }
  }
}

pub spec fn are_scores<S: Scorer>(
  scores: [Score<S.Summary, S.Error>],
  blocks: [Block<S.Summary>],
  scorer: S,
) -> Bool {
  scores.size <= blocks.size
    and every at, score in scores { is_score(score, blocks[0].start, blocks[at].end, scorer) }
}

// It has the weight, the summary and the error of the points in `start..end`.
pub spec fn is_score<S: Scorer>(
  score: Score<S.Summary, S.Error>,
  start: Size,
  end: Size,
  scorer: S,
) -> Bool {
  opaque
  score.weight == scorer.weight_of(start, end)
    and scorer.describes(Block { start, end, summary: score.summary })
    and every block: Block<S.Summary> {
      if block.start == start and block.end == end and scorer.describes(block) {
        scorer.error_of(block) == score.error.exact()
      }
    }
}

// `rounded` is `exact / scale` times 2^fraction_bits, or is below it by less than `slack`.
pub spec fn is_rounded(rounded: Int, slack: Int, exact: Int, scale: Int) -> Bool {
  opaque
  scale > 0 and rounded * scale <= exact * 2.power(fraction_bits) < (rounded + slack) * scale
}

pub spec fn exact_sum<Error: ExactError>(errors: [Error]) -> Int {
  errors.sum(error => error.exact())
}

// The group ends where a block does, is heavy enough, and has the summary of its points.
pub spec fn is_allowed<S: Scorer>(
  group: Block<S.Summary>,
  blocks: [Block<S.Summary>],
  limits: Limits,
  scorer: S,
) -> Bool {
  bands.is_end_of_block(group.end, blocks)
    and scorer.weight_of(group.start, group.end) >= limits.min_weight
    and scorer.describes(group)
}

pub spec fn is_grouping<S: Scorer>(
  groups: [Block<S.Summary>],
  blocks: [Block<S.Summary>],
  limits: Limits,
  scorer: S,
) -> Bool {
  isotonic.covers(groups, 0, scorer.size())
    and limits.allow_count(groups.size)
    and every group in groups { is_allowed(group, blocks, limits, scorer) }
}

pub spec fn total_error<S: Scorer>(groups: [Block<S.Summary>], scorer: S) -> Int {
  groups.sum(group => scorer.error_of(group))
}

pub spec fn is_best<S: Scorer>(
  groups: [Block<S.Summary>],
  blocks: [Block<S.Summary>],
  limits: Limits,
  scorer: S,
) -> Bool {
  is_grouping(groups, blocks, limits, scorer) and every rival: List<Block<S.Summary>> {
    if is_grouping(rival, blocks, limits, scorer) {
      total_error(groups, scorer) <= total_error(rival, scorer)
    }
  }
}

// A block is at or below a level just when its points' surplus at that level isn't negative.
pub spec fn levels_balance<S: Scorer>(scorer: S) -> Bool {
  opaque
  every block: Block<S.Summary> {
    every level: Unbounded {
      if scorer.describes(block) { balances(block, level.exact, scorer) }
    }
  }
}

pub spec fn balances<S: Scorer>(block: Block<S.Summary>, level: Int, scorer: S) -> Bool {
  (S.level(block.summary) <= level) == has_surplus(block.start, block.end, level, scorer)
}

spec fn has_surplus<S: Scorer>(start: Int, end: Int, level: Int, scorer: S) -> Bool {
  scorer.surplus(end, level) >= scorer.surplus(start, level)
}

pub spec fn is_toward<S: Scorer>(
  earlier: Block<S.Summary>,
  later: Block<S.Summary>,
  direction: Direction,
) -> Bool {
  step = S.level(later.summary) - S.level(earlier.summary)
  if direction == :rising { step >= 0 } else { step <= 0 }
}

pub spec fn follows<S: Scorer>(
  blocks: [Block<S.Summary>],
  first: Int,
  end: Int,
  direction: Direction,
) -> Bool {
  0 <= first <= end <= blocks.size
    and every at in first + 1..end { is_toward<S>(blocks[at - 1], blocks[at], direction) }
}

pub spec fn peaks_at<S: Scorer>(blocks: [Block<S.Summary>], top: Size?) -> Bool {
  highest = top else return blocks.is_empty()
  follows<S>(blocks, 0, highest + 1, :rising) and follows<S>(blocks, highest, blocks.size, :falling)
}

spec fn is_valley<S: Scorer>(
  left: Block<S.Summary>,
  middle: Block<S.Summary>,
  right: Block<S.Summary>,
) -> Bool {
  S.level(middle.summary) < min(S.level(left.summary), S.level(right.summary))
}

pub spec fn has_no_valley<S: Scorer>(blocks: [Block<S.Summary>]) -> Bool {
  every right in 0..blocks.size {
    every middle in 0..right {
      every left in 0..middle {
        not is_valley<S>(blocks[left], blocks[middle], blocks[right])
      }
    }
  }
}

pub spec fn keeps_shape<S: Scorer>(groups: [Block<S.Summary>], blocks: [Block<S.Summary>]) -> Bool {
  (if has_no_valley<S>(blocks) { has_no_valley<S>(groups) }) and every direction: Direction {
    if follows<S>(blocks, 0, blocks.size, direction) {
      follows<S>(groups, 0, groups.size, direction)
    }
  }
}

// Unlike a field of type Int, or `every n: Int`, this isn't limited to 64 bits.
pub spec data Unbounded { exact: Int }
