// What it means for a grouping to be the best, and what a scorer has to meet for `tabulate` to find
// that one. Only claims use these.

part of grouping

// The blocks share out the points from `start` on, and each has the summary of its own.
pub spec fn are_described<S: Scorer>(blocks: [Block<S.Summary>], start: Int, scorer: S) -> Bool {
  isotonic.covers(blocks, start, scorer.size())
    and every block in blocks { scorer.describes(block) }
}

// No band weighs more than all of the points from its start on.
pub spec fn weighs_parts_less<S: Scorer>(scorer: S) -> Bool {
  opaque
  every end in 0..=scorer.size() {
    every start in 0..=end {
      scorer.weight_of(start, end) <= scorer.weight_of(start, scorer.size())
    }
  }
}

pub spec fn are_scores<S: Scorer>(
  scores: [Score<S.Summary, S.Error>],
  blocks: [Block<S.Summary>],
  scorer: S,
) -> Bool {
  scores.size <= blocks.size
    and every at, score in scores { is_score(score, blocks[0].start, blocks[at].end, scorer) }
}

// It has the weight, the summary and the error of the points in `start..end`.
pub spec fn is_score<S: Scorer>(
  score: Score<S.Summary, S.Error>,
  start: Size,
  end: Size,
  scorer: S,
) -> Bool {
  opaque
  score.weight == scorer.weight_of(start, end)
    and scorer.describes(Block { start, end, summary: score.summary })
    and every block: Block<S.Summary> {
      if block.start == start and block.end == end and scorer.describes(block) {
        scorer.error_of(block) == score.error.exact()
      }
    }
}

// `rounded` is `exact / scale` times 2^fraction_bits, or is below it by less than `slack`.
pub spec fn is_rounded(rounded: Int, slack: Int, exact: Int, scale: Int) -> Bool {
  opaque
  scale > 0 and rounded * scale <= exact * 2.power(fraction_bits) < (rounded + slack) * scale
}

pub spec fn exact_sum<Error: ExactError>(errors: [Error]) -> Int {
  errors.sum(error => error.exact())
}

// The group ends where a block does, is heavy enough, and has the summary of its points.
pub spec fn is_allowed<S: Scorer>(
  group: Block<S.Summary>,
  blocks: [Block<S.Summary>],
  limits: Limits,
  scorer: S,
) -> Bool {
  bands.is_end_of_block(group.end, blocks)
    and scorer.weight_of(group.start, group.end) >= limits.min_weight
    and scorer.describes(group)
}

pub spec fn is_grouping<S: Scorer>(
  groups: [Block<S.Summary>],
  blocks: [Block<S.Summary>],
  limits: Limits,
  scorer: S,
) -> Bool {
  isotonic.covers(groups, 0, scorer.size())
    and limits.allow_count(groups.size)
    and every group in groups { is_allowed(group, blocks, limits, scorer) }
}

pub spec fn total_error<S: Scorer>(groups: [Block<S.Summary>], scorer: S) -> Int {
  groups.sum(group => scorer.error_of(group))
}

pub spec fn is_best<S: Scorer>(
  groups: [Block<S.Summary>],
  blocks: [Block<S.Summary>],
  limits: Limits,
  scorer: S,
) -> Bool {
  is_grouping(groups, blocks, limits, scorer) and every rival: List<Block<S.Summary>> {
    if is_grouping(rival, blocks, limits, scorer) {
      total_error(groups, scorer) <= total_error(rival, scorer)
    }
  }
}

// A block is at or below a level just when its points' surplus at that level isn't negative.
pub spec fn levels_balance<S: Scorer>(scorer: S) -> Bool {
  opaque
  every block: Block<S.Summary> {
    every level: Unbounded {
      if scorer.describes(block) { balances(block, level.exact, scorer) }
    }
  }
}

pub spec fn balances<S: Scorer>(block: Block<S.Summary>, level: Int, scorer: S) -> Bool {
  (S.level(block.summary) <= level) == has_surplus(block.start, block.end, level, scorer)
}

spec fn has_surplus<S: Scorer>(start: Int, end: Int, level: Int, scorer: S) -> Bool {
  scorer.surplus(end, level) >= scorer.surplus(start, level)
}

pub spec fn is_toward<S: Scorer>(
  earlier: Block<S.Summary>,
  later: Block<S.Summary>,
  direction: Direction,
) -> Bool {
  step = S.level(later.summary) - S.level(earlier.summary)
  if direction == :rising { step >= 0 } else { step <= 0 }
}

pub spec fn follows<S: Scorer>(
  blocks: [Block<S.Summary>],
  first: Int,
  end: Int,
  direction: Direction,
) -> Bool {
  0 <= first <= end <= blocks.size
    and every at in first + 1..end { is_toward<S>(blocks[at - 1], blocks[at], direction) }
}

pub spec fn peaks_at<S: Scorer>(blocks: [Block<S.Summary>], top: Size?) -> Bool {
  highest = top else return blocks.is_empty()
  follows<S>(blocks, 0, highest + 1, :rising) and follows<S>(blocks, highest, blocks.size, :falling)
}

spec fn is_valley<S: Scorer>(
  left: Block<S.Summary>,
  middle: Block<S.Summary>,
  right: Block<S.Summary>,
) -> Bool {
  S.level(middle.summary) < min(S.level(left.summary), S.level(right.summary))
}

pub spec fn has_no_valley<S: Scorer>(blocks: [Block<S.Summary>]) -> Bool {
  every right in 0..blocks.size {
    every middle in 0..right {
      every left in 0..middle {
        not is_valley<S>(blocks[left], blocks[middle], blocks[right])
      }
    }
  }
}

pub spec fn keeps_shape<S: Scorer>(groups: [Block<S.Summary>], blocks: [Block<S.Summary>]) -> Bool {
  (if has_no_valley<S>(blocks) { has_no_valley<S>(groups) }) and every direction: Direction {
    if follows<S>(blocks, 0, blocks.size, direction) {
      follows<S>(groups, 0, groups.size, direction)
    }
  }
}

// Unlike a field of type Int, or `every n: Int`, this isn't limited to 64 bits.
pub spec data Unbounded { exact: Int }
