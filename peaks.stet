// Chooses the best single peak for data that rises and then falls.
//
// A fit with one peak is a rising fit up to some cut between positions, and a falling fit after it.
// One pass forward finds the rising fit up to every cut, and one pass backward finds every falling
// fit, so no cut has to be fitted by itself.

pub module

import ./isotonic { Block, Fit, Rule, Unsorted }

// A rule that can also say how badly a summary fits its items.
pub trait PeakRule: Rule {
  type Error: Cost

  // A fit's error is the sum of this over its blocks. It may leave out any part that adds up to the
  // same for all fits, such as the sum of the items' squares.
  error(self, summary: Self.Summary) -> Self.Error
}

// What errors are measured in. Int and F64 will do. Totals are compared and never returned, so a
// type of your own needn't be able to hold one.
pub trait Cost: Owned + Copy {
  // Whether the sum of `a` is strictly less than the sum of `b`.
  adds_up_to_less(a: [Self], b: [Self]) -> Bool fails NanError
}

// A rule's errors add up to NaN, so there's no telling which peak is best.
pub data NanError {}

pub NanError is Shown {
  fn text(self) -> Text { "the blocks' errors add up to NaN" }
}

pub Int is Cost {
  fn adds_up_to_less(a: [Int], b: [Int]) -> Bool { a.sum(i128) < b.sum(i128) }
}

pub F64 is Cost {
  fn adds_up_to_less(a: [F64], b: [F64]) -> Bool fails NanError {
    (left, right) = (a.sum(), b.sum())
    if left.is_nan() or right.is_nan() { fail NanError {} }
    left < right
  }
}

// The blocks rise as far as `fit.blocks[top]`, and fall from there. `top` is none if there are no
// items.
pub data Peak<Summary: Owned> { fit: Fit<Summary>, top: Size? }

// Pools items that are sorted by position, around the peak that gives the least error. Of cuts that
// are equally good, it takes the earliest.
//
// That's the best of all peaks if the rule's summary is the value with the least error for its
// group, and the error is convex, as it is for means, medians and quantiles.
pub fn pool<R: PeakRule>(items: [R.Item], rule: R) -> Peak<R.Summary>
    fails R.Failure | NanError | Unsorted {
  claim if succeeds { isotonic.covers(result.fit.blocks, 0, items.size) }
  claim if succeeds and is_strict(result.fit.blocks, rule) { has_one_peak(result, rule) }
  claim if succeeds {
    isotonic.keeps_positions_whole(items, result.fit.blocks, rule)
  }

  claim if succeeds {
    every block in result.fit.blocks {
      rule.describes(items, block, :rising) or rule.describes(items, block, :falling)
    }
  }

  claim if isotonic.is_sorted(items, rule) {
    never fails Unsorted { .. }
  } else {
    fails Unsorted { .. }
  }

  isotonic.check_sorted(items, rule)
  cut = best_cut(items, rule)
  var blocks = isotonic.pool_range(items, 0, cut, :rising, rule)
  fall = isotonic.pool_range(items, cut, items.size, :falling, rule)
  top = find_top(blocks, fall, rule)
  blocks.append(fall)
  proof isotonic.cuts_separate(items, blocks, rule)
  Peak { fit: Fit { blocks }, top }
}

pub spec fn has_one_peak<R: Rule>(peak: Peak<R.Summary>, rule: R) -> Bool {
  blocks = peak.fit.blocks
  top = peak.top else return blocks.is_empty()
  top < blocks.size
    and isotonic.follows(blocks[..top + 1], :rising, rule)
    and isotonic.follows(blocks[top..], :falling, rule)
}

// No two neighbors are each below the other, as they can be if `is_below` is written with `<=`.
pub spec fn is_strict<R: Rule>(blocks: [Block<R.Summary>], rule: R) -> Bool {
  every at in 1..blocks.size {
    not rule.is_below(blocks[at - 1].summary, blocks[at].summary)
      or not rule.is_below(blocks[at].summary, blocks[at - 1].summary)
  }
}

fn find_top<R: Rule>(rise: [Block<R.Summary>], fall: [Block<R.Summary>], rule: R) -> Size? {
  before = rise.last() else return if fall.is_empty() { none } else { 0 }
  after = fall.first() else return rise.size - 1
  if rule.is_below(before.summary, after.summary) { rise.size } else { rise.size - 1 }
}

// Returns the index of the first item of the falling part.
fn best_cut<R: PeakRule>(items: [R.Item], rule: R) -> Size {
  claim if succeeds { isotonic.is_cut(items, result, rule) }

  cuts = cuts_between_positions(items, rule)
  count = cuts.size - 1
  rises = climb(count, rule, step => isotonic.block_at(items, cuts[step], rule).summary)
  falls = climb(count, Mirrored { rule }, step => {
    isotonic.block_at(items, cuts[count - 1 - step], rule).summary
  })

  cuts[best_between(0, count, rises, falls)]
}

// Returns the index at which each position starts, and then the number of items.
fn cuts_between_positions<R: Rule>(items: [R.Item], rule: R) -> List<Size> {
  claim result.size > 0 and every cut in result { isotonic.is_cut(items, cut, rule) }

  var cuts: List<Size> = [0]
  for end in 1..=items.size {
    if end == items.size or rule.position(items[end - 1]) != rule.position(items[end]) {
      cuts.push(end)
    }
  }

  cuts
}

// The rising fits of a climb's first step, its first two steps, and so on. Each is one block on top
// of a shorter one's fit, so only that block is kept.
type Climb<Error: Cost> { last_blocks: List<LastBlock<Error>> }

type LastBlock<Error: Cost> { start: Size, error: Error }

// Pools `count` positions in the order that `summary_at` gives them.
fn climb<R: PeakRule>(
  count: Size,
  rule: R,
  summary_at: fn(Size) -> R.Summary fails R.Failure,
) -> Climb<R.Error> {
  var blocks = List<Block<R.Summary>>(), last_blocks = List<LastBlock<R.Error>>()
  for step in 0..count {
    block = Block { start: step, end: step + 1, summary: summary_at(step) }
    isotonic.push_pooled(edit blocks, block, :rising, rule)
    last = blocks[blocks.size - 1]
    last_blocks.push(LastBlock { start: last.start, error: rule.error(last.summary) })
  }

  Climb { last_blocks }
}

// Adds the errors of the blocks in which the fits of `a` steps and `b` steps differ. There are at
// most as many as the climb added and removed between the two.
fn Climb.add_differences(
  self,
  a: Size,
  b: Size,
  edit a_errors: List<Error>,
  edit b_errors: List<Error>,
) {
  var a_end = a, b_end = b
  while a_end != b_end {
    block = @last_blocks[max(a_end, b_end) - 1]
    if a_end > b_end {
      a_errors.push(block.error)
      a_end = block.start
    } else {
      b_errors.push(block.error)
      b_end = block.start
    }
  }
}

// Returns how many positions should rise, from `least` to `most`.
//
// Comparing two cuts takes longer the further apart they are. So they meet in a knockout, whose
// every round takes linear time. Comparing each with the best so far could be quadratic.
fn best_between<Error: Cost>(
  least: Size,
  most: Size,
  rises: Climb<Error>,
  falls: Climb<Error>,
) -> Size {
  require least <= most
  claim if succeeds { least <= result <= most }

  if least == most { return least }
  middle = (least + most) / 2

  // allow(may-not-terminate): each call has half of the range, so it's under 50 levels deep.
  early = best_between(least, middle, rises, falls)
  late = best_between(middle + 1, most, rises, falls)

  count = falls.last_blocks.size
  var early_errors = List<Error>(), late_errors = List<Error>()
  rises.add_differences(early, late, edit early_errors, edit late_errors)
  falls.add_differences(count - early, count - late, edit early_errors, edit late_errors)
  if Error.adds_up_to_less(late_errors, early_errors) { late } else { early }
}

// Follows a rule from the last item to the first, and still hands it groups in their real order.
type Mirrored<R: PeakRule> { rule: read R }

Mirrored<R> is Rule, PeakRule {
  fn position(self, item: R.Item) -> R.Position { @rule.position(item) }
  fn summarize(self, item: R.Item) -> R.Summary fails R.Failure { @rule.summarize(item) }

  fn combine(self, take earlier: R.Summary, take later: R.Summary) -> R.Summary fails R.Failure {
    @rule.combine(later, earlier)
  }

  fn is_below(self, a: R.Summary, b: R.Summary) -> Bool { @rule.is_below(a, b) }
  fn error(self, summary: R.Summary) -> R.Error { @rule.error(summary) }
}
