// Chooses the best single peak for data that rises and then falls.
//
// A fit with one peak is a rising fit up to some cut between positions, and a falling fit after it.
// One pass forward finds the rising fit up to every cut, and one pass backward finds every falling
// fit, so no cut has to be fitted by itself.

pub module

part parts/peaks/terms, proofs/best_peak, proofs/least_error

import math
import ./isotonic { Block, CannotCombine, Direction, Fit, Rule, Unsorted }
import ./rivals { Rival, Unit }

// A rule that can also say how badly a summary fits its items.
pub trait PeakRule: Rule {
  type Error: Cost

  // A fit's error is the sum of this over its blocks. It may leave out any part that adds up to the
  // same for all fits, such as the sum of the items' squares.
  error(self, summary: Self.Summary) -> Self.Error

  // These are optional, and only for proofs. They give the value that a summary stands for, and an
  // item's error at any value, both in units of `1 / scale`. `is_sound` says what they have to
  // meet.
  spec level(self, _summary: Self.Summary, _scale: Int) -> Int { 0 }
  spec item_error(self, _item: Self.Item, _level: Int, _scale: Int) -> Int { 0 }
}

// What errors are measured in. Int and F64 will do. Totals are compared and never returned, so a
// type of your own needn't be able to hold one.
pub trait Cost: Owned + Copy {
  // Whether the sum of `a` is strictly less than the sum of `b`. Either may be empty.
  adds_up_to_less(a: [Self], b: [Self]) -> Bool fails NanError
    claim if fails { Self.can_be_nan() }

  // This is optional, and only for proofs. A type that says no has to prove that it never fails.
  spec can_be_nan() -> Bool { true }

  // So is this. It's the error as a whole number, where fitted values are in units of `1 / scale`.
  spec scaled(self, _scale: Int) -> Int { 0 }
}

// A rule's errors add up to NaN, so there's no telling which peak is best.
pub data NanError {}

pub NanError is Shown {
  fn text(self) -> Text { "the blocks' errors add up to NaN" }
}

pub Int is Cost {
  fn adds_up_to_less(a: [Int], b: [Int]) -> Bool { a.sum(i128) < b.sum(i128) }
  spec fn scaled(self, _scale: Int) -> Int { self }
}

pub F64 is Cost {
  fn adds_up_to_less(a: [F64], b: [F64]) -> Bool fails NanError {
    (left, right) = (non_finite_sum(a), non_finite_sum(b))
    if left.is_nan() or right.is_nan() { fail NanError {} }
    if not (left.is_finite() and right.is_finite()) { return left < right }

    // Rounded sums depend on the order of their terms, so they would break ties at random.
    var difference = math.ExactSum.new()
    for error in a { difference.add(error) }
    for error in b { difference.add(-error) }
    difference.value() < 0.0
  }
}

// Adds up just the infinities and NaNs, since finite errors mustn't overflow into one.
fn non_finite_sum(errors: [F64]) -> F64 {
  errors.sum(error => if error.is_finite() { 0.0 } else { error })
}

// The blocks rise as far as `fit.blocks[top]`, and fall from there. `top` is none if there are no
// items.
pub data Peak<Summary: Owned> { fit: Fit<Summary>, top: Size? }

// Pools items that are sorted by position, around the peak that gives the least error. Of cuts that
// are equally good, it takes the earliest.
//
// That's the best of all peaks if the rule's summary is the value with the least error for its
// group, and the error is convex, as it is for means, medians and quantiles.
pub fn pool<R: PeakRule>(items: [R.Item], rule: R) -> Peak<R.Summary>
    fails R.Failure | NanError | Unsorted {
  require rule.accepts(items)
  claim if succeeds { isotonic.covers(result.fit.blocks, 0, items.size) }
  claim if succeeds and is_strict(result.fit.blocks, rule) { has_one_peak(result, rule) }
  claim if succeeds {
    isotonic.keeps_positions_whole(items, result.fit.blocks, rule)
  }

  claim if succeeds {
    every block in result.fit.blocks {
      rule.describes(items, block, :rising) or rule.describes(items, block, :falling)
    }
  }

  claim if isotonic.is_sorted(items, rule) {
    never fails Unsorted { .. }
  } else {
    fails Unsorted { .. }
  }

  claim if succeeds { is_best(items, result, rule) }
  claim if not R.Error.can_be_nan() { never fails NanError {} }

  isotonic.check_sorted(items, rule)
  (cut, rise, fall) = fit_sides(items, rule) catch CannotCombine(_) { isotonic.rule_is_unsafe() }

  top = find_top(rise, fall, rule)
  spec (rising, falling) = (rise, fall)
  var blocks = rise
  blocks.append(fall)
  check_total_error(blocks, rule)
  peak = Peak { fit: Fit { blocks }, top }
  proof fit_at_best_cut_is_best(items, rising, falling, cut, peak, rule)
  proof isotonic.cuts_separate(items, peak.fit.blocks, rule)
  peak
}

// Returns the best cut, the rising fit before it and the falling fit after it.
inline fn fit_sides<R: PeakRule>(
  items: [R.Item],
  rule: R,
) -> (Size, List<Block<R.Summary>>, List<Block<R.Summary>>) {
  cut = best_cut(items, rule)
  rise = isotonic.pool_range(items, 0, cut, :rising, rule)
  fall = isotonic.pool_range(items, cut, items.size, :falling, rule)
  (cut, rise, fall)
}

pub spec fn has_one_peak<R: Rule>(peak: Peak<R.Summary>, rule: R) -> Bool {
  blocks = peak.fit.blocks
  top = peak.top else return blocks.is_empty()
  top < blocks.size
    and isotonic.follows(blocks[..top + 1], :rising, rule)
    and isotonic.follows(blocks[top..], :falling, rule)
}

// No two neighbors are each below the other, as they can be if `is_below` is written with `<=`.
pub spec fn is_strict<R: Rule>(blocks: [Block<R.Summary>], rule: R) -> Bool {
  every at in 1..blocks.size {
    not rule.is_below(blocks[at - 1].summary, blocks[at].summary)
      or not rule.is_below(blocks[at].summary, blocks[at - 1].summary)
  }
}

// Fails if the blocks' errors add up to NaN. The search can miss that, since it leaves out the
// blocks that two cuts share.
fn check_total_error<R: PeakRule>(blocks: [Block<R.Summary>], rule: R) {
  _ = R.Error.adds_up_to_less(blocks.map(block => rule.error(block.summary)), [])
}

fn find_top<R: Rule>(rise: [Block<R.Summary>], fall: [Block<R.Summary>], rule: R) -> Size? {
  before = rise.last() else return if fall.is_empty() { none } else { 0 }
  after = fall.first() else return rise.size - 1
  if rule.is_below(before.summary, after.summary) { rise.size } else { rise.size - 1 }
}

// Returns the index of the first item of the falling part.
fn best_cut<R: PeakRule>(items: [R.Item], rule: R) -> Size {
  claim if rule.accepts(items) { never fails CannotCombine {} }
  claim if succeeds { isotonic.is_cut(items, result, rule) }
  claim if rule.accepts(items) and succeeds { is_best_cut(items, result, rule) }

  cuts = cuts_between_positions(items, rule)
  forward = Walk { rule, cuts, direction: :rising }
  backward = Walk { rule, cuts, direction: :falling }
  rises = climb(items, forward)
  falls = climb(items, backward)
  best = best_between(0, cuts.size - 1, rises, falls)
  proof if rule.accepts(items) {
    winner_is_best_cut(items, best, rises, falls, forward, backward)
  }

  cuts[best]
}

// Returns the index at which each position starts, and then the number of items.
fn cuts_between_positions<R: Rule>(items: [R.Item], rule: R) -> List<Size> {
  claim are_cuts_up_to(items, result, items.size, rule)

  var cuts: List<Size> = [0]
  for at in 0..items.size {
    spec last = cuts[cuts.size - 1]

    invariant cuts.size > 0 and last <= at and are_cuts_up_to(items, cuts, last, rule)
    invariant every inside in last + 1..=at { not isotonic.is_cut(items, inside, rule) }

    if at + 1 == items.size or rule.position(items[at]) != rule.position(items[at + 1]) {
      cuts.push(at + 1)
    }
  }

  cuts
}

// They're in order, and none is left out.
spec fn are_cuts_up_to<R: Rule>(items: [R.Item], cuts: [Size], end: Int, rule: R) -> Bool {
  cuts.size > 0
    and cuts[0] == 0
    and cuts[cuts.size - 1] == end
    and (every cut in cuts { cut <= end and isotonic.is_cut(items, cut, rule) })
    and every at in 1..cuts.size { is_one_position(items, cuts[at - 1], cuts[at], rule) }
}

spec fn is_one_position<R: Rule>(items: [R.Item], start: Int, end: Int, rule: R) -> Bool {
  start < end and every inside in start + 1..end { not isotonic.is_cut(items, inside, rule) }
}

// The rising fits of a climb's first step, its first two steps, and so on. Each is one block on top
// of a shorter one's fit, so only that block is kept.
type Climb<Error: Cost> { last_blocks: List<LastBlock<Error>> }
  where every step in 0..last_blocks.size { last_blocks[step].start <= step }

type LastBlock<Error: Cost> { start: Size, error: Error }

// Pools the positions in the order that the walk meets them.
fn climb<R: PeakRule>(items: [R.Item], walk: Walk<R>) -> Climb<R.Error> {
  claim if walk.is_for(items) { never fails CannotCombine {} }
  claim if walk.is_for(items) and succeeds { is_whole_climb(items, result, walk) }

  var blocks = List<Block<R.Summary>>(), last_blocks = List<LastBlock<R.Error>>()
  for step in 0..walk.cuts.size - 1 {
    invariant last_blocks.size == step
    invariant if walk.is_for(items) { is_climb_so_far(items, blocks, last_blocks, walk) }

    spec earlier = last_blocks
    isotonic.push_pooled(items, edit blocks, walk.block_at(items, step), :rising, walk)
    last = blocks[blocks.size - 1]
    last_blocks.push(LastBlock { start: last.start, error: walk.rule.error(last.summary) })
    proof if walk.is_for(items) {
      step_extends_climb(items, blocks, earlier, last_blocks, walk)
    }
  }

  Climb { last_blocks }
}

// Adds the errors of the blocks in which the fits of `a` steps and `b` steps differ. There are at
// most as many as the climb added and removed between the two.
fn Climb.add_differences(
  self,
  a: Size,
  b: Size,
  edit a_errors: List<Error>,
  edit b_errors: List<Error>,
) {
  require a <= @last_blocks.size, b <= @last_blocks.size
  claim every unit: Unit {
    gap(a_errors, b_errors, unit) - gap(old a_errors, old b_errors, unit)
      == error_after(@last_blocks, a, unit) - error_after(@last_blocks, b, unit)
  }

  spec a_before = a_errors
  spec b_before = b_errors
  var a_end = a, b_end = b
  while a_end != b_end {
    invariant every unit: Unit {
      gap(a_errors, b_errors, unit)
          + error_after(@last_blocks, a_end, unit)
          - error_after(@last_blocks, b_end, unit)
        == gap(a_before, b_before, unit)
          + error_after(@last_blocks, a, unit)
          - error_after(@last_blocks, b, unit)
    }

    decreases a_end + b_end

    block = @last_blocks[max(a_end, b_end) - 1]
    if a_end > b_end {
      a_errors.push(block.error)
      a_end = block.start
    } else {
      b_errors.push(block.error)
      b_end = block.start
    }
  }
}

// Returns how many positions should rise, from `least` to `most`.
//
// Comparing two cuts takes longer the further apart they are. So they meet in a knockout, whose
// every round takes linear time. Comparing each with the best so far could be quadratic.
fn best_between<Error: Cost>(
  least: Size,
  most: Size,
  rises: Climb<Error>,
  falls: Climb<Error>,
) -> Size {
  require least <= most
  require most <= rises.last_blocks.size and rises.last_blocks.size == falls.last_blocks.size
  decreases most - least
  claim if fails { Error.can_be_nan() }
  claim if succeeds { least <= result <= most }
  claim if succeeds {
    every unit: Unit {
      if compares_exactly<Error>(unit.scale) {
        is_first_best(result, least, most, rises, falls, unit)
      }
    }
  }

  if least == most { return least }
  middle = (least + most) / 2

  // allow(may-not-terminate): each call has half of the range, so it's under 50 levels deep.
  early = best_between(least, middle, rises, falls)
  late = best_between(middle + 1, most, rises, falls)

  count = falls.last_blocks.size
  var early_errors = List<Error>(), late_errors = List<Error>()
  rises.add_differences(early, late, edit early_errors, edit late_errors)
  falls.add_differences(count - early, count - late, edit early_errors, edit late_errors)
  if Error.adds_up_to_less(late_errors, early_errors) { late } else { early }
}

// Follows a rule from one end of the items toward the peak, a position at each step. The falling
// side is walked backward, so that it rises too. The rule still gets groups in their real order.
type Walk<R: Rule> { rule: read R, cuts: [Size], direction: Direction }

Walk<R> is Rule {
  fn position(self, item: R.Item) -> R.Position { @rule.position(item) }
  fn summarize(self, item: R.Item) -> R.Summary fails R.Failure { @rule.summarize(item) }

  fn combine(self, take earlier: R.Summary, take later: R.Summary) -> R.Summary fails R.Failure {
    match @direction {
      :rising => @rule.combine(earlier, later)
      :falling => @rule.combine(later, earlier)
    }
  }

  fn is_below(self, a: R.Summary, b: R.Summary) -> Bool { @rule.is_below(a, b) }
  fn accepts(self, items: [R.Item]) -> Bool { @rule.accepts(items) }

  fn can_combine(self, earlier: R.Summary, later: R.Summary) -> Bool {
    match @direction {
      :rising => @rule.can_combine(earlier, later)
      :falling => @rule.can_combine(later, earlier)
    }
  }

  spec fn describes(self, items: [R.Item], block: Block<R.Summary>, direction: Direction) -> Bool {
    direction == :rising
      and block.start < block.end < @cuts.size
      and @rule.describes(items, @placed(block), @direction)
  }
}

// Returns the block of one step. A walk's blocks count steps, and not items.
fn Walk.block_at(self, items: [R.Item], step: Size) -> Block<R.Summary> {
  spec is_valid = @is_for(items) and step < @cuts.size - 1
  claim if is_valid { never fails CannotCombine {} }
  claim if is_valid and succeeds {
    result.start == step and result.end == step + 1 and @describes(items, result, :rising)
  }

  at = if @direction == :rising { step } else { @cuts.size - 2 - step }
  block = isotonic.block_at(items, @cuts[at], @rule)
  Block { start: step, end: step + 1, summary: block.summary }
}

spec fn Walk.is_for(self, items: [R.Item]) -> Bool {
  @rule.accepts(items) and are_cuts_up_to(items, @cuts, items.size, @rule)
}

// The same block, counted in items.
spec fn Walk.placed(self, block: Block<R.Summary>) -> Block<R.Summary> {
  require block.start <= block.end < @cuts.size

  Block {
    start: @start_of(block.start, block.end),
    end: @end_of(block.start, block.end),
    summary: block.summary,
  }
}

// Where the items of the steps in `first..end` start.
spec fn Walk.start_of(self, first: Int, end: Int) -> Size {
  require 0 <= first <= end < @cuts.size

  @cuts[if @direction == :rising { first } else { @cuts.size - 1 - end }]
}

spec fn Walk.end_of(self, first: Int, end: Int) -> Size {
  require 0 <= first <= end < @cuts.size

  @cuts[if @direction == :rising { end } else { @cuts.size - 1 - first }]
}

// `blocks` is the fit of the steps so far, and `last_blocks` gives the least error after each.
spec fn is_climb_so_far<R: PeakRule>(
  items: [R.Item],
  blocks: [Block<R.Summary>],
  last_blocks: [LastBlock<R.Error>],
  walk: Walk<R>,
) -> Bool {
  isotonic.is_fit(items, blocks, 0, last_blocks.size, :rising, walk)
    and (every block in blocks { is_noted(items, block, last_blocks, walk) })
    and (every step, block in last_blocks { block.start <= step })
    and has_least_errors(items, last_blocks, walk)
}

spec fn is_whole_climb<R: PeakRule>(items: [R.Item], done: Climb<R.Error>, walk: Walk<R>) -> Bool {
  done.last_blocks.size == walk.cuts.size - 1 and has_least_errors(items, done.last_blocks, walk)
}
