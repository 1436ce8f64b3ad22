// Pools points by their weighted medians, which gives a fit with the least absolute error. An
// outlier moves it less than it would a mean.

pub module

part median_ends, proofs/least_distance, proofs/median_peak, proofs/median_table, proofs/median_runs

import big { Integer }
import ./bands { Limits, PeakTable, Table }
import ./grouping { Ends, ExactError, Levels, Score, Scorer }
import ./isotonic { Block, Direction, Fit, Rule }
import ./labeling
import ./peaks { Cost, Peak, PeakRule }
import ./ranking { Cursor, Entry, Ranking }
import ./rivals { Rival }
import ./tally { Measure, Median, Tally }
import ./weights { Weight }

pub type Point<Position: Ordered + Copy> {
  pub readonly position: Position,
  pub readonly value: Int,
  pub readonly weight: Weight,
}

// A value that counts `weight` times.
pub fn Point.of(take position: Position, value: Int, weight: Int = 1) -> Point<Position>
    fails weights.WeightError {
  claim never panics
  claim succeeds == (weight >= 1)
  claim if succeeds { result.value == value and result.weight == weight }
  claim if succeeds { identical(result.position, position) }

  Point { position, value, weight: weights.checked(weight) }
}

// Fits points that are sorted by position. A block's summary is its lower median: the least of its
// values that has at least half of its weight at or below it.
pub fn fit<Position: Ordered + Copy>(points: [Point<Position>], direction: Direction) -> Fit<Int>
    fails isotonic.Unsorted | weights.WeightError {
  claim never panics except ["deep recursion"]
  claim terminates
  claim succeeds == are_valid(points)
  claim if succeeds {
    is_partition(points, result.blocks) and follows(result.blocks, direction)
  }

  claim if succeeds {
    every block in result.blocks { has_lower_median(points, block) }
  }

  claim if succeeds { has_least_error(points, result.blocks, direction) }

  weights.check_total(points, point => point.weight)
  groups = isotonic.pool(points, direction, ByMedian<Position> {})
  pooled = only_medians(groups)
  proof balanced_blocks_are_best(points, groups.blocks, pooled.blocks, direction)
  pooled
}

// Fits points that are sorted by position, around the peak that gives the least absolute error.
pub fn fit_peak<Position: Ordered + Copy>(points: [Point<Position>]) -> Peak<Int>
    fails isotonic.Unsorted | weights.WeightError {
  claim never panics except ["deep recursion"]
  claim terminates
  claim succeeds == are_valid(points)
  claim if succeeds { is_partition(points, result.fit.blocks) }
  claim if succeeds {
    every block in result.fit.blocks { has_lower_median(points, block) }
  }

  claim if succeeds { has_one_peak(result.fit.blocks, result.top) }

  claim if succeeds { is_best_peak(points, result) }

  weights.check_total(points, point => point.weight)
  peak = peaks.pool(points, ByMedian<Position> {}) catch peaks.NanError(_) {
    panic("an exact error isn't NaN")
  }

  best = Peak { fit: only_medians(peak.fit), top: peak.top }
  proof chosen_peak_is_best(points, peak, best)
  best
}

// Groups the blocks of `fit` into the bands with the least absolute error that the limits allow.
// Ties go to the fewest bands, and then to the bands that end earliest.
pub fn tabulate<Position: Ordered + Copy>(
  points: [Point<Position>],
  direction: Direction,
  limits: Limits = Limits {},
) -> Table<Position, Int>
    fails bands.LimitError | isotonic.Unsorted | weights.WeightError | bands.TooLight {
  claim never panics except ["deep recursion"]
  claim terminates
  claim succeeds == can_tabulate(points, limits)
  claim if succeeds {
    is_best_table(points, fit(points, direction).blocks, limits, result)
  }

  claim if succeeds { follows(result.blocks(), direction) }

  limits.check()
  blocks = fit(points, direction).blocks
  labeled(points, grouping.best_grouping(blocks, limits, scorer_of(points, blocks)))
}

// Groups the blocks of `fit_peak` in the same way.
pub fn tabulate_peak<Position: Ordered + Copy>(
  points: [Point<Position>],
  limits: Limits = Limits {},
) -> PeakTable<Position, Int>
    fails bands.LimitError | isotonic.Unsorted | weights.WeightError | bands.TooLight {
  claim never panics except ["deep recursion"]
  claim terminates
  claim succeeds == can_tabulate(points, limits)
  claim if succeeds {
    is_best_table(points, fit_peak(points).fit.blocks, limits, result.table)
  }

  claim if succeeds { has_one_peak(result.table.blocks(), result.top) }

  limits.check()
  peak = fit_peak(points)
  proof grouping.peak_has_no_valley<MedianScorer>(peak.fit.blocks, peak.top)
  blocks = peak.fit.blocks
  table = labeled(points, grouping.best_grouping(blocks, limits, scorer_of(points, blocks)))
  grouping.with_top<Position, MedianScorer>(table)
}

fn labeled<Position: Ordered + Copy>(
  points: [Point<Position>],
  groups: [Block<Int>],
) -> Table<Position, Int> {
  require isotonic.share_out(groups, points.size)
  require points.sum(point => i128(point.weight)) <= Int.max_value()
  claim identical(result.blocks(), groups)
  claim if are_valid(points) and is_partition(points, groups) {
    is_labeled(points, result) and result.is_in_order()
  }

  // Unlike a mean, a median doesn't hold its weight.
  sums = groups.map(group => Weight(points[group.start..group.end].sum(point => point.weight)))
  labeling.table_of(points, groups, sums, point => point.position)
}

fn MedianScorer.has_own_median(self, block: Block<Int>) -> Bool {
  claim result == @describes(block)

  if not (block.start <= block.end <= @ranking.entries.size) { return false }
  own = @ranking.entries[block.start..block.end]
  below = own.sum(entry => i128(if entry.value < block.summary { entry.weight } else { 0 }))
  up_to = own.sum(entry => i128(if entry.value <= block.summary { entry.weight } else { 0 }))
  2 * below < own.sum(entry => i128(entry.weight)) <= 2 * up_to
}

// `medians` has every value that a band's median could be, if its blocks' medians are all from
// `lowest` to `highest`.
type MedianScorer { ranking: Ranking, lowest: Int, highest: Int, medians: List<Int> }
  claim are_in_order(@medians) and has_values_between(@medians, @ranking.entries, @lowest, @highest)

// This leaves out the positions, which the search mustn't see.
fn scorer_of<Position: Ordered + Copy>(
  points: [Point<Position>],
  blocks: [Block<Int>],
) -> MedianScorer {
  require points.sum(point => i128(point.weight)) <= Int.max_value()
  claim result.is_for(points)
  claim result.weight_of(0, result.size()) == points.sum(point => point.weight)
  claim if are_own_medians(points, blocks) { result.accepts(blocks) }

  scorer = MedianScorer.new(Ranking.new(points.map(point => (point.value, point.weight))), blocks)
  proof fit_is_accepted(points, blocks, scorer)
  scorer
}

fn MedianScorer.new(take ranked: Ranking, blocks: [Block<Int>]) -> MedianScorer {
  claim identical(result.ranking, old ranked) and result.spans(blocks)

  summaries = blocks.map(block => block.summary)
  lowest = summaries.min() else Int.max_value()
  highest = summaries.max() else Int.min_value()
  medians = values_between(ranked.entries, lowest, highest)
  MedianScorer { ranking: ranked, lowest, highest, medians }
}

// Returns them in order, and each only once.
fn values_between(entries: [Entry], lowest: Int, highest: Int) -> List<Int> {
  claim are_in_order(result) and has_values_between(result, entries, lowest, highest)

  var values = entries.map(entry => entry.value).filter(value => lowest <= value <= highest)
  values.sort()
  values.dedup()
  values
}

MedianScorer is Scorer {
  fn is_below(a: Int, b: Int) -> Bool { a < b }

  fn accepts(self, blocks: [Block<Int>]) -> Bool {
    proof if @spans(blocks) { scorer_is_sound(self, blocks) }
    isotonic.share_out(blocks, @ranking.entries.size)
      and blocks.all(block => @has_own_median(block))
      and blocks.all(block => @lowest <= block.summary <= @highest)
  }

  // The blocks have at most one peak, and so do these medians. So this takes linear time.
  fn score_prefixes(self, blocks: [Block<Int>]) -> List<Score<Int, AbsoluteError>> {
    var scores = List<Score<Int, AbsoluteError>>()
    var cursor = Cursor { start: blocks[0].start, end: blocks[0].start }
    for at, block in blocks {
      // The scores so far are right, and the cursor has the points of just their blocks.
      invariant scores.size == at and grouping.are_scores(scores, blocks, self)
      invariant @ranking.agrees_with(cursor) and cursor.start == blocks[0].start
      invariant cursor.end == if at == 0 { cursor.start } else { blocks[at - 1].end }

      summary = @ranking.median_up_to(edit cursor, block.end)
      scores.push(Score {
        weight: cursor.weight,
        summary,
        error: AbsoluteError { amount: cursor.error },
      })

      proof median_is_score(self, scores[at], cursor.start, block.end)
    }

    scores
  }

  fn best_ends(self, blocks: [Block<Int>], min_weight: Int) -> Ends {
    pairs = @disputed_pairs(blocks) else return :every_one
    var ends = @tied_ends(blocks, min_weight)
    for at, (below, above) in pairs {
      invariant every (a, b) in pairs[..at] {
        @settles(ends, blocks, a, b) and @settles(ends, blocks, b, a)
      }

      _ = ends.add(@best_end(blocks, below, above))
      _ = ends.add(@best_end(blocks, above, below))
    }

    proof disputed_pairs_are_enough(self, blocks, pairs, ends)
    :only(ends)
  }

  spec fn size(self) -> Int { @ranking.entries.size }

  spec fn weight_of(self, start: Int, end: Int) -> Int {
    ranking.weight_of(@entries_in(start, end))
  }

  spec fn describes(self, block: Block<Int>) -> Bool {
    ranking.is_lower_median(block.summary, @entries_in(block.start, block.end))
  }

  spec fn error_of(self, block: Block<Int>) -> Int {
    ranking.distance_of(@entries_in(block.start, block.end), block.summary)
  }

  spec fn summary_of(self, start: Size, end: Size) -> Int {
    median_from(@entries_in(start, end), Int.min_value())
  }

  spec fn error_up_to(self, count: Int, level: Int) -> Int {
    opaque
    ranking.distance_of(@entries_in(0, count), level)
  }

  spec fn spans(self, blocks: [Block<Int>]) -> Bool {
    every block in blocks { @lowest <= block.summary <= @highest }
  }

  spec fn expects(self, level: Int) -> Bool {
    any median in @medians { median == level }
  }

  spec fn level(summary: Int) -> Int { summary }

  spec fn surplus(self, count: Int, level: Int) -> Int {
    opaque
    2 * ranking.weight_up_to(@entries_in(0, count), level) - @weight_of(0, count)
  }
}

spec fn are_own_medians<Position: Ordered + Copy>(
  points: [Point<Position>],
  blocks: [Block<Int>],
) -> Bool {
  isotonic.covers(blocks, 0, points.size)
    and every block in blocks { has_lower_median(points, block) }
}

// It has a copy of each point's value and weight.
spec fn MedianScorer.is_for<Position: Ordered + Copy>(self, points: [Point<Position>]) -> Bool {
  opaque
  @ranking.entries.size == points.size and every at, entry in @ranking.entries {
    entry.value == points[at].value and entry.weight == points[at].weight
  }
}

fn only_medians(groups: Fit<Group>) -> Fit<Int> {
  blocks = groups.blocks.map(block => {
    Block { start: block.start, end: block.end, summary: block.summary.median.value }
  })

  Fit { blocks }
}

// The median is kept, since it's compared more often than it changes.
type Group { values: Tally, median: Median }
  claim @values.has_median(@median)

type ByMedian<Position: Ordered + Copy> {}

ByMedian<Position> is Rule, PeakRule {
  fn position(self, item: Point<Position>) -> Position { item.position }

  fn summarize(self, item: Point<Position>) -> Group {
    Group {
      values: Tally.new(item.value, item.weight),
      median: Median { value: item.value, error: 0 },
    }
  }

  fn combine(self, take earlier: Group, take later: Group) -> Group {
    var values = take earlier.values
    values.absorb(take later.values)
    median = values.median()
    Group { values, median }
  }

  fn is_below(self, a: Group, b: Group) -> Bool { a.median.value < b.median.value }

  fn accepts(self, items: [Point<Position>]) -> Bool {
    items.sum(point => i128(point.weight)) <= Int.max_value()
  }

  spec fn describes(
    self,
    items: [Point<Position>],
    block: Block<Group>,
    direction: Direction,
  ) -> Bool {
    holds_its_points(items, block) and is_balanced(items, block, direction)
  }

  fn can_combine(self, earlier: Group, later: Group) -> Bool {
    earlier.values.weight.checked_add(later.values.weight) is not none
  }

  fn error(self, summary: Group) -> AbsoluteError { AbsoluteError { amount: summary.median.error } }
  spec fn level(self, summary: Group, scale: Int) -> Int { summary.median.value * scale }

  spec fn item_error(self, item: Point<Position>, level: Int, scale: Int) -> Int {
    (item.value * scale - level).abs() * item.weight
  }
}

type AbsoluteError { amount: i128 }

AbsoluteError is Cost {
  fn adds_up_to_less(a: [AbsoluteError], b: [AbsoluteError]) -> Bool {
    claim succeeds and result == (a.sum(error => error.amount) < b.sum(error => error.amount))

    wide_sum(a) < wide_sum(b)
  }

  spec fn can_be_nan() -> Bool { false }
  spec fn scaled(self, scale: Int) -> Int { scale * @amount }
}

AbsoluteError is ExactError {
  fn rounded(self) -> Integer { Integer.from_i128(@amount).shl(grouping.fraction_bits) }
  fn is_sum_less(a: [AbsoluteError], b: [AbsoluteError]) -> Bool { wide_sum(a) < wide_sum(b) }
  spec fn scale() -> Int { 1 }
  spec fn exact(self) -> Int { @amount }
}

// Returns a sum's high bits and its low 64, so that no list of errors can overflow it.
fn wide_sum(errors: [AbsoluteError]) -> (i128, u64) {
  claim (result.0 << 64) + result.1 == errors.sum(error => error.amount)

  high = errors.sum(error => error.amount >> 64)
  low = errors.sum(error => i128(u64.wrap(error.amount)))
  (high + (low >> 64), u64.wrap(low))
}

pub spec fn are_valid<Position: Ordered + Copy>(points: [Point<Position>]) -> Bool {
  points.sum(point => point.weight) <= Int.max_value() and every at in 1..points.size {
    isotonic.are_in_order(points[at - 1].position, points[at].position)
  }
}

// The blocks share out the points, and no position is split.
pub spec fn is_partition<Position: Ordered + Copy>(
  points: [Point<Position>],
  blocks: [Block<Int>],
) -> Bool {
  isotonic.covers(blocks, 0, points.size) and every block in blocks {
    every before in 0..block.end {
      every after in block.end..points.size { points[before].position != points[after].position }
    }
  }
}

pub spec fn follows(blocks: [Block<Int>], direction: Direction) -> Bool {
  every at in 1..blocks.size {
    earlier = blocks[at - 1].summary
    later = blocks[at].summary
    if direction == :rising { earlier <= later } else { earlier >= later }
  }
}

// The blocks rise as far as `top`, and then fall. `top` is only none if there are no blocks.
pub spec fn has_one_peak(blocks: [Block<Int>], top: Size?) -> Bool {
  highest = top else return blocks.is_empty()
  highest < blocks.size
    and follows(blocks[..highest + 1], :rising)
    and follows(blocks[highest..], :falling)
}

// The points at or below the block's summary have at least half of its weight, and those below it
// have less. So it's one of their values.
pub spec fn has_lower_median<Position: Ordered + Copy>(
  points: [Point<Position>],
  block: Block<Int>,
) -> Bool {
  if not (block.start <= block.end <= points.size) { return false }
  own = points[block.start..block.end]
  below = own.sum(point => if point.value < block.summary { point.weight } else { 0 })
  up_to = own.sum(point => if point.value <= block.summary { point.weight } else { 0 })
  2 * below < own.sum(point => point.weight) <= 2 * up_to
}

pub spec fn has_least_error<Position: Ordered + Copy>(
  points: [Point<Position>],
  blocks: [Block<Int>],
  direction: Direction,
) -> Bool {
  every rival: Rival {
    if is_rival(points, rival) and rival.follows(0, points.size, direction) {
      rival.scale * fit_error(points, blocks) <= rival_error(points, rival, points.size)
    }
  }
}

// No rival with one peak has a smaller error, or has the same error and starts to fall earlier.
pub spec fn is_best_peak<Position: Ordered + Copy>(
  points: [Point<Position>],
  peak: Peak<Int>,
) -> Bool {
  every rival: Rival {
    every cut in 0..=points.size {
      if is_rival(points, rival) and rival.turns_at(cut) { beats(points, peak, rival, cut) }
    }
  }
}

pub spec fn beats<Position: Ordered + Copy>(
  points: [Point<Position>],
  peak: Peak<Int>,
  rival: Rival,
  cut: Int,
) -> Bool {
  require rival.values.size == points.size

  error = rival.scale * fit_error(points, peak.fit.blocks)
  peaks.beats(error, peak.turn(), rival_error(points, rival, points.size), cut)
}

// It has a value for each point, and only one at each position.
pub spec fn is_rival<Position: Ordered + Copy>(points: [Point<Position>], rival: Rival) -> Bool {
  rival.scale > 0 and rival.values.size == points.size and every at in 1..points.size {
    if points[at - 1].position == points[at].position { rival.values[at - 1] == rival.values[at] }
  }
}

// The weighted absolute error of a fit.
pub spec fn fit_error<Position: Ordered + Copy>(
  points: [Point<Position>],
  blocks: [Block<Int>],
) -> Int {
  blocks.sum(block => block_error(points, block))
}

pub spec fn block_error<Position: Ordered + Copy>(
  points: [Point<Position>],
  block: Block<Int>,
) -> Int {
  if not (block.start <= block.end <= points.size) { return 0 }
  points[block.start..block.end].sum(point => (point.value - block.summary).abs() * point.weight)
}

// The weighted absolute error of a rival over the first `count` points, in its own units.
pub spec fn rival_error<Position: Ordered + Copy>(
  points: [Point<Position>],
  rival: Rival,
  count: Int,
) -> Int {
  require 0 <= count <= points.size, count <= rival.values.size

  if count == 0 { return 0 }
  point = points[count - 1]
  miss = point.value * rival.scale - rival.values[count - 1]
  rival_error(points, rival, count - 1) + miss.abs() * point.weight
}

pub spec fn can_tabulate<Position: Ordered + Copy>(
  points: [Point<Position>],
  limits: Limits,
) -> Bool {
  limits.are_valid()
    and are_valid(points)
    and (points.is_empty() or points.sum(point => point.weight) >= limits.min_weight)
}

// The groups are made of whole blocks, have their own points' medians, and meet the limits.
pub spec fn is_grouping<Position: Ordered + Copy>(
  points: [Point<Position>],
  blocks: [Block<Int>],
  limits: Limits,
  groups: [Block<Int>],
) -> Bool {
  is_partition(points, groups) and limits.allow_count(groups.size) and every group in groups {
    bands.is_end_of_block(group.end, blocks)
      and has_lower_median(points, group)
      and points[group.start..group.end].sum(point => point.weight) >= limits.min_weight
  }
}

pub spec fn is_best_table<Position: Ordered + Copy>(
  points: [Point<Position>],
  blocks: [Block<Int>],
  limits: Limits,
  table: Table<Position, Int>,
) -> Bool {
  is_best_grouping(points, blocks, limits, table.blocks())
    and is_labeled(points, table)
    and table.is_in_order()
}

pub spec fn is_best_grouping<Position: Ordered + Copy>(
  points: [Point<Position>],
  blocks: [Block<Int>],
  limits: Limits,
  groups: [Block<Int>],
) -> Bool {
  is_grouping(points, blocks, limits, groups) and every rival: List<Block<Int>> {
    if is_grouping(points, blocks, limits, rival) {
      fit_error(points, groups) <= fit_error(points, rival)
    }
  }
}

// Each band has its own points' first position, last position and weight.
pub spec fn is_labeled<Position: Ordered + Copy>(
  points: [Point<Position>],
  table: Table<Position, Int>,
) -> Bool {
  every band in table.bands {
    band.start < band.end <= points.size
      and identical(band.first_position, points[band.start].position)
      and identical(band.last_position, points[band.end - 1].position)
      and band.weight == points[band.start..band.end].sum(point => point.weight)
  }
}
