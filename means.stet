// Pools points by their exact weighted means, which gives the fit with the least squared error.

pub module

part above_zero
part proofs/least_squares
part proofs/mean_peak
part proofs/mean_table
part proofs/mean_runs
part proofs/low_ends

import big { Integer }
import ./bands { Limits, PeakTable, Table }
import ./grouping { Ends, Levels, Score, Scorer }
import ./isotonic { Block, Direction, Fit, Rule }
import ./labeling
import ./peaks { Peak, PeakRule }
import ./rivals { Rival, Unit }
import ./squared_error { SquaredError }
import ./weights { Weight }

// The exact fraction `total / weight`. It isn't reduced, so `==` tells 1/2 from 2/4. To compare
// values, use `is_below`.
pub data Mean { total: i128, weight: Weight }

pub Mean is Shown {
  fn text(self) -> Text { "{@total}/{@weight}" }
}

pub fn Mean.is_below(self, other: Mean) -> Bool {
  claim result == (@total * other.weight < other.total * @weight)

  if Int.of(@total) is some(total) and Int.of(other.total) is some(other_total) {
    return i128(total) * other.weight < i128(other_total) * @weight
  }

  left = Integer.from_i128(@total).mul_int(other.weight)
  left.compare(Integer.from_i128(other.total).mul_int(@weight)) < 0
}

// Returns the nearest F64. It rounds only once, so means that are in order stay in order.
pub fn Mean.to_float(self) -> F64 {
  exact_limit = 1 << 53
  if -exact_limit <= @total <= exact_limit and @weight <= exact_limit {
    return F64(@total) / F64(@weight)
  }

  Integer.from_i128(@total).divide_to_float(Integer.from_int(@weight))
    else panic("an i128 divided by a weight is finite")
}

// One observation. Its own mean is always within an Int's range, so the total of any points fits in
// an i128 if their weight fits in an Int.
pub type Point<Position: Ordered + Copy> {
  pub readonly position: Position,
  pub readonly mean: Mean,
}
  claim Int.min_value() * @mean.weight <= @mean.total <= Int.max_value() * @mean.weight

// A value that counts `weight` times.
pub fn Point.of(take position: Position, value: Int, weight: Int = 1) -> Point<Position>
    fails weights.WeightError {
  claim never panics
  claim succeeds == (weight >= 1)
  claim if succeeds {
    result.mean.total == value * weight and result.mean.weight == weight
  }

  claim if succeeds { identical(result.position, position) }

  Point { position, mean: Mean { total: i128(value) * weight, weight: weights.checked(weight) } }
}

// The value `total / weight`, counted `weight` times, such as 3 failures among 40 units.
pub fn Point.of_total(take position: Position, total: Int, weight: Int) -> Point<Position>
    fails weights.WeightError {
  claim never panics
  claim succeeds == (weight >= 1)
  claim if succeeds { result.mean.total == total and result.mean.weight == weight }
  claim if succeeds { identical(result.position, position) }

  Point { position, mean: Mean { total, weight: weights.checked(weight) } }
}

// Fits points that are sorted by position.
pub fn fit<Position: Ordered + Copy>(points: [Point<Position>], direction: Direction) -> Fit<Mean>
    fails isotonic.Unsorted | weights.WeightError {
  claim never panics
  claim terminates
  claim succeeds == are_valid(points)
  claim if succeeds {
    is_partition(points, result.blocks) and follows(result.blocks, direction)
  }

  claim if succeeds { has_least_error(points, result.blocks, direction) }

  weights.check_total(points, point => point.mean.weight)
  pooled = isotonic.pool(points, direction, ByMean<Position> {})
  proof balanced_blocks_are_best(points, pooled.blocks, direction)
  pooled
}

// Fits points that are sorted by position, around the peak that gives the least squared error.
pub fn fit_peak<Position: Ordered + Copy>(points: [Point<Position>]) -> Peak<Mean>
    fails isotonic.Unsorted | weights.WeightError {
  claim never panics except ["deep recursion"]
  claim terminates
  claim succeeds == are_valid(points)
  claim if succeeds { is_partition(points, result.fit.blocks) }
  claim if succeeds { has_one_peak(result.fit.blocks, result.top) }

  claim if succeeds and squared_error.floats_are_right() { is_best_peak(points, result) }

  weights.check_total(points, point => point.mean.weight)
  peak = peaks.pool(points, ByMean<Position> {}) catch peaks.NanError(_) {
    panic("an exact error isn't NaN")
  }

  proof if squared_error.floats_are_right() { chosen_peak_is_best(points, peak) }
  peak
}

// Groups the blocks of `fit` into the bands with the least squared error that the limits allow.
// Ties go to the fewest bands, and then to the bands that end earliest.
pub fn tabulate<Position: Ordered + Copy>(
  points: [Point<Position>],
  direction: Direction,
  limits: Limits = Limits {},
) -> Table<Position, Mean>
    fails bands.LimitError | isotonic.Unsorted | weights.WeightError | bands.TooLight {
  claim never panics except ["deep recursion"]
  claim terminates
  claim succeeds == can_tabulate(points, limits)
  claim if succeeds {
    is_best_table(points, fit(points, direction).blocks, limits, result)
  }

  claim if succeeds { follows(result.blocks(), direction) }

  limits.check()
  blocks = fit(points, direction).blocks
  groups = grouping.best_grouping(blocks, limits, scorer_of(points))
  proof levels_follow_as_means(blocks, direction)
  proof levels_follow_as_means(groups, direction)
  labeled(points, groups)
}

// Groups the blocks of `fit_peak` in the same way.
pub fn tabulate_peak<Position: Ordered + Copy>(
  points: [Point<Position>],
  limits: Limits = Limits {},
) -> PeakTable<Position, Mean>
    fails bands.LimitError | isotonic.Unsorted | weights.WeightError | bands.TooLight {
  claim never panics except ["deep recursion"]
  claim terminates
  claim succeeds == can_tabulate(points, limits)
  claim if succeeds {
    is_best_table(points, fit_peak(points).fit.blocks, limits, result.table)
  }

  claim if succeeds { has_one_peak(result.table.blocks(), result.top) }

  limits.check()
  peak = fit_peak(points)
  proof grouping.peak_has_no_valley<MeanScorer>(peak.fit.blocks, peak.top)
  table = labeled(points, grouping.best_grouping(peak.fit.blocks, limits, scorer_of(points)))
  grouping.with_top<Position, MeanScorer>(table)
}

fn labeled<Position: Ordered + Copy>(
  points: [Point<Position>],
  groups: [Block<Mean>],
) -> Table<Position, Mean> {
  require isotonic.share_out(groups, points.size)
  claim identical(result.blocks(), groups)
  claim if are_valid(points) and is_partition(points, groups) {
    is_labeled(points, result) and result.is_in_order()
  }

  labeling.table_of(
    points,
    groups,
    groups.map(group => group.summary.weight),
    point => point.position,
  )
}

fn MeanScorer.has_own_mean(self, block: Block<Mean>) -> Bool {
  claim result == has_exact_sums(@points, block)

  if not (block.start <= block.end <= @points.size) { return false }
  own = @points[block.start..block.end]
  block.summary.total == sum_totals(own)
    and block.summary.weight == own.sum(point => point.mean.weight)
}

fn sum_totals(points: [Unplaced]) -> i128 {
  proved require points.sum(point => point.mean.weight) <= Int.max_value()
  claim result == total_of(points, 0, points.size)

  var total: i128 = 0
  for at, point in points {
    proof total_fits(points, 0, at + 1)
    total += point.mean.total
  }

  total
}

// A point without its position, which the search mustn't see.
type Unplaced = Point<()>

type MeanScorer { points: List<Unplaced> }
  where points.sum(point => i128(point.mean.weight)) <= Int.max_value()

inline fn scorer_of<Position: Ordered + Copy>(points: [Point<Position>]) -> MeanScorer {
  claim result.is_for(points)

  MeanScorer { points: points.map(point => Point { position: (), mean: point.mean }) }
}

MeanScorer is Scorer {
  fn is_below(a: Mean, b: Mean) -> Bool { a.is_below(b) }

  fn accepts(self, blocks: [Block<Mean>]) -> Bool {
    proof scorer_is_sound(self, blocks)
    isotonic.share_out(blocks, @points.size) and blocks.all(block => @has_own_mean(block))
  }

  fn score_prefixes(self, blocks: [Block<Mean>]) -> List<Score<Mean, SquaredError>> {
    var scores = List<Score<Mean, SquaredError>>(), total: i128 = 0, weight = 0
    for at, block in blocks {
      spec start = blocks[0].start
      spec end = if at == 0 { start } else { blocks[at - 1].end }

      invariant scores.size == at and grouping.are_scores(scores, blocks, self)
      invariant total == total_of(@points, start, end) and weight == weight_of(@points, start, end)

      proof next_block_adds_up(self, start, block)
      total += block.summary.total
      weight += block.summary.weight
      scores.push(Score {
        weight,
        summary: Mean { total, weight },
        error: SquaredError { total, weight },
      })

      proof sums_are_score(self, scores[at], start, block.end)
    }

    scores
  }

  // Blocks with one mean are all nearer to the same band, so it may as well take them all.
  fn best_ends(self, _blocks: [Block<Mean>], _min_weight: Int) -> Ends {
    ends = Set<Size>()
    proof equal_means_go_together(self, _blocks, ends)
    :only(ends)
  }

  spec fn size(self) -> Int { @points.size }

  spec fn weight_of(self, start: Int, end: Int) -> Int {
    if 0 <= start <= end <= @points.size { weight_of(@points, start, end) } else { 0 }
  }

  spec fn describes(self, block: Block<Mean>) -> Bool { has_exact_sums(@points, block) }

  spec fn error_of(self, block: Block<Mean>) -> Int {
    SquaredError { total: block.summary.total, weight: block.summary.weight }.exact()
  }

  spec fn summary_of(self, start: Size, end: Size) -> Mean { @mean_of(start, end) }

  spec fn error_up_to(self, count: Int, level: Int) -> Int {
    opaque
    if not (0 <= count <= @points.size) { return 0 }
    total = total_of(@points, 0, count) * squared_error.common_factor()
    (weight_of(@points, 0, count) * level - 2 * total) * level
  }

  spec fn expects(self, _level: Int) -> Bool { true }
  spec fn level(summary: Mean) -> Int { summary.level() }

  spec fn surplus(self, count: Int, level: Int) -> Int {
    opaque
    if not (0 <= count <= @points.size) { return 0 }
    level * weight_of(@points, 0, count)
      - total_of(@points, 0, count) * squared_error.common_factor()
  }
}

// It has a copy of each point's mean.
spec fn MeanScorer.is_for<Position: Ordered + Copy>(self, points: [Point<Position>]) -> Bool {
  opaque
  @points.size == points.size and every at, point in @points { point.mean == points[at].mean }
}

type ByMean<Position: Ordered + Copy> {}

ByMean<Position> is Rule, PeakRule {
  fn position(self, item: Point<Position>) -> Position { item.position }
  fn summarize(self, item: Point<Position>) -> Mean { item.mean }

  fn combine(self, take earlier: Mean, take later: Mean) -> Mean {
    Mean { total: earlier.total + later.total, weight: earlier.weight + later.weight }
  }

  fn is_below(self, a: Mean, b: Mean) -> Bool { a.is_below(b) }

  fn accepts(self, items: [Point<Position>]) -> Bool {
    items.sum(point => i128(point.mean.weight)) <= Int.max_value()
  }

  spec fn describes(
    self,
    items: [Point<Position>],
    block: Block<Mean>,
    direction: Direction,
  ) -> Bool {
    has_exact_sums(items, block) and is_balanced(items, block, direction)
  }

  fn can_combine(self, earlier: Mean, later: Mean) -> Bool {
    earlier.weight.checked_add(later.weight) is not none
      and earlier.total.checked_add(later.total) is not none
  }

  fn error(self, summary: Mean) -> SquaredError {
    SquaredError { total: summary.total, weight: summary.weight }
  }

  spec fn level(self, summary: Mean, scale: Int) -> Int { level_of(summary, scale) }

  // This leaves out the square of the point's own value, as a SquaredError does.
  spec fn item_error(self, item: Point<Position>, level: Int, scale: Int) -> Int {
    (item.mean.weight * level - 2 * item.mean.total * scale) * level
  }
}

pub spec fn are_valid<Position: Ordered + Copy>(points: [Point<Position>]) -> Bool {
  points.sum(point => point.mean.weight) <= Int.max_value() and every at in 1..points.size {
    isotonic.are_in_order(points[at - 1].position, points[at].position)
  }
}

// The blocks share out the points, and no position, total or weight is split or lost.
pub spec fn is_partition<Position: Ordered + Copy>(
  points: [Point<Position>],
  blocks: [Block<Mean>],
) -> Bool {
  isotonic.covers(blocks, 0, points.size) and every block in blocks {
    has_exact_sums(points, block) and every before in 0..block.end {
      every after in block.end..points.size { points[before].position != points[after].position }
    }
  }
}

pub spec fn follows(blocks: [Block<Mean>], direction: Direction) -> Bool {
  every at in 1..blocks.size {
    earlier = blocks[at - 1].summary
    later = blocks[at].summary
    is_toward(earlier.total * later.weight, later.total * earlier.weight, direction)
  }
}

pub spec fn is_toward(earlier: Int, later: Int, direction: Direction) -> Bool {
  if direction == :rising { earlier <= later } else { earlier >= later }
}

// The blocks rise as far as `top`, and then fall. `top` is only none if there are no blocks.
pub spec fn has_one_peak(blocks: [Block<Mean>], top: Size?) -> Bool {
  highest = top else return blocks.is_empty()
  highest < blocks.size
    and follows(blocks[..highest + 1], :rising)
    and follows(blocks[highest..], :falling)
}

pub spec fn has_exact_sums<Position: Ordered + Copy>(
  points: [Point<Position>],
  block: Block<Mean>,
) -> Bool {
  block.start <= block.end <= points.size
    and block.summary.total == points[block.start..block.end].sum(point => point.mean.total)
    and block.summary.weight == points[block.start..block.end].sum(point => point.mean.weight)
}

// The blocks' means beside a rival fit. The lists have a number for each point, in units of
// `1 / scale`. That leaves out no rival made of fractions, since they all have a common
// denominator.
pub spec data Contest { scale: Int, observed: List<Int>, fitted: List<Int>, rival: List<Int> }

pub spec fn has_least_error<Position: Ordered + Copy>(
  points: [Point<Position>],
  blocks: [Block<Mean>],
  direction: Direction,
) -> Bool {
  every contest: Contest {
    if contest.is_for(points, direction) and every block in blocks { contest.has_mean(block) } {
      contest.error(points, contest.fitted, points.size)
        <= contest.error(points, contest.rival, points.size)
    }
  }
}

// No rival with one peak has a smaller error, or has the same error and starts to fall earlier.
pub spec fn is_best_peak<Position: Ordered + Copy>(
  points: [Point<Position>],
  peak: Peak<Mean>,
) -> Bool {
  every contest: Contest {
    every cut in 0..=points.size {
      if contest.is_for_peak(points, peak, cut) { contest.is_won(points, peak, cut) }
    }
  }
}

pub spec fn Contest.is_for<Position: Ordered + Copy>(
  self,
  points: [Point<Position>],
  direction: Direction,
) -> Bool {
  @has_points(points) and @as_rival().follows(0, points.size, direction)
}

pub spec fn Contest.is_for_peak<Position: Ordered + Copy>(
  self,
  points: [Point<Position>],
  peak: Peak<Mean>,
  cut: Int,
) -> Bool {
  @has_points(points)
    and @as_rival().turns_at(cut)
    and every block in peak.fit.blocks { @has_mean(block) }
}

pub spec fn Contest.is_won<Position: Ordered + Copy>(
  self,
  points: [Point<Position>],
  peak: Peak<Mean>,
  cut: Int,
) -> Bool {
  require @has_points(points)

  peaks.beats(
    @error(points, @fitted, points.size),
    peak.turn(),
    @error(points, @rival, points.size),
    cut,
  )
}

pub spec fn Contest.as_rival(self) -> Rival { Rival { scale: @scale, values: @rival } }

// It has the points' values, and a rival with one value at each position.
pub spec fn Contest.has_points<Position: Ordered + Copy>(self, points: [Point<Position>]) -> Bool {
  @scale > 0
    and @observed.size == points.size
    and @fitted.size == points.size
    and @rival.size == points.size
    and (every at, point in points {
      @observed[at] * point.mean.weight == point.mean.total * @scale
    })
    and every at in 1..points.size {
      if points[at - 1].position == points[at].position { @rival[at - 1] == @rival[at] }
    }
}

pub spec fn Contest.has_mean(self, block: Block<Mean>) -> Bool {
  block.end <= @fitted.size and every at in block.start..block.end {
    @fitted[at] * block.summary.weight == block.summary.total * @scale
  }
}

// The weighted squared error of a fit, over the first `count` points.
pub spec fn Contest.error<Position: Ordered + Copy>(
  self,
  points: [Point<Position>],
  values: [Int],
  count: Int,
) -> Int {
  require 0 <= count <= points.size, count <= @observed.size, count <= values.size

  if count == 0 { return 0 }
  miss = @observed[count - 1] - values[count - 1]
  @error(points, values, count - 1) + points[count - 1].mean.weight * miss * miss
}

pub spec fn can_tabulate<Position: Ordered + Copy>(
  points: [Point<Position>],
  limits: Limits,
) -> Bool {
  limits.are_valid()
    and are_valid(points)
    and (points.is_empty() or points.sum(point => point.mean.weight) >= limits.min_weight)
}

// The groups are made of whole blocks, have their own points' sums, and meet the limits.
pub spec fn is_grouping<Position: Ordered + Copy>(
  points: [Point<Position>],
  blocks: [Block<Mean>],
  limits: Limits,
  groups: [Block<Mean>],
) -> Bool {
  is_partition(points, groups) and limits.allow_count(groups.size) and every group in groups {
    bands.is_end_of_block(group.end, blocks) and group.summary.weight >= limits.min_weight
  }
}

pub spec fn is_best_table<Position: Ordered + Copy>(
  points: [Point<Position>],
  blocks: [Block<Mean>],
  limits: Limits,
  table: Table<Position, Mean>,
) -> Bool {
  is_best_grouping(points, blocks, limits, table.blocks())
    and is_labeled(points, table)
    and table.is_in_order()
}

pub spec fn is_best_grouping<Position: Ordered + Copy>(
  points: [Point<Position>],
  blocks: [Block<Mean>],
  limits: Limits,
  groups: [Block<Mean>],
) -> Bool {
  is_grouping(points, blocks, limits, groups) and every rival: List<Block<Mean>> {
    if is_grouping(points, blocks, limits, rival) {
      table_error(points, groups) <= table_error(points, rival)
    }
  }
}

// Each band has its own points' first position, last position and weight.
pub spec fn is_labeled<Position: Ordered + Copy>(
  points: [Point<Position>],
  table: Table<Position, Mean>,
) -> Bool {
  every band in table.bands {
    band.start < band.end <= points.size
      and identical(band.first_position, points[band.start].position)
      and identical(band.last_position, points[band.end - 1].position)
      and band.weight == points[band.start..band.end].sum(point => point.mean.weight)
  }
}

// The weighted squared error of the groups' means, over the points.
pub spec fn table_error<Position: Ordered + Copy>(
  points: [Point<Position>],
  groups: [Block<Mean>],
) -> Int {
  groups.sum(group => error_around(points, group.start, group.end, group.summary.level()))
}

pub spec fn error_around<Position: Ordered + Copy>(
  points: [Point<Position>],
  start: Int,
  end: Int,
  level: Int,
) -> Int {
  opaque
  if not (0 <= start < end <= points.size) { return 0 }
  mean = points[end - 1].mean
  error_around(points, start, end - 1, level)
    + mean.weight * (mean.level() - level) * (mean.level() - level)
}

// The mean's value, in a unit so small that every mean is a whole number.
pub spec fn Mean.level(self) -> Int {
  opaque

  claim result * @weight == @total * squared_error.common_factor() by {
    squared_error.scale_can_be_common(1)
  }

  level_of(self, squared_error.common_factor())
}
