// Pools points by their exact weighted means, which gives the fit with the least squared error.

pub module

part parts/means/rule
part parts/means/fit_terms
part parts/means/tables
part parts/means/above_zero
part parts/means/scorer
part parts/means/table_terms
part proofs/least_squares
part proofs/mean_peak
part proofs/mean_table
part proofs/mean_runs
part proofs/low_ends

import big { Integer }
import ./bands { Limits, PeakTable, Table }
import ./private_grouping as grouping { Ends, Levels, Score, Scorer }
import ./isotonic { Block, Direction, Fit, Rule }
import ./private_labeling as labeling
import ./peaks { Peak, PeakRule }
import ./rivals { Rival, Unit }
import ./private_squared_error as squared_error { SquaredError }
import ./weights { Weight }

// The exact fraction `total / weight`. It isn't reduced, so `==` tells 1/2 from 2/4. To compare
// values, use `is_below`.
pub data Mean { total: i128, weight: Weight }

pub Mean is Shown {
  fn text(self) -> Text { "{@total}/{@weight}" }
}

pub fn Mean.is_below(self, other: Mean) -> Bool {
  claim result == (@total * other.weight < other.total * @weight)

  if Int.of(@total) is some(total) and Int.of(other.total) is some(other_total) {
    return i128(total) * other.weight < i128(other_total) * @weight
  }

  left = Integer.from_i128(@total).mul_int(other.weight)
  left.compare(Integer.from_i128(other.total).mul_int(@weight)) < 0
}

// Returns the nearest F64. It rounds only once, so means that are in order stay in order.
pub fn Mean.to_float(self) -> F64 {
  exact_limit = 1 << 53
  if -exact_limit <= @total <= exact_limit and @weight <= exact_limit {
    return F64(@total) / F64(@weight)
  }

  Integer.from_i128(@total).divide_to_float(Integer.from_int(@weight))
    else panic("an i128 divided by a weight is finite")
}

// One observation. Its own mean is always within an Int's range, so the total of any points fits in
// an i128 if their weight fits in an Int.
pub type Point<Position: Ordered + Copy> {
  pub readonly position: Position,
  pub readonly mean: Mean,
}
  claim Int.min_value() * @mean.weight <= @mean.total <= Int.max_value() * @mean.weight

// A value that counts `weight` times.
pub fn Point.of(take position: Position, value: Int, weight: Int = 1) -> Point<Position>
    fails weights.WeightError {
  claim never panics
  claim succeeds == (weight >= 1)
  claim if succeeds {
    result.mean.total == value * weight and result.mean.weight == weight
  }

  claim if succeeds { identical(result.position, position) }

  Point { position, mean: Mean { total: i128(value) * weight, weight: weights.checked(weight) } }
}

// The value `total / weight`, counted `weight` times, such as 3 failures among 40 units.
pub fn Point.of_total(take position: Position, total: Int, weight: Int) -> Point<Position>
    fails weights.WeightError {
  claim never panics
  claim succeeds == (weight >= 1)
  claim if succeeds { result.mean.total == total and result.mean.weight == weight }
  claim if succeeds { identical(result.position, position) }

  Point { position, mean: Mean { total, weight: weights.checked(weight) } }
}

// Fits points that are sorted by position.
pub fn fit<Position: Ordered + Copy>(points: [Point<Position>], direction: Direction) -> Fit<Mean>
    fails isotonic.Unsorted | weights.WeightError {
  claim never panics
  claim terminates
  claim succeeds == are_valid(points)
  claim if succeeds {
    is_partition(points, result.blocks) and follows(result.blocks, direction)
  }

  claim if succeeds { has_least_error(points, result.blocks, direction) }

  weights.check_total(points, point => point.mean.weight)
  pooled = isotonic.pool(points, direction, ByMean<Position> {})
  proof balanced_blocks_are_best(points, pooled.blocks, direction)
  pooled
}

// Fits points that are sorted by position, around the peak that gives the least squared error.
pub fn fit_peak<Position: Ordered + Copy>(points: [Point<Position>]) -> Peak<Mean>
    fails isotonic.Unsorted | weights.WeightError {
  claim never panics except ["deep recursion"]
  claim terminates
  claim succeeds == are_valid(points)
  claim if succeeds { is_partition(points, result.fit.blocks) }
  claim if succeeds { has_one_peak(result.fit.blocks, result.top) }

  claim if succeeds and squared_error.floats_are_right() { is_best_peak(points, result) }

  weights.check_total(points, point => point.mean.weight)
  peak = peaks.pool(points, ByMean<Position> {}) catch peaks.NanError(_) {
    panic("an exact error isn't NaN")
  }

  proof if squared_error.floats_are_right() { chosen_peak_is_best(points, peak) }
  peak
}
