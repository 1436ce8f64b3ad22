// Pools points by their weighted medians, which gives a fit with the least absolute error. An
// outlier moves it less than it would a mean.

pub module

part parts/medians/rule
part parts/medians/absolute_error
part parts/medians/fit_terms
part parts/medians/tables
part parts/medians/scorer
part parts/medians/ends
part parts/medians/table_terms
part proofs/least_distance
part proofs/median_peak
part proofs/median_table
part proofs/median_runs

import big { Integer }
import ./bands { Limits, PeakTable, Table }
import ./private_grouping as grouping { Ends, ExactError, Levels, Score, Scorer }
import ./isotonic { Block, Direction, Fit, Rule }
import ./private_labeling as labeling
import ./peaks { Cost, Peak, PeakRule }
import ./private_ranking as ranking { Cursor, Entry, Ranking }
import ./rivals { Rival }
import ./private_tally as tally { Measure, Median, Tally }
import ./weights { Weight }

pub type Point<Position: Ordered + Copy> {
  pub readonly position: Position,
  pub readonly value: Int,
  pub readonly weight: Weight,
}

// A value that counts `weight` times.
pub fn Point.of(take position: Position, value: Int, weight: Int = 1) -> Point<Position>
    fails weights.WeightError {
  claim never panics
  claim succeeds == (weight >= 1)
  claim if succeeds { result.value == value and result.weight == weight }
  claim if succeeds { identical(result.position, position) }

  Point { position, value, weight: weights.checked(weight) }
}

// Fits points that are sorted by position. A block's summary is its lower median: the least of its
// values that has at least half of its weight at or below it.
pub fn fit<Position: Ordered + Copy>(points: [Point<Position>], direction: Direction) -> Fit<Int>
    fails isotonic.Unsorted | weights.WeightError {
  claim never panics except ["deep recursion"]
  claim terminates
  claim succeeds == are_valid(points)
  claim if succeeds {
    is_partition(points, result.blocks) and follows(result.blocks, direction)
  }

  claim if succeeds {
    every block in result.blocks { has_lower_median(points, block) }
  }

  claim if succeeds { has_least_error(points, result.blocks, direction) }

  weights.check_total(points, point => point.weight)
  groups = isotonic.pool(points, direction, ByMedian<Position> {})
  pooled = only_medians(groups)
  proof balanced_blocks_are_best(points, groups.blocks, pooled.blocks, direction)
  pooled
}

// Fits points that are sorted by position, around the peak that gives the least absolute error.
pub fn fit_peak<Position: Ordered + Copy>(points: [Point<Position>]) -> Peak<Int>
    fails isotonic.Unsorted | weights.WeightError {
  claim never panics except ["deep recursion"]
  claim terminates
  claim succeeds == are_valid(points)
  claim if succeeds { is_partition(points, result.fit.blocks) }
  claim if succeeds {
    every block in result.fit.blocks { has_lower_median(points, block) }
  }

  claim if succeeds { has_one_peak(result.fit.blocks, result.top) }

  claim if succeeds { is_best_peak(points, result) }

  weights.check_total(points, point => point.weight)
  peak = peaks.pool(points, ByMedian<Position> {}) catch peaks.NanError(_) {
    panic("an exact error isn't NaN")
  }

  best = Peak { fit: only_medians(peak.fit), top: peak.top }
  proof chosen_peak_is_best(points, peak, best)
  best
}
