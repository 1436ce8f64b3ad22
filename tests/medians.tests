import isotonic { Block, Direction, Fit, Unsorted }
import isotonic/medians { Point }
import ./model { LargeDraw, SmallDraw }
import /test/support/sampling { Sample, median_points }

fn fitted(points: [Point<Int>], direction: Direction) -> List<Int> {
  medians.fit(points, direction).fitted()
}

expect fitted([], :rising).is_empty()
expect fitted(median_points([1, 900, 3, 4, 5]), :rising) == [1, 3, 3, 4, 5]
expect fitted(median_points([5, -2, 4, -3]), :falling) == [5, -2, -2, -3]
expect fitted([Point.of(1, 10, weight: 3), Point.of(2, 2, weight: 2)], :rising) == [10, 10]

test "a value above one position's median can be the median of its block" {
  points = [(0, 10), (0, 10), (1, 0), (1, 0), (1, 5)].map(((at, value)) => Point.of(at, value))
  expect medians.fit(points, :rising).blocks == [Block { start: 0, end: 5, summary: 5 }]
}

test "the largest values and weights are exact" {
  heavy = 1 << 62
  low = Int.min_value()
  high = Int.max_value()
  expect fitted([Point.of(0, high, heavy), Point.of(1, low, heavy - 1)], :rising) == [high, high]
  expect fitted([Point.of(0, high, heavy - 1), Point.of(1, low, heavy)], :rising) == [low, low]
}

test "values that part at every bit have the right median" {
  values = List.filled_by(63, bit => 1 << (62 - bit)) + [0, -1]
  expect fitted(values.map(value => Point.of(0, value)), :rising) == List.filled(65, 1 << 30)
}

test "bad weights and unsorted points are refused" {
  expect Point.of(0, 5, weight: 0) fails :not_positive(0)
  expect fitted([Point.of(0, 1, Int.max_value()), Point.of(1, 2)], :rising) fails :total_too_large
  expect fitted([Point.of(1, 1), Point.of(0, 2)], :rising) fails Unsorted { index: 1 }
}

// Checks that each block has its lower median, and returns the error of the whole fit.
fn checked_error(samples: [Sample], fit: Fit<Int>) -> i128 {
  expect fit.fitted().size == samples.size
  for block in fit.blocks {
    expect block.summary == model.lower_median(samples[block.start..block.end])
    expect model.cuts(samples).has(block.start)
  }

  fit.blocks.sum(block => model.absolute_error(samples[block.start..block.end], block.summary))
}

fn check_fit(samples: [Sample], direction: Direction) {
  fit = medians.fit(median_points(samples), direction)
  is_rising = direction == :rising
  expect (if is_rising { fit.fitted() } else { fit.fitted().reversed() }).is_sorted()
  expect checked_error(samples, fit) == model.least_absolute_error(samples, is_rising)
}

test "small points get the least absolute error" (draws: [SmallDraw], direction: Direction) {
  check_fit(model.small_samples(draws), direction)
}

test "large points get the least absolute error" (draws: [LargeDraw], direction: Direction) {
  check_fit(model.large_samples(draws), direction)
}

test "one outlier doesn't take the peak" {
  peak = medians.fit_peak(median_points([1, 12, 1, 2, 8, 9, 8, 3]))
  expect peak.fit.fitted() == [1, 1, 1, 2, 8, 9, 8, 3] and peak.top == 4
}

expect medians.fit_peak(median_points<Int>([])).top is none

test "of two peaks that are as good, the earlier wins" {
  peak = medians.fit_peak(median_points([0, 4, 0, 4, 0]))
  expect peak.fit.fitted() == [0, 4, 0, 0, 0] and peak.top == 1
}

test "the largest errors are compared exactly" {
  weight = Int.max_value() / 3
  low = Int.min_value()
  high = Int.max_value()
  points = [Point.of(0, high - 1, weight), Point.of(1, low, weight + 1), Point.of(2, high, weight)]
  expect medians.fit_peak(points).fit.fitted() == [low, low, high]
}

test "a peak refuses what a plain fit does" {
  expect medians.fit_peak([Point.of(0, 1, Int.max_value()), Point.of(1, 2)]) fails :total_too_large
  expect medians.fit_peak([Point.of(1, 1), Point.of(0, 2)]) fails Unsorted { index: 1 }
}

fn check_peak(samples: [Sample]) {
  points = median_points(samples)
  peak = medians.fit_peak(points)
  cuts = model.cuts(samples)
  errors = cuts.map(cut => {
    model.least_absolute_error(samples[..cut], true)
      + model.least_absolute_error(samples[cut..], false)
  })

  expect checked_error(samples, peak.fit) == errors.min()
  expect (peak.top is none) == samples.is_empty()

  earliest = cuts[errors.find_where(error => error == errors.min()) else panic("0 is always a cut")]
  expect peak.fit.fitted()
    == fitted(points[..earliest], :rising) + fitted(points[earliest..], :falling)

  top = peak.top else return
  heights = peak.fit.blocks.map(block => block.summary)
  expect heights[..top + 1].is_sorted() and heights[top..].reversed().is_sorted()
}

test "small points get the best peak" (draws: [SmallDraw]) {
  check_peak(model.small_samples(draws.first_items(32)))
}

test "large points get the best peak" (draws: [LargeDraw]) {
  check_peak(model.large_samples(draws.first_items(32)))
}
