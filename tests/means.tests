import isotonic { Block, Direction, Unsorted }
import isotonic/means { Mean, Point }
import isotonic/weights { WeightError }
import ./model { LargeDraw, Ratio, SmallDraw, ratio }
import /test/support/sampling { Sample, mean_points }

fn fitted(points: [Point<Int>], direction: Direction) -> List<F64> {
  means.fit(points, direction).fitted().map(mean => mean.to_float())
}

expect fitted([], :rising).is_empty()
expect fitted(mean_points([1, 3, 2, 4]), :rising) == [1.0, 2.5, 2.5, 4.0]
expect fitted(mean_points([1, 3, 2, 0]), :falling) == [2.0, 2.0, 2.0, 0.0]
expect fitted([Point.of(1, 10, weight: 3), Point.of(2, 2)], :rising) == [8.0, 8.0]
expect fitted([Point.of(1, 0), Point.of(1, 5)], :rising) == [2.5, 2.5]

test "failure rates are pooled by their counts" {
  rates = [Point.of_total(0.5, 1, 50), Point.of_total(1.5, 3, 40), Point.of_total(2.5, 1, 30)]
  expect means.fit(rates, :rising).blocks == [
    Block { start: 0, end: 1, summary: Mean { total: 1, weight: 50 } },
    Block { start: 1, end: 3, summary: Mean { total: 4, weight: 70 } },
  ]
}

test "the two zeros are one position" {
  points = [(-1.0, 0), (-0.0, 1), (0.0, 5), (1.0, 9)].map(((at, value)) => Point.of(at, value))
  expect "{means.fit(points, :rising).blocks.map(block => block.summary)}" == "[0/1, 6/2, 9/1]"
}

test "means that floats can't tell apart are still put in order" {
  n = 1 << 61
  points = [Point.of_total("a", n, n + 1), Point.of_total("b", n - 1, n)]
  expect means.fit(points, :rising).blocks.size == 1
  expect means.fit(points, :falling).blocks.size == 2
}

test "the largest values and weights keep their exact total" {
  value = each(Int.min_value(), Int.max_value())
  points = [Point.of(0, value, Int.max_value() - 1), Point.of(0, value)]
  [block] = means.fit(points, :rising).blocks else panic("expected one block")
  expect block.summary == Mean { total: i128(value) * Int.max_value(), weight: Int.max_value() }
  expect block.summary.to_float() == F64(value)
}

test "a mean is rounded to a float only once" {
  expect Mean { total: 3 * ((1 << 53) + 1), weight: 3 }.to_float() == F64(1 << 53)
  expect Mean { total: -3 * ((1 << 53) + 1), weight: 3 }.to_float() == -F64(1 << 53)
  expect Mean { total: 1, weight: (1 << 53) + 1 }.to_float() < 1.0 / F64(1 << 53)
}

fn gets_nearest_float(mean: Mean) -> Bool {
  model.is_nearest_float(mean.to_float(), ratio(mean.total, mean.weight))
}

test "means on each side of a float's precision get the nearest float" {
  sizes = [3, 52, 53, 54, 62].flat_map(bits => List.filled_by(9, step => (1 << bits) + step - 3))
  sign = each(1, -1)
  for total in sizes {
    for weight in sizes {
      expect gets_nearest_float(Mean { total: sign * total, weight })
    }
  }
}

test "any mean gets the nearest float" (mean: Mean) { expect gets_nearest_float(mean) }

test "means and refusals print what they hold" {
  expect "{Mean { total: -4, weight: 70 }}" == "-4/70"
  expect "{Unsorted { index: 3 }}" == "the items aren't sorted by position, at index 3"
  expect "{WeightError.not_positive(-2)}" == "a weight has to be at least 1, and not -2"
  expect "{WeightError.total_too_large}" == "the weights add up to more than an Int holds"
}

test "bad weights and unsorted points are refused" {
  expect Point.of(0, 5, weight: 0) fails :not_positive(0)
  expect Point.of_total(0, 5, -1) fails :not_positive(-1)
  expect fitted([Point.of(0, 1, Int.max_value()), Point.of(1, 2)], :rising) fails :total_too_large
  expect fitted([Point.of(1, 1), Point.of(0, 2)], :rising) fails Unsorted { index: 1 }
}

fn mean_of(points: [Point<Int>]) -> Ratio {
  ratio(points.sum(point => point.mean.total), points.sum(point => point.mean.weight))
}

// The textbook formula, which pools nothing: the best rising fit at a point is the greatest, over
// the starts before it, of the least mean over the ends after it. `sign` is -1 for a falling fit.
fn formula(points: [Point<Int>], cuts: [Int], at: Int, sign: Int) -> Ratio {
  var greatest: Ratio? = none
  for start in cuts.filter(cut => cut <= at) {
    var least = mean_of(points[start..])
    for end in cuts.filter(cut => cut > at) {
      mean = mean_of(points[start..end])
      if mean.compare(least) == -sign { least = mean }
    }

    if greatest is some(known) and least.compare(known) != sign { continue }
    greatest = least
  }

  greatest else panic("0 is always a cut")
}

fn as_points(samples: [Sample], are_totals: Bool) -> List<Point<Int>> {
  if not are_totals { return mean_points(samples) }
  samples.map(Sample { position, value, weight } => Point.of_total(position, value, weight))
}

fn matches_formula(samples: [Sample], are_totals: Bool, direction: Direction) -> Bool {
  points = as_points(samples, are_totals)
  values = means.fit(points, direction).fitted()
  sign = if direction == :rising { 1 } else { -1 }
  values.size == points.size and every at, mean in values {
    ratio(mean.total, mean.weight).compare(formula(points, model.cuts(samples), at, sign)) == 0
  }
}

test "small points get the formula's fit" (draws: [SmallDraw], are_totals: Bool, way: Direction) {
  expect matches_formula(model.small_samples(draws.first_items(16)), are_totals, way)
}

test "large points get the formula's fit" (draws: [LargeDraw], are_totals: Bool, way: Direction) {
  expect matches_formula(model.large_samples(draws.first_items(16)), are_totals, way)
}

fn peak_of(values: [Int]) -> (List<F64>, Size?) {
  peak = means.fit_peak(mean_points(values))
  (peak.fit.fitted().map(mean => mean.to_float()), peak.top)
}

expect peak_of([]) == ([], none)
expect peak_of([1, 3, 2, 9, 4, 5, 0]) == ([1.0, 2.5, 2.5, 9.0, 4.5, 4.5, 0.0], 2)
expect peak_of([5, 5, 5]) == ([5.0, 5.0, 5.0], 0)

test "the best peak needn't be at the highest value" {
  expect peak_of([9, 0, 0, 7, 8, 7]) == ([3.0, 3.0, 3.0, 7.0, 8.0, 7.0], 2)
}

test "of two peaks that are as good, the earlier wins" {
  expect peak_of([0, 4, 0, 4, 0]) == ([0.0, 4.0, 2.0, 2.0, 0.0], 1)
}

test "a peak that's better by less than floats can show wins" {
  n = 1 << 60
  expect means.fit_peak(mean_points([0, n, 0, n + 1, 0])).top == 2
  expect means.fit_peak(mean_points([0, n + 1, 0, n, 0])).top == 1
}

test "a peak refuses what a plain fit does" {
  expect means.fit_peak([Point.of(0, 1, Int.max_value()), Point.of(1, 2)]) fails :total_too_large
  expect means.fit_peak([Point.of(1, 1), Point.of(0, 2)]) fails Unsorted { index: 1 }
}

fn error_of(points: [Point<Int>], values: [Mean]) -> Ratio {
  var error = ratio(0)
  for at, Point { mean, .. } in points {
    level = ratio(values[at].total, values[at].weight)
    error = error.add(model.squared_error(ratio(mean.total, mean.weight), level, mean.weight))
  }

  error
}

// Fits both sides of every cut afresh, and keeps the first that has the least error.
fn best_of_all_cuts(points: [Point<Int>], cuts: [Int]) -> List<Mean> {
  var best = means.fit(points, :falling).fitted()
  for cut in cuts {
    values =
      means.fit(points[..cut], :rising).fitted() + means.fit(points[cut..], :falling).fitted()
    if error_of(points, values).compare(error_of(points, best)) < 0 { best = values }
  }

  best
}

fn check_peak(samples: [Sample], are_totals: Bool) {
  points = as_points(samples, are_totals)
  peak = means.fit_peak(points)
  expect peak.fit.fitted() == best_of_all_cuts(points, model.cuts(samples))

  top = peak.top else return
  heights = peak.fit.blocks.map(block => ratio(block.summary.total, block.summary.weight))
  expect every at in 0..top { heights[at].compare(heights[top]) < 0 }
  expect every height in heights { height.compare(heights[top]) <= 0 }
}

test "small points get the best peak" (draws: [SmallDraw], are_totals: Bool) {
  check_peak(model.small_samples(draws.first_items(24)), are_totals)
}

test "large points get the best peak" (draws: [LargeDraw], are_totals: Bool) {
  check_peak(model.large_samples(draws.first_items(12)), are_totals)
}
