// Compares tables with the best of all groupings of a fit's blocks, each scored from its points.
import isotonic { Block, Direction }
import isotonic/bands { Band, Limits, Table }
import isotonic/means { Mean, TotalNotPositive }
import isotonic/medians
import ./model { LargeDraw, Ratio, SmallDraw, ratio }
import /test/support/sampling { Sample, mean_points, median_points, samples_of }

// Every way to group the blocks, as the index at which each band ends.
fn groupings(block_ends: [Int]) -> List<List<Int>> {
  var all: List<List<Int>> = [[]]
  for at, end in block_ends {
    with_end = all.map(ends => ends + [end])
    all = if at == block_ends.size - 1 { with_end } else { all + with_end }
  }

  all
}

// The table whose bands end at these indexes, and its error.
fn scored_table<Summary: Owned + Copy>(
  samples: [Sample],
  ends: [Int],
  score: fn([Sample]) -> (Summary, Ratio),
) -> (Table<Int, Summary>, Ratio) {
  var bands = List<Band<Int, Summary>>(), error = ratio(0)
  for end in ends {
    start = bands.last()?.end else 0
    (summary, own_error) = score(samples[start..end])
    error = error.add(own_error)
    bands.push(Band {
      start,
      end,
      first_position: samples[start].position,
      last_position: samples[end - 1].position,
      weight: weight_of(samples[start..end]),
      summary,
    })
  }

  (Table { bands }, error)
}

fn best_table<Summary: Owned + Copy>(
  samples: [Sample],
  blocks: [Block<Summary>],
  limits: Limits,
  score: fn([Sample]) -> (Summary, Ratio),
) -> Table<Int, Summary> {
  best_table_where(samples, blocks, limits, score, _ => true).0
}

fn best_table_where<Summary: Owned + Copy>(
  samples: [Sample],
  blocks: [Block<Summary>],
  limits: Limits,
  score: fn([Sample]) -> (Summary, Ratio),
  is_allowed: fn(Summary) -> Bool,
) -> (Table<Int, Summary>, Ratio) {
  var best: (Table<Int, Summary>, Ratio)? = none
  for ends in groupings(blocks.map(block => Int(block.end)))
      .sorted_by(ends => (ends.size, ends[..])) {
    (chart, error) = scored_table(samples, ends, score)
    if limits.max_bands is some(most) and chart.bands.size > most { continue }
    if chart.bands.any(band => band.weight < limits.min_weight) { continue }
    if not chart.bands.all(band => is_allowed(band.summary)) { continue }
    if best is some((_, least)) and error.compare(least) >= 0 { continue }
    best = (chart, error)
  }

  best else panic("one band of all the samples meets the limits")
}

// Joins the lowest band to its higher neighbor until every total is above zero, unless some other
// grouping does better.
fn table_above_zero(samples: [Sample], blocks: [Block<Mean>], limits: Limits) -> Table<Int, Mean> {
  var ends = best_table(samples, blocks, limits, score_by_mean).bands.map(band => Int(band.end))
  loop {
    (joined, error) = scored_table(samples, ends, score_by_mean)
    if joined.bands.all(band => band.summary.total > 0) {
      (best, least) =
        best_table_where(samples, blocks, limits, score_by_mean, mean => mean.total > 0)
      return if least.compare(error) < 0 { best } else { joined }
    }

    values = values_of(joined)
    var lowest = 0
    for at, value in values {
      if value.compare(values[lowest]) < 0 { lowest = at }
    }

    joins_later = lowest == 0
      or (lowest + 1 < values.size and values[lowest + 1].compare(values[lowest - 1]) > 0)
    _ = ends.remove(if joins_later { lowest } else { lowest - 1 })
  }
}

fn values_of(chart: Table<Int, Mean>) -> List<Ratio> {
  chart.bands.map(band => ratio(band.summary.total, band.weight))
}

fn weight_of(samples: [Sample]) -> Int { samples.sum(sample => sample.weight) }

fn score_by_mean(samples: [Sample]) -> (Mean, Ratio) {
  total = samples.sum(sample => i128(sample.value) * sample.weight)
  weight = weight_of(samples)
  var error = ratio(0)
  for sample in samples {
    error = error.add(model.squared_error(ratio(sample.value), ratio(total, weight), sample.weight))
  }

  (Mean { total, weight }, error)
}

fn score_by_median(samples: [Sample]) -> (Int, Ratio) {
  median = model.lower_median(samples)
  (median, ratio(model.absolute_error(samples, median)))
}

// Samples in any order pool into few blocks, so most of these put their values in some shape.
type Order = as_drawn | up | down | hill | rough_climb

// The least weight is in sixteenths of the samples' weight.
data Setup { order: Order, sixteenths: Sixteenths, max_bands: FewBands? }
type Sixteenths = Int where 0 <= it <= 8
type FewBands = Int where 1 <= it <= 5

fn arranged(samples: [Sample], order: Order) -> List<Sample> {
  var values = samples.map(sample => sample.value)
  if order != :as_drawn { values.sort() }
  size = samples.size
  List.filled_by(size, at => {
    rank = match order {
      :as_drawn | :up => at
      :down => size - 1 - at
      :hill => min(2 * at, 2 * (size - at) - 1)
      :rough_climb => if at % 3 == 2 { at - 2 } else { at }
    }

    Sample { ..samples[at], value: values[rank] }
  })
}

fn check_tables(drawn: [Sample], setup: Setup) {
  samples = arranged(drawn.first_items(9), setup.order)
  limits = Limits {
    min_weight: max(1, Int(i128(weight_of(samples)) * setup.sixteenths / 16)),
    max_bands: setup.max_bands.map(most => Int(most)),
  }

  check_means(samples, limits)
  check_above_zero(samples, limits)
  check_medians(samples, limits)
}

fn check_means(samples: [Sample], limits: Limits) {
  points = mean_points(samples)
  for direction in Direction.all {
    expect means.tabulate(points, direction, limits)
      == best_table(samples, means.fit(points, direction).blocks, limits, score_by_mean)
  }

  peak = means.tabulate_peak(points, limits)
  expect peak.table == best_table(samples, means.fit_peak(points).fit.blocks, limits, score_by_mean)
  expect peaks_at(values_of(peak.table), peak.top)
}

fn check_above_zero(samples: [Sample], limits: Limits) {
  points = mean_points(samples)
  sum = samples.sum(sample => i128(sample.value) * sample.weight)
  if sum <= 0 and not samples.is_empty() {
    for direction in Direction.all {
      expect means.tabulate_above_zero(points, direction, limits) fails TotalNotPositive { total }
        and total == sum
    }

    expect means.tabulate_peak_above_zero(points, limits) fails TotalNotPositive { total }
      and total == sum
    return
  }

  for direction in Direction.all {
    expect means.tabulate_above_zero(points, direction, limits)
      == table_above_zero(samples, means.fit(points, direction).blocks, limits)
  }

  peak = means.tabulate_peak_above_zero(points, limits)
  expect peak.table == table_above_zero(samples, means.fit_peak(points).fit.blocks, limits)

  // The top is the first of the highest bands.
  values = values_of(peak.table)
  expect peak.top == values.find_where(value => values.all(other => other.compare(value) <= 0))
}

fn check_medians(samples: [Sample], limits: Limits) {
  points = median_points(samples)
  for direction in Direction.all {
    expect medians.tabulate(points, direction, limits)
      == best_table(samples, medians.fit(points, direction).blocks, limits, score_by_median)
  }

  peak = medians.tabulate_peak(points, limits)
  expect peak.table
    == best_table(samples, medians.fit_peak(points).fit.blocks, limits, score_by_median)
  expect peaks_at(peak.table.bands.map(band => ratio(band.summary)), peak.top)
}

// Whether the values rise to `top` and then fall, with no equal neighbors.
fn peaks_at(values: [Ratio], top: Size?) -> Bool {
  highest = top else return values.is_empty()
  highest < values.size and every at in 1..values.size {
    values[at].compare(values[at - 1]) == if at <= highest { 1 } else { -1 }
  }
}

test "small points get the best grouping" (draws: [SmallDraw], setup: Setup) {
  check_tables(model.small_samples(draws), setup)
}

test "large points get the best grouping" (draws: [LargeDraw], setup: Setup) {
  check_tables(model.large_samples(draws), setup)
}

type Level = Int where 0 <= it <= 4

test "ties go to the fewest bands, and then to the earliest ends" (
  values: [Level; 7],
  setup: Setup,
) {
  check_tables(samples_of(values.map(level => Int(level))), setup)
}

test "every four small values get the joined table, or else a better one" {
  set_time_limit(120s)
  values = List.filled_by(4, _ => each(-1..=4))
  check_above_zero(
    samples_of(values),
    each(Limits {}, Limits { max_bands: 2 }, Limits { max_bands: 3 }),
  )
}

// Each position has these values, with a weight of 1.
fn samples_at(positions: [List<Int>]) -> List<Sample> {
  var samples = List<Sample>()
  for position, values in positions {
    for value in values { samples.push(Sample { position, value, weight: 1 }) }
  }

  samples
}

// The other values of a position, as distances from its median.
type Spread = alone | even(Level) | around(Level, Level)

fn Spread.values(self, median: Int) -> List<Int> {
  match self {
    :alone => [median]
    :even(above) => [median, median + above]
    :around(below, above) => [median - below, median, median + above]
  }
}

test "a long run of equal blocks gets the best grouping" (
  run: [Spread; 6],
  before: Level,
  after: [Level; 2],
  setup: Setup,
) {
  set_time_limit(120s)
  limits = Limits {
    min_weight: 1 + setup.sixteenths,
    max_bands: setup.max_bands.map(most => Int(most)),
  }

  first = [List.filled(3, Int(before))].list()
  last = after.map(level => List.filled(3, 3 + level))
  check_medians(samples_at(first + run.map(spread => spread.values(4)) + last), limits)

  level = samples_at(first + run.map(spread => spread.values(4).map(_ => 4)) + last)
  check_means(level, limits)
  check_above_zero(level.map(sample => Sample { ..sample, value: sample.value - 3 }), limits)
}

fn median_ends(positions: [List<Int>], limits: Limits) -> List<Int> {
  samples = samples_at(positions)
  check_medians(samples, limits)
  points = median_points(samples)
  medians.tabulate(points, :rising, limits).bands.map(band => band.last_position)
}

test "two bands meet deep in a run, where its blocks stop suiting the first" {
  run: List<List<Int>> = [[1, 2, 2], [1, 2, 2], [2, 2, 3], [2, 2, 3]]
  positions = [List.filled(9, 1)].list() + run + [List.filled(9, 3)]
  expect median_ends(positions, Limits { max_bands: 2 }) == [2, 5]
  check_medians(samples_at(positions.reversed()), Limits { max_bands: 2 })
}

test "a tie deep in a run goes to the earliest end" {
  run: List<List<Int>> = [[1], [1], [1, 9], [1, 9], [1, 9], [1, 9]]
  expect median_ends(run + [List.filled(5, 9)], Limits {}) == [1, 6]
  expect median_ends(run + [List.filled(5, 9)], Limits { min_weight: 5 }) == [3, 6]
  expect median_ends([[1], [1, 2], [1, 9], [1, 9], [9]], Limits {}) == [1, 4]

  // The run's least value is midway between the two bands' medians, and then its greatest is.
  (ones, threes) = (List.filled(9, 1), List.filled(9, 3))
  expect median_ends([ones, [1, 2, 2], [2], [2], threes], Limits { max_bands: 2 }) == [1, 4]
  check_medians(samples_at([threes, [2, 2, 3], [2], [2], ones]), Limits { max_bands: 2 })
}
