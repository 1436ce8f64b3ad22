// Compares tables with the best of all groupings of a fit's blocks, each scored from its points.
import isotonic { Block, Direction }
import isotonic/bands { Band, Limits, Table }
import isotonic/means { Mean }
import isotonic/medians
import ./model { LargeDraw, Ratio, Sample, SmallDraw, ratio }

// Every way to group the blocks, as the index at which each band ends.
fn groupings(block_ends: [Int]) -> List<List<Int>> {
  var all: List<List<Int>> = [[]]
  for at, end in block_ends {
    with_end = all.map(ends => ends + [end])
    all = if at == block_ends.size - 1 { with_end } else { all + with_end }
  }

  all
}

fn best_table<Summary: Owned + Copy>(
  samples: [Sample],
  blocks: [Block<Summary>],
  limits: Limits,
  score: fn([Sample]) -> (Summary, Ratio),
) -> Table<Int, Summary> {
  var best: (Table<Int, Summary>, Ratio)? = none
  for ends in groupings(blocks.map(block => Int(block.end)))
      .sorted_by(ends => (ends.size, ends[..])) {
    var bands = List<Band<Int, Summary>>(), error = ratio(0)
    for end in ends {
      start = bands.last()?.end else 0
      (summary, own_error) = score(samples[start..end])
      error = error.add(own_error)
      bands.push(Band {
        start,
        end,
        first_position: samples[start].position,
        last_position: samples[end - 1].position,
        weight: weight_of(samples[start..end]),
        summary,
      })
    }

    if limits.max_bands is some(most) and bands.size > most { continue }
    if bands.any(band => band.weight < limits.min_weight) { continue }
    if best is some((_, least)) and error.compare(least) >= 0 { continue }
    best = (Table { bands }, error)
  }

  (best else panic("one band of all the samples meets the limits")).0
}

fn weight_of(samples: [Sample]) -> Int { samples.sum(sample => sample.weight) }

fn score_by_mean(samples: [Sample]) -> (Mean, Ratio) {
  total = samples.sum(sample => i128(sample.value) * sample.weight)
  weight = weight_of(samples)
  var error = ratio(0)
  for sample in samples {
    error = error.add(model.squared_error(ratio(sample.value), ratio(total, weight), sample.weight))
  }

  (Mean { total, weight }, error)
}

fn score_by_median(samples: [Sample]) -> (Int, Ratio) {
  median = model.lower_median(samples)
  (median, ratio(model.absolute_error(samples, median)))
}

// Samples in any order pool into few blocks, so most of these put their values in some shape.
type Order = as_drawn | up | down | hill | rough_climb

// The least weight is in sixteenths of the samples' weight.
data Setup { order: Order, sixteenths: Sixteenths, max_bands: FewBands? }
type Sixteenths = Int where 0 <= it <= 8
type FewBands = Int where 1 <= it <= 5

fn arranged(samples: [Sample], order: Order) -> List<Sample> {
  var values = samples.map(sample => sample.value)
  if order != :as_drawn { values.sort() }
  size = samples.size
  List.filled_by(size, at => {
    rank = match order {
      :as_drawn | :up => at
      :down => size - 1 - at
      :hill => min(2 * at, 2 * (size - at) - 1)
      :rough_climb => if at % 3 == 2 { at - 2 } else { at }
    }

    Sample { ..samples[at], value: values[rank] }
  })
}

fn check_tables(drawn: [Sample], setup: Setup) {
  samples = arranged(drawn.first_items(9), setup.order)
  limits = Limits {
    min_weight: max(1, Int(i128(weight_of(samples)) * setup.sixteenths / 16)),
    max_bands: setup.max_bands.map(most => Int(most)),
  }

  check_means(samples, limits)
  check_medians(samples, limits)
}

fn check_means(samples: [Sample], limits: Limits) {
  points =
    samples.map(Sample { position, value, weight } => means.Point.of(position, value, weight))
  for direction in Direction.all {
    expect means.tabulate(points, direction, limits)
      == best_table(samples, means.fit(points, direction).blocks, limits, score_by_mean)
  }

  peak = means.tabulate_peak(points, limits)
  expect peak.table == best_table(samples, means.fit_peak(points).fit.blocks, limits, score_by_mean)
  expect peaks_at(peak.table.bands.map(band => ratio(band.summary.total, band.weight)), peak.top)
}

fn check_medians(samples: [Sample], limits: Limits) {
  points =
    samples.map(Sample { position, value, weight } => medians.Point.of(position, value, weight))
  for direction in Direction.all {
    expect medians.tabulate(points, direction, limits)
      == best_table(samples, medians.fit(points, direction).blocks, limits, score_by_median)
  }

  peak = medians.tabulate_peak(points, limits)
  expect peak.table
    == best_table(samples, medians.fit_peak(points).fit.blocks, limits, score_by_median)
  expect peaks_at(peak.table.bands.map(band => ratio(band.summary)), peak.top)
}

// Whether the values rise to `top` and then fall, with no equal neighbors.
fn peaks_at(values: [Ratio], top: Size?) -> Bool {
  highest = top else return values.is_empty()
  highest < values.size and every at in 1..values.size {
    values[at].compare(values[at - 1]) == if at <= highest { 1 } else { -1 }
  }
}

test "small points get the best grouping" (draws: [SmallDraw], setup: Setup) {
  check_tables(model.small_samples(draws), setup)
}

test "large points get the best grouping" (draws: [LargeDraw], setup: Setup) {
  check_tables(model.large_samples(draws), setup)
}

type Level = Int where 0 <= it <= 4

test "ties go to the fewest bands, and then to the earliest ends" (
  values: [Level; 7],
  setup: Setup,
) {
  check_tables(
    List.filled_by(7, at => Sample { position: at, value: values[at], weight: 1 }),
    setup,
  )
}
