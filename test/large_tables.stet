// Makes tables of the sizes that README.md gives times for, in shapes that are full of ties and
// near ties, and prints the times.
import random
import isotonic/bands { Limits, Table }
import isotonic/means
import isotonic/medians
import /test/support/sampling { Sample, mean_points, median_points }
import /test/support/timing { confirm, timed }

// Each of these stays 1,000 blocks in a fit with a peak.
type Shape = climb | hill | flat | stairs | long_plateau | heavy_ends | far_from_zero

fn sample(shape: Shape, at: Int) -> Sample {
  (value, weight) = match shape {
    :climb => (at, 1)
    :hill => (min(at, 999 - at), 3)
    :flat => (7, 1 + at)
    :stairs => (at / 40, 1_000_000_000 + at)
    :long_plateau => (max(at, 900), 1_000_000_000 + at)
    // The light values in the middle are as far from one heavy value as from the other.
    :heavy_ends => if at < 400 {
      (0, 1000)
    } else if at < 970 {
      (1, 1)
    } else {
      (2 + 9 * (at - 970), 1000)
    }
    // Floats can't tell these errors apart, even with an offset taken away.
    :far_from_zero => (((at / 500) << 62) + at, 1_000_000_000_000_000 + at)
  }

  Sample { position: at, value, weight }
}

fn check<Summary: Owned + Copy, E>(
  label: Str,
  samples: [Sample],
  limits: Limits,
  tabulate: fn() -> Table<Int, Summary> fails E,
) {
  bands = timed(label, tabulate).bands
  is_right = bands.sum(band => band.weight) == samples.sum(sample => sample.weight)
    and bands.all(band => band.weight >= limits.min_weight)
    and bands.size <= (limits.max_bands else samples.size)
  confirm(label, is_right)
}

fn tabulate_both(label: Str, samples: [Sample], block_count: Int, limits: Limits) {
  by_mean = mean_points(samples)
  confirm(label, means.fit_peak(by_mean).fit.blocks.size == block_count)
  check("{label}, means", samples, limits, () => means.tabulate_peak(by_mean, limits).table)

  by_median = median_points(samples)
  check("{label}, medians", samples, limits, () => medians.tabulate_peak(by_median, limits).table)
}

fn tabulate_above_zero(label: Str, samples: [Sample], limits: Limits) {
  points = mean_points(samples)
  check("{label}, above zero", samples, limits, () => {
    table = means.tabulate_peak_above_zero(points, limits).table
    confirm(label, table.bands.all(band => band.summary.total > 0))
    table
  })
}

// The values of each block are spread across those of all the others.
fn million_samples(height_of: fn(Int) -> Int) -> List<Sample> {
  var rng = random.new(1), noise = 0
  List.filled_by(1_000_000, at => {
    position = at / 3334
    noise = if at % 3334 < 2 { 0 } else if at % 2 == 0 { rng.below(1 << 49) } else { -noise }
    Sample { position, value: (height_of(position) << 40) + noise, weight: 1 + at / 2 % 7 }
  })
}

fn look_up_a_million() {
  table = means.tabulate(List.filled_by(1000, at => means.Point.of(1000 * at, at)), :rising)
  timed("a million lookups", () => {
    for position in 0..1_000_000 {
      confirm("a lookup", table.look_up(position)?.index == position / 1000)
    }
  })
}

fn main() {
  twenty = Limits { max_bands: 20 }
  for shape in Shape.all {
    samples = List.filled_by(1000, at => sample(shape, at))
    min_weight = samples.sum(sample => sample.weight) / 300
    tabulate_both("{shape}, no limits", samples, 1000, Limits {})
    tabulate_both("{shape}, a least weight", samples, 1000, Limits { min_weight })
    tabulate_both("{shape}, at most 20", samples, 1000, twenty)
    tabulate_both("{shape}, both limits", samples, 1000, Limits { ..twenty, min_weight })
    tabulate_above_zero("{shape}, no limits", samples, Limits {})
  }

  // Both ends of the hill are below zero.
  sunken = List.filled_by(1000, at => Sample { ..sample(:hill, at), value: min(at, 999 - at) - 9 })
  tabulate_above_zero("a sunken hill, at most 20", sunken, twenty)
  tabulate_above_zero("a sunken hill, both limits", sunken, Limits { ..twenty, min_weight: 10 })
  tabulate_above_zero("a million that climb", million_samples(at => at - 9), twenty)

  tabulate_both("a million that climb", million_samples(at => at), 300, twenty)
  tabulate_both("a million on a hill", million_samples(at => min(at, 299 - at)), 300, Limits {})
  look_up_a_million()
}
