// Makes tables where each unit has its own point, so that a fit has long runs of blocks with equal
// values. Each would take minutes if the search tried every end in those runs.
import isotonic { Direction }
import random
import isotonic/bands { Limits, Table }
import isotonic/means
import isotonic/medians
import /test/support/sampling { mean_points, median_points }
import /test/support/timing { confirm, timed }

const thirty = Limits { min_weight: 30 }

fn quickly<Answer, E>(label: Str, call: fn() -> Answer fails E) -> Answer {
  timed(label, call, limit: 20s)
}

fn check<Summary: Owned + Copy + Shown, E>(
  expected: Str,
  tabulate: fn() -> Table<Int, Summary> fails E,
) {
  got = quickly(expected, tabulate).bands.map(band => "{band.summary} to {band.end}").join(", ")
  confirm("expected {expected}, but got {got}", got == expected)
}

// Whether each of 100,000 units failed, from the youngest to the oldest.
fn study() -> List<Int> {
  var rng = random.new(1)
  List.filled_by(100_000, age => if rng.float() < 0.2 * (F64(age) / 100_000.0).powi(4) {
    1
  } else {
    0
  })
}

fn check_known_tables() {
  failures =
    mean_points(List.filled_by(30_000, at => if at >= 20_000 and at % 100 == 0 { 1 } else { 0 }))
  ten = Limits { ..thirty, max_bands: 10 }
  check("0/20000 to 20000, 100/10000 to 30000", () => means.tabulate(failures, :rising))
  check(
    "1/20100 to 20100, 99/9900 to 30000",
    () => means.tabulate_above_zero(failures, :rising, ten),
  )
  _ = quickly("a study", () => means.tabulate_above_zero(mean_points(study()), :rising, ten))

  ratings = median_points(List.filled_by(50_000, at => 1 + at / 10_000))
  for limits in [Limits {}, Limits { ..thirty, max_bands: 5 }] {
    check("1 to 10000, 2 to 20000, 3 to 30000, 4 to 40000, 5 to 50000", () => {
      medians.tabulate(ratings, :rising, limits)
    })
  }

  spike = mean_points(List.filled_by(40_010, at => if 20_000 <= at < 20_010 { 1 } else { 0 }))
  check("0/19980 to 19980, 10/30 to 20010", () => means.tabulate(spike[..20_010], :rising, thirty))
  check("0/19980 to 19980, 10/30 to 20010, 0/20000 to 40010", () => {
    means.tabulate_peak(spike, thirty).table
  })
}

// The values never fall, apart from their noise.
fn time_every_kind(label: Str, values: [Int], limits: Limits) {
  hill = values + values.reversed()
  for direction in Direction.all {
    slope = if direction == :rising { hill[..values.size] } else { hill[values.size..] }
    about = "{label}, {direction}"
    _ = quickly("{about}, means", () => means.tabulate(mean_points(slope), direction, limits))
    _ = quickly("{about}, medians", () => medians.tabulate(median_points(slope), direction, limits))
    _ = quickly(
      "{about}, above zero",
      () => means.tabulate_above_zero(mean_points(slope), direction, limits),
    )
  }

  _ = quickly("{label}, peak, means", () => means.tabulate_peak(mean_points(hill), limits).table)
  _ = quickly(
    "{label}, peak, medians",
    () => medians.tabulate_peak(median_points(hill), limits).table,
  )
  _ = quickly(
    "{label}, peak, above zero",
    () => means.tabulate_peak_above_zero(mean_points(hill), limits).table,
  )
}

fn main() {
  check_known_tables()

  var rng = random.new(2)
  inputs = [
    ("failures", study()),
    (
      "costs",
      List.filled_by(50_000, at => if rng.below(50_000) < at - 20_000 {
        rng.below(1 << 30)
      } else {
        0
      }),
    ),
    ("ratings", List.filled_by(50_000, at => 1 + at / 10_000)),
    ("noisy ratings", List.filled_by(50_000, at => (at / 10_000 + rng.below(3)).clamp(1, 5))),
    ("even splits", List.filled_by(50_000, at => 2 * (at / 10_000) + 1 - at % 2)),
    ("noisy stairs", List.filled_by(50_000, at => at / 2000 + rng.below(5))),
  ]

  for (label, values) in inputs {
    time_every_kind("{label}, no limits", values, Limits {})
    time_every_kind("{label}, both limits", values, Limits { ..thirty, max_bands: 4 })
  }
}
