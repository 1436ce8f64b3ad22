#!/bin/sh
# Releases a program that claims every table's rules for functions of its own, and one that claims
# that no call panics. Run it from the package's folder.
. test/support/user.sh
start_project tool empty

expect_release 6 <<'END'
import stats/isotonic { Direction }
import stats/isotonic/bands { Limits, Table }
import stats/isotonic/means { Mean }
import stats/isotonic/medians

fn by_means(points: [means.Point<Int>], direction: Direction, limits: Limits) -> Table<Int, Mean> {
  claim succeeds == means.can_tabulate(points, limits)
  claim if succeeds {
    means.is_best_table(points, means.fit(points, direction).blocks, limits, result)
      and means.follows(result.blocks(), direction)
  }

  means.tabulate(points, direction, limits)
}

fn peak_by_means(points: [means.Point<Int>], limits: Limits) -> Table<Int, Mean> {
  claim succeeds == means.can_tabulate(points, limits)
  claim if succeeds {
    means.is_best_table(points, means.fit_peak(points).fit.blocks, limits, result)
  }

  means.tabulate_peak(points, limits).table
}

fn above_zero(points: [means.Point<Int>], direction: Direction, limits: Limits) -> Table<Int, Mean> {
  claim succeeds == means.can_tabulate_above_zero(points, limits)
  claim if succeeds {
    means.is_best_above_zero(points, means.fit(points, direction).blocks, limits, result)
      and means.follows(result.blocks(), direction)
  }

  means.tabulate_above_zero(points, direction, limits)
}

fn peak_above_zero(points: [means.Point<Int>], limits: Limits) -> Table<Int, Mean> {
  claim succeeds == means.can_tabulate_above_zero(points, limits)
  claim if succeeds {
    means.is_best_above_zero(points, means.fit_peak(points).fit.blocks, limits, result)
  }

  means.tabulate_peak_above_zero(points, limits).table
}

fn by_medians(points: [medians.Point<Int>], direction: Direction, limits: Limits) -> Table<Int, Int> {
  claim succeeds == medians.can_tabulate(points, limits)
  claim if succeeds {
    medians.is_best_table(points, medians.fit(points, direction).blocks, limits, result)
      and medians.follows(result.blocks(), direction)
  }

  medians.tabulate(points, direction, limits)
}

fn peak_by_medians(points: [medians.Point<Int>], limits: Limits) -> Table<Int, Int> {
  claim succeeds == medians.can_tabulate(points, limits)
  claim if succeeds {
    medians.is_best_table(points, medians.fit_peak(points).fit.blocks, limits, result)
  }

  medians.tabulate_peak(points, limits).table
}

fn main() {
  (mean_points, median_points) = ([means.Point.of(1, 3)], [medians.Point.of(1, 3)])
  limits = Limits {}
  sizes = [
    by_means(mean_points, :rising, limits).bands.size,
    peak_by_means(mean_points, limits).bands.size,
    above_zero(mean_points, :rising, limits).bands.size,
    peak_above_zero(mean_points, limits).bands.size,
    by_medians(median_points, :rising, limits).bands.size,
    peak_by_medians(median_points, limits).bands.size,
  ]

  Console.print("{sizes.sum()}")
}
END

expect_release '2 2 1' '1 1 1' '2 2 2' <<'END'
must only panic explicitly

import stats/isotonic/means
import stats/isotonic/medians

fn main() {
  claim never panics except ["deep recursion"]

  by_mean = [means.Point.of(0, 3), means.Point.of(1, 1)]
  by_median = [medians.Point.of(0, 3), medians.Point.of(1, 1)]
  show(
    means.fit_peak(by_mean).fit.blocks.size,
    medians.fit_peak(by_median).fit.blocks.size,
    medians.fit(by_median, :rising).blocks.size,
  )
  show(
    means.tabulate(by_mean, :rising).bands.size,
    means.tabulate_above_zero(by_mean, :rising).bands.size,
    medians.tabulate(by_median, :rising).bands.size,
  )
  show(
    means.tabulate_peak(by_mean).table.bands.size,
    means.tabulate_peak_above_zero(by_mean).table.bands.size,
    medians.tabulate_peak(by_median).table.bands.size,
  )
}

fn show(a: Int, b: Int, c: Int) { Console.print("{a} {b} {c}") }
END
