#!/bin/sh
# Releases a program that claims every table's rules for functions of its own. Run it from the
# package's folder.
. test/support/user.sh
start_project tool empty

expect_release 6 <<'END'
import stats/isotonic { Direction }
import stats/isotonic/bands { Limits, Table }
import stats/isotonic/means { Mean }
import stats/isotonic/medians

fn by_means(points: [means.Point<Int>], direction: Direction, limits: Limits) -> Table<Int, Mean> {
  claim succeeds == means.can_tabulate(points, limits)
  claim if succeeds {
    means.is_best_table(points, means.fit(points, direction).blocks, limits, result)
      and means.follows(result.blocks(), direction)
  }

  means.tabulate(points, direction, limits)
}

fn peak_by_means(points: [means.Point<Int>], limits: Limits) -> Table<Int, Mean> {
  claim succeeds == means.can_tabulate(points, limits)
  claim if succeeds {
    means.is_best_table(points, means.fit_peak(points).fit.blocks, limits, result)
  }

  means.tabulate_peak(points, limits).table
}

fn above_zero(points: [means.Point<Int>], direction: Direction, limits: Limits) -> Table<Int, Mean> {
  claim succeeds == means.can_tabulate_above_zero(points, limits)
  claim if succeeds {
    means.is_best_above_zero(points, means.fit(points, direction).blocks, limits, result)
      and means.follows(result.blocks(), direction)
  }

  means.tabulate_above_zero(points, direction, limits)
}

fn peak_above_zero(points: [means.Point<Int>], limits: Limits) -> Table<Int, Mean> {
  claim succeeds == means.can_tabulate_above_zero(points, limits)
  claim if succeeds {
    means.is_best_above_zero(points, means.fit_peak(points).fit.blocks, limits, result)
  }

  means.tabulate_peak_above_zero(points, limits).table
}

fn by_medians(points: [medians.Point<Int>], direction: Direction, limits: Limits) -> Table<Int, Int> {
  claim succeeds == medians.can_tabulate(points, limits)
  claim if succeeds {
    medians.is_best_table(points, medians.fit(points, direction).blocks, limits, result)
      and medians.follows(result.blocks(), direction)
  }

  medians.tabulate(points, direction, limits)
}

fn peak_by_medians(points: [medians.Point<Int>], limits: Limits) -> Table<Int, Int> {
  claim succeeds == medians.can_tabulate(points, limits)
  claim if succeeds {
    medians.is_best_table(points, medians.fit_peak(points).fit.blocks, limits, result)
  }

  medians.tabulate_peak(points, limits).table
}

fn main() {
  (mean_points, median_points) = ([means.Point.of(1, 3)], [medians.Point.of(1, 3)])
  limits = Limits {}
  sizes = [
    by_means(mean_points, :rising, limits).bands.size,
    peak_by_means(mean_points, limits).bands.size,
    above_zero(mean_points, :rising, limits).bands.size,
    peak_above_zero(mean_points, limits).bands.size,
    by_medians(median_points, :rising, limits).bands.size,
    peak_by_medians(median_points, limits).bands.size,
  ]

  Console.print("{sizes.sum()}")
}
END
