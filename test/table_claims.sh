#!/bin/sh
# Releases programs that claim a table's rule for a function of their own. A user doesn't get
# proofs/found, so this fails if one of the package's proofs can't be found again
# (RELEASES.md, rule 5).
. test/support/user.sh
start_project tool empty

expect_release 1 <<'END'
import stats/isotonic/bands { Table }
import stats/isotonic/means { Mean, Point }

fn publish(points: [Point<Int>]) -> Table<Int, Mean> {
  claim if succeeds {
    every band in result.bands { band.summary.total > 0 }
  }

  means.tabulate_above_zero(points, :rising)
}

fn main() { Console.print("{publish([Point.of(1, 3)]).bands.size}") }
END

expect_release 1 <<'END'
import stats/isotonic/bands { Limits, Table }
import stats/isotonic/medians { Point }

fn publish(points: [Point<Int>]) -> Table<Int, Int> {
  claim if succeeds { result.bands.size <= 4 }

  medians.tabulate(points, :rising, Limits { max_bands: 4 })
}

fn main() { Console.print("{publish([Point.of(1, 3)]).bands.size}") }
END
