#!/bin/sh
# Releases a program that has no claim, which mustn't have to prove anything. It would if a function
# with a `proved require` were `pub` and not `internal` (RELEASES.md, rule 1).
. test/support/user.sh
start_project tool empty

expect_release '3/1 4' 5/2 5/2 <<'END'
import stats/isotonic/means
import stats/isotonic/medians

fn main() {
  position: List<F64> = [0.5]
  by_mean = means.tabulate([means.Point.of(position, 3)], :rising)
  by_median = medians.tabulate_peak([medians.Point.of(position, 4)]).table
  if by_mean.look_up(position) is some(mean) and by_median.look_up(position) is some(median) {
    Console.print("{mean.band.summary} {median.band.summary}")
  }

  zero_first = [means.Point.of(position, 0), means.Point.of(position + [1.5], 5)]
  Console.print("{means.tabulate_above_zero(zero_first, :rising).bands[0].summary}")
  Console.print("{means.tabulate_peak_above_zero(zero_first).table.bands[0].summary}")
}
END

if stet release 2>&1 | grep '^Proved'; then exit 1; fi
