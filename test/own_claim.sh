#!/bin/sh
# Releases programs that make a table, and have a claim that has nothing to do with it.
. test/support/user.sh

# The starter has such a claim.
start_project tool
sed -e '1,/^import/s|^import|import stats/isotonic/means\
import|' -e 's|^fn main.*{$|&\
  _ = means.tabulate_above_zero([means.Point.of(1, 3)], :rising)|' src/main.stet > edited
mv edited src/main.stet
grep -q tabulate_above_zero src/main.stet
stet release

# Takes a position, and an expression for a table of `points`.
release_table() {
  expect_release 0 1 <<END
import stats/isotonic/means

fn capped(n: Int) -> Int {
  claim result <= 10

  min(10, n)
}

fn main() {
  Console.print("{capped(Env.args().size)}")
  points = [means.Point.of($1, 3)]
  Console.print("{$2.bands.size}")
}
END
}

release_table 1 'means.tabulate_above_zero(points, :rising)'
release_table 1 'means.tabulate_peak_above_zero(points).table'
release_table 0.5 'means.tabulate_above_zero(points, :rising)'
release_table '[0.5].list()' 'means.tabulate(points, :rising)'
