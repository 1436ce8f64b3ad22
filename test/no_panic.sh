#!/bin/sh
# Releases programs that mustn't panic, as README.md says to write them (RELEASES.md, rule 4).
. test/support/user.sh
start_project tool empty

expect_release 1 <<'END'
must not panic

import stats/isotonic/means { Point }

fn main() {
  Console.print("{means.fit([Point.of(0, 3), Point.of(1, 1)], :rising).blocks.size}")
}
END

expect_release 1 <<'END'
must only panic explicitly

import stats/isotonic/medians { Point }

fn main() {
  claim never panics except ["deep recursion"]

  Console.print("{medians.fit([Point.of(0, 3), Point.of(1, 1)], :rising).blocks.size}")
}
END

expect_release 1 <<'END'
must not panic

import stats/isotonic { Rule }

type Most {}

Most is Rule {
  fn position(self, item: (Int, Int)) -> Int { item.0 }
  fn summarize(self, item: (Int, Int)) -> Int { item.1 }
  fn combine(self, take earlier: Int, take later: Int) -> Int { max(earlier, later) }
  fn is_below(self, a: Int, b: Int) -> Bool { a < b }
}

fn main() { Console.print("{isotonic.pool([(0, 3), (1, 1)], :rising, Most {}).blocks.size}") }
END
