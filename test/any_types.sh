#!/bin/sh
# Releases a program that has a claim of its own, and calls every fit and table with positions and
# rules that the prover can say little about. It fails if that makes a release depend on any proof
# about a user's types (RELEASES.md, rules 2 and 3).
. test/support/user.sh
start_project tool empty

expect_release 0 9 9 9 9 9 9 9 9 2 <<'END'
import stats/isotonic { Rule }
import stats/isotonic/means
import stats/isotonic/medians
import stats/isotonic/peaks { Cost, PeakRule }

fn capped(n: Int) -> Int {
  claim result <= 10

  min(10, n)
}

fn call_everything<Position: Ordered + Copy>(position: Position) {
  (by_mean, by_median) = ([means.Point.of(position, 3)], [medians.Point.of(position, 3)])
  table = means.tabulate(by_mean, :rising)
  sizes = [
    means.fit(by_mean, :rising).fitted().size,
    means.fit_peak(by_mean).fit.blocks.size,
    table.bands.size,
    table.look_up(position)?.band.end else 0,
    means.tabulate_peak(by_mean).table.bands.size,
    means.tabulate_above_zero(by_mean, :rising).bands.size,
    means.tabulate_peak_above_zero(by_mean).table.bands.size,
    medians.tabulate(by_median, :rising).bands.size,
    medians.tabulate_peak(by_median).table.bands.size,
  ]

  Console.print("{sizes.count(size => size == 1)}")
}

data Outline { height: F32, parts: List<Outline> }
Outline is Ordered

// No claim can call these methods, since they use ports.
type Chatty {}
data Loss { amount: F64 }

Chatty is Rule, PeakRule {
  fn position(self, item: F64) -> List<F64> { [item + F64(Random.below(1))] }
  fn summarize(self, item: F64) -> F64 { logged(item) }
  fn combine(self, take earlier: F64, take later: F64) -> F64 { logged(earlier + later) }
  fn is_below(self, a: F64, b: F64) -> Bool { logged(a) < b }
  fn error(self, summary: F64) -> Loss { Loss { amount: logged(summary) } }
}

Loss is Cost {
  fn adds_up_to_less(a: [Loss], b: [Loss]) -> Bool {
    logged(a.sum(loss => loss.amount)) < b.sum(loss => loss.amount)
  }
}

fn logged(number: F64) -> F64 {
  Log.line("{number}")
  number
}

fn main() {
  Console.print("{capped(Env.args().size)}")
  call_everything(1)
  call_everything(0.5)
  call_everything<Text>("one")
  call_everything((1, 0.5))
  call_everything<List<F64>>([0.5])
  call_everything<List<List<F64>>>([[0.5]])
  call_everything(Outline { height: 0.5, parts: [] })
  call_everything(())

  items = [0.5]
  fit = isotonic.pool(items, :rising, Chatty {})
  Console.print("{fit.blocks.size + peaks.pool(items, Chatty {}).fit.blocks.size}")
}
END
