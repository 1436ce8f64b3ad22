# isotonic
Pools adjacent items into blocks until the blocks' summaries only rise or only fall, or rise to one peak and then fall. This is isotonic regression, by exact weighted means, weighted medians or a rule of your own.

Add it to a Stet project with `stet add DIR stats/isotonic`, where DIR is this folder. demo/main.stet is a longer example.

```stet
import stats/isotonic/means { Point }

fn main() {
  // Age, failures and units. The measured rates are 2%, 7.5%, 3.3% and 24%.
  points = [
    Point.of_total(1, 1, 50),
    Point.of_total(2, 3, 40),
    Point.of_total(3, 1, 30),
    Point.of_total(4, 6, 25),
  ]

  fit = means.fit(points, :rising)
  Console.print("{fit.fitted()}")  // [1/50, 4/70, 4/70, 6/25]
  for block in fit.blocks {
    percent = 100.0 * block.summary.to_float()
    Console.print("from age {points[block.start].position}: {percent.to_fixed(1)}%")
  }
}
```

| Summary | Items | One direction | One peak |
|-|-|-|-|
| Mean, as an exact `total / weight` | `means.Point.of(position, value, weight)` or `.of_total(position, total, weight)` | `means.fit(points, direction)` | `means.fit_peak(points)` |
| Lower median, as an Int | `medians.Point.of(position, value, weight)` | `medians.fit(points, direction)` | `medians.fit_peak(points)` |
| Your own | Any type | `isotonic.pool(items, direction, rule)` | `peaks.pool(items, rule)` |

- A direction is `:rising` or `:falling`. Neighbors with equal summaries follow both, and aren't pooled.
- A `Fit` has `blocks`, each with a `summary` of the items in `start..end`. Its `fitted()` gives that summary for each item.
- A `Peak` has a `fit`, and `top`, the index of its highest block, or none if there are no items.
- Positions can be of any ordered type, such as Int, F64 or Text. Sort the items by position first, or the call fails with `Unsorted`.
- Values, totals and weights are Ints, which keeps the results exact. Give fractions in a smaller unit, such as cents. `Point.of`'s weight is 1 if you leave it out.
- A weight under 1, or weights that add up to more than an Int holds, fail with a `WeightError`.

## Your own rule
A `Rule` says where an item is, and how to summarize, combine and compare groups. `summarize` and `combine` may fail, and their failure is passed on. To choose a peak, it's also a `PeakRule`, which gives a block's error as an Int, an F64 or a `Cost` of your own. Errors that add up to NaN fail with `NanError`. If a rule is only safe on some items, it can say which in `accepts`. That's checked on every call, which panics if it's false.

You get the best peak if each summary is the value with the least error for its group, and the error is convex, as it is for means, medians, quantiles and the rule below. **With any other rule, such as a smoothed rate, a better peak may be missed without warning.** F64 errors are added up exactly, but rounding inside your own `error` can still change the peak, so subtract any large offset from your values first.

```stet
import stats/isotonic { Rule }
import stats/isotonic/peaks { PeakRule }

data Demand { hour: Int, staff: Int }
data Shift { hours: Int, staff: Int }

// Always has enough staff, and pays for as few hours as it can.
type Staffing {}

Staffing is Rule, PeakRule {
  fn position(self, item: Demand) -> Int { item.hour }
  fn summarize(self, item: Demand) -> Shift { Shift { hours: 1, staff: item.staff } }

  fn combine(self, take earlier: Shift, take later: Shift) -> Shift {
    Shift { hours: earlier.hours + later.hours, staff: max(earlier.staff, later.staff) }
  }

  fn is_below(self, a: Shift, b: Shift) -> Bool { a.staff < b.staff }
  fn error(self, summary: Shift) -> Int { summary.hours * summary.staff }
}

fn main() {
  needed = [2, 1, 5, 1, 3, 1]
  day = List.filled_by(needed.size, hour => Demand { hour, staff: needed[hour] })
  peak = peaks.pool(day, Staffing {})
  Console.print("{peak.fit.fitted().map(shift => shift.staff)}")  // [2, 2, 5, 3, 3, 1]
}
```

## Speed
Pooling takes a linear number of your rule's steps, and choosing a peak adds O(n log n). A million noisy points took about 15 ms by means and 0.2 s with a peak, and 0.8 s by medians and 2 s with a peak. The slowest input that we could devise for that size took 5 s.

## What's proved
For `means`, `medians`, and a rule whose answers come from arbitrary tables (proved.stet), in one direction or with a peak:
- The blocks are consecutive, and every item is in exactly one.
- Items at the same position share a block.
- The blocks follow the direction, or rise as far as `top` and then fall. For a peak by your own rule, that needs an `is_below` that never puts two summaries each below the other.

For `means` and `medians`, where another fit may have any fractions as its values, but only one at each position:
- With means, each block has exactly the total and the weight of its points. With medians, its summary is their lower weighted median.
- No fit in the same direction has a smaller weighted squared error than `means.fit`'s, or a smaller weighted absolute error than `medians.fit`'s.
- No fit with one peak has a smaller absolute error than `medians.fit_peak`'s, and none that's as good starts its falling part earlier.
- The same goes for `means.fit_peak` and squared error, **provided that its shortcut in floats is right**, which is only tested (see below).
- `fit` and `fit_peak` always end, and are refused only for unsorted points or too much weight. They never panic, if they have enough memory and stack.

It's also proved that `fitted()` gives each item its block's summary.

The proofs are checked for Int positions, and `fitted()` for Int summaries. To prove one for your own types, put the claim on your function that calls the package. With a rule of your own, they're about the calls that return.

`stet add` still counts guards and calls of `panic`, since it doesn't read these proofs. Those checks stay in the program, but no fit by means or medians can fail one.

## What's only tested
- **The shortcut in floats.** `means.fit_peak` compares two errors in floats, and goes on to exact fractions if they're close. The exact code is proved. That the floats never decide wrongly is tested against it, including near ties over 40,000 blocks.
- **`Mean.to_float`** returns the nearest float and doesn't panic. That's tested against exact fractions.
- **Pooling by your own rule** gives each block the summary of its own items.
- **Equal neighbors stay apart, and a refusal gives the right reason** and index.
- **A peak by your own rule** has the least error, on the condition under "Your own rule", and its errors never add up to NaN. That's tested on sample rules, with F64 errors of every size. To prove that yours gets the best peak, show that it meets `peaks.is_sound` and `peaks.compares_exactly`, as proofs/median_peak.stet does. That can't be shown for F64 errors.
- **Stack and speed.** The recursions halve their input or go down a number's 64 bits, but no bound on their depth or time is proved. test/large.stet runs 100,000 points in awkward shapes.

Fits by means and medians are also compared with slow, plain versions on generated inputs, including the largest values and weights.
