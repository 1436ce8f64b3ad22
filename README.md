# isotonic
Failure rates ought to climb with age, but small samples make the measured rates wobble. This package pools neighbors that are out of order into blocks, until the values only rise, only fall, or rise to one peak and then fall. That's called isotonic regression.

It can pool by exact weighted means, by weighted medians or by a rule of your own. It can also turn a fit by means or medians into a short table that you can publish.

## Your first fit
Make a project and add the package. DIR is the folder that this README is in.

```sh
stet new rates tool empty
cd rates
stet add DIR stats/isotonic
```

Put this in src/main.stet, in place of what's there:

```stet
import stats/isotonic/means { Point }

fn main() {
  // Age, failures and units. The measured rates are 2%, 7.5%, 3.3% and 24%.
  points = [
    Point.of_total(1, 1, 50),
    Point.of_total(2, 3, 40),
    Point.of_total(3, 1, 30),
    Point.of_total(4, 6, 25),
  ]

  fit = means.fit(points, :rising)
  Console.print("{fit.fitted()}")
  for block in fit.blocks {
    percent = 100.0 * block.summary.to_float()
    Console.print("from age {points[block.start].position}: {percent.to_fixed(1)}%")
  }
}
```

Then `stet run` prints this. Ages 2 and 3 were out of order, so they now share a rate.

```text
[1/50, 4/70, 4/70, 6/25]
from age 1: 2.0%
from age 2: 5.7%
from age 4: 24.0%
```

demo/main.stet is a longer example.

## Fits
| Summary | Items | One direction | One peak |
|-|-|-|-|
| Mean, as an exact `total / weight` | `means.Point.of(position, value, weight)` or `.of_total(position, total, weight)` | `means.fit(points, direction)` | `means.fit_peak(points)` |
| Lower median, as an Int | `medians.Point.of(position, value, weight)` | `medians.fit(points, direction)` | `medians.fit_peak(points)` |
| Your own | Any type | `isotonic.pool(items, direction, rule)` | `peaks.pool(items, rule)` |

- A direction is `:rising` or `:falling`. Equal neighbors follow both, and aren't pooled.
- A `Fit` has `blocks`, each with a `summary` of the items in `start..end`. Its `fitted()` gives that summary for each item.
- A `Peak` has a `fit`, and `top`, the index of its highest block. No items give no blocks, and no `top`.
- Positions can be of any ordered type. **Sort the items by position first,** or the call fails with `Unsorted`. So it does for a position that holds a NaN anywhere, unless that's the only item.
- Values, totals and weights are Ints, so give fractions in a smaller unit, such as cents. `Point.of`'s weight is 1 if you leave it out.
- A weight under 1, or weights that add up to more than an Int holds, fail with a `WeightError`.

## Tables of bands
`means.tabulate(points, direction, limits)` groups a fit's blocks into a table. `means.tabulate_peak(points, limits)` gives a `table` with one peak, and `top`, the index of its highest band. `medians` has both too.

```stet
import stats/isotonic/bands { Limits }
import stats/isotonic/means { Point }

fn main() {
  // Age, failures and units. In a plain fit, two units would set the last rate at 100%.
  study = [(1, 0, 50), (2, 0, 40), (3, 3, 40), (4, 1, 30), (6, 6, 25), (8, 3, 10), (9, 2, 2)]
  points = study.map(((age, failures, units)) => Point.of_total(age, failures, units))

  // Prints "1 to 2: 0/90", "3 to 4: 4/70" and "6 to 9: 11/37".
  rates = means.tabulate(points, :rising, Limits { min_weight: 30, max_bands: 4 })
  for band in rates.bands {
    Console.print("{band.first_position} to {band.last_position}: {band.summary}")
  }

  if rates.look_up(10) is some(found) {
    Console.print("{found.band.summary}, {found.place} the range")  // 11/37, above the range
  }
}
```

- A `Band` is one or more whole blocks. It has the items in `start..end`, and their `first_position`, `last_position`, `weight` and `summary`.
- You can leave out either limit, or the whole argument. Meeting a limit exactly is allowed.
- You get the grouping with the least error that the limits allow. Ties go to the fewest bands, and then to the table whose first band ends earliest, then its second, and so on. So neighboring bands never have equal values.
- `look_up` gives the last `band` that starts at or before your position, or else the first, and its `index`. Its `place` is `:below`, `:within` or `:above` the whole table's range, whose ends count as within. A position that holds a NaN, or an empty table, gives none.
- A limit under 1 fails with a `LimitError`. After that, points fail as they would in a fit, and then with `TooLight` if together they weigh less than `min_weight`. No points give an empty table, with no `top`.

### No rate of zero
A published rate of 0 says that those units can't fail. `means.tabulate_above_zero` and `means.tabulate_peak_above_zero` take the same arguments, and also keep every band's total above zero. The example would then give "1 to 4: 4/160" and "6 to 9: 11/37". Medians have no totals, so they have no such functions.

- Each band of the ordinary table whose total is zero or less is joined to its higher neighbor, the lowest first.
- **If another grouping has less error, you get the best one instead.** Values 0, 10, 11 in at most 2 bands give 10/2 and 11/1, where joining would give 21/3.
- The joined table wins a tie, so here neighbors can be equal. Values 0, 4, 2 with a peak give 4/2 and 2/1, and `top` is the earlier one.
- After the other refusals, points whose total is zero or less fail with `means.TotalNotPositive`. No points still give an empty table.

## Your own rule
A `Rule` says where an item is, and how to summarize, combine and compare groups. To choose a peak, it's also a `PeakRule`, which gives a block's error as an Int, an F64 or a `Cost` of your own.

```stet
import stats/isotonic { Rule }
import stats/isotonic/peaks { PeakRule }

data Demand { hour: Int, staff: Int }
data Shift { hours: Int, staff: Int }

// Always has enough staff, and pays for as few hours as it can.
type Staffing {}

Staffing is Rule, PeakRule {
  fn position(self, item: Demand) -> Int { item.hour }
  fn summarize(self, item: Demand) -> Shift { Shift { hours: 1, staff: item.staff } }

  fn combine(self, take earlier: Shift, take later: Shift) -> Shift {
    Shift { hours: earlier.hours + later.hours, staff: max(earlier.staff, later.staff) }
  }

  fn is_below(self, a: Shift, b: Shift) -> Bool { a.staff < b.staff }
  fn error(self, summary: Shift) -> Int { summary.hours * summary.staff }
}

fn main() {
  needed = [2, 1, 5, 1, 3, 1]
  day = List.filled_by(needed.size, hour => Demand { hour, staff: needed[hour] })
  peak = peaks.pool(day, Staffing {})
  Console.print("{peak.fit.fitted().map(shift => shift.staff)}")  // [2, 2, 5, 3, 3, 1]
}
```

- You get the best peak if each summary is the value with the least error for its group, and the error is convex, as it is for means, medians, quantiles and this rule. **With any other rule, such as a smoothed rate, a better peak may be missed without warning.**
- F64 errors are added up exactly, but rounding inside your own `error` can still change the peak, so subtract any large offset from your values first. Errors that add up to NaN fail with `NanError`.
- `summarize` and `combine` may fail, and their failure is passed on.
- A rule may say which items it's safe on in `accepts`, and which pairs of summaries in `can_combine`. Both are checked on every call, which panics if one is false.

## Speed
Pooling takes a linear number of your rule's steps, and choosing a peak adds O(n log n). A million noisy points took about 15 ms by means and 0.2 s with a peak, and 0.8 s by medians and 2 s with a peak. Near ties are slower: a peak by means took 12 to 17 s for a million points, where point i had the total i + 10^12 and the weight i + 1 + 10^12.

A table's time grows with **the square of the number of places where a band could end,** times `max_bands` if you give it. A band can end wherever the fitted value changes, between equal blocks within `min_weight` of such a change, and by medians at a few more places. Memory grows with the points, and with the places times `max_bands`.

A table of a million points in 300 blocks took 0.1 s by means and 4 s by medians, and one of 1,000 different points in at most 20 bands took under a second. A table above zero takes up to twice as long. A million lookups took about 10 ms.

Nothing is refused for its size, but **these tables can take minutes:**
- The fit has tens of thousands of different values.
- The least weight spans thousands of blocks in long runs of equal values. At 1,000 blocks, that took 6 to 8 s. Use fewer, heavier points if you can.
- `max_bands` is in the hundreds. No limit at all is far quicker.
- By medians, thousands of equal blocks lie between lower and higher ones, and hold very many values that are scattered on both sides. Rounding the values helps.

## What's proved
The proofs are for Int positions. For fits and tables by means or medians, they say this:
- The blocks or bands are consecutive, hold every item once, and never split a position. They follow the direction, or rise as far as `top` and then fall.
- Each has its points' exact total and weight, or their lower weighted median. A band also has their weight, and their first and last position.
- No fit of the same shape that gives each position one value has a smaller weighted error: squared for means, and absolute for medians. No peak that's as good starts its falling part earlier. **For `means.fit_peak`, these assume that its shortcut in floats is right,** which is only tested.
- A table meets your limits, including totals above zero. No other grouping of the fit's blocks within them has a smaller error, though a table that split a block might.
- Every call ends, and is only refused for the reasons above. None panics, given enough memory and stack, although `stet add` still counts the package's guards and panics.

It's also proved that `look_up` gives the answer described above and never panics, and, for Int summaries, that `fitted()` gives each item its block's summary.

For a rule of your own, just the first point is proved, on a stand-in rule with Int summaries that may give any answers. A peak's shape needs an `is_below` that never puts two summaries each below the other. Nothing says that your rule returns, or never panics.

## What's only tested
Tests compare fits and tables with slow, plain versions on generated inputs. They alone cover the following:
- `means.fit_peak` compares errors in floats unless they're close, and the floats never decide wrongly.
- `Mean.to_float` gives the nearest float, and doesn't panic.
- A fit's equal neighbors stay apart, the right table wins a tie, and a table above zero is the joined one when it should be.
- A refusal gives the right reason and numbers.
- Positions that aren't Ints work too, and NaNs are treated as described.
- Your own rule gives each block its own items' summary, and finds the best peak on the condition above, whose errors don't add up to NaN. To prove that your peak is best, meet `peaks.is_sound` and `peaks.compares_exactly`, as proofs/median_peak.stet does. F64 errors can't.
- Large inputs are quick and fit on the stack, and programs are released as described below.

## Releasing a program that uses it
**Your other claims aren't affected.** If your program has any claim, and makes a table or uses medians, its first release can take half a minute longer to repeat some of the package's proofs.

**To rely on a rule that's proved above,** put the claim on your function that calls the package. That works with Int positions, and has also worked with F64, Text and tuple positions. **It may fail if your positions are lists, or if your rule uses a port,** as one that logs does. Then make yours a `tested claim`.

**A program that says `must not panic` is refused if it calls `medians.fit`, chooses a peak or makes a table,** since the depth of their recursions isn't proved. It can call `means.fit`, or `isotonic.pool` with a rule that can't panic. For the others, write `must only panic explicitly` instead, and begin `main` with `claim never panics except ["deep recursion"]`. Together they rule out every panic but running out of stack or memory. `must terminate` refuses tables and medians too.

To change the package itself, start with AGENTS.md.
