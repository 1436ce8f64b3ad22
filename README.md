# isotonic
Pools adjacent items into blocks until the blocks' summaries only rise or only fall, or rise to one peak and then fall. This is isotonic regression, by exact weighted means, weighted medians or a rule of your own. A fit by means or medians can also be made into a short table of bands.

Add it to a Stet project with `stet add DIR stats/isotonic`, where DIR is this folder. demo/main.stet is a longer example.

```stet
import stats/isotonic/means { Point }

fn main() {
  // Age, failures and units. The measured rates are 2%, 7.5%, 3.3% and 24%.
  points = [
    Point.of_total(1, 1, 50),
    Point.of_total(2, 3, 40),
    Point.of_total(3, 1, 30),
    Point.of_total(4, 6, 25),
  ]

  fit = means.fit(points, :rising)
  Console.print("{fit.fitted()}")  // [1/50, 4/70, 4/70, 6/25]
  for block in fit.blocks {
    percent = 100.0 * block.summary.to_float()
    Console.print("from age {points[block.start].position}: {percent.to_fixed(1)}%")
  }
}
```

| Summary | Items | One direction | One peak |
|-|-|-|-|
| Mean, as an exact `total / weight` | `means.Point.of(position, value, weight)` or `.of_total(position, total, weight)` | `means.fit(points, direction)` | `means.fit_peak(points)` |
| Lower median, as an Int | `medians.Point.of(position, value, weight)` | `medians.fit(points, direction)` | `medians.fit_peak(points)` |
| Your own | Any type | `isotonic.pool(items, direction, rule)` | `peaks.pool(items, rule)` |

- A direction is `:rising` or `:falling`. Neighbors with equal summaries follow both, and aren't pooled.
- A `Fit` has `blocks`, each with a `summary` of the items in `start..end`. Its `fitted()` gives that summary for each item.
- A `Peak` has a `fit`, and `top`, the index of its highest block, or none if there are no items.
- Positions can be of any ordered type, such as Int, F64 or Text. Sort the items by position first, or the call fails with `Unsorted`. So it does for a position that holds a NaN anywhere, unless that's the only item.
- Values, totals and weights are Ints, which keeps the results exact. Give fractions in a smaller unit, such as cents. `Point.of`'s weight is 1 if you leave it out.
- A weight under 1, or weights that add up to more than an Int holds, fail with a `WeightError`.

## Tables of bands
`means.tabulate(points, direction, limits)` groups the blocks of a fit into a table that you can publish and look positions up in. `means.tabulate_peak(points, limits)` gives a `table` with one peak, and `top`, the index of its highest band. `medians` has both too.

```stet
import stats/isotonic/bands { Limits }
import stats/isotonic/means { Point }

fn main() {
  // Age, failures and units. In a plain fit, two units would set the last rate at 100%.
  study = [(1, 0, 50), (2, 0, 40), (3, 3, 40), (4, 1, 30), (6, 6, 25), (8, 3, 10), (9, 2, 2)]
  points = study.map(((age, failures, units)) => Point.of_total(age, failures, units))

  // Prints "1 to 2: 0/90", "3 to 4: 4/70" and "6 to 9: 11/37".
  rates = means.tabulate(points, :rising, Limits { min_weight: 30, max_bands: 4 })
  for band in rates.bands {
    Console.print("{band.first_position} to {band.last_position}: {band.summary}")
  }

  if rates.look_up(10) is some(found) {
    Console.print("{found.band.summary}, {found.place} the range")  // 11/37, above the range
  }
}
```

- A `Band` is one or more whole blocks. It has the items in `start..end`, their `first_position` and `last_position`, their `weight` and their `summary`.
- `Limits` has a `min_weight` for every band, and `max_bands`. Leave out either one, or the whole argument. Meeting a limit exactly is allowed.
- You get the grouping with the least weighted error that the limits allow: squared for means, and absolute for medians. Ties go to the fewest bands, and then to the table whose first band ends earliest, then its second, and so on. So neighboring bands never have equal values.
- `look_up` gives the last `band` whose first position is at or before yours, or else the first band, along with its `index`. Its `place` is `:below`, `:within` or `:above` the whole table's range, whose ends count as within. A NaN position or an empty table gives none.
- A limit under 1 fails with a `LimitError`. After that, points fail as they would in a fit, and then with `TooLight` if together they weigh less than `min_weight`. No points give an empty table, whose `top` is none.

### No rate of zero
A published rate of 0 says that those units can't fail. `means.tabulate_above_zero` and `means.tabulate_peak_above_zero` take the same arguments as the two above, and add one more limit: every band's total is above zero. Medians have no totals, so they have no such functions.

```stet
import stats/isotonic/bands { Limits }
import stats/isotonic/means { Point }

fn main() {
  study = [(1, 0, 50), (2, 0, 40), (3, 3, 40), (4, 1, 30), (6, 6, 25), (8, 3, 10), (9, 2, 2)]
  points = study.map(((age, failures, units)) => Point.of_total(age, failures, units))

  // Prints "1 to 4: 4/160" and "6 to 9: 11/37".
  rates = means.tabulate_above_zero(points, :rising, Limits { min_weight: 30 })
  for band in rates.bands {
    Console.print("{band.first_position} to {band.last_position}: {band.summary}")
  }
}
```

- A band whose total is zero or less is joined to its higher neighbor, the lowest band first, until none is left. Lookups and `top` refer to the table that you get.
- **You still get the least error that your limits allow.** If another grouping has less than the joined table, you get the best one instead. Values 0, 10, 11 in at most 2 bands give 10/2 and 11/1, where joining would give 21/3.
- The joined table wins a tie, so here neighbors can have equal values. Values 0, 4, 2 with a peak give 4/2 and 2/1, and `top` is the earlier one.
- After the other refusals, points whose total is zero or less fail with `means.TotalNotPositive`, which has that `total`. No points still give an empty table.

## Your own rule
A `Rule` says where an item is, and how to summarize, combine and compare groups. `summarize` and `combine` may fail, and their failure is passed on. To choose a peak, it's also a `PeakRule`, which gives a block's error as an Int, an F64 or a `Cost` of your own. Errors that add up to NaN fail with `NanError`. If a rule is only safe on some items, it can say which in `accepts`. That's checked on every call, which panics if it's false. So is `can_combine`, before each two summaries are combined.

You get the best peak if each summary is the value with the least error for its group, and the error is convex, as it is for means, medians, quantiles and the rule below. **With any other rule, such as a smoothed rate, a better peak may be missed without warning.** F64 errors are added up exactly, but rounding inside your own `error` can still change the peak, so subtract any large offset from your values first.

```stet
import stats/isotonic { Rule }
import stats/isotonic/peaks { PeakRule }

data Demand { hour: Int, staff: Int }
data Shift { hours: Int, staff: Int }

// Always has enough staff, and pays for as few hours as it can.
type Staffing {}

Staffing is Rule, PeakRule {
  fn position(self, item: Demand) -> Int { item.hour }
  fn summarize(self, item: Demand) -> Shift { Shift { hours: 1, staff: item.staff } }

  fn combine(self, take earlier: Shift, take later: Shift) -> Shift {
    Shift { hours: earlier.hours + later.hours, staff: max(earlier.staff, later.staff) }
  }

  fn is_below(self, a: Shift, b: Shift) -> Bool { a.staff < b.staff }
  fn error(self, summary: Shift) -> Int { summary.hours * summary.staff }
}

fn main() {
  needed = [2, 1, 5, 1, 3, 1]
  day = List.filled_by(needed.size, hour => Demand { hour, staff: needed[hour] })
  peak = peaks.pool(day, Staffing {})
  Console.print("{peak.fit.fitted().map(shift => shift.staff)}")  // [2, 2, 5, 3, 3, 1]
}
```

## Speed
Pooling takes a linear number of your rule's steps, and choosing a peak adds O(n log n). A million noisy points took about 15 ms by means and 0.2 s with a peak, and 0.8 s by medians and 2 s with a peak. The slowest input that we could devise for that size took 5 s.

A table takes its fit's time, and then time that grows with **the square of the number of places where a band could end**, times `max_bands` if you give it. Those places are:
- Wherever the fitted value changes.
- Between equal blocks, within `min_weight` of such a change. With one unit to a point and a least weight of 30, that's up to 58 more for each change.
- By medians, a few more in a run of equal blocks that hold other values too.

So a long run of equal values costs little in itself. Medians also sort the points, and make a few passes over them for each place. Memory grows with the points, and with the places times `max_bands`.

| Table | By means | By medians |
|-|-|-|
| A million points in 300 blocks, with at most 20 bands or no limit | 0.1 s | 4 s |
| 1,000 points in 1,000 blocks, with no limit | 0.2 s | under 0.1 s |
| The same, with at most 20 bands | 0.7 s | 0.4 s |
| 100,000 units, one to a point, of which the young seldom fail, with a least weight of 30 | under 0.1 s | under 0.1 s |
| 10,000 each of five ratings in order, with a least weight of 30 and at most 4 bands | under 0.1 s | under 0.1 s |
| The same, with a least weight of 1,000 | 8 s | 6 s |

A table above zero searches twice, so it takes up to about twice as long as one by means.

Nothing is refused for its size, but ten times the places take about a hundred times as long. **These are still slow, and can take minutes:**
- A fit with tens of thousands of different values.
- A least weight of several thousand blocks, where runs of equal values are that long. Give those units in fewer, heavier points, if you don't need a band to end among them.
- A `max_bands` in the hundreds. No limit at all is far quicker.
- By medians, a run of thousands of equal blocks whose other values are scattered widely, both above and below, if the fit also has lower and higher blocks. With very many different values, a band could end anywhere in that run. Rounding the values helps.

A lookup is a binary search of the bands, and a million took about 10 ms.

## What's proved
The proofs are checked for Int positions. Other types of position run the same code, but are only tested. "Never panics" assumes enough memory and stack.

For every fit, in one direction or with a peak:
- The blocks are consecutive, and every item is in exactly one.
- Items at the same position share a block.
- The blocks follow the direction, or rise as far as `top` and then fall. For a peak by your own rule, that needs an `is_below` that never puts two summaries each below the other.

For rules of your own, those three are proved on a stand-in rule with Int summaries, which may give any answers at all (proved.stet). They don't say that your rule returns, or never panics.

For fits by means and medians, compared with any fit that gives each position one value, whole or fractional:
- With means, each block has exactly the total and the weight of its points. With medians, its summary is their lower weighted median.
- No fit in the same direction has a smaller weighted squared error than `means.fit`'s, or a smaller weighted absolute error than `medians.fit`'s.
- No fit with one peak has a smaller absolute error than `medians.fit_peak`'s, and none that's as good starts its falling part earlier.
- The same goes for `means.fit_peak` and squared error, **provided that its shortcut in floats is right**, which is only tested (see below).
- `fit` and `fit_peak` always end, and are refused only for unsorted points or too much weight. They never panic.

For their tables, in one direction or with a peak:
- The bands are made of whole blocks of the fit. They cover every item once, in order, and never split a position.
- They follow the direction, or rise as far as `top` and then fall.
- Each has its points' first and last position, their weight, and their exact total or their lower median.
- Every band has at least `min_weight`, and there are at most `max_bands`.
- No other grouping of the fit's blocks within your limits has a smaller error. A table that splits a block might.
- In a table above zero, no band has a total of zero or less. That counts as one of your limits.
- Making a table always ends, and never panics. It's refused just for a limit under 1, for points that a fit refuses or that weigh too little, or, in a table above zero, for points whose total is zero or less.
- `look_up` gives the band and the place described under "Tables of bands", or none for an empty table, and never panics.

It's also proved, for Int summaries, that `fitted()` gives each item its block's summary.

`stet add` still counts guards and calls of `panic`, since it doesn't read these proofs. Those checks stay in the program, but no fit or table by means or medians can fail one.

## Releasing a program that uses it
**Your other claims aren't affected.** If your program has any claim and makes a table or uses medians, its release repeats some of the package's proofs. Those hold whatever your positions or rules are. They can add half a minute to the first release.

**To rely on a rule that's proved above,** put the claim on your function that calls the package. That works for every fit and table by means or medians with Int positions, and has also worked with F64, Text and tuple positions. **It may fail if your positions are lists,** whose order the prover can't follow, **or if your rule uses a port,** as one that logs does. Then make yours a `tested claim`.

**A program that says `must not panic` can call `means.fit`, or `isotonic.pool` with a rule that can't panic. It's refused if it calls `medians.fit`, chooses a peak or makes a table.** Those reach a recursion whose depth isn't proved. To use one, write `must only panic explicitly` in place of that line, and begin `main` with `claim never panics except ["deep recursion"]`. Together they rule out every panic but running out of stack or memory. `must terminate` refuses tables and medians too.

## What's only tested
- **The shortcut in floats.** `means.fit_peak` compares two errors in floats, and goes on to exact fractions if they're close. The exact code is proved. That the floats never decide wrongly is tested against it, including near ties over 40,000 blocks.
- **`Mean.to_float`** returns the nearest float and doesn't panic. That's tested against exact fractions.
- **Pooling by your own rule** gives each block the summary of its own items.
- **A fit's equal neighbors stay apart, and a refusal gives the right reason** and numbers.
- **Which table wins a tie.** That includes ties inside a run of equal blocks, and the rule that an ordinary table's neighbors never have equal values.
- **A table above zero is the joined one** whenever no other has less error.
- **Positions that aren't Ints,** including NaN, in fits, tables and lookups.
- **That your program is released.** The shell scripts in test/ and slow/ release programs with claims and `must` lines, and with odd positions and rules.
- **A peak by your own rule** has the least error, on the condition under "Your own rule", and its errors never add up to NaN. That's tested on sample rules, with F64 errors of every size. To prove that yours gets the best peak, show that it meets `peaks.is_sound` and `peaks.compares_exactly`, as proofs/median_peak.stet does. That can't be shown for F64 errors.
- **Stack and speed.** The recursions halve their input or go down a number's 64 bits, but no bound on their depth or time is proved. test/large.stet runs 100,000 points in awkward shapes, and test/large_tables.stet and test/long_runs.stet run large tables.

Fits by means and medians are also compared with slow, plain versions on generated inputs, including the largest values and weights. Their tables are compared with the best of all groupings, found by trying each one, and those above zero also with joining one band at a time.
