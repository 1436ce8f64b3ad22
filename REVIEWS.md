# Reviews

## 2027-01-08, at 654a973
I found no wrong answer and no panic. I found one slow case, and one piece of README.md's advice that fails.

I tried these, through a program that imports the package:
- 120,000 random tables of up to 10 points (by means, by medians and above zero, in all three shapes), against a separate model that tries every grouping in exact fractions. They had many ties, shared positions, negative totals and the largest Ints. The bands, `top`, the lookups and the refusals for weight and total all matched.
- 20,000 fits and peaks with near ties around 2^53, 2^62 and -2^63, and `to_float` of their means. All matched.
- Positions that are F64s (both zeros, infinities, NaN), Texts, Strs and tuples, and README.md's four examples.
- 1,000 blocks in 15 awkward shapes, with at most 20 bands or no limit. The slowest took under 3 s.

### Bugs
1. **A table takes minutes when many young units didn't fail, and each has its own point.**
   - Input: 30,000 points of weight 1, at the positions 0 to 29,999. The value is 1 at 20,000, 20,100, 20,200 and so on, and otherwise 0. Call `means.tabulate(points, :rising)`.
   - Right answer: 0/20000 and 100/10000, in seconds at most. The fit takes 8 ms and has just those two rates. With the opening zeros given as one point of weight 20,000, the same bands take 8 ms.
   - What it did: it gave those bands after **170 s**. `tabulate_above_zero`, with a least weight of 30 and at most 10 bands, took **134 s**, against 15 ms with the zeros as one point.
   - A simulated study of 100,000 units, whose chance of failing was 0.2 × (age / 100,000)^4, took **9 minutes** with those two limits. Its fit has 57 different rates. By medians, 50,000 rising ratings from 1 to 5 took 35 s to make five bands.
   - README.md does say that time grows with the square of the blocks, and these fits have about 20,000. I count it anyway, since an opening run of zeros is just what tables above zero are for.
2. **A user who claims a table's rule on their own function, as README.md advised, may be unable to release.**
   - Input: a new project that adds the package, with `fn publish(points: [means.Point<Int>]) -> Table<Int, means.Mean>`. It returns `means.tabulate_above_zero(points, :rising)`, and has `claim if succeeds { every band in result.bands { band.summary.total > 0 } }`. `main` calls it. Run `stet release`.
   - Right answer: a release, since that's the package's own claim, at the type that it's proved for.
   - What it did: the release failed, as the search reached its limit at the package's proofs/mean_table.stet:138. `stet prove --thorough` fails there too, and so does `stet prove` with F64 or Text positions.
   - Claiming `result.bands.size <= 4` of `medians.tabulate(points, :rising, Limits { max_bands: 4 })` also failed, at medians.stet:167. The same claim of `means.tabulate` went through, as did one that `means.fit` rises.

### For the owner to decide
- **A table above zero isn't always the ticket's joined one** (NOTES.md's first question). Values 0, 2, 2, rising, with no other limit, give 2/2 and 2/1, where joining gives 4/3. Nothing tells the user, so a table that was mended by hand and published can differ from the new lookups. That happened in 4,802 of my random tables, which favor such cases.
- **It can have equal neighbors** (the second question). Values 0, 4, 2 with a peak give 4/2 and 2/1, so the same rate is published twice.
- **A generous `max_bands` is far slower than none.** Values 0 to 999 in at most 500 bands took 51 s by means, 49 s by medians and 121 s above zero, against 1 to 2 s for at most 20. README.md warns of this, and the ticket only asked for speed up to 20.
- **A user's own rule can miss the best peak without warning,** as README.md says. With squared error from F64 sums, values 1, 4, 0, 9, 2 fit as 1, 2, 2, 9, 2. Adding 10^9 to each gives 3.5, 3.5, 3.5, 3.5, 2 above that offset, with six times the error. With the smoothed rate (total + 1) / (count + 2), values 2, 3, 2, 3 get an error of 5, where another cut has 3.92.
- **A point's position can hold a NaN inside a tuple,** though NOTES.md says that a NaN position beside any other is unsorted. Positions (1, NaN), (2, 0), (3, NaN) and (4, NaN) make a table, in which looking up (1, 0) or (4, 0) has no answer.

## 2027-01-08, a second review, at 0f2a877
I found no wrong answer and no panic. I found one bug, which is a much wider form of bug 2 above. The code hasn't changed since that review, so both of its bugs are still open.

I tried these, through programs that import the package:
- 45,000 random inputs of up to 30 items, with nine rules of my own: quantiles, medians that break their ties in odd ways, errors with a dead zone, and midranges. Every peak had the least error that a separate model found. So did the rising and falling fits, which I compared for all but the midranges.
- 2,000 peaks by means of up to 2,000 points. Scaling the values and weights, adding 2^61, or splitting each point in two changed no block.
- Tables with a peak for a million points at 300 positions, in seven awkward shapes. Medians took at most 6.1 s, and means 0.15 s.
- Dates and Decimals as positions, and medians of values that differ at every bit, also inside tasks. A JavaScript build gave the same answers.
- About 40 releases of a user's program, with and without claims and `must` lines.

### Bugs
1. **A program that makes a table above zero can't be released if it has a claim, even one that has nothing to do with the package.**
   - Input: `stet new user tool empty`, add the package, make this src/main.stet, and run `stet release`.
     ```stet
     import stats/isotonic/means

     fn capped(n: Int) -> Int {
       claim result <= 10

       min(10, n)
     }

     fn main() {
       Console.print("{capped(Env.args().size)}")
       points = [means.Point.of(1, 3)]
       Console.print("{means.tabulate_above_zero(points, :rising).bands.size}")
     }
     ```
   - Right answer: a release. SPEC.md asks for a package that other programs import, and `capped` neither calls it nor gets a value from it. README.md only warns about a claim of a table's rule, on a function that calls the package.
   - What it did: `release: FAILED: the claim at deps/stats.isotonic/proofs/mean_table.stet:138 isn't proved.` `stet prove --thorough` fails there too. `stet prove deps` passes, but the release still fails after it. The program is released if the claim is deleted, or if it calls `means.tabulate` instead.
   - **Stet's own starter has such a claim.** A project from `stet new user tool` stops releasing once its `main` calls `tabulate_above_zero`, though the user has written no claim at all.
   - With `capped` beside them, these fail too: `tabulate_peak_above_zero`, `tabulate_above_zero` with F64 positions, and README.md's example under "No rate of zero".
   - So does a plain `means.tabulate` with the `List<F64>` positions that test/importer.sh uses, which also fails at isotonic.stet:307. It was released with Int, F64, Text and tuple positions, as was `medians.tabulate` with the first three.

### For the owner to decide
- **A program that says `must not panic` can't be released if it calls `means.fit` or `medians.fit`,** even with Int positions, though README.md says that they're proved never to panic. Means are refused for a guard at isotonic.stet:125, and medians for the recursion at tally.stet:124. README.md says that guards stay and that no depth is proved, but not that this follows. `must only panic explicitly` is released, and so is `claim never panics` on a caller of `means.fit`.
- **A peak can take longer than the 5 s that README.md gives as its slowest for a million points.** `means.fit_peak` of `Point.of_total(i, i, i + 1)`, for i from 0 to 999,999, took 6 to 8 s. With 10^12 added to each total and weight, it took 12 to 15 s. That's still seconds, and the inputs are contrived.
