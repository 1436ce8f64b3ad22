# Notes

## Open questions about the spec
None.

## Rules that must always hold
1. The blocks are consecutive, and every item is in exactly one.
2. The fitted values never go against the direction that I asked for. With a peak, they never rise again once they have fallen.
3. Items at the same position always share a block.
4. With means, each block has exactly the total and the weight of its items. With medians, its summary is their lower weighted median.
5. With means, no fit in that direction has a smaller squared error. With medians, none has a smaller absolute error.
6. No other single peak has less total error than the one that's chosen. That always holds for means and medians. With my own rule, that needs each summary to be the value with the least error for its group, and the error to be convex.
7. A fit of valid points by means or medians returns, and never panics.
8. A table's bands cover every item once, in order, never split a position, and follow the shape that I asked for. Each has exactly its points' total and weight, or their lower median.
9. Every band has at least my least weight, and there are never more bands than I allowed.
10. No other grouping of the fit's blocks within my limits has a smaller error. Totals above zero count as a limit.
11. When I ask for totals above zero, no band in my table has a total of zero or less.
12. When I don't, that limit changes no fit or table.
13. A program that I could release without calling the package is never refused because one of the package's own claims isn't proved.

## Other rules
- A fit's neighbors with equal summaries stay apart, so "only rise" means "never fall".
- A weight of 0 is refused.
- When the weight splits evenly, the median is the lower one.
- A peak's error is squared for means, absolute for medians, and the user's own measure for their own rule. A rule that doesn't meet the condition in rule 6 gets README.md's warning, and no slower search.
- Unsorted items are refused and never sorted, so that a block's indexes are the caller's own. A position that holds a NaN anywhere counts as unsorted beside any other, and is accepted alone.
- No items give no blocks, and that isn't a failure.
- Of peaks that fit equally well, the one whose falling part starts earliest is chosen. If their errors are infinite, it may be any of them.
- A band may end inside a run of equal blocks, so a table is the same as if every end had been tried.
- A rule's `combine` always gets two adjacent groups, with the earlier one first.
- Choosing a peak summarizes each item three times, so the rule has to give the same answers each time.
- Choosing a peak also pools groups that aren't in the answer, up to all of the items. If the rule fails on one of those, or its error is NaN, the call fails.
- `Mean.to_float` gives the nearest float, so means that are in order stay in order.
- A band is one or more whole, consecutive blocks of the fit for its shape, even where splitting a block would give less error.
- For totals above zero, the table within the other limits has each band whose total is zero or less joined to its higher neighbor, the lowest first. That's the answer unless another grouping within all of the limits has less error, and then the best of those is.
- Of tables with the same error, that joined table is chosen if it's one of them. Otherwise the one with the fewest bands is chosen, and then the one whose first band ends earliest, then its second, and so on.
- If a joined table has two highest bands, its `top` is the earlier one.
- A table is refused for a limit under 1, then for points that a fit refuses, then for points that weigh less than the least weight, and then, if its totals have to be above zero, for points whose own total isn't. No points still give an empty table. If both limits are under 1, the least weight is the one reported.
- A table by medians can't be asked for totals above zero.
- A lookup has no answer for a position that holds a NaN anywhere, as a tuple can. Nor has it one in the table of a lone point at NaN, since nothing is below, within or above that range.
