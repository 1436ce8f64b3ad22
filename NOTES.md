# Notes

## Open questions about the spec
None.

## Rules that must always hold
1. A fit's blocks, and a table's bands, are consecutive, hold every item exactly once, and never split a position.
2. Their values never go against the direction that I asked for. With a peak, they never rise again once they have fallen.
3. With means, each has exactly the total and the weight of its points. With medians, its summary is their lower weighted median.
4. No fit in the same direction, or with one peak if I asked for that, has a smaller error: squared for means, and absolute for medians. The same goes for a peak by my own rule, if each summary is the value with the least error for its group, and the error is convex.
5. A table meets all of my limits. Every band has at least my least weight, there are never more bands than I allowed, and when I ask for totals above zero, no band has a total of zero or less.
6. No other grouping of the fit's blocks within those limits has a smaller error.
7. A fit of valid points by means or medians returns, and never panics.
8. A program that I could release without calling the package is never refused because one of the package's own claims isn't proved.

## Other rules
- Of peaks that fit equally well, the one whose falling part starts earliest is chosen, for any rule. If their errors are infinite, it may be any of them.
- A band may end inside a run of equal blocks, so a table is the same as if every end had been tried.
- A rule's `combine` and `can_combine` always get two adjacent groups, with the earlier one first.
- Choosing a peak summarizes each item three times, so the rule has to give the same answers each time.
- Choosing a peak also pools groups that aren't in the answer, up to all of the items. If the rule fails on one of those, or its error is NaN, the call fails.
- If both of a table's limits are under 1, the least weight is the one reported.
- A lookup has no answer in the table of a lone point at NaN, since nothing is below, within or above that range.
