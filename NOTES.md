# Notes

## Open questions about the spec
- **Should any rule of the user's get the best peak?** Today that needs the condition in rule 6, and nothing warns of a rule that doesn't meet it. Take the smoothed rate `(failures + 1) / (units + 2)`, with log loss as its error, and no failures among 6, 3, 6 and 3 units. The chosen peak has an error of 1.58, and another cut has 0.92. The search scores each falling part by pooling it backward, and such a rule gets other blocks when it's then pooled forward. Fitting every cut afresh would find the best cut for any rule, but takes quadratic time.
- **Are neighbors with equal summaries pooled?** They aren't out of order, so they stay apart. "Only rise" is read as "never fall".
- **What does a weight of 0 mean,** as for an age that nobody was observed at? Such a point has no mean, so it's refused, and the caller leaves it out.
- **Which median, when the weight splits evenly?** The lower one, so that a median is always one of the values given.
- **What makes a peak the best?** The least total error: squared for means, absolute for medians, and the user's own measure for their own rule.

## Rules that must always hold
1. The blocks are consecutive, and every item is in exactly one.
2. The fitted values never go against the direction that I asked for. With a peak, they never rise again once they have fallen.
3. Items at the same position always share a block.
4. With means, each block has exactly the total and the weight of its items. With medians, its summary is their lower weighted median.
5. With means, no fit in that direction has a smaller squared error. With medians, none has a smaller absolute error.
6. No other single peak fits better than the one that's chosen. With my own rule, that needs each summary to be the value with the least error for its group, and the error to be convex.
7. A fit of valid points by means or medians returns, and never panics.

## Other rules
- Unsorted items are refused and never sorted, so that a block's indexes are the caller's own. A NaN position beside any other counts as unsorted.
- No items give no blocks, and that isn't a failure.
- Of peaks that fit equally well, the one whose falling part starts earliest is chosen. If their errors are infinite, it may be any of them.
- A rule's `combine` always gets two adjacent groups, with the earlier one first.
- Choosing a peak summarizes each item three times, so the rule has to give the same answers each time.
- Choosing a peak also pools groups that aren't in the answer, up to all of the items. If the rule fails on one of those, or its error is NaN, the call fails.
- `Mean.to_float` gives the nearest float, so means that are in order stay in order.
