# Notes

## Open questions about the spec
- **Are neighbors with equal summaries pooled?** They aren't out of order, so they stay apart. "Only rise" is read as "never fall".
- **What does a weight of 0 mean,** as for an age that nobody was observed at? Such a point has no mean, so it's refused, and the caller leaves it out.
- **Which median, when the weight splits evenly?** The lower one, so that a median is always one of the values given.
- **What makes a peak the best?** The least total error: squared for means, absolute for medians, and the user's own measure for their own rule.

## Rules that must always hold
1. The blocks are consecutive, and every item is in exactly one.
2. The fitted values never go against the direction that I asked for. With a peak, they never rise again once they have fallen.
3. Items at the same position always share a block.
4. With means, each block has exactly the total and the weight of its items. With medians, its summary is their lower weighted median.
5. With means, no fit in that direction has a smaller squared error. With medians, none has a smaller absolute error.
6. No other single peak fits better than the one that's chosen.
7. A fit of valid points by means or medians returns, and never panics.

## Other rules
- Unsorted items are refused and never sorted, so that a block's indexes are the caller's own. A NaN position beside any other counts as unsorted.
- No items give no blocks, and that isn't a failure.
- Of peaks that fit equally well, the one whose falling part starts earliest is chosen.
- A rule's `combine` always gets two adjacent groups, with the earlier one first.
- Choosing a peak summarizes each item three times, so the rule has to give the same answers each time.
- `Mean.to_float` gives the nearest float, so means that are in order stay in order.
