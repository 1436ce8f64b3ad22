// Tables by means with one more limit: every band's total is above zero. They have functions of
// their own, so that callers of `tabulate` needn't handle a failure that they can't get.

part of means

// All of the points together have too low a total for even one band.
pub data TotalNotPositive { total: i128 }

pub TotalNotPositive is Shown {
  fn text(self) -> Text {
    "the points have a total of {@total}, but a band's total has to be above zero"
  }
}

// Like `tabulate`, but each band whose total is zero or less is joined to its higher neighbor. If
// another grouping has totals above zero and less error within the limits, this gives the best one.
pub fn tabulate_above_zero<Position: Ordered + Copy>(
  points: [Point<Position>],
  direction: Direction,
  limits: Limits = Limits {},
) -> Table<Position, Mean>
    fails bands.LimitError | isotonic.Unsorted | weights.WeightError | bands.TooLight | TotalNotPositive {
  limits.check()
  group_above_zero(points, fit(points, direction).blocks, limits)
}

// Does the same for `tabulate_peak`.
pub fn tabulate_peak_above_zero<Position: Ordered + Copy>(
  points: [Point<Position>],
  limits: Limits = Limits {},
) -> PeakTable<Position, Mean>
    fails bands.LimitError | isotonic.Unsorted | weights.WeightError | bands.TooLight | TotalNotPositive {
  limits.check()
  table = group_above_zero(points, fit_peak(points).fit.blocks, limits)
  grouping.with_top<Position, MeanScorer<Position>>(table)
}

fn group_above_zero<Position: Ordered + Copy>(
  points: [Point<Position>],
  blocks: [Block<Mean>],
  limits: Limits,
) -> Table<Position, Mean> {
  // The groupings of the joined blocks are just those whose totals are all above zero. If there are
  // none, the blocks are joined into one, so no refusal waits for a search.
  total = points.sum(point => point.mean.total)
  best = group_blocks(points, join_low_ends(blocks, total), limits)
  if total <= 0 and not points.is_empty() { fail TotalNotPositive { total } }

  // Joining after the search can waste one of the allowed bands, or take in more blocks than it
  // needs to, so that table is only used if it's as good.
  joined = join_low_ends(groups_of(group_blocks(points, blocks, limits)), total)
  if has_less_error(groups_of(best), joined) { best } else { table_of(points, joined) }
}

// Joins each group whose total is zero or less to its higher neighbor, the lowest first, until none
// is left. The groups have no valley, so the lowest is always at an end. That leaves just the cuts
// with a total above zero on each side.
fn join_low_ends(groups: [Block<Mean>], whole_total: i128) -> List<Block<Mean>> {
  var joined = List<Block<Mean>>(), total_so_far: i128 = 0
  var start: Size = 0, total: i128 = 0, weight = 0
  for at, group in groups {
    total_so_far += group.summary.total
    total += group.summary.total
    weight += group.summary.weight
    if 0 < total_so_far < whole_total or at == groups.size - 1 {
      joined.push(Block { start, end: group.end, summary: Mean { total, weight } })
      start = group.end
      total = 0
      weight = 0
    }
  }

  joined
}

fn has_less_error(a: [Block<Mean>], b: [Block<Mean>]) -> Bool {
  SquaredError.is_sum_less(errors_of(a), errors_of(b))
}

fn errors_of(groups: [Block<Mean>]) -> List<SquaredError> {
  groups.map(group => SquaredError { total: group.summary.total, weight: group.summary.weight })
}

fn groups_of<Position: Ordered + Copy>(table: Table<Position, Mean>) -> List<Block<Mean>> {
  table.bands.map(band => Block { start: band.start, end: band.end, summary: band.summary })
}

fn table_of<Position: Ordered + Copy>(
  points: [Point<Position>],
  groups: [Block<Mean>],
) -> Table<Position, Mean> {
  Table {
    bands: groups.map(group => bands.Band {
      start: group.start,
      end: group.end,
      first_position: points[group.start].position,
      last_position: points[group.end - 1].position,
      weight: group.summary.weight,
      summary: group.summary,
    }),
  }
}
