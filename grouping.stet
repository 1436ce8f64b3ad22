// Groups a fit's blocks into the table of bands that has the least error within some limits.
//
// The best grouping of the blocks from any one on is a first band, and then the best grouping of
// the rest with one band fewer. So this works back from the last block, and tries every first band.

import big { Integer }
import ./bands { Band, Limits, PeakTable, Table, TooLight }
import ./isotonic { Block }
import ./weights { Weight }

// What the search needs to know about some points.
pub trait Scorer {
  type Summary: Owned + Copy
  type Error: ExactError

  // Whether `a` is strictly less than `b`.
  is_below(a: Self.Summary, b: Self.Summary) -> Bool

  // Scores the band of the first block, of the first two, and so on.
  score_prefixes(self, blocks: [Block<Self.Summary>]) -> List<Score<Self.Summary, Self.Error>>
}

pub data Score<Summary: Owned + Copy, Error: ExactError> {
  weight: Weight,
  summary: Summary,
  error: Error,
}

// Exact sums are slow, so they're only compared when the rounded ones are too close to call.
pub trait ExactError: Owned + Copy {
  // The error in some small unit, rounded down.
  rounded(self) -> Integer

  // Whether the sum of `a` is strictly less than the sum of `b`.
  is_sum_less(a: [Self], b: [Self]) -> Bool
}

// Returns the best table for the blocks of a fit, and limits that have been checked.
pub fn tabulate<Position: Ordered + Copy, S: Scorer>(
  take positions: List<Position>,
  blocks: [Block<S.Summary>],
  limits: Limits,
  scorer: S,
) -> Table<Position, S.Summary> {
  from positions

  if blocks.is_empty() { return Table { bands: [] } }
  weight = scorer.score_prefixes(blocks)[blocks.size - 1].weight
  if weight < limits.min_weight { fail TooLight { weight, min_weight: limits.min_weight } }

  var search = Search<S.Summary, S.Error> { plans: [], best: List.filled(blocks.size, []) }
  for first in reverse 0..blocks.size {
    search.plan_from(first, scorer.score_prefixes(blocks[first..]), limits)
  }

  var chosen = List<Band<Position, S.Summary>>()
  var next = search.best_of(0, limits.max_bands else blocks.size)
  while next is some(id) {
    plan = search.plans[id]
    (start, end) = (blocks[plan.first].start, blocks[plan.end - 1].end)
    chosen.push(Band {
      start,
      end,
      first_position: positions[start],
      last_position: positions[end - 1],
      weight: plan.score.weight,
      summary: plan.score.summary,
    })

    next = plan.rest
  }

  Table { bands: chosen }
}

// The highest band needn't hold the fit's highest block, which may be pooled with low ones.
pub fn with_top<Position: Ordered + Copy, S: Scorer>(
  take table: Table<Position, S.Summary>,
) -> PeakTable<Position, S.Summary> {
  if table.bands.is_empty() { return PeakTable { table, top: none } }
  var top = 0
  for at in 1..table.bands.size {
    if S.is_below(table.bands[top].summary, table.bands[at].summary) { top = at }
  }

  PeakTable { table, top }
}

// A grouping of the blocks from `first` on: a band of those in `first..end`, and then the plan
// whose index is `rest`.
type Plan<Summary: Owned + Copy, Error: ExactError> {
  first: Size,
  end: Size,
  score: Score<Summary, Error>,
  rest: Size?,
  band_count: Size,
  // The sum of its bands' rounded errors, which is too low by less than `band_count`.
  rounded_error: Integer,
}

type Search<Summary: Owned + Copy, Error: ExactError> {
  plans: List<Plan<Summary, Error>>,
  // For each first block, the indexes of the best plans of at most one band, at most two, and so
  // on. The last is the best of any size. There are none if those blocks weigh too little.
  best: List<List<Size>>,
}

fn Search.best_of(self, first: Size, max_bands: Int) -> Size? {
  ids = @best[first]
  if max_bands < ids.size { ids[max_bands - 1] } else { ids.last() }
}

// Finds the best plans from one block on, once those from each later block are known.
fn Search.plan_from(edit self, first: Size, scores: [Score<Summary, Error>], limits: Limits) {
  if scores[scores.size - 1].weight < limits.min_weight { return }
  choices = FirstBands {
    first,
    scores,
    rounded_errors: scores.map(score => score.error.rounded()),
    min_weight: limits.min_weight,
  }

  // A limit only needs a search of its own if the best plan of all has more bands.
  unlimited = @choose(choices, scores.size)
  if limits.max_bands is some(limit) and limit < @best.size {
    for max_bands in 1..min(limit + 1, unlimited.band_count) { @keep(@choose(choices, max_bands)) }
  }

  @keep(unlimited)
}

fn Search.keep(edit self, take plan: Plan<Summary, Error>) {
  @best[plan.first].push(@plans.size)
  @plans.push(plan)
}

// The bands that start at the block `first`, from the shortest to the longest.
type FirstBands<Summary: Owned + Copy, Error: ExactError> {
  first: Size,
  scores: [Score<Summary, Error>],
  rounded_errors: List<Integer>,
  min_weight: Int,
}

// Returns the best plan that starts with one of these bands. In a tie, the shortest band wins.
fn Search.choose(
  self,
  choices: FirstBands<Summary, Error>,
  max_bands: Int,
) -> Plan<Summary, Error> {
  FirstBands { first, scores, rounded_errors, min_weight } = choices
  longest = scores.size - 1
  var best = Plan {
    first,
    end: first + scores.size,
    score: scores[longest],
    rest: none,
    band_count: 1,
    rounded_error: rounded_errors[longest],
  }

  if max_bands == 1 { return best }

  // Bands that end inside a run of equal blocks tie with each other, and ties are slow to settle.
  // Going from long to short meets the band that beats them all first.
  for at in reverse 0..longest {
    if scores[at].weight < min_weight { continue }
    end = first + at + 1
    rest = @best_of(end, max_bands - 1) else continue
    plan = Plan {
      first,
      end,
      score: scores[at],
      rest,
      band_count: @plans[rest].band_count + 1,
      rounded_error: rounded_errors[at].add(@plans[rest].rounded_error),
    }

    if not @is_better(best, plan) { best = plan }
  }

  best
}

// Whether `a` has less error, or the same error and fewer bands.
fn Search.is_better(self, a: Plan<Summary, Error>, b: Plan<Summary, Error>) -> Bool {
  if a.band_count < b.band_count { not @has_less_error(b, a) } else { @has_less_error(a, b) }
}

fn Search.has_less_error(self, a: Plan<Summary, Error>, b: Plan<Summary, Error>) -> Bool {
  lead = b.rounded_error.sub(a.rounded_error)
  is_close = lead.to_int() is some(units) and -b.band_count < units < a.band_count
  if not is_close { return lead.sign() > 0 }

  // A plan's rest has a lower index, so this stops at the first plan that both end with.
  var a_errors: List<Error> = [a.score.error], b_errors: List<Error> = [b.score.error]
  var a_rest = a.rest else -1, b_rest = b.rest else -1
  while a_rest != b_rest {
    plan = @plans[max(a_rest, b_rest)]
    if a_rest > b_rest {
      a_errors.push(plan.score.error)
      a_rest = plan.rest else -1
    } else {
      b_errors.push(plan.score.error)
      b_rest = plan.rest else -1
    }
  }

  Error.is_sum_less(a_errors, b_errors)
}
