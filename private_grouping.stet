// Groups a fit's blocks into the table of bands that has the least error within some limits.
//
// The best grouping of the blocks from any one on is a first band, and then the best grouping of
// the rest with one band fewer. So this works back from the last block, and tries every first band.
// Long runs of equal blocks are shortened first, in parts/grouping/runs.stet.

part parts/grouping/terms, parts/grouping/runs
part proofs/best_plan, proofs/table_shape, proofs/needless_seams, proofs/fused_runs

import big { Integer }
import ./bands { Limits, PeakTable, Table, TooLight }
import ./isotonic { Block, Direction }
import ./weights { Weight }

// What the search needs to know about some points.
internal trait Scorer {
  type Summary: Owned + Copy
  type Error: ExactError

  // Whether `a` is strictly less than `b`.
  is_below(a: Self.Summary, b: Self.Summary) -> Bool
    claim result == (Self.level(a) < Self.level(b))

  // Whether these could be the blocks of the fit that this scorer was made for.
  accepts(self, blocks: [Block<Self.Summary>]) -> Bool uses nothing
    claim result == (are_described(blocks, 0, self) and @spans(blocks))
    claim if result { is_sound(self) and expects_every_band(self, blocks) }

  // Scores the band of the first block, of the first two, and so on.
  score_prefixes(self, blocks: [Block<Self.Summary>]) -> List<Score<Self.Summary, Self.Error>>
    proved require is_stretch(blocks, self)
    claim result.size == blocks.size and are_scores(result, blocks, self)

  // Suppose that two bands with any values meet somewhere among these blocks, which have one value.
  // This returns each `end` inside them that could be the earliest place with the least error.
  best_ends(self, blocks: [Block<Self.Summary>], min_weight: Int) -> Ends
    proved require is_level_stretch(blocks, self)
    claim if result is :only(ends) { has_best_ends(ends, blocks, self) }

  // The rest is only for proofs. This is the number of points.
  spec size(self) -> Int

  spec weight_of(self, start: Int, end: Int) -> Int

  // Whether the block has the summary of its own points.
  spec describes(self, block: Block<Self.Summary>) -> Bool

  // A block's error, as `ExactError.exact` measures it. It may leave out any part that adds up to
  // the same for all tables.
  spec error_of(self, block: Block<Self.Summary>) -> Int

  spec summary_of(self, start: Size, end: Size) -> Self.Summary
    claim if start < end <= @size() { @describes(Block { start, end, summary: result }) }

  // The error of the first `count` points at any level, times `Error.scale()`.
  spec error_up_to(self, count: Int, level: Int) -> Int

  // Whether the blocks' summaries are in the range that this scorer was made for, if it has one.
  spec spans(self, _blocks: [Block<Self.Summary>]) -> Bool { true }

  // Whether `best_ends` allows for a band at this level.
  spec expects(self, level: Int) -> Bool

  // The value that a summary stands for, as a whole number.
  spec level(summary: Self.Summary) -> Int

  // A sum over the first `count` points. `levels_balance` says what it has to meet.
  spec surplus(self, count: Int, level: Int) -> Int
}

// Which of some blocks' ends the search has to try. A scorer may say `every_one` if that would be
// quicker than finding out.
pub type Ends = every_one | only(Set<Size>)

fn Ends.has(self, end: Size) -> Bool {
  match self {
    :every_one => true
    :only(ends) => ends.has(end)
  }
}

pub data Score<Summary: Owned + Copy, Error: ExactError> {
  weight: Weight,
  summary: Summary,
  error: Error,
}

// Pooling two different means adds more than 2^-189 to the error, so few sums that aren't tied are
// too close to call with this many bits after the point. It only affects speed.
pub const fraction_bits = 256

// Exact sums are slow, so they're only compared when the rounded ones are too close to call.
pub trait ExactError: Owned + Copy {
  // The error times 2^fraction_bits, rounded down.
  rounded(self) -> Integer
    claim is_rounded(result.value(), 1, @exact(), Self.scale())

  // Whether the sum of `a` is strictly less than the sum of `b`.
  is_sum_less(a: [Self], b: [Self]) -> Bool
    claim result == (exact_sum(a) < exact_sum(b))

  // These are only for proofs. Every error is a whole number, in units of `1 / scale()`.
  spec scale() -> Int
  spec exact(self) -> Int
}

// Returns the best grouping of a fit's blocks, for limits that have been checked. This is the only
// way in to the search, and it tests its input at run time (RELEASES.md, rule 3).
internal fn best_grouping<S: Scorer>(
  blocks: [Block<S.Summary>],
  limits: Limits,
  scorer: S,
) -> List<Block<S.Summary>> {
  require limits.are_positive(), scorer.accepts(blocks)
  claim never panics except ["deep recursion"]
  claim terminates
  claim succeeds == (blocks.is_empty() or scorer.weight_of(0, scorer.size()) >= limits.min_weight)
  claim if succeeds {
    is_best(result, blocks, limits, scorer) and keeps_shape<S>(result, blocks)
  }

  if blocks.is_empty() { return [] }
  scores = scorer.score_prefixes(blocks)
  weight = scores[blocks.size - 1].weight
  if weight < limits.min_weight { fail TooLight { weight, min_weight: limits.min_weight } }

  task = Task { blocks, limits, scorer }
  seams = task.needed_seams(scores)
  fused = task.fuse_between(seams)
  best = search_all(Task { blocks: fused, limits, scorer })
  proof fusing_loses_nothing(task, seams, fused, best)
  proof groups_keep_shape(best, blocks, scorer)
  best
}

fn search_all<S: Scorer>(task: Task<S>) -> List<Block<S.Summary>> {
  proved require task.is_heavy_from(0)
  claim is_best(result, task.blocks, task.limits, task.scorer)

  var search = Search<S> { best: List.filled_by(task.blocks.size, _ => []) }
  for first in reverse 0..task.blocks.size {
    invariant search.is_done_from(task, first)

    spec before = search
    search.best[first] = search.plans_from(task, first)
    proof new_row_keeps_the_rest(task, before, search, first)
  }

  search.best_groups(task)
}

// The highest band needn't hold the fit's highest block, which may be pooled with low ones.
internal fn with_top<Position: Ordered + Copy, S: Scorer>(
  take table: Table<Position, S.Summary>,
) -> PeakTable<Position, S.Summary> {
  claim identical(result.table, old table)
  claim if has_no_valley<S>((old table).blocks()) { peaks_at<S>(result.table.blocks(), result.top) }

  if table.bands.is_empty() { return PeakTable { table, top: none } }
  var top = 0
  for at in 1..table.bands.size {
    invariant 0 <= top < at
    invariant every earlier in 0..at {
      is_toward<S>(table.blocks()[earlier], table.blocks()[top], :rising)
    }

    if S.is_below(table.bands[top].summary, table.bands[at].summary) { top = at }
  }

  PeakTable { table, top }
}

type Task<S: Scorer> { blocks: [Block<S.Summary>], limits: Limits, scorer: read S }
  claim @blocks.size > 0 and are_described(@blocks, 0, @scorer) and @limits.are_valid()
  claim is_sound(@scorer)

// The limit on bands, or none if it rules nothing out. No table has more bands than blocks.
fn Task.binding_limit(self) -> Int? {
  if @limits.max_bands is some(limit) and limit < @blocks.size { limit } else { none }
}

// How many plans to keep from one block on, if the best of all has `band_count` bands. That one is
// kept, and one for each smaller number of bands that the limit could leave.
fn Task.plan_count(self, band_count: Size) -> Int {
  min(band_count, if @binding_limit() is some(limit) { limit + 1 } else { 1 })
}

// For each first block, `best` has the best plans of at most one band, at most two, and so on. The
// last is the best of any size. There are none if those blocks weigh too little.
type Search<S: Scorer> { best: List<List<Plan<S>>> }

// Where a plan is in `best`. If `first` is past the last block, there's nothing left to group.
type PlanId { first: Size, index: Size }

// A grouping of the blocks from one on. Its first band ends where its `rest` starts.
type Plan<S: Scorer> {
  first_band: Score<S.Summary, S.Error>,
  rest: PlanId,
  band_count: Size,
  // The sum of its bands' rounded errors, which is too low by less than `band_count`.
  rounded_error: Integer,
  error: ProofOnly<Unbounded>,
}
  claim is_rounded(@rounded_error.value(), @band_count, @error.exact, S.Error.scale())

fn Search.find(self, first: Size, max_bands: Int) -> PlanId? {
  if @best[first].is_empty() { return none }
  PlanId { first, index: min(max_bands, @best[first].size) - 1 }
}

// Returns the best plans from one block on, once those from each later block are known.
fn Search.plans_from(self, task: Task<S>, first: Size) -> List<Plan<S>> {
  proved require first < task.blocks.size and @is_done_from(task, first + 1)
  claim @is_row(task, first, result)

  scores = task.scorer.score_prefixes(task.blocks[first..])
  if scores[scores.size - 1].weight < task.limits.min_weight { return [] }
  choices = FirstBands<S> {
    first,
    rounded_errors: scores.map(score => score.error.rounded()),
    scores,
  }

  unlimited = @choose(task, choices, choices.scores.size)
  var plans = List<Plan<S>>()
  for max_bands in 1..task.plan_count(unlimited.band_count) {
    invariant plans.size == max_bands - 1
    invariant every at, plan in plans { @is_best_plan(task, first, plan, at + 1) }

    plans.push(@choose(task, choices, max_bands))
  }

  plans.push(unlimited)
  plans
}

// The bands that start at the block `first`, from the shortest to the longest.
type FirstBands<S: Scorer> {
  first: Size,
  rounded_errors: List<Integer>,
  scores: List<Score<S.Summary, S.Error>>,
}

// Returns the best plan that starts with one of these bands. In a tie, the shortest band wins.
fn Search.choose(self, task: Task<S>, choices: FirstBands<S>, max_bands: Int) -> Plan<S> {
  proved require choices.are_for(task) and @is_done_from(task, choices.first + 1)
  proved require task.is_searched(choices.first, max_bands)
  claim @is_best_plan(task, choices.first, result, max_bands)

  FirstBands { first, rounded_errors, scores } = choices
  longest = scores.size - 1
  var best = Plan<S> {
    first_band: scores[longest],
    rest: PlanId { first: task.blocks.size, index: 0 },
    band_count: 1,
    rounded_error: rounded_errors[longest],
    error: proof_only(Unbounded { exact: scores[longest].error.exact() }),
  }

  proof one_band_bounds_itself(task, first, scores[longest], max_bands)
  if max_bands == 1 { return best }

  // Bands that end inside a run of equal blocks tie with each other, and ties are slow to settle.
  // Going from long to short meets the band that beats them all first.
  for at in reverse 0..longest {
    invariant @is_plan(task, first, best) and best.band_count <= max_bands

    // No grouping with a longer first band has less error.
    invariant task.bounds(best.error.exact, first, first + at, max_bands)

    proof first_band_is_tried(
      task,
      self,
      first,
      first + at,
      scores[at],
      max_bands,
      best.error.exact,
    )
    if scores[at].weight < task.limits.min_weight { continue }
    id = @find(first + at + 1, max_bands - 1) else continue
    rest = @best[id.first][id.index]
    spec own_error = scores[at].error.exact()
    proof roundings_add_up(rounded_errors[at].value(), own_error, rest)
    plan = Plan<S> {
      first_band: scores[at],
      rest: id,
      band_count: rest.band_count + 1,
      rounded_error: rounded_errors[at].add(rest.rounded_error),
      error: proof_only(Unbounded { exact: own_error + rest.error.exact }),
    }

    if not @is_better(best, plan) { best = plan }
  }

  best
}

// Whether `a` has less error, or the same error and fewer bands.
fn Search.is_better(self, a: Plan<S>, b: Plan<S>) -> Bool {
  proved require @can_follow(a) and @can_follow(b)
  claim result
    == (a.error.exact < b.error.exact
      or (a.error.exact == b.error.exact and a.band_count < b.band_count))

  if a.band_count < b.band_count { not @has_less_error(b, a) } else { @has_less_error(a, b) }
}

fn Search.has_less_error(self, a: Plan<S>, b: Plan<S>) -> Bool {
  proved require @can_follow(a) and @can_follow(b)
  claim result == (a.error.exact < b.error.exact)

  proof clear_lead_decides(a, b)
  proof clear_lead_decides(b, a)
  lead = b.rounded_error.sub(a.rounded_error)
  is_close = lead.to_int() is some(units) and -b.band_count < units < a.band_count
  if not is_close { return lead.sign() > 0 }

  // The bands that both plans end with are left out.
  var a_errors: List<S.Error> = [a.first_band.error], a_rest = a.rest
  var b_errors: List<S.Error> = [b.first_band.error], b_rest = b.rest
  while a_rest != b_rest {
    invariant @leads_on(a_rest) and @leads_on(b_rest)
    invariant exact_sum(a_errors) + @error_at(a_rest) == a.error.exact
    invariant exact_sum(b_errors) + @error_at(b_rest) == b.error.exact
    decreases 2 * @best.size - a_rest.first - b_rest.first

    if a_rest.first < b_rest.first {
      a_rest = @add_first_error(a_rest, edit a_errors)
    } else {
      b_rest = @add_first_error(b_rest, edit b_errors)
    }
  }

  S.Error.is_sum_less(a_errors, b_errors)
}

// Returns the rest of the plan.
fn Search.add_first_error(self, id: PlanId, edit errors: List<S.Error>) -> PlanId {
  plan = @best[id.first][id.index]
  errors.push(plan.first_band.error)
  plan.rest
}

fn Search.best_groups(self, task: Task<S>) -> List<Block<S.Summary>> {
  proved require @is_done_from(task, 0) and task.is_heavy_from(0)
  claim is_best(result, task.blocks, task.limits, task.scorer)

  spec max_bands = task.limits.max_bands else task.blocks.size
  proof found_plan_is_best(task, self, 0, max_bands)
  var groups = List<Block<S.Summary>>()
  var id = @find(0, task.limits.max_bands else task.blocks.size)
    else panic("one band of all the blocks meets the limits")
  spec whole = @best[0][id.index]
  while id.first < task.blocks.size {
    invariant @leads_on(id)
    invariant isotonic.covers(
      groups,
      0,
      if id.first == 0 { 0 } else { task.blocks[id.first - 1].end },
    )
    invariant every group in groups { is_allowed(group, task.blocks, task.limits, task.scorer) }
    invariant total_error(groups, task.scorer) + @error_at(id) == whole.error.exact
    invariant groups.size + @count_at(id) == whole.band_count
    decreases task.blocks.size - id.first

    plan = @best[id.first][id.index]
    (start, end) = (task.blocks[id.first].start, task.blocks[plan.rest.first - 1].end)
    spec earlier = groups
    groups.push(Block { start, end, summary: plan.first_band.summary })
    proof band_adds_its_error(task, earlier, groups, plan.first_band)
    id = plan.rest
  }

  proof bounded_table_is_best(task, groups)
  groups
}
