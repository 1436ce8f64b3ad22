// Why the search finds the least error. A rival's first band is one that the search tried, and the
// rest of the rival is no better than the plan that the search put after that band.

part of private_grouping

proof fn roundings_add_up<S: Scorer>(rounded: Int, exact: Int, rest: Plan<S>) {
  require is_rounded(rounded, 1, exact, S.Error.scale())
  claim is_rounded(
    rounded + rest.rounded_error.value(),
    rest.band_count + 1,
    exact + rest.error.exact,
    S.Error.scale(),
  )
}

proof fn clear_lead_decides<S: Scorer>(a: Plan<S>, b: Plan<S>) {
  claim if b.rounded_error.value() - a.rounded_error.value() >= a.band_count {
    a.error.exact < b.error.exact
  }
}

spec fn Search.has(self, id: PlanId) -> Bool {
  id.first < @best.size and id.index < @best[id.first].size
}

spec fn Search.is_end(self, id: PlanId) -> Bool { id.first == @best.size and id.index == 0 }

spec fn Search.error_at(self, id: PlanId) -> Int {
  if @has(id) { @best[id.first][id.index].error.exact } else { 0 }
}

spec fn Search.count_at(self, id: PlanId) -> Int {
  if @has(id) { @best[id.first][id.index].band_count } else { 0 }
}

// The plan's totals are those of its first band and its rest.
spec fn Search.adds_up(self, plan: Plan<S>) -> Bool {
  (@has(plan.rest) or @is_end(plan.rest))
    and plan.error.exact == plan.first_band.error.exact() + @error_at(plan.rest)
    and plan.band_count == 1 + @count_at(plan.rest)
}

spec fn Search.is_linked_from(self, first: Size) -> Bool {
  every later in first..@best.size {
    every plan in @best[later] { later < plan.rest.first and @adds_up(plan) }
  }
}

spec fn Search.leads_on(self, id: PlanId) -> Bool {
  (@has(id) or @is_end(id)) and @is_linked_from(id.first)
}

spec fn Search.can_follow(self, plan: Plan<S>) -> Bool { @adds_up(plan) and @leads_on(plan.rest) }

spec fn Task.is_score(self, score: Score<S.Summary, S.Error>, first: Int, last: Int) -> Bool {
  0 <= first <= last < @blocks.size
    and is_score(score, @blocks[first].start, @blocks[last].end, @scorer)
}

spec fn Task.is_heavy_from(self, first: Int) -> Bool {
  0 <= first < @blocks.size
    and @scorer.weight_of(@blocks[first].start, @scorer.size()) >= @limits.min_weight
}

spec fn Task.is_searched(self, first: Int, max_bands: Int) -> Bool {
  max_bands >= 1
    and ((@binding_limit() is some(limit) and max_bands <= limit)
      or max_bands >= @blocks.size - first)
}

// A grouping of the blocks from `first` on, whose first band includes the block `last`.
spec fn Task.is_rival(
  self,
  rival: [Block<S.Summary>],
  first: Int,
  last: Int,
  max_bands: Int,
) -> Bool {
  0 <= first <= last < @blocks.size
    and rival.size > 0
    and rival[0].end > @blocks[last].start
    and (rival.size <= max_bands or max_bands >= @blocks.size - first)
    and isotonic.covers(rival, @blocks[first].start, @scorer.size())
    and every group in rival { is_allowed(group, @blocks, @limits, @scorer) }
}

// No such rival has less than this error.
spec fn Task.bounds(self, error: Int, first: Int, last: Int, max_bands: Int) -> Bool {
  opaque
  every rival: List<Block<S.Summary>> {
    if @is_rival(rival, first, last, max_bands) { error <= total_error(rival, @scorer) }
  }
}

spec fn Search.is_plan(self, task: Task<S>, first: Int, plan: Plan<S>) -> Bool {
  @adds_up(plan)
    and task.is_score(plan.first_band, first, plan.rest.first - 1)
    and plan.first_band.weight >= task.limits.min_weight
    and plan.band_count <= task.blocks.size - first
}

spec fn Search.is_best_plan(
  self,
  task: Task<S>,
  first: Int,
  plan: Plan<S>,
  max_bands: Int,
) -> Bool {
  @is_plan(task, first, plan)
    and plan.band_count <= max_bands
    and task.bounds(plan.error.exact, first, first, max_bands)
}

// These are what `best[first]` has to hold.
spec fn Search.is_row(self, task: Task<S>, first: Int, plans: [Plan<S>]) -> Bool {
  if plans.is_empty() { return not task.is_heavy_from(first) }
  unlimited = plans[plans.size - 1]
  plans.size == task.plan_count(unlimited.band_count) and every at, plan in plans {
    @is_best_plan(
      task,
      first,
      plan,
      if at + 1 < plans.size { at + 1 } else { task.blocks.size - first },
    )
  }
}

spec fn Search.is_done_from(self, task: Task<S>, first: Size) -> Bool {
  @best.size == task.blocks.size
    and @is_linked_from(first)
    and every later in first..@best.size { @is_row(task, later, @best[later]) }
}

spec fn FirstBands.are_for(self, task: Task<S>) -> Bool {
  task.is_heavy_from(@first)
    and @first + @scores.size == task.blocks.size
    and @rounded_errors.size == @scores.size
    and every at, score in @scores {
      task.is_score(score, @first, @first + at)
        and is_rounded(@rounded_errors[at].value(), 1, score.error.exact(), S.Error.scale())
    }
}

proof fn new_row_keeps_the_rest<S: Scorer>(
  task: Task<S>,
  before: Search<S>,
  search: Search<S>,
  first: Size,
) {
  require first < search.best.size, search.best.size == before.best.size
  require before.is_done_from(task, first + 1), before.is_row(task, first, search.best[first])
  require every later in first + 1..search.best.size {
    identical(search.best[later], before.best[later])
  }

  claim search.is_done_from(task, first)

  prove every plan: Plan<S> {
    if plan.rest.first > first and before.adds_up(plan) { search.adds_up(plan) }
  }
}

proof fn found_plan_is_best<S: Scorer>(
  task: Task<S>,
  search: Search<S>,
  first: Size,
  max_bands: Int,
) {
  require first < task.blocks.size, search.is_done_from(task, first)
  require task.is_searched(first, max_bands)

  spec plans = search.best[first]
  claim if plans.is_empty() {
    not task.is_heavy_from(first)
  } else {
    search.is_best_plan(task, first, plans[min(max_bands, plans.size) - 1], max_bands)
  }
}

proof fn blocks_are_in_order<S: Scorer>(task: Task<S>, earlier: Int, later: Int) {
  require 0 <= earlier < later < task.blocks.size
  decreases later
  claim task.blocks[earlier].end <= task.blocks[later].start

  if earlier + 1 < later { blocks_are_in_order(task, earlier, later - 1) }
}

proof fn no_end_is_inside<S: Scorer>(task: Task<S>, last: Int) {
  require 0 <= last < task.blocks.size
  claim every at, block in task.blocks {
    block.end <= task.blocks[last].start or block.end >= task.blocks[last].end
  } by {
    if at != last { blocks_are_in_order(task, min(at, last), max(at, last)) }
  }
}

proof fn one_band_bounds_itself<S: Scorer>(
  task: Task<S>,
  first: Int,
  score: Score<S.Summary, S.Error>,
  max_bands: Int,
) {
  spec last = task.blocks.size - 1

  require task.is_score(score, first, last)

  claim task.bounds(score.error.exact(), first, last, max_bands)

  no_end_is_inside(task, last)
}

// A rival whose first band ends with the block `last` is that band, and then another rival.
proof fn rival_splits<S: Scorer>(
  task: Task<S>,
  rival: [Block<S.Summary>],
  first: Int,
  last: Int,
  score: Score<S.Summary, S.Error>,
  max_bands: Int,
) {
  require task.is_score(score, first, last), last + 1 < task.blocks.size
  require task.is_rival(rival, first, last, max_bands),
    not task.is_rival(rival, first, last + 1, max_bands)
  claim score.weight >= task.limits.min_weight and task.is_heavy_from(last + 1)
  claim task.is_rival(rival[1..], last + 1, last + 1, max_bands - 1)
  claim total_error(rival, task.scorer)
    == score.error.exact() + total_error(rival[1..], task.scorer)

  no_end_is_inside(task, last)
  prove rival[0].end == task.blocks[last].end
  prove rival.size > 1
  prove task.scorer.weight_of(rival[1].start, rival[1].end)
    <= task.scorer.weight_of(rival[1].start, task.scorer.size())
}

// A bound on the rivals with longer first bands covers those with this one too, if it's no more
// than the error of the plan that the search makes with it.
proof fn first_band_is_tried<S: Scorer>(
  task: Task<S>,
  search: Search<S>,
  first: Size,
  last: Size,
  score: Score<S.Summary, S.Error>,
  max_bands: Int,
  error: Int,
) {
  require task.is_score(score, first, last), last + 1 < task.blocks.size, max_bands >= 2
  require search.is_done_from(task, first + 1), task.bounds(error, first, last + 1, max_bands)
  require task.is_searched(first, max_bands)

  spec plans = search.best[last + 1]
  claim if score.weight < task.limits.min_weight or plans.is_empty() {
    task.bounds(error, first, last, max_bands)
  } else {
    rest = plans[min(max_bands - 1, plans.size) - 1]
    search.is_best_plan(task, last + 1, rest, max_bands - 1)
      and task.bounds(min(error, score.error.exact() + rest.error.exact), first, last, max_bands)
  }

  found_plan_is_best(task, search, last + 1, max_bands - 1)
  least = if score.weight < task.limits.min_weight or plans.is_empty() {
    error
  } else {
    min(error, score.error.exact() + plans[min(max_bands - 1, plans.size) - 1].error.exact)
  }

  prove every rival: List<Block<S.Summary>> {
    if task.is_rival(rival, first, last, max_bands) { least <= total_error(rival, task.scorer) }
  } by {
    if not task.is_rival(rival, first, last + 1, max_bands) {
      rival_splits(task, rival, first, last, score, max_bands)
    }
  }
}

proof fn band_adds_its_error<S: Scorer>(
  task: Task<S>,
  earlier: [Block<S.Summary>],
  groups: [Block<S.Summary>],
  score: Score<S.Summary, S.Error>,
) {
  spec last = groups[earlier.size]

  require groups.size == earlier.size + 1, identical(groups, earlier + [last])
  require is_score(score, last.start, last.end, task.scorer), identical(last.summary, score.summary)

  claim total_error(groups, task.scorer) == total_error(earlier, task.scorer) + score.error.exact()
}

proof fn bounded_table_is_best<S: Scorer>(task: Task<S>, groups: [Block<S.Summary>]) {
  spec max_bands = task.limits.max_bands else task.blocks.size

  require is_grouping(groups, task.blocks, task.limits, task.scorer)
  require task.bounds(total_error(groups, task.scorer), 0, 0, max_bands)

  claim is_best(groups, task.blocks, task.limits, task.scorer)
}
