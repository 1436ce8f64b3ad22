// Shortens a fit's runs of blocks with equal values, since the search tries every pair of ends.
//
// A cut is the index of the block that comes after it. A band that lies within a run fits all of
// that run perfectly, so it may as well grow until it meets another such band, or leaves its
// neighbor with the least weight. A cut deep in a run only matters if neither band lies within it.

part of grouping

// The blocks in `first..end` have one value. A band that comes in from an earlier block is heavy
// enough once it reaches the cut `low`, and so is one that leaves for a later block from `high`.
type Run { first: Size, low: Size, high: Size, end: Size } where first <= low <= high <= end

// Returns the cuts that the best table may have, from 0 to the number of blocks. `scores` has those
// of the first block, of the first two, and so on.
fn Task.needed_cuts(self, scores: [Score<S.Summary, S.Error>]) -> List<Size> {
  proved require @has_scores(scores) and expects_every_band(@scorer, @blocks)
  claim are_cuts_up_to(result, @blocks.size)
  claim every cut in 1..=@blocks.size { @can_do_without(cut, result) }

  var cuts: List<Size> = [0], first: Size = 0
  while first < @blocks.size {
    // The cuts so far are in order, and reach the start of the next run.
    invariant are_cuts_up_to(cuts, first) and first <= @blocks.size

    // Any table can have one of them in place of a cut that was left out.
    invariant every cut in 1..=first { @can_do_without(cut, cuts) }
    decreases @blocks.size - first

    run = @run_from(first, scores)
    spec earlier = cuts
    @add_cuts(run, edit cuts)
    proof more_cuts_do_no_harm(self, earlier, cuts, first)
    first = run.end
  }

  cuts
}

fn Task.run_from(self, first: Size, scores: [Score<S.Summary, S.Error>]) -> Run {
  proved require @has_scores(scores) and first < @blocks.size
  claim result.first == first and @is_run(result)

  var end = first + 1
  while end < @blocks.size and are_level<S>(@blocks[first].summary, @blocks[end].summary) {
    invariant first < end <= @blocks.size and @is_level(first, end)

    end += 1
  }

  var low = first, high = end
  while first > 0 and low < end and not @weighs_enough(first - 1, low, scores) { low += 1 }

  while end < @blocks.size and low < high and not @weighs_enough(high, end + 1, scores) {
    high -= 1
  }

  Run { first, low, high, end }
}

fn are_level<S: Scorer>(a: S.Summary, b: S.Summary) -> Bool {
  not S.is_below(a, b) and not S.is_below(b, a)
}

fn Task.weighs_enough(self, first: Size, end: Size, scores: [Score<S.Summary, S.Error>]) -> Bool {
  proved require @has_scores(scores) and first < end <= @blocks.size
  claim result == @is_heavy(first, end)

  proof weight_is_difference(self, first, end, scores)
  weight_before = if first == 0 { 0 } else { scores[first - 1].weight }
  scores[end - 1].weight - weight_before >= @limits.min_weight
}

// Adds those of the run's cuts that the best table may have.
fn Task.add_cuts(self, run: Run, edit cuts: List<Size>) {
  proved require @is_run(run) and are_cuts_up_to(cuts, run.first)
  proved require expects_every_band(@scorer, @blocks)
  claim are_cuts_up_to(cuts, run.end) and every cut in old cuts { cuts.has(cut) }
  claim every cut in run.first + 1..=run.end { @can_do_without(cut, cuts) }

  middle = @blocks[run.low..run.high]
  proof if run.high - run.low >= 2 { middle_is_level(self, run) }
  ends: Set<Size>? = if middle.size < 2 {
    Set()
  } else {
    @scorer.best_ends(middle, @limits.min_weight)
  }

  for cut in run.first + 1..run.end {
    invariant cuts.size > 0
      and cuts[cuts.size - 1] < cut
      and are_cuts_up_to(cuts, cuts[cuts.size - 1])
    invariant every other in run.first..cut {
      if @keeps(run, ends, other) { cuts.has(other) }
    }

    if cut <= run.low or cut >= run.high or (ends?.has(@blocks[cut].start) else true) {
      cuts.push(cut)
    }
  }

  cuts.push(run.end)
  proof kept_cuts_are_enough(self, run, ends, cuts)
}

// Makes one block of those between each cut and the next.
fn Task.join_between(self, cuts: [Size]) -> List<Block<S.Summary>> {
  proved require are_cuts_up_to(cuts, @blocks.size)
  claim are_described(result, 0, @scorer) and result.size == cuts.size - 1
  claim every at, block in result { block.end == @index_of(cuts[at + 1]) }

  var joined = List<Block<S.Summary>>()
  for at in 0..cuts.size - 1 {
    invariant joined.size == at and isotonic.covers(joined, 0, @index_of(cuts[at]))

    joined.push(@block_between(cuts[at], cuts[at + 1]))
  }

  joined
}

fn Task.block_between(self, first: Size, end: Size) -> Block<S.Summary> {
  proved require first < end <= @blocks.size
  claim result.start == @index_of(first) and result.end == @index_of(end)
  claim result.start < result.end and @scorer.describes(result)

  if end == first + 1 { return @blocks[first] }
  proof part_is_described(self, first, end)
  summary = @scorer.score_prefixes(@blocks[first..end])[end - first - 1].summary
  Block { start: @blocks[first].start, end: @blocks[end - 1].end, summary }
}
