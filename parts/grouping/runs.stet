// Shortens a fit's runs of blocks with equal values, since the search tries every pair of ends.
//
// A *seam* is a place between two blocks, and its number is the index of the later block. Blocks
// with no needed seam between them are *fused* into one.
//
// A band that lies within a run fits all of that run perfectly, so it may as well grow until it
// meets another such band, or leaves its neighbor with the least weight. A seam in the middle of a
// run only matters if neither band lies within it.

part of private_grouping

// Four seams. The blocks in `first..end` have one value. A band that comes in from an earlier block
// is heavy enough once it reaches `middle_first`, and so is one that leaves for a later block from
// `middle_end`.
type Run { first: Size, middle_first: Size, middle_end: Size, end: Size }
  where first <= middle_first <= middle_end <= end

// Returns the seams that the best table may have, from 0 to the number of blocks. `scores` has
// those of the first block, of the first two, and so on.
fn Task.needed_seams(self, scores: [Score<S.Summary, S.Error>]) -> List<Size> {
  proved require @has_scores(scores) and expects_every_band(@scorer, @blocks)
  claim are_seams_up_to(result, @blocks.size)
  claim every seam in 1..=@blocks.size { @can_do_without(seam, result) }

  var seams: List<Size> = [0], first: Size = 0
  while first < @blocks.size {
    // The seams so far are in order, and reach the start of the next run.
    invariant are_seams_up_to(seams, first) and first <= @blocks.size

    // Any table can have one of them in place of a seam that was left out.
    invariant every seam in 1..=first { @can_do_without(seam, seams) }
    decreases @blocks.size - first

    run = @run_from(first, scores)
    spec earlier = seams
    @add_seams(run, edit seams)
    proof more_seams_do_no_harm(self, earlier, seams, first)
    first = run.end
  }

  seams
}

fn Task.run_from(self, first: Size, scores: [Score<S.Summary, S.Error>]) -> Run {
  proved require @has_scores(scores) and first < @blocks.size
  claim result.first == first and @is_run(result)

  var end = first + 1
  while end < @blocks.size and are_level<S>(@blocks[first].summary, @blocks[end].summary) {
    invariant first < end <= @blocks.size and @is_level(first, end)

    end += 1
  }

  var middle_first = first, middle_end = end
  while first > 0 and middle_first < end and not @weighs_enough(first - 1, middle_first, scores) {
    middle_first += 1
  }

  while end < @blocks.size
      and middle_first < middle_end
      and not @weighs_enough(middle_end, end + 1, scores) {
    middle_end -= 1
  }

  Run { first, middle_first, middle_end, end }
}

fn are_level<S: Scorer>(a: S.Summary, b: S.Summary) -> Bool {
  not S.is_below(a, b) and not S.is_below(b, a)
}

fn Task.weighs_enough(self, first: Size, end: Size, scores: [Score<S.Summary, S.Error>]) -> Bool {
  proved require @has_scores(scores) and first < end <= @blocks.size
  claim result == @is_heavy(first, end)

  proof weight_is_difference(self, first, end, scores)
  weight_before = if first == 0 { 0 } else { scores[first - 1].weight }
  scores[end - 1].weight - weight_before >= @limits.min_weight
}

// Adds those of the run's seams that the best table may have.
fn Task.add_seams(self, run: Run, edit seams: List<Size>) {
  proved require @is_run(run) and are_seams_up_to(seams, run.first)
  proved require expects_every_band(@scorer, @blocks)
  claim are_seams_up_to(seams, run.end) and every seam in old seams { seams.has(seam) }
  claim every seam in run.first + 1..=run.end { @can_do_without(seam, seams) }

  middle = @blocks[run.middle_first..run.middle_end]
  proof if run.middle_end - run.middle_first >= 2 { middle_is_level(self, run) }
  ends: Ends = if middle.size < 2 {
    :only(Set())
  } else {
    @scorer.best_ends(middle, @limits.min_weight)
  }

  for seam in run.first + 1..run.end {
    invariant seams.size > 0
      and seams[seams.size - 1] < seam
      and are_seams_up_to(seams, seams[seams.size - 1])
    invariant every other in run.first..seam {
      if @keeps(run, ends, other) { seams.has(other) }
    }

    if seam <= run.middle_first or seam >= run.middle_end or ends.has(@blocks[seam].start) {
      seams.push(seam)
    }
  }

  seams.push(run.end)
  proof kept_seams_are_enough(self, run, ends, seams)
}

// Makes one block of those between each seam and the next.
fn Task.fuse_between(self, seams: [Size]) -> List<Block<S.Summary>> {
  proved require are_seams_up_to(seams, @blocks.size)
  claim are_described(result, 0, @scorer) and result.size == seams.size - 1
  claim every at, block in result { block.end == @index_of(seams[at + 1]) }

  var fused = List<Block<S.Summary>>()
  for at in 0..seams.size - 1 {
    invariant fused.size == at and isotonic.covers(fused, 0, @index_of(seams[at]))

    fused.push(@block_between(seams[at], seams[at + 1]))
  }

  fused
}

fn Task.block_between(self, first: Size, end: Size) -> Block<S.Summary> {
  proved require first < end <= @blocks.size
  claim result.start == @index_of(first) and result.end == @index_of(end)
  claim result.start < result.end and @scorer.describes(result)

  if end == first + 1 { return @blocks[first] }
  proof part_is_described(self, first, end)
  summary = @scorer.score_prefixes(@blocks[first..end])[end - first - 1].summary
  Block { start: @blocks[first].start, end: @blocks[end - 1].end, summary }
}
