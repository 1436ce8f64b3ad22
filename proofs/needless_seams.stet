// Why the seams that are kept in a run are enough. A band's error is least at its own level, so
// it's no more than at the level that the band had before one of its ends moved. And a block adds
// no more error at its own level than at any other.

part of private_grouping

// The index of the first point after a seam.
spec fn Task.index_of(self, seam: Int) -> Size {
  if 0 < seam <= @blocks.size { @blocks[seam - 1].end } else { 0 }
}

spec fn Task.has_scores(self, scores: [Score<S.Summary, S.Error>]) -> Bool {
  scores.size == @blocks.size and are_scores(scores, @blocks, @scorer)
}

spec fn Task.is_heavy(self, first: Int, end: Int) -> Bool {
  0 <= first < end <= @blocks.size
    and @scorer.weight_of(@index_of(first), @index_of(end)) >= @limits.min_weight
}

spec fn Task.group(self, first: Int, end: Int) -> Block<S.Summary> {
  (start, stop) = (@index_of(first), @index_of(end))
  Block { start, end: stop, summary: @scorer.summary_of(start, stop) }
}

spec fn Task.level_of(self, first: Int, end: Int) -> Int {
  opaque
  S.level(@group(first, end).summary)
}

spec fn Task.error_at(self, first: Int, end: Int, level: Int) -> Int {
  error_at(@index_of(first), @index_of(end), level, @scorer)
}

spec fn Task.error_of(self, first: Int, end: Int) -> Int {
  opaque
  @error_at(first, end, @level_of(first, end))
}

spec fn Task.is_level(self, first: Int, end: Int) -> Bool {
  0 <= first < end <= @blocks.size and every at in first..end {
    S.level(@blocks[at].summary) == S.level(@blocks[first].summary)
  }
}

spec fn Task.is_run(self, run: Run) -> Bool {
  @is_level(run.first, run.end)
    and if run.middle_first < run.middle_end {
      (run.first == 0 or @is_heavy(run.first - 1, run.middle_first))
        and (run.end == @blocks.size or @is_heavy(run.middle_end, run.end + 1))
    }
}

spec fn Task.keeps(self, run: Run, ends: Ends, seam: Int) -> Bool {
  seam <= run.middle_first or seam >= run.middle_end or ends.has(@index_of(seam))
}

spec fn are_seams_up_to(seams: [Size], end: Int) -> Bool {
  seams.size > 0
    and seams[0] == 0
    and seams[seams.size - 1] == end
    and (every seam in seams { seam <= end })
    and every at in 1..seams.size { seams[at - 1] < seams[at] }
}

// The two bands that meet at `seam` may as well meet at `other`, or be one band if that's their
// end.
spec fn Task.can_move(self, first: Int, seam: Int, end: Int, other: Int) -> Bool {
  error = @error_of(first, seam) + @error_of(seam, end)
  if other == end { return @error_of(first, end) <= error }
  @is_heavy(first, other)
    and @is_heavy(other, end)
    and @error_of(first, other) + @error_of(other, end) <= error
}

spec fn Task.can_move_to_any(self, first: Int, seam: Int, end: Int, seams: [Size]) -> Bool {
  opaque
  if @is_heavy(first, seam) and @is_heavy(seam, end) {
    @can_move(first, seam, end, end) or any other in seams { @can_move(first, seam, end, other) }
  }
}

spec fn Task.can_do_without(self, seam: Int, seams: [Size]) -> Bool {
  opaque
  every first in 0..seam {
    every end in seam + 1..=@blocks.size { @can_move_to_any(first, seam, end, seams) }
  }
}

proof fn seams_are_in_order<S: Scorer>(task: Task<S>, first: Int, end: Int) {
  require 0 <= first <= task.blocks.size, 0 <= end <= task.blocks.size
  claim (first < end) == (task.index_of(first) < task.index_of(end))
  claim task.index_of(end) <= task.scorer.size()
}

proof fn part_is_described<S: Scorer>(task: Task<S>, first: Int, end: Int) {
  require 0 <= first < end <= task.blocks.size
  claim is_stretch(task.blocks[first..end], task.scorer)

  ends_are_in_order(task.blocks, task.scorer.size())
}

proof fn middle_is_level<S: Scorer>(task: Task<S>, run: Run) {
  require task.is_run(run), run.middle_first < run.middle_end
  claim is_level_stretch(task.blocks[run.middle_first..run.middle_end], task.scorer)

  part_is_described(task, run.middle_first, run.middle_end)
}

proof fn group_is_lawful<S: Scorer>(task: Task<S>, first: Int, end: Int) {
  require 0 <= first < end <= task.blocks.size
  claim task.scorer.describes(task.group(first, end))
    and task.index_of(first) < task.index_of(end) <= task.scorer.size()
  claim adds_up(task.group(first, end), task.scorer)
}

proof fn weight_is_difference<S: Scorer>(
  task: Task<S>,
  first: Int,
  end: Int,
  scores: [Score<S.Summary, S.Error>],
) {
  require task.has_scores(scores), 0 <= first < end <= task.blocks.size
  claim task.scorer.weight_of(task.index_of(first), task.index_of(end))
    == scores[end - 1].weight - if first == 0 { 0 } else { scores[first - 1].weight }

  group_is_lawful(task, first, end)
}

proof fn wider_is_heavy<S: Scorer>(
  task: Task<S>,
  first: Int,
  inner_first: Int,
  inner_end: Int,
  end: Int,
) {
  require 0 <= first <= inner_first,
    inner_end <= end <= task.blocks.size,
    task.is_heavy(inner_first, inner_end)
  claim task.is_heavy(first, end)

  group_is_lawful(task, inner_first, inner_end)
  if first < inner_first { group_is_lawful(task, first, inner_first) }
  if inner_end < end { group_is_lawful(task, inner_end, end) }
}

proof fn own_level_is_best<S: Scorer>(block: Block<S.Summary>, level: Int, scorer: S) {
  require has_best_summaries(scorer), scorer.describes(block)
  claim fits_best(block, level, scorer)
}

proof fn error_is_least<S: Scorer>(task: Task<S>, first: Int, end: Int, level: Int) {
  require 0 <= first < end <= task.blocks.size
  claim task.error_of(first, end) == task.error_at(first, end, task.level_of(first, end))
  claim task.error_of(first, end) <= task.error_at(first, end, level)

  own_level_is_best(task.group(first, end), level, task.scorer)
}

proof fn level_of_run_is_best<S: Scorer>(
  task: Task<S>,
  run: Run,
  first: Int,
  end: Int,
  level: Int,
) {
  require task.is_level(run.first, run.end), run.first <= first <= end <= run.end
  decreases end
  claim task.error_at(first, end, S.level(task.blocks[run.first].summary))
    <= task.error_at(first, end, level)

  if first < end {
    level_of_run_is_best(task, run, first, end - 1, level)
    own_level_is_best(task.blocks[end - 1], level, task.scorer)
  }
}

// `seam` is in the middle of the run, and parts two bands that are heavy enough.
spec fn Task.is_deep(self, run: Run, first: Int, seam: Int, end: Int) -> Bool {
  @is_run(run)
    and run.middle_first < seam < run.middle_end
    and @is_heavy(first, seam)
    and @is_heavy(seam, end)
}

proof fn earlier_band_can_grow<S: Scorer>(
  task: Task<S>,
  run: Run,
  first: Int,
  seam: Int,
  end: Int,
) {
  require task.is_deep(run, first, seam, end), run.first <= first

  spec other = if end <= run.end { end } else { run.middle_end }
  claim task.can_move(first, seam, end, other)

  error_is_least(task, first, other, S.level(task.blocks[run.first].summary))
  level_of_run_is_best(task, run, first, seam, task.level_of(first, seam))
  level_of_run_is_best(task, run, seam, other, task.level_of(seam, end))
  if end > run.end {
    error_is_least(task, other, end, task.level_of(seam, end))
    wider_is_heavy(task, first, first, seam, other)
  }
}

proof fn later_band_can_grow<S: Scorer>(task: Task<S>, run: Run, first: Int, seam: Int, end: Int) {
  require task.is_deep(run, first, seam, end), first < run.first, end <= run.end
  claim task.can_move(first, seam, end, run.middle_first)

  error_is_least(task, run.middle_first, end, S.level(task.blocks[run.first].summary))
  error_is_least(task, first, run.middle_first, task.level_of(first, seam))
  level_of_run_is_best(task, run, run.middle_first, seam, task.level_of(first, seam))
  level_of_run_is_best(task, run, seam, end, task.level_of(seam, end))
  wider_is_heavy(task, first, run.first - 1, run.middle_first, run.middle_first)
}

proof fn crossing_bands_can_meet<S: Scorer>(
  task: Task<S>,
  run: Run,
  first: Int,
  seam: Int,
  end: Int,
  other: Int,
) {
  spec levels = Levels { before: task.level_of(first, seam), after: task.level_of(seam, end) }

  require task.is_deep(run, first, seam, end),
    first < run.first,
    run.end < end,
    run.middle_first <= other <= run.middle_end
  require levels.gap(task.index_of(other), task.scorer)
    <= levels.gap(task.index_of(seam), task.scorer)

  claim task.can_move(first, seam, end, other)

  error_is_least(task, first, other, levels.before)
  error_is_least(task, other, end, levels.after)
  wider_is_heavy(task, first, run.first - 1, run.middle_first, other)
}

proof fn level_is_expected<S: Scorer>(task: Task<S>, first: Int, end: Int) {
  require 0 <= first < end <= task.blocks.size
  require expects_every_band(task.scorer, task.blocks)
  claim task.scorer.expects(task.level_of(first, end))

  span_is_bracketed(task.group(first, end), task.blocks, first, end - 1, task.scorer)
}

// The scorer has found the best ends in the middle of the run, and `seams` has all that are kept.
spec fn Task.are_kept(self, run: Run, ends: Ends, seams: [Size]) -> Bool {
  @is_run(run)
    and expects_every_band(@scorer, @blocks)
    and (every seam in run.first..=run.end {
      if @keeps(run, ends, seam) { seams.has(seam) }
    })
    and if run.middle_end - run.middle_first >= 2 and ends is :only(found) {
      has_best_ends(found, @blocks[run.middle_first..run.middle_end], @scorer)
    }
}

proof fn a_best_seam_is_kept<S: Scorer>(
  task: Task<S>,
  run: Run,
  ends: Set<Size>,
  levels: Levels,
  seam: Int,
) {
  spec middle = task.blocks[run.middle_first..run.middle_end]

  require run.middle_first < seam < run.middle_end <= task.blocks.size,
    has_best_ends(ends, middle, task.scorer)
  require task.scorer.expects(levels.before), task.scorer.expects(levels.after)

  claim any other in run.middle_first..=run.middle_end {
    task.keeps(run, :only(ends), other)
      and levels.gap(task.index_of(other), task.scorer)
        <= levels.gap(task.index_of(seam), task.scorer)
  }

  prove levels.has_best_end(ends, middle, task.scorer)
  prove middle[0].start == task.index_of(run.middle_first)
    and middle[middle.size - 1].end == task.index_of(run.middle_end)
}

proof fn deep_seam_can_move<S: Scorer>(
  task: Task<S>,
  run: Run,
  ends: Ends,
  seams: [Size],
  first: Int,
  seam: Int,
  end: Int,
) {
  require task.are_kept(run, ends, seams), run.first < seam <= run.end
  claim task.can_move_to_any(first, seam, end, seams)

  if not (task.is_heavy(first, seam) and task.is_heavy(seam, end)) { return }
  if task.keeps(run, ends, seam) {
    // A seam that's kept needn't move.
    prove task.can_move(first, seam, end, seam) and seams.has(seam)
  } else if run.first <= first {
    earlier_band_can_grow(task, run, first, seam, end)
    prove seams.has(run.middle_end)
  } else if end <= run.end {
    later_band_can_grow(task, run, first, seam, end)
  } else if ends is :only(found) {
    levels = Levels { before: task.level_of(first, seam), after: task.level_of(seam, end) }
    level_is_expected(task, first, seam)
    a_best_seam_is_kept(task, run, found, levels, seam)
    prove every other in run.middle_first..=run.middle_end {
      if task.keeps(run, ends, other)
          and levels.gap(task.index_of(other), task.scorer)
            <= levels.gap(task.index_of(seam), task.scorer) {
        task.can_move_to_any(first, seam, end, seams)
      }
    } by {
      crossing_bands_can_meet(task, run, first, seam, end, other)
    }
  }
}

proof fn kept_seams_are_enough<S: Scorer>(task: Task<S>, run: Run, ends: Ends, seams: [Size]) {
  require task.are_kept(run, ends, seams)
  claim every seam in run.first + 1..=run.end { task.can_do_without(seam, seams) } by {
    prove every first in 0..seam {
      every end in seam + 1..=task.blocks.size { task.can_move_to_any(first, seam, end, seams) }
    } by {
      deep_seam_can_move(task, run, ends, seams, first, seam, end)
    }
  }
}

proof fn more_seams_do_no_harm<S: Scorer>(task: Task<S>, fewer: [Size], seams: [Size], last: Int) {
  require every seam in fewer { seams.has(seam) }
  require every seam in 1..=last { task.can_do_without(seam, fewer) }
  claim every seam in 1..=last { task.can_do_without(seam, seams) } by {
    prove every first in 0..seam {
      every end in seam + 1..=task.blocks.size { task.can_move_to_any(first, seam, end, seams) }
    } by {
      prove task.can_move_to_any(first, seam, end, fewer)
    }
  }
}

// If no block prefers the later level, the best end is the last, and likewise the other way around.
internal proof fn unanimous_blocks_go_together<S: Scorer>(
  blocks: [Block<S.Summary>],
  levels: Levels,
  scorer: S,
) {
  require is_stretch(blocks, scorer)
  claim if every block in blocks { levels.lean(block, scorer) <= 0 } {
    levels.is_best_end(blocks[blocks.size - 1].end, blocks, scorer)
  } by {
    prove every at in 0..blocks.size {
      levels.gap(blocks[blocks.size - 1].end, scorer) <= levels.gap(blocks[at].end, scorer)
    }
  }

  claim if every block in blocks { levels.lean(block, scorer) >= 0 } {
    levels.is_best_end(blocks[0].start, blocks, scorer)
  } by {
    prove every at in 0..blocks.size {
      levels.gap(blocks[0].end, scorer) <= levels.gap(blocks[at].end, scorer)
    }
  }
}
