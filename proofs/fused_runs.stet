// Why the best grouping of the fused blocks is the best of all. A rival's seams can be moved to
// ones that were kept, one at a time from the first, without adding to its error or its bands.

part of private_grouping

spec fn Task.is_fusing(self, seams: [Size], fused: [Block<S.Summary>]) -> Bool {
  (every seam in 1..=@blocks.size { @can_do_without(seam, seams) })
    and (every seam in seams { seam == 0 or bands.is_end_of_block(@index_of(seam), fused) })
    and bands.is_end_of_block(@scorer.size(), fused)
}

// The first `count` of the rival's groups end where fused blocks do.
spec fn Task.is_moved(
  self,
  rival: [Block<S.Summary>],
  count: Int,
  fused: [Block<S.Summary>],
) -> Bool {
  opaque
  is_grouping(rival, @blocks, @limits, @scorer)
    and 0 <= count <= rival.size
    and every at in 0..count { bands.is_end_of_block(rival[at].end, fused) }
}

// The seam that comes before the point at `index`.
spec fn Task.seam_at(self, index: Int) -> Int {
  opaque

  claim 0 <= result <= @blocks.size
  claim if index == 0 or bands.is_end_of_block(index, @blocks) { @index_of(result) == index }

  if @blocks.find_where(block => block.end == index) is some(at) { at + 1 } else { 0 }
}

proof fn heavy_group_is_allowed<S: Scorer>(task: Task<S>, first: Int, end: Int) {
  spec group = task.group(first, end)

  require task.is_heavy(first, end)

  claim is_allowed(group, task.blocks, task.limits, task.scorer) and group.start < group.end
  claim task.error_of(first, end) == S.Error.scale() * task.scorer.error_of(group)

  group_is_lawful(task, first, end)
}

proof fn group_lies_between_seams<S: Scorer>(task: Task<S>, rival: [Block<S.Summary>], at: Int) {
  spec (first, end) = (task.seam_at(rival[at].start), task.seam_at(rival[at].end))

  require is_grouping(rival, task.blocks, task.limits, task.scorer), 0 <= at < rival.size

  claim task.index_of(first) == rival[at].start
    and task.index_of(end) == rival[at].end
    and task.is_heavy(first, end)
  claim task.error_of(first, end) <= S.Error.scale() * task.scorer.error_of(rival[at])
    and S.Error.scale() > 0

  seams_are_in_order(task, first, end)
  error_is_least(task, first, end, S.level(rival[at].summary))
  prove adds_up(rival[at], task.scorer)
}

// The rival, with `groups` in place of the two of its own from `at` on.
spec fn replaced<Summary: Owned + Copy>(
  rival: [Block<Summary>],
  at: Int,
  groups: [Block<Summary>],
) -> [Block<Summary>] {
  require 0 <= at, at + 2 <= rival.size

  rival[..at] + groups + rival[at + 2..]
}

proof fn replacing_moves_a_seam<S: Scorer>(
  task: Task<S>,
  rival: [Block<S.Summary>],
  at: Int,
  groups: [Block<S.Summary>],
  fused: [Block<S.Summary>],
) {
  spec scorer = task.scorer

  require task.is_moved(rival, at, fused), 0 <= at, at + 2 <= rival.size
  require groups.size == 1 or (groups.size == 2 and bands.is_end_of_block(groups[0].end, fused))
  require isotonic.covers(groups, rival[at].start, rival[at + 1].end)
  require every group in groups { is_allowed(group, task.blocks, task.limits, scorer) }
  require total_error(groups, scorer) <= scorer.error_of(rival[at]) + scorer.error_of(rival[at + 1])

  claim task.is_moved(replaced(rival, at, groups), at + groups.size - 1, fused)
  claim total_error(replaced(rival, at, groups), scorer) <= total_error(rival, scorer)
}

// What takes the place of the two groups that meet at `seam`.
spec fn Task.moved_pair(
  self,
  first: Int,
  seam: Int,
  end: Int,
  seams: [Size],
) -> [Block<S.Summary>] {
  opaque
  if seams.first_where(other => other != end and @can_move(first, seam, end, other))
      is some(other) {
    [@group(first, other), @group(other, end)]
  } else {
    [@group(first, end)]
  }
}

proof fn moved_pair_is_as_good<S: Scorer>(
  task: Task<S>,
  first: Int,
  seam: Int,
  end: Int,
  seams: [Size],
  fused: [Block<S.Summary>],
) {
  spec groups = task.moved_pair(first, seam, end, seams)

  require task.is_fusing(seams, fused), task.is_heavy(first, seam), task.is_heavy(seam, end)

  claim groups.size == 1 or (groups.size == 2 and bands.is_end_of_block(groups[0].end, fused))
  claim isotonic.covers(groups, task.index_of(first), task.index_of(end))
  claim every group in groups { is_allowed(group, task.blocks, task.limits, task.scorer) }
  claim S.Error.scale() * total_error(groups, task.scorer)
    <= task.error_of(first, seam) + task.error_of(seam, end)

  unfold task.moved_pair(first, seam, end, seams)
  prove task.can_do_without(seam, seams)
  prove task.can_move_to_any(first, seam, end, seams)
  if seams.first_where(other => other != end and task.can_move(first, seam, end, other))
      is some(other) {
    heavy_group_is_allowed(task, first, other)
    heavy_group_is_allowed(task, other, end)
  } else {
    prove task.can_move(first, seam, end, end)
    wider_is_heavy(task, first, first, seam, end)
    heavy_group_is_allowed(task, first, end)
  }
}

proof fn rival_is_no_better<S: Scorer>(
  task: Task<S>,
  seams: [Size],
  fused: [Block<S.Summary>],
  best: [Block<S.Summary>],
  rival: [Block<S.Summary>],
  at: Int,
) {
  require task.is_fusing(seams, fused), is_best(best, fused, task.limits, task.scorer)
  require task.is_moved(rival, at, fused), 0 <= at <= rival.size <= 1 << 48
  decreases rival.size - at
  claim total_error(best, task.scorer) <= total_error(rival, task.scorer)

  if at + 2 > rival.size {
    moved_rival_was_tried(task, fused, best, rival, at)
  } else {
    group_lies_between_seams(task, rival, at)
    group_lies_between_seams(task, rival, at + 1)
    (first, seam, end) =
      (task.seam_at(rival[at].start), task.seam_at(rival[at].end), task.seam_at(rival[at + 1].end))
    moved_pair_is_as_good(task, first, seam, end, seams, fused)
    groups = task.moved_pair(first, seam, end, seams)
    replacing_moves_a_seam(task, rival, at, groups, fused)
    rival_is_no_better(task, seams, fused, best, replaced(rival, at, groups), at + groups.size - 1)
  }
}

proof fn moved_rival_was_tried<S: Scorer>(
  task: Task<S>,
  fused: [Block<S.Summary>],
  best: [Block<S.Summary>],
  rival: [Block<S.Summary>],
  at: Int,
) {
  require is_best(best, fused, task.limits, task.scorer),
    bands.is_end_of_block(task.scorer.size(), fused)
  require task.is_moved(rival, at, fused), rival.size < at + 2, rival.size <= 1 << 48
  claim total_error(best, task.scorer) <= total_error(rival, task.scorer)
}

proof fn best_of_fused_is_best<S: Scorer>(
  task: Task<S>,
  seams: [Size],
  fused: [Block<S.Summary>],
  best: [Block<S.Summary>],
) {
  require task.is_fusing(seams, fused), is_best(best, fused, task.limits, task.scorer)
  require every block in fused { bands.is_end_of_block(block.end, task.blocks) }
  claim is_best(best, task.blocks, task.limits, task.scorer)

  prove every rival: List<Block<S.Summary>> {
    if is_grouping(rival, task.blocks, task.limits, task.scorer) {
      total_error(best, task.scorer) <= total_error(rival, task.scorer)
    }
  } by {
    rival_is_no_better(task, seams, fused, best, rival, 0)
  }
}

proof fn fusing_loses_nothing<S: Scorer>(
  task: Task<S>,
  seams: [Size],
  fused: [Block<S.Summary>],
  best: [Block<S.Summary>],
) {
  require are_seams_up_to(seams, task.blocks.size), fused.size == seams.size - 1
  require every seam in 1..=task.blocks.size { task.can_do_without(seam, seams) }
  require every at, block in fused { block.end == task.index_of(seams[at + 1]) }
  require is_best(best, fused, task.limits, task.scorer)
  claim is_best(best, task.blocks, task.limits, task.scorer)

  best_of_fused_is_best(task, seams, fused, best)
}
