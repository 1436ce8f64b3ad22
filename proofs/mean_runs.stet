// Why blocks with one mean needn't be parted. A block's error at any level is its least error, plus
// its weight times the square of the distance from its mean to that level.

part of means

spec fn square(n: Int) -> Int {
  opaque

  claim result >= 0

  n * n
}

proof fn error_grows_by_squares(scorer: MeanScorer, block: Block<Mean>, level: Int) {
  spec own = block.summary.level()

  require scorer.describes(block)

  claim grouping.error_at(block.start, block.end, level, scorer)
    == block.summary.weight * (square(level - own) - square(own))
}

proof fn mean_fits_best(scorer: MeanScorer, block: Block<Mean>, level: Int) {
  require scorer.describes(block)
  claim grouping.fits_best(block, level, scorer)

  // The square of the distance is never negative, and is 0 at the mean.
  error_grows_by_squares(scorer, block, level)
  error_grows_by_squares(scorer, block, block.summary.level())
}

proof fn block_adds_up(scorer: MeanScorer, block: Block<Mean>) {
  require scorer.describes(block)
  claim grouping.adds_up(block, scorer)

  next_block_adds_up(scorer, 0, block)
  prove scorer.error_of(block) == -block.summary.total * block.summary.level()
}

proof fn scorer_is_sound(scorer: MeanScorer, blocks: [Block<Mean>]) {
  claim grouping.is_sound(scorer) and grouping.expects_every_band(scorer, blocks)

  scorer_balances(scorer)
  prove grouping.blocks_add_up(scorer) by {
    prove every block: Block<Mean> {
      if scorer.describes(block) { grouping.adds_up(block, scorer) }
    } by {
      block_adds_up(scorer, block)
    }
  }

  prove every block: Block<Mean> {
    every level: grouping.Unbounded {
      if scorer.describes(block) { grouping.fits_best(block, level.exact, scorer) }
    }
  } by {
    mean_fits_best(scorer, block, level.exact)
  }
}

proof fn block_leans_to_nearer(scorer: MeanScorer, block: Block<Mean>, levels: Levels) {
  spec own = block.summary.level()

  require scorer.describes(block)

  claim (levels.lean(block, scorer) <= 0)
    == (square(levels.before - own) <= square(levels.after - own))

  error_grows_by_squares(scorer, block, levels.before)
  error_grows_by_squares(scorer, block, levels.after)
}

proof fn equal_means_lean_alike(
  scorer: MeanScorer,
  blocks: [Block<Mean>],
  ends: Set<Size>,
  levels: Levels,
) {
  require grouping.is_level_stretch(blocks, scorer)
  claim levels.has_best_end(ends, blocks, scorer)

  block_leans_to_nearer(scorer, blocks[0], levels)
  prove every block in blocks {
    (levels.lean(block, scorer) <= 0) == (levels.lean(blocks[0], scorer) <= 0)
  }

  grouping.unanimous_blocks_go_together(blocks, levels, scorer)
}

proof fn equal_means_go_together(scorer: MeanScorer, blocks: [Block<Mean>], ends: Set<Size>) {
  require grouping.is_level_stretch(blocks, scorer)
  claim grouping.has_best_ends(ends, blocks, scorer)

  prove every levels: Levels { levels.has_best_end(ends, blocks, scorer) } by {
    equal_means_lean_alike(scorer, blocks, ends, levels)
  }
}
