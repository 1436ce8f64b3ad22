// Why the search's scores are those of the points' own means.

part of means

proof fn next_block_adds_up<Position: Ordered + Copy>(
  scorer: MeanScorer<Position>,
  start: Size,
  block: Block<Mean>,
) {
  spec points = scorer.points

  require start <= block.start, has_exact_sums(points, block)

  spec total = total_of(points, start, block.end)
  spec weight = weight_of(points, start, block.end)
  claim total == total_of(points, start, block.start) + block.summary.total
  claim weight == weight_of(points, start, block.start) + block.summary.weight
  claim 1 <= weight <= Int.max_value()
  claim Int.min_value() * weight <= total <= Int.max_value() * weight
}

proof fn sums_are_score<Position: Ordered + Copy>(
  scorer: MeanScorer<Position>,
  score: Score<Mean, SquaredError>,
  start: Size,
  end: Size,
) {
  require has_exact_sums(scorer.points, Block { start, end, summary: score.summary })
  require score.weight == score.summary.weight
  require score.error.total == score.summary.total, score.error.weight == score.weight
  claim grouping.is_score(score, start, end, scorer)
}
