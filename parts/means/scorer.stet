// What the search for a table needs to know about means.

part of means

// A point without its position, which the search mustn't see (RELEASES.md, rule 3).
type Unplaced = Point<()>

type MeanScorer { points: List<Unplaced> }
  where points.sum(point => i128(point.mean.weight)) <= Int.max_value()

inline fn scorer_of<Position: Ordered + Copy>(points: [Point<Position>]) -> MeanScorer {
  claim result.is_for(points)

  MeanScorer { points: points.map(point => Point { position: (), mean: point.mean }) }
}

MeanScorer is Scorer {
  fn is_below(a: Mean, b: Mean) -> Bool { a.is_below(b) }

  fn accepts(self, blocks: [Block<Mean>]) -> Bool {
    proof scorer_is_sound(self, blocks)
    isotonic.share_out(blocks, @points.size) and blocks.all(block => @has_own_mean(block))
  }

  fn score_prefixes(self, blocks: [Block<Mean>]) -> List<Score<Mean, SquaredError>> {
    var scores = List<Score<Mean, SquaredError>>(), total: i128 = 0, weight = 0
    for at, block in blocks {
      spec start = blocks[0].start
      spec end = if at == 0 { start } else { blocks[at - 1].end }

      invariant scores.size == at and grouping.are_scores(scores, blocks, self)
      invariant total == total_of(@points, start, end) and weight == weight_of(@points, start, end)

      proof next_block_adds_up(self, start, block)
      total += block.summary.total
      weight += block.summary.weight
      scores.push(Score {
        weight,
        summary: Mean { total, weight },
        error: SquaredError { total, weight },
      })

      proof sums_are_score(self, scores[at], start, block.end)
    }

    scores
  }

  // Blocks with one mean are all nearer to the same band, so it may as well take them all.
  fn best_ends(self, _blocks: [Block<Mean>], _min_weight: Int) -> Ends {
    ends = Set<Size>()
    proof equal_means_go_together(self, _blocks, ends)
    :only(ends)
  }

  spec fn size(self) -> Int { @points.size }

  spec fn weight_of(self, start: Int, end: Int) -> Int {
    if 0 <= start <= end <= @points.size { weight_of(@points, start, end) } else { 0 }
  }

  spec fn describes(self, block: Block<Mean>) -> Bool { has_exact_sums(@points, block) }

  spec fn error_of(self, block: Block<Mean>) -> Int {
    SquaredError { total: block.summary.total, weight: block.summary.weight }.exact()
  }

  spec fn summary_of(self, start: Size, end: Size) -> Mean { @mean_of(start, end) }

  spec fn error_up_to(self, count: Int, level: Int) -> Int {
    opaque
    if not (0 <= count <= @points.size) { return 0 }
    total = total_of(@points, 0, count) * squared_error.common_factor()
    (weight_of(@points, 0, count) * level - 2 * total) * level
  }

  spec fn expects(self, _level: Int) -> Bool { true }
  spec fn level(summary: Mean) -> Int { summary.level() }

  spec fn surplus(self, count: Int, level: Int) -> Int {
    opaque
    if not (0 <= count <= @points.size) { return 0 }
    level * weight_of(@points, 0, count)
      - total_of(@points, 0, count) * squared_error.common_factor()
  }
}

fn MeanScorer.has_own_mean(self, block: Block<Mean>) -> Bool {
  claim result == has_exact_sums(@points, block)

  if not (block.start <= block.end <= @points.size) { return false }
  own = @points[block.start..block.end]
  block.summary.total == sum_totals(own)
    and block.summary.weight == own.sum(point => point.mean.weight)
}

fn sum_totals(points: [Unplaced]) -> i128 {
  proved require points.sum(point => point.mean.weight) <= Int.max_value()
  claim result == total_of(points, 0, points.size)

  var total: i128 = 0
  for at, point in points {
    proof total_fits(points, 0, at + 1)
    total += point.mean.total
  }

  total
}

// It has a copy of each point's mean.
spec fn MeanScorer.is_for<Position: Ordered + Copy>(self, points: [Point<Position>]) -> Bool {
  opaque
  @points.size == points.size and every at, point in @points { point.mean == points[at].mean }
}

spec fn total_of<Position: Ordered + Copy>(points: [Point<Position>], start: Int, end: Int) -> Int {
  require 0 <= start <= end <= points.size

  points[start..end].sum(point => point.mean.total)
}

spec fn weight_of<Position: Ordered + Copy>(
  points: [Point<Position>],
  start: Int,
  end: Int,
) -> Int {
  require 0 <= start <= end <= points.size
  claim result >= 0

  points[start..end].sum(point => point.mean.weight)
}

spec fn MeanScorer.mean_of(self, start: Size, end: Size) -> Mean {
  opaque

  claim if start < end <= @points.size {
    has_exact_sums(@points, Block { start, end, summary: result })
  }

  if not (start < end <= @points.size) { return Mean { total: 0, weight: 1 } }
  proof total_fits(@points, start, end)
  Mean { total: total_of(@points, start, end), weight: weight_of(@points, start, end) }
}
