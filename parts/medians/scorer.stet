// What the search for a table needs to know about medians.

part of medians

// `medians` has every value that a band's median could be, if its blocks' medians are all from
// `lowest` to `highest`.
type MedianScorer { ranking: Ranking, lowest: Int, highest: Int, medians: List<Int> }
  claim are_in_order(@medians) and has_values_between(@medians, @ranking.entries, @lowest, @highest)

// This leaves out the positions, which the search mustn't see (RELEASES.md, rule 3).
fn scorer_of<Position: Ordered + Copy>(
  points: [Point<Position>],
  blocks: [Block<Int>],
) -> MedianScorer {
  require points.sum(point => i128(point.weight)) <= Int.max_value()
  claim result.is_for(points)
  claim result.weight_of(0, result.size()) == points.sum(point => point.weight)
  claim if are_own_medians(points, blocks) { result.accepts(blocks) }

  scorer = MedianScorer.new(Ranking.new(points.map(point => (point.value, point.weight))), blocks)
  proof fit_is_accepted(points, blocks, scorer)
  scorer
}

fn MedianScorer.new(take ranked: Ranking, blocks: [Block<Int>]) -> MedianScorer {
  claim identical(result.ranking, old ranked) and result.spans(blocks)

  summaries = blocks.map(block => block.summary)
  lowest = summaries.min() else Int.max_value()
  highest = summaries.max() else Int.min_value()
  medians = values_between(ranked.entries, lowest, highest)
  MedianScorer { ranking: ranked, lowest, highest, medians }
}

// Returns them in order, and each only once.
fn values_between(entries: [Entry], lowest: Int, highest: Int) -> List<Int> {
  claim are_in_order(result) and has_values_between(result, entries, lowest, highest)

  var values = entries.map(entry => entry.value).filter(value => lowest <= value <= highest)
  values.sort()
  values.dedup()
  values
}

MedianScorer is Scorer {
  fn is_below(a: Int, b: Int) -> Bool { a < b }

  fn accepts(self, blocks: [Block<Int>]) -> Bool {
    proof if @spans(blocks) { scorer_is_sound(self, blocks) }
    isotonic.share_out(blocks, @ranking.entries.size)
      and blocks.all(block => @has_own_median(block))
      and blocks.all(block => @lowest <= block.summary <= @highest)
  }

  // The blocks have at most one peak, and so do these medians. So this takes linear time.
  fn score_prefixes(self, blocks: [Block<Int>]) -> List<Score<Int, AbsoluteError>> {
    var scores = List<Score<Int, AbsoluteError>>()
    var cursor = Cursor { start: blocks[0].start, end: blocks[0].start }
    for at, block in blocks {
      // The scores so far are right, and the cursor has the points of just their blocks.
      invariant scores.size == at and grouping.are_scores(scores, blocks, self)
      invariant @ranking.agrees_with(cursor) and cursor.start == blocks[0].start
      invariant cursor.end == if at == 0 { cursor.start } else { blocks[at - 1].end }

      summary = @ranking.median_up_to(edit cursor, block.end)
      scores.push(Score {
        weight: cursor.weight,
        summary,
        error: AbsoluteError { amount: cursor.error },
      })

      proof median_is_score(self, scores[at], cursor.start, block.end)
    }

    scores
  }

  fn best_ends(self, blocks: [Block<Int>], min_weight: Int) -> Ends {
    pairs = @disputed_pairs(blocks) else return :every_one
    var ends = @tied_ends(blocks, min_weight)
    for at, (below, above) in pairs {
      invariant every (a, b) in pairs[..at] {
        @settles(ends, blocks, a, b) and @settles(ends, blocks, b, a)
      }

      _ = ends.add(@best_end(blocks, below, above))
      _ = ends.add(@best_end(blocks, above, below))
    }

    proof disputed_pairs_are_enough(self, blocks, pairs, ends)
    :only(ends)
  }

  spec fn size(self) -> Int { @ranking.entries.size }

  spec fn weight_of(self, start: Int, end: Int) -> Int {
    ranking.weight_of(@entries_in(start, end))
  }

  spec fn describes(self, block: Block<Int>) -> Bool {
    ranking.is_lower_median(block.summary, @entries_in(block.start, block.end))
  }

  spec fn error_of(self, block: Block<Int>) -> Int {
    ranking.distance_of(@entries_in(block.start, block.end), block.summary)
  }

  spec fn summary_of(self, start: Size, end: Size) -> Int {
    median_from(@entries_in(start, end), Int.min_value())
  }

  spec fn error_up_to(self, count: Int, level: Int) -> Int {
    opaque
    ranking.distance_of(@entries_in(0, count), level)
  }

  spec fn spans(self, blocks: [Block<Int>]) -> Bool {
    every block in blocks { @lowest <= block.summary <= @highest }
  }

  spec fn expects(self, level: Int) -> Bool {
    any median in @medians { median == level }
  }

  spec fn level(summary: Int) -> Int { summary }

  spec fn surplus(self, count: Int, level: Int) -> Int {
    opaque
    2 * ranking.weight_up_to(@entries_in(0, count), level) - @weight_of(0, count)
  }
}

fn MedianScorer.has_own_median(self, block: Block<Int>) -> Bool {
  claim result == @describes(block)

  if not (block.start <= block.end <= @ranking.entries.size) { return false }
  own = @ranking.entries[block.start..block.end]
  below = own.sum(entry => i128(if entry.value < block.summary { entry.weight } else { 0 }))
  up_to = own.sum(entry => i128(if entry.value <= block.summary { entry.weight } else { 0 }))
  2 * below < own.sum(entry => i128(entry.weight)) <= 2 * up_to
}

// It has a copy of each point's value and weight.
spec fn MedianScorer.is_for<Position: Ordered + Copy>(self, points: [Point<Position>]) -> Bool {
  opaque
  @ranking.entries.size == points.size and every at, entry in @ranking.entries {
    entry.value == points[at].value and entry.weight == points[at].weight
  }
}

spec fn are_own_medians<Position: Ordered + Copy>(
  points: [Point<Position>],
  blocks: [Block<Int>],
) -> Bool {
  isotonic.covers(blocks, 0, points.size)
    and every block in blocks { has_lower_median(points, block) }
}

spec fn MedianScorer.entries_in(self, start: Int, end: Int) -> [Entry] {
  if 0 <= start <= end <= @ranking.entries.size { @ranking.entries[start..end] } else { [] }
}

spec fn are_in_order(values: [Int]) -> Bool {
  every later in 0..values.size {
    every earlier in 0..later { values[earlier] <= values[later] }
  }
}

spec fn has_values_between(values: [Int], entries: [Entry], lowest: Int, highest: Int) -> Bool {
  every entry in entries {
    if lowest <= entry.value <= highest { values.has(entry.value) }
  }
}
