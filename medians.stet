// Pools points by their weighted medians, which gives a fit with the least absolute error. An
// outlier moves it less than it would a mean.

pub module

import ./isotonic { Block, Direction, Fit, Rule }
import ./tally { Tally }
import ./weights { Weight }

pub type Point<Position: Ordered + Copy> {
  pub readonly position: Position,
  pub readonly value: Int,
  pub readonly weight: Weight,
}

// A value that counts `weight` times.
pub fn Point.of(take position: Position, value: Int, weight: Int = 1) -> Point<Position>
    fails weights.WeightError {
  Point { position, value, weight: weights.checked(weight) }
}

// Fits points that are sorted by position. A block's summary is its lower median: the least of its
// values that has at least half of its weight at or below it.
pub fn fit<Position: Ordered + Copy>(points: [Point<Position>], direction: Direction) -> Fit<Int>
    fails isotonic.Unsorted | weights.WeightError {
  weights.check_total(points, point => point.weight)
  only_medians(isotonic.pool(points, direction, ByMedian<Position> {}))
}

fn only_medians(groups: Fit<Group>) -> Fit<Int> {
  blocks = groups.blocks.map(block => {
    Block { start: block.start, end: block.end, summary: block.summary.median }
  })

  Fit { blocks }
}

// The median is kept, since it's compared more often than it changes.
type Group { values: Tally, median: Int }

type ByMedian<Position: Ordered + Copy> {}

ByMedian<Position> is Rule {
  fn position(self, item: Point<Position>) -> Position { item.position }

  fn summarize(self, item: Point<Position>) -> Group {
    Group { values: Tally.new(item.value, item.weight), median: item.value }
  }

  fn combine(self, take earlier: Group, take later: Group) -> Group {
    var values = take earlier.values
    values.absorb(take later.values)
    median = values.median()
    Group { values, median }
  }

  fn is_below(self, a: Group, b: Group) -> Bool { a.median < b.median }
}
