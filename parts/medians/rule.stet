// The rule that points are pooled by, for a fit by medians.

part of medians

// The median is kept, since it's compared more often than it changes.
type Group { values: Tally, median: Median }
  claim @values.has_median(@median)

type ByMedian<Position: Ordered + Copy> {}

ByMedian<Position> is Rule, PeakRule {
  fn position(self, item: Point<Position>) -> Position { item.position }

  fn summarize(self, item: Point<Position>) -> Group {
    Group {
      values: Tally.new(item.value, item.weight),
      median: Median { value: item.value, error: 0 },
    }
  }

  fn combine(self, take earlier: Group, take later: Group) -> Group {
    var values = take earlier.values
    values.absorb(take later.values)
    median = values.median()
    Group { values, median }
  }

  fn is_below(self, a: Group, b: Group) -> Bool { a.median.value < b.median.value }

  fn accepts(self, items: [Point<Position>]) -> Bool {
    items.sum(point => i128(point.weight)) <= Int.max_value()
  }

  spec fn describes(
    self,
    items: [Point<Position>],
    block: Block<Group>,
    direction: Direction,
  ) -> Bool {
    holds_its_points(items, block) and is_balanced(items, block, direction)
  }

  fn can_combine(self, earlier: Group, later: Group) -> Bool {
    earlier.values.weight.checked_add(later.values.weight) is not none
  }

  fn error(self, summary: Group) -> AbsoluteError { AbsoluteError { amount: summary.median.error } }
  spec fn level(self, summary: Group, scale: Int) -> Int { summary.median.value * scale }

  spec fn item_error(self, item: Point<Position>, level: Int, scale: Int) -> Int {
    (item.value * scale - level).abs() * item.weight
  }
}

fn only_medians(groups: Fit<Group>) -> Fit<Int> {
  blocks = groups.blocks.map(block => {
    Block { start: block.start, end: block.end, summary: block.summary.median.value }
  })

  Fit { blocks }
}
