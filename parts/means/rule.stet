// The rule that points are pooled by, for a fit by means.

part of means

type ByMean<Position: Ordered + Copy> {}

ByMean<Position> is Rule, PeakRule {
  fn position(self, item: Point<Position>) -> Position { item.position }
  fn summarize(self, item: Point<Position>) -> Mean { item.mean }

  fn combine(self, take earlier: Mean, take later: Mean) -> Mean {
    Mean { total: earlier.total + later.total, weight: earlier.weight + later.weight }
  }

  fn is_below(self, a: Mean, b: Mean) -> Bool { a.is_below(b) }

  fn accepts(self, items: [Point<Position>]) -> Bool {
    items.sum(point => i128(point.mean.weight)) <= Int.max_value()
  }

  spec fn describes(
    self,
    items: [Point<Position>],
    block: Block<Mean>,
    direction: Direction,
  ) -> Bool {
    has_exact_sums(items, block) and is_balanced(items, block, direction)
  }

  fn can_combine(self, earlier: Mean, later: Mean) -> Bool {
    earlier.weight.checked_add(later.weight) is not none
      and earlier.total.checked_add(later.total) is not none
  }

  fn error(self, summary: Mean) -> SquaredError {
    SquaredError { total: summary.total, weight: summary.weight }
  }

  spec fn level(self, summary: Mean, scale: Int) -> Int { level_of(summary, scale) }

  // This leaves out the square of the point's own value, as a SquaredError does.
  spec fn item_error(self, item: Point<Position>, level: Int, scale: Int) -> Int {
    (item.mean.weight * level - 2 * item.mean.total * scale) * level
  }
}
