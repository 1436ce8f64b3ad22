import sim
import tasks
import ./peaks { PeakRule }

data Reading { at: F64, value: Int }

// Keeps a group's values in the order that they were combined, and compares groups by their sums.
// A sum can leave the range of its parts, so this is no kind of average.
type BySum {}

BySum is Rule {
  fn position(self, item: Reading) -> F64 { item.at }
  fn summarize(self, item: Reading) -> List<Int> { [item.value] }
  fn combine(self, take earlier: List<Int>, take later: List<Int>) -> List<Int> { earlier + later }
  fn is_below(self, a: List<Int>, b: List<Int>) -> Bool { a.sum() < b.sum() }
}

fn readings(values: [Int]) -> List<Reading> {
  List.filled_by(values.size, index => Reading { at: F64(index), value: values[index] })
}

fn groups(items: [Reading], direction: Direction) -> List<List<Int>> {
  pool(items, direction, BySum {}).blocks.map(block => block.summary)
}

expect groups([], :rising).is_empty()
expect groups(readings([7]), :falling) == [[7]]
expect groups(readings([1, 3, 2, 6]), :rising) == [[1], [3, 2], [6]]
expect groups(readings([9, 2, 3, 1]), :falling) == [[9], [2, 3], [1]]

test "equal neighbors aren't pooled" {
  expect groups(readings([4, 4]), each(Direction.all)) == [[4], [4]]
}

test "a pooled block is checked backward again" {
  expect groups(readings([-9, 3, 4, 5, -7]), :rising) == [[-9], [3, 4, 5, -7]]
}

test "a position is summarized in full before it's compared" {
  items = [(0.0, 5), (1.0, 1), (1.0, 9)].map(((at, value)) => Reading { at, value })
  expect groups(items, :rising) == [[5], [1, 9]]
}

test "each item's fitted value is its block's summary" {
  expect pool(readings([1, 3, 2]), :rising, BySum {}).fitted() == [[1].list(), [3, 2], [3, 2]]
}

test "unsorted positions are refused" {
  items = [0.0, 2.0, each(1.0, F64.nan()), 3.0].map(at => Reading { at, value: 0 })
  expect groups(items, each(Direction.all)) fails Unsorted { index: 2 }
}

type Overflow {}
type ByCheckedSum {}

ByCheckedSum is Rule {
  fn position(self, _item: Int) -> Int { 0 }
  fn summarize(self, item: Int) -> Int { item }

  fn combine(self, take earlier: Int, take later: Int) -> Int fails Overflow {
    earlier.checked_add(later) else fail Overflow {}
  }

  fn is_below(self, a: Int, b: Int) -> Bool { a < b }
}

expect pool([Int.max_value(), 1], :rising, ByCheckedSum {}) fails Overflow {}

type BySmallSum {}

BySmallSum is Rule, PeakRule {
  fn position(self, _item: Int) -> Int { 0 }
  fn summarize(self, item: Int) -> Int { item }
  fn combine(self, take earlier: Int, take later: Int) -> Int { earlier + later }
  fn is_below(self, a: Int, b: Int) -> Bool { a < b }
  fn accepts(self, items: [Int]) -> Bool { items.all(item => item is 0..=9) }
  fn can_combine(self, earlier: Int, later: Int) -> Bool { earlier <= later }
  fn error(self, _summary: Int) -> Int { 0 }
}

test "a rule only pools items that it accepts" {
  expect pool([1, 9], :rising, BySmallSum {}).fitted() == [10, 10]
  sim.allow_panics(1)
  expect tasks.isolated(() => pool([1, 10], :rising, BySmallSum {})) fails tasks.StopReport { .. }
}

test "a rule only combines summaries that it can" {
  expect peaks.pool([1, 9], BySmallSum {}).fit.fitted() == [10, 10]
  sim.allow_panics(2)
  expect tasks.isolated(() => pool([9, 1], :rising, BySmallSum {})) fails tasks.StopReport { .. }
  expect tasks.isolated(() => peaks.pool([9, 1], BySmallSum {})) fails tasks.StopReport { .. }
}

test "the blocks cover the items, keep ties together and are in order" (
  steps: List<(Bool, i8)>,
  direction: Direction,
) {
  var items = List<Reading>(), at = 0.0
  for (moves, value) in steps {
    if moves { at += 0.5 }
    items.push(Reading { at, value })
  }

  blocks = pool(items, direction, BySum {}).blocks
  var covered = 0
  for block in blocks {
    expect block.start == covered and block.start < block.end
    expect block.summary == items[block.start..block.end].map(item => item.value)
    expect block.start == 0 or items[block.start - 1].at < items[block.start].at
    covered = block.end
  }

  expect covered == items.size
  sums = blocks.map(block => block.summary.sum())
  expect (if direction == :rising { sums } else { sums.reversed() }).is_sorted()
}
