import isotonic { Rule, Unsorted }
import isotonic/means
import isotonic/medians
import isotonic/peaks { PeakRule }

// Each item is its own position.
type Counting<Position: Ordered + Copy> {}

Counting<Position> is Rule, PeakRule {
  fn position(self, item: Position) -> Position { item }
  fn summarize(self, _item: Position) -> Int { 1 }
  fn combine(self, take earlier: Int, take later: Int) -> Int { earlier + later }
  fn is_below(self, _a: Int, _b: Int) -> Bool { false }
  fn error(self, _summary: Int) -> Int { 0 }
}

type Call =
  | own_fit
  | own_peak
  | mean_fit
  | mean_peak
  | mean_table
  | mean_peak_table
  | table_above_zero
  | peak_table_above_zero
  | median_fit
  | median_peak
  | median_table
  | median_peak_table

// Returns the number of blocks or bands.
fn Call.run<Position: Ordered + Copy>(self, positions: [Position]) -> Int {
  by_mean = positions.map(position => means.Point.of(position, 3))
  by_median = positions.map(position => medians.Point.of(position, 3))
  match self {
    :own_fit => isotonic.pool(positions, :rising, Counting<Position> {}).blocks.size
    :own_peak => peaks.pool(positions, Counting<Position> {}).fit.blocks.size
    :mean_fit => means.fit(by_mean, :rising).blocks.size
    :mean_peak => means.fit_peak(by_mean).fit.blocks.size
    :mean_table => means.tabulate(by_mean, :rising).bands.size
    :mean_peak_table => means.tabulate_peak(by_mean).table.bands.size
    :table_above_zero => means.tabulate_above_zero(by_mean, :falling).bands.size
    :peak_table_above_zero => means.tabulate_peak_above_zero(by_mean).table.bands.size
    :median_fit => medians.fit(by_median, :falling).blocks.size
    :median_peak => medians.fit_peak(by_median).fit.blocks.size
    :median_table => medians.tabulate(by_median, :rising).bands.size
    :median_peak_table => medians.tabulate_peak(by_median).table.bands.size
  }
}

test "a NaN inside a tuple is unsorted, unless it's alone" {
  (call, nan) = (each(Call.all), F64.nan())
  expect call.run([(1, nan), (2, 0.0), (3, nan), (4, nan)]) fails Unsorted { index: 1 }
  expect call.run([(1, 0.0), (2, 0.0), (3, nan)]) fails Unsorted { index: 2 }
  expect call.run([(1, nan)]) == 1
}

fn Call.unsorted_at<Position: Ordered + Copy>(self, positions: [Position]) -> Size? {
  _ = @run(positions) catch Unsorted(unsorted) { return unsorted.index }
  none
}

data Stamp { day: Int, parts: (Text, F32) }
Stamp is Ordered

test "a position that holds a NaN anywhere is treated as a plain NaN is" (
  are_nan: [Bool],
  call: Call,
) {
  size = are_nan.size
  floats = List.filled_by(size, at => if are_nan[at] { F64.nan() } else { F64(at) })
  index = call.unsorted_at(floats)
  if size > 1 and are_nan.find(true) is some(first) {
    expect index == max(first, 1)
  } else {
    expect index is none
  }

  // The first part of each of these is enough to order them.
  tuples = List.filled_by(size, at => (at, floats[at]))
  lists = List.filled_by(size, at => [F64(at), floats[at]].list())
  stamps = List.filled_by(size, day => Stamp { day, parts: ("noon", F32(floats[day])) })
  expect call.unsorted_at(tuples) == index
  expect call.unsorted_at(lists) == index
  expect call.unsorted_at(stamps) == index
  expect call.unsorted_at(lists.map(list => Frozen.of(list))) == index
}
