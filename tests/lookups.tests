import isotonic/bands { Band, Lookup, Place, Table }

// A table with a band for each pair of a first and a last position.
fn table_of<Position: Ordered + Copy>(ranges: [(Position, Position)]) -> Table<Position, Int> {
  bands = List.filled_by(ranges.size, at => {
    (first_position, last_position) = ranges[at]
    Band { start: at, end: at + 1, first_position, last_position, weight: 1, summary: at }
  })

  Table { bands }
}

fn find<Position: Ordered + Copy>(ranges: [(Position, Position)], at: Position) -> (Int, Place)? {
  found = try table_of(ranges).look_up(at)
  (found.index, found.place)
}

expect find<Int>([], 3) is none
expect find([(4, 4)], 4) == (0, :within)

test "a position between two bands gets the earlier one" {
  expect find([("ant", "bee"), ("fox", "gnu")], "cat") == (0, :within)
  expect find([("ant", "bee"), ("fox", "gnu")], "fox") == (1, :within)
}

test "infinities are outside the range, and both zeros are the same position" {
  ranges = [(-2.0, -1.0), (0.0, 0.5)]
  expect find(ranges, -F64.infinity()) == (0, :below)
  expect find(ranges, F64.infinity()) == (1, :above)
  expect find(ranges, -0.0) == (1, :within)
}

test "a NaN gives no answer" {
  nan = F64.nan()
  expect find([(0.0, 1.0)], nan) is none
  expect find([((1, 0.0), (3, 0.0))], (each(0..5), nan)) is none
  expect find([(nan, nan)], each(1.0, nan)) is none
}

type Gap = Int where 0 <= it <= 2

test "a lookup matches a search from the end" (gaps: [(Gap, Gap)]) {
  var ranges: List<(Int, Int)> = [(0, 1)], last = 1
  for (before, inside) in gaps {
    ranges.push((last + 1 + before, last + 1 + before + inside))
    last += 1 + before + inside
  }

  chart = table_of(ranges)
  for position in -2..last + 3 {
    index = ranges.find_last_where(range => range.0 <= position) else 0
    place: Place = if position < 0 { :below } else if position > last { :above } else { :within }
    expect chart.look_up(position) == Lookup { band: chart.bands[index], index, place }
  }
}
