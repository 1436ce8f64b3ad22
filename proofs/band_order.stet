// Why the bands of sorted points are in order of position.

part of private_labeling

proof fn positions_are_in_order<Position: Ordered + Copy, Point>(
  points: [Point],
  earlier: Int,
  later: Int,
  position_of: fn(Point) -> Position,
) {
  require is_sorted(points, position_of), 0 <= earlier < later < points.size
  decreases later
  claim position_of(points[earlier]) <= position_of(points[later])

  if earlier + 1 < later {
    positions_are_in_order(points, earlier, later - 1, position_of)
  }
}

proof fn bands_are_in_order<Position: Ordered + Copy, Point, Summary: Owned + Copy>(
  points: [Point],
  table: Table<Position, Summary>,
  position_of: fn(Point) -> Position,
) {
  require is_sorted(points, position_of), isotonic.covers(table.blocks(), 0, points.size)
  require has_own_positions(points, table, position_of)
  claim table.is_in_order()

  grouping.ends_are_in_order(table.blocks(), points.size)

  // Keep these steps. Without them, a user's release doesn't always find this proof again.
  prove every later in 0..table.bands.size {
    every earlier in 0..later {
      table.bands[earlier].first_position <= table.bands[later].first_position
    }
  } by {
    // The bands start in order of index.
    prove table.blocks()[earlier].start < table.blocks()[later].start

    // And the points at those indexes are in order of position.
    positions_are_in_order(
      points,
      table.bands[earlier].start,
      table.bands[later].start,
      position_of,
    )
  }
}
