// Makes a table out of groups of points, by labeling each with its positions and its weight.

part proofs/band_order

import ./bands { Band, Table }
import ./grouping
import ./isotonic { Block }
import ./weights { Weight }

// This takes closures, since with a trait the table would count as borrowing its points.
internal fn table_of<Position: Ordered + Copy, Point, Summary: Owned + Copy>(
  points: [Point],
  groups: [Block<Summary>],
  position_of: fn(Point) -> Position,
  weight_of: fn(Point) -> Weight,
) -> Table<Position, Summary> {
  require isotonic.share_out(groups, points.size)
  require points.sum(point => i128(weight_of(point))) <= Int.max_value()
  claim identical(result.blocks(), groups) and is_labeled(points, result, position_of, weight_of)
  claim if is_sorted(points, position_of) { result.is_in_order() }

  table = Table {
    bands: groups.map(group => Band {
      start: group.start,
      end: group.end,
      first_position: position_of(points[group.start]),
      last_position: position_of(points[group.end - 1]),
      weight: points[group.start..group.end].sum(point => weight_of(point)),
      summary: group.summary,
    }),
  }

  proof if is_sorted(points, position_of) { bands_are_in_order(points, table, position_of) }
  table
}

internal spec fn is_sorted<Position: Ordered + Copy, Point>(
  points: [Point],
  position_of: fn(Point) -> Position,
) -> Bool {
  every at in 1..points.size {
    isotonic.are_in_order(position_of(points[at - 1]), position_of(points[at]))
  }
}

// Means and medians each say this of their points' own fields, which checks their closures too.
internal spec fn is_labeled<Position: Ordered + Copy, Point, Summary: Owned + Copy>(
  points: [Point],
  table: Table<Position, Summary>,
  position_of: fn(Point) -> Position,
  weight_of: fn(Point) -> Weight,
) -> Bool {
  every band in table.bands {
    band.start < band.end <= points.size
      and identical(band.first_position, position_of(points[band.start]))
      and identical(band.last_position, position_of(points[band.end - 1]))
      and band.weight == points[band.start..band.end].sum(point => weight_of(point))
  }
}
