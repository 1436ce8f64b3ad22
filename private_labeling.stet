// Makes a table out of groups of points, by labeling each with its positions and its weight.

part proofs/band_order

import ./bands { Band, Table }
import ./private_grouping as grouping
import ./isotonic { Block }
import ./weights { Weight }

// `weights` has one for each group. The positions come by a closure, since with a trait the table
// would count as borrowing its points.
internal fn table_of<Position: Ordered + Copy, Point, Summary: Owned + Copy>(
  points: [Point],
  groups: [Block<Summary>],
  weights: [Weight],
  position_of: fn(Point) -> Position,
) -> Table<Position, Summary> {
  require isotonic.share_out(groups, points.size), weights.size == groups.size
  claim identical(result.blocks(), groups) and has_own_positions(points, result, position_of)
  claim every at, band in result.bands { band.weight == weights[at] }
  claim if is_sorted(points, position_of) { result.is_in_order() }

  table = Table {
    bands: List.filled_by(groups.size, at => {
      Block { start, end, summary } = groups[at]
      Band {
        start,
        end,
        first_position: position_of(points[start]),
        last_position: position_of(points[end - 1]),
        weight: weights[at],
        summary,
      }
    }),
  }

  proof if is_sorted(points, position_of) { bands_are_in_order(points, table, position_of) }
  table
}

internal spec fn is_sorted<Position: Ordered + Copy, Point>(
  points: [Point],
  position_of: fn(Point) -> Position,
) -> Bool {
  every at in 1..points.size {
    isotonic.are_in_order(position_of(points[at - 1]), position_of(points[at]))
  }
}

internal spec fn has_own_positions<Position: Ordered + Copy, Point, Summary: Owned + Copy>(
  points: [Point],
  table: Table<Position, Summary>,
  position_of: fn(Point) -> Position,
) -> Bool {
  every band in table.bands {
    band.start < band.end <= points.size
      and identical(band.first_position, position_of(points[band.start]))
      and identical(band.last_position, position_of(points[band.end - 1]))
  }
}
