// A short table of bands that can be published, and that positions are looked up in. `means` and
// `medians` make them.

pub module

import ./weights { Weight }

// What a table has to meet. Meeting a limit exactly is allowed, and the defaults rule nothing out.
pub data Limits { min_weight: Int = 1, max_bands: Int? = none }

pub type LimitError = min_weight_not_positive(Int) | max_bands_not_positive(Int)

pub LimitError is Shown {
  fn text(self) -> Text {
    match self {
      :min_weight_not_positive(limit) => "the least weight has to be at least 1, and not {limit}"
      :max_bands_not_positive(limit) => "the limit on bands has to be at least 1, and not {limit}"
    }
  }
}

internal fn Limits.check(self) {
  if @min_weight < 1 { fail LimitError.min_weight_not_positive(@min_weight) }
  if @max_bands is some(limit) and limit < 1 { fail LimitError.max_bands_not_positive(limit) }
}

// All of the points together weigh too little for even one band.
pub data TooLight { weight: Int, min_weight: Int }

pub TooLight is Shown {
  fn text(self) -> Text {
    "the points weigh {@weight} in all, but a band has to weigh at least {@min_weight}"
  }
}

// The items in `start..end`, which are one or more whole blocks of a fit.
pub data Band<Position: Ordered + Copy, Summary: Owned + Copy> {
  start: Size,
  end: Size,
  first_position: Position,
  last_position: Position,
  weight: Weight,
  summary: Summary,
}

// The bands are in order of position.
pub data Table<Position: Ordered + Copy, Summary: Owned + Copy> {
  bands: List<Band<Position, Summary>>,
}

// The bands rise as far as `table.bands[top]`, and fall from there. `top` is none if there are no
// bands.
pub data PeakTable<Position: Ordered + Copy, Summary: Owned + Copy> {
  table: Table<Position, Summary>,
  top: Size?,
}

// Where a position is beside a whole table's observed range, whose ends count as within.
pub type Place = below | within | above

// `band` is the table's `bands[index]`.
pub data Lookup<Position: Ordered + Copy, Summary: Owned + Copy> {
  band: Band<Position, Summary>,
  index: Size,
  place: Place,
}

// Finds the last band whose first position is at or before this one, or else the first band.
// Returns none for a NaN position or an empty table.
pub fn Table.look_up(self, position: Position) -> Lookup<Position, Summary>? {
  place = try @place_of(position)
  started = @bands.partition_point(band => band.first_position <= position)
  index = if started == 0 { 0 } else { started - 1 }
  Lookup { band: @bands[index], index, place }
}

fn Table.place_of(self, position: Position) -> Place? {
  // A tuple that holds a NaN can still be ordered by its earlier parts.
  if position != position { return none }

  first = (try @bands.first()).first_position
  last = (try @bands.last()).last_position
  if position < first { return :below }
  if position > last { return :above }

  // The range itself is NaN if the table's only point was.
  if first <= position <= last { :within } else { none }
}
