// A short table of bands that can be published, and that positions are looked up in. `means` and
// `medians` make them.

pub module

import ./isotonic { Block }
import ./weights { Weight }

// What a table has to meet. Meeting a limit exactly is allowed, and the defaults rule nothing out.
pub data Limits { min_weight: Int = 1, max_bands: Int? = none }

pub type LimitError = min_weight_not_positive(Int) | max_bands_not_positive(Int)

pub LimitError is Shown {
  fn text(self) -> Text {
    match self {
      :min_weight_not_positive(limit) => "the least weight has to be at least 1, and not {limit}"
      :max_bands_not_positive(limit) => "the limit on bands has to be at least 1, and not {limit}"
    }
  }
}

internal fn Limits.check(self) {
  if @min_weight < 1 { fail LimitError.min_weight_not_positive(@min_weight) }
  if @max_bands is some(limit) and limit < 1 { fail LimitError.max_bands_not_positive(limit) }
}

internal fn Limits.are_positive(self) -> Bool {
  claim result == @are_valid()

  @check() catch _ { return false }
  true
}

// All of the points together weigh too little for even one band.
pub data TooLight { weight: Int, min_weight: Int }

pub TooLight is Shown {
  fn text(self) -> Text {
    "the points weigh {@weight} in all, but a band has to weigh at least {@min_weight}"
  }
}

// The items in `start..end`, which are one or more whole blocks of a fit.
pub data Band<Position: Ordered + Copy, Summary: Owned + Copy> {
  start: Size,
  end: Size,
  first_position: Position,
  last_position: Position,
  weight: Weight,
  summary: Summary,
}

// The bands are in order of position.
pub data Table<Position: Ordered + Copy, Summary: Owned + Copy> {
  bands: List<Band<Position, Summary>>,
}

// The bands rise as far as `table.bands[top]`, and fall from there. `top` is none if there are no
// bands.
pub data PeakTable<Position: Ordered + Copy, Summary: Owned + Copy> {
  table: Table<Position, Summary>,
  top: Size?,
}

// Where a position is beside a whole table's observed range, whose ends count as within.
pub type Place = below | within | above

// `band` is the table's `bands[index]`.
pub data Lookup<Position: Ordered + Copy, Summary: Owned + Copy> {
  band: Band<Position, Summary>,
  index: Size,
  place: Place,
}

// Finds the last band whose first position is at or before this one, or else the first band.
// Returns none for a NaN position or an empty table.
pub fn Table.look_up(self, position: Position) -> Lookup<Position, Summary>? {
  claim never panics
  claim if @bands.is_empty() or position != position {
    result is none
  } else if @has_no_nan() {
    result is some(found) and @is_answer(position, found)
  }

  place = try @place_of(position)
  started = @bands.partition_point(band => band.first_position <= position)
  index = if started == 0 { 0 } else { started - 1 }
  Lookup { band: @bands[index], index, place }
}

fn Table.place_of(self, position: Position) -> Place? {
  // A tuple that holds a NaN can still be ordered by its earlier parts.
  if position != position { return none }

  first = (try @bands.first()).first_position
  last = (try @bands.last()).last_position
  if position < first { return :below }
  if position > last { return :above }

  // The range itself is NaN if the table's only point was.
  if first <= position <= last { :within } else { none }
}

pub spec fn Table.has_no_nan(self) -> Bool {
  every band in @bands {
    band.first_position == band.first_position and band.last_position == band.last_position
  }
}

pub spec fn Table.is_in_order(self) -> Bool {
  every later in 0..@bands.size {
    every earlier in 0..later {
      @bands[earlier].first_position <= @bands[later].first_position
    }
  }
}

pub spec fn Table.is_answer(self, position: Position, found: Lookup<Position, Summary>) -> Bool {
  found.index < @bands.size
    and identical(found.band, @bands[found.index])
    and (found.index == 0 or found.band.first_position <= position)
    and (if @is_in_order() {
      every later in found.index + 1..@bands.size { @bands[later].first_position > position }
    })
    and found.place
      == if position < @bands[0].first_position {
        :below
      } else if position > @bands[@bands.size - 1].last_position {
        :above
      } else {
        :within
      }
}

pub spec fn Limits.are_valid(self) -> Bool { @min_weight >= 1 and @allow_count(1) }

pub spec fn Limits.allow_count(self, band_count: Int) -> Bool {
  if @max_bands is some(limit) { band_count <= limit }
}

pub spec fn Band.block(self) -> Block<Summary> {
  Block { start: @start, end: @end, summary: @summary }
}

// The table as a fit, so that claims can say the same things of both.
pub spec fn Table.blocks(self) -> [Block<Summary>] { @bands.map(band => band.block()) }

pub spec fn is_end_of_block<Summary: Owned>(end: Int, blocks: [Block<Summary>]) -> Bool {
  any block in blocks { block.end == end }
}
