// Finds the medians of all the ranges of some values that start at one index.
//
// The values are sorted once, and a cursor follows the median through that order as the range
// grows. A tally would do, but merging uses it up, and copying one for each start is far slower.

import ./weights { Weight }

pub data Entry { value: Int, index: Size, weight: Weight }

// Equal values are in order of index, so no two entries tie.
fn Entry.key(self) -> (Int, Size) { (@value, @index) }

pub type Ranking { entries: List<Entry>, sorted: List<Entry> }

// Each entry's `index` has to be its own.
pub fn Ranking.new(take entries: List<Entry>) -> Ranking {
  sorted = entries.sorted_by(entry => entry.key())
  Ranking { entries, sorted }
}

// The entries in `start..end`, measured against the one at `rank` in the sorted order.
pub data Cursor {
  start: Size,
  end: Size,
  rank: Size = 0,
  weight: Int = 0,
  // The weight of those that come before that one.
  weight_before: Int = 0,
  // The weighted sum of their distances from its value.
  error: i128 = 0,
}

// Extends the cursor's range, and moves it to the range's lower median, which it returns.
pub fn Ranking.median_up_to(self, edit cursor: Cursor, end: Size) -> Int {
  pivot = @sorted[cursor.rank]
  while cursor.end < end { cursor.add(@entries[cursor.end], pivot) }

  half = cursor.weight.ceil_div(2)
  while cursor.weight_before >= half { @move_down(edit cursor) }
  while cursor.weight_before + cursor.weight_of(@sorted[cursor.rank]) < half {
    @move_up(edit cursor)
  }

  @sorted[cursor.rank].value
}

fn Cursor.add(edit self, entry: Entry, pivot: Entry) {
  @end += 1
  @weight += entry.weight
  @weight_before += if entry.key() < pivot.key() { entry.weight } else { 0 }
  @error += (i128(entry.value) - pivot.value).abs() * entry.weight
}

fn Ranking.move_up(self, edit cursor: Cursor) {
  cursor.weight_before += cursor.weight_of(@sorted[cursor.rank])
  cursor.rank += 1
  cursor.error += @last_step_error(cursor)
}

fn Ranking.move_down(self, edit cursor: Cursor) {
  cursor.error -= @last_step_error(cursor)
  cursor.rank -= 1
  cursor.weight_before -= cursor.weight_of(@sorted[cursor.rank])
}

// How much more error there is at the cursor's rank than at the one before. That step goes away
// from the entries before the cursor, and toward the rest.
fn Ranking.last_step_error(self, cursor: Cursor) -> i128 {
  step = i128(@sorted[cursor.rank].value) - @sorted[cursor.rank - 1].value
  step * (cursor.weight_before - (cursor.weight - cursor.weight_before))
}

// An entry that's outside the range counts for nothing.
fn Cursor.weight_of(self, entry: Entry) -> Int {
  if @start <= entry.index < @end { entry.weight } else { 0 }
}
