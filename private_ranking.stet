// Finds the medians of all the ranges of some values that start at one index.
//
// The values are sorted once, and a cursor follows the median through that order as the range
// grows. A tally would do, but merging uses it up, and copying one for each start is far slower.

part proofs/cursor

import ./weights { Weight }

pub data Entry { value: Int, index: Size, weight: Weight }

// Equal values are in order of index, so no two entries tie.
fn Entry.key(self) -> (Int, Size) { (@value, @index) }

pub type Ranking { pub readonly entries: List<Entry>, sorted: List<Entry> }
  claim are_valid(@entries) and is_sorting(@sorted, @entries)

internal fn Ranking.new(values: [(Int, Weight)]) -> Ranking {
  require values.sum(pair => i128(pair.1)) <= Int.max_value()
  claim result.entries.size == values.size
  claim every at, entry in result.entries { (entry.value, entry.weight) == values[at] }

  entries = List.filled_by(values.size, index => {
    Entry { value: values[index].0, index, weight: values[index].1 }
  })

  sorted = entries.sorted_by(entry => entry.key())
  Ranking { entries, sorted }
}

// The entries in `start..end`, measured against the one at `rank` in the sorted order.
pub data Cursor {
  start: Size,
  end: Size,
  rank: Size = 0,
  weight: Int = 0,
  // The weight of those that come before that one.
  weight_before: Int = 0,
  // The weighted sum of their distances from its value.
  error: i128 = 0,
}

// Extends the cursor's range, and moves it to the range's lower median, which it returns.
internal fn Ranking.median_up_to(self, edit cursor: Cursor, end: Size) -> Int {
  proved require @agrees_with(cursor) and cursor.end < end <= @entries.size
  claim never panics
  claim terminates
  claim @agrees_with(cursor) and cursor.start == old cursor.start and cursor.end == end
  claim is_lower_median(result, @entries[cursor.start..end])
  claim cursor.weight == weight_of(@entries[cursor.start..end])
  claim cursor.error == distance_of(@entries[cursor.start..end], result)

  spec (start, rank) = (cursor.start, cursor.rank)
  pivot = @sorted[cursor.rank]
  while cursor.end < end {
    invariant @agrees_with(cursor)
      and cursor.start == start
      and cursor.end <= end
      and cursor.rank == rank
    decreases end - cursor.end

    proof sums_fit(self, start, cursor.end + 1, pivot)
    cursor.add(@entries[cursor.end], pivot)
  }

  half = cursor.weight.ceil_div(2)
  while cursor.weight_before >= half {
    invariant @agrees_with(cursor) and cursor.start == start and cursor.end == end
    decreases cursor.rank

    proof ends_of_the_order(self, cursor)
    @move_down(edit cursor)
  }

  while cursor.weight_before + cursor.weight_of(@sorted[cursor.rank]) < half {
    // Moving keeps the cursor's sums right, and never passes the median.
    invariant @agrees_with(cursor) and cursor.start == start and cursor.end == end
    invariant cursor.weight_before < half
    decreases @sorted.size - cursor.rank

    proof ends_of_the_order(self, cursor)
    @move_up(edit cursor)
  }

  proof cursor_parts_values(self, cursor)
  @sorted[cursor.rank].value
}

fn Cursor.add(edit self, entry: Entry, pivot: Entry) {
  @end += 1
  @weight += entry.weight
  @weight_before += if entry.key() < pivot.key() { entry.weight } else { 0 }
  @error += (i128(entry.value) - pivot.value).abs() * entry.weight
}

fn Ranking.move_up(self, edit cursor: Cursor) {
  proved require @agrees_with(cursor) and cursor.rank + 1 < @sorted.size
  claim @agrees_with(cursor) and cursor.rank == old cursor.rank + 1
  claim cursor.start == old cursor.start and cursor.end == old cursor.end

  proof {
    step_between_neighbors(self, cursor.start, cursor.end, cursor.rank + 1)
    sums_fit(self, cursor.start, cursor.end, @sorted[cursor.rank])
    sums_fit(self, cursor.start, cursor.end, @sorted[cursor.rank + 1])
  }

  cursor.weight_before += cursor.weight_of(@sorted[cursor.rank])
  cursor.rank += 1
  cursor.error += @last_step_error(cursor)
}

fn Ranking.move_down(self, edit cursor: Cursor) {
  proved require @agrees_with(cursor) and cursor.rank > 0
  claim @agrees_with(cursor) and cursor.rank == old cursor.rank - 1
  claim cursor.start == old cursor.start and cursor.end == old cursor.end

  proof {
    step_between_neighbors(self, cursor.start, cursor.end, cursor.rank)
    sums_fit(self, cursor.start, cursor.end, @sorted[cursor.rank])
    sums_fit(self, cursor.start, cursor.end, @sorted[cursor.rank - 1])
  }

  cursor.error -= @last_step_error(cursor)
  cursor.rank -= 1
  cursor.weight_before -= cursor.weight_of(@sorted[cursor.rank])
}

// How much more error there is at the cursor's rank than at the one before. That step goes away
// from the entries before the cursor, and toward the rest.
fn Ranking.last_step_error(self, cursor: Cursor) -> i128 {
  proved require 0 < cursor.rank < @sorted.size and 0 <= cursor.weight_before <= cursor.weight

  step = i128(@sorted[cursor.rank].value) - @sorted[cursor.rank - 1].value
  step * (cursor.weight_before - (cursor.weight - cursor.weight_before))
}

// An entry that's outside the range counts for nothing.
fn Cursor.weight_of(self, entry: Entry) -> Int {
  if @start <= entry.index < @end { entry.weight } else { 0 }
}

// Each entry has its own index, and their weight fits in an Int.
pub spec fn are_valid(entries: [Entry]) -> Bool {
  weight_of(entries) <= Int.max_value() and every at, entry in entries { entry.index == at }
}

pub spec fn Ranking.agrees_with(self, cursor: Cursor) -> Bool {
  if not (cursor.start <= cursor.end <= @entries.size and cursor.rank < @sorted.size) {
    return false
  }

  own = @entries[cursor.start..cursor.end]
  cursor.weight == weight_of(own)
    and cursor.weight_before == weight_before(own, @sorted[cursor.rank])
    and cursor.error == distance_of(own, @sorted[cursor.rank].value)
}

pub spec fn weight_of(entries: [Entry]) -> Int { entries.sum(entry => entry.weight) }

pub spec fn distance_of(entries: [Entry], level: Int) -> Int {
  entries.sum(entry => (entry.value - level).abs() * entry.weight)
}

pub spec fn weight_up_to(entries: [Entry], level: Int) -> Int {
  entries.sum(entry => if entry.value <= level { entry.weight } else { 0 })
}

pub spec fn is_lower_median(level: Int, entries: [Entry]) -> Bool {
  2 * weight_up_to(entries, level - 1) < weight_of(entries) <= 2 * weight_up_to(entries, level)
}
