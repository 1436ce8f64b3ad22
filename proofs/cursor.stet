// Why a cursor's sums stay right. No entry lies between two neighbors in the sorted order, so a
// step from one to the next passes just one entry, and changes every distance by the same amount.

part of private_ranking

spec fn precedes(a: Entry, b: Entry) -> Bool {
  a.value < b.value or (a.value == b.value and a.index < b.index)
}

spec fn is_sorting(sorted: [Entry], entries: [Entry]) -> Bool {
  sorted.size == entries.size
    and (every entry in entries { sorted.has(entry) })
    and (every entry in sorted { entry.index < entries.size and entries[entry.index] == entry })
    and every later in 0..sorted.size {
      every earlier in 0..later { precedes(sorted[earlier], sorted[later]) }
    }
}

spec fn weight_before(entries: [Entry], pivot: Entry) -> Int {
  entries.sum(entry => if precedes(entry, pivot) { entry.weight } else { 0 })
}

proof fn distance_fits(entries: [Entry], pivot: Entry) {
  decreases entries.size
  claim 0
    <= distance_of(entries, pivot.value)
    <= (Int.max_value() - Int.min_value()) * weight_of(entries)

  if entries.size > 0 { distance_fits(entries[..entries.size - 1], pivot) }
}

internal proof fn sums_fit(ranking: Ranking, start: Int, end: Int, pivot: Entry) {
  require 0 <= start <= end <= ranking.entries.size

  spec own = ranking.entries[start..end]
  claim 0 <= weight_before(own, pivot) <= weight_of(own) <= Int.max_value()
  claim 0 <= distance_of(own, pivot.value) <= i128.max_value()

  distance_fits(own, pivot)
}

proof fn step_between_neighbors(ranking: Ranking, start: Int, end: Int, rank: Int) {
  require 0 <= start <= end <= ranking.entries.size, 0 < rank < ranking.sorted.size
  decreases end

  spec own = ranking.entries[start..end]
  spec low = ranking.sorted[rank - 1]
  spec high = ranking.sorted[rank]
  claim weight_before(own, high)
    == weight_before(own, low) + if start <= low.index < end { low.weight } else { 0 }
  claim distance_of(own, high.value) - distance_of(own, low.value)
    == (high.value - low.value) * (2 * weight_before(own, high) - weight_of(own))

  if start < end {
    step_between_neighbors(ranking, start, end - 1, rank)
    entry = ranking.entries[end - 1]
    prove precedes(entry, high) == (precedes(entry, low) or entry == low)
  }
}

// The weight at or before the cursor.
spec fn Ranking.weight_through(self, cursor: Cursor) -> Int {
  require @agrees_with(cursor)

  pivot = @sorted[cursor.rank]
  cursor.weight_before + if cursor.start <= pivot.index < cursor.end { pivot.weight } else { 0 }
}

proof fn pivot_counts_once(ranking: Ranking, start: Int, end: Int, rank: Int) {
  require 0 <= start <= end <= ranking.entries.size, 0 <= rank < ranking.sorted.size
  decreases end

  spec own = ranking.entries[start..end]
  spec pivot = ranking.sorted[rank]
  claim own.sum(entry => if precedes(pivot, entry) { 0 } else { entry.weight })
    == weight_before(own, pivot) + if start <= pivot.index < end { pivot.weight } else { 0 }

  if start < end { pivot_counts_once(ranking, start, end - 1, rank) }
}

proof fn ends_of_the_order(ranking: Ranking, cursor: Cursor) {
  require ranking.agrees_with(cursor)
  claim if cursor.rank == 0 { cursor.weight_before == 0 }
  claim if cursor.rank == ranking.sorted.size - 1 {
    ranking.weight_through(cursor) == cursor.weight
  }

  pivot_counts_once(ranking, cursor.start, cursor.end, cursor.rank)
  prove every entry in ranking.entries {
    not precedes(entry, ranking.sorted[0])
      and not precedes(ranking.sorted[ranking.sorted.size - 1], entry)
  }
}

proof fn cursor_parts_values(ranking: Ranking, cursor: Cursor) {
  about ranking.agrees_with(cursor)

  require ranking.agrees_with(cursor)

  spec own = ranking.entries[cursor.start..cursor.end]
  spec level = ranking.sorted[cursor.rank].value
  claim weight_up_to(own, level - 1) <= cursor.weight_before
  claim 0 <= cursor.weight_before
    and ranking.weight_through(cursor) <= weight_up_to(own, level) <= cursor.weight
}
