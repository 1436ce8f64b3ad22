import isotonic { Unsorted }
import isotonic/bands { Band, LimitError, Limits, Place, Table, TooLight }
import isotonic/means { Mean, TotalNotPositive }
import isotonic/medians
import /test/support/sampling { mean_points, median_points }

// Ages, failures and units.
fn study() -> List<means.Point<Int>> {
  [(1, 0, 50), (2, 0, 40), (3, 3, 40), (4, 1, 30), (6, 6, 25), (8, 3, 10), (9, 2, 2)].map(
    ((age, failures, units)) => means.Point.of_total(age, failures, units)
  )
}

fn shown<Summary: Owned + Copy + Shown>(chart: Table<Int, Summary>) -> Text {
  chart.bands.map(band => "{band.first_position}-{band.last_position} at {band.summary}").join(", ")
}

fn rising(points: [means.Point<Int>], limits: Limits) -> Text {
  shown(means.tabulate(points, :rising, limits))
}

test "with no limits, only equal neighbors share a band" {
  expect means.fit(study(), :rising).blocks.size == 6
  expect shown(means.tabulate(study(), :rising))
    == "1-2 at 0/90, 3-4 at 4/70, 6-6 at 6/25, 8-8 at 3/10, 9-9 at 2/2"
}

test "a least weight pools the thin ages, and any age can be looked up" {
  rates = means.tabulate(study(), :rising, Limits { min_weight: 30 })
  expect shown(rates) == "1-2 at 0/90, 3-4 at 4/70, 6-9 at 11/37"
  expect rates.bands[2] == Band {
    start: 4,
    end: 7,
    first_position: 6,
    last_position: 9,
    weight: 37,
    summary: Mean { total: 11, weight: 37 },
  }

  answers: List<(Int, Int, Place)> = [
    (0, 0, :below),
    (1, 0, :within),
    (3, 1, :within),
    (5, 1, :within),
    (6, 2, :within),
    (9, 2, :within),
    (10, 2, :above),
  ]

  for (age, index, place) in answers {
    expect rates.look_up(age) is some(found)
      and found.band == rates.bands[index]
      and found.place == place
  }
}

test "a limit on bands is met, with or without a least weight" {
  expect rising(study(), Limits { max_bands: 2 }) == "1-4 at 4/160, 6-9 at 11/37"
  expect rising(study(), Limits { min_weight: 71, max_bands: 2 }) == "1-2 at 0/90, 3-9 at 15/107"
  expect rising(study(), Limits { max_bands: each(5, 6, Int.max_value()) })
    == rising(study(), Limits {})
}

test "the best two bands needn't be made from the best three" {
  points = mean_points([0, 4, 6, 10])
  expect rising(points, Limits { max_bands: 3 }) == "1-1 at 0/1, 2-3 at 10/2, 4-4 at 10/1"
  expect rising(points, Limits { max_bands: 2 }) == "1-2 at 4/2, 3-4 at 16/2"
}

test "a block is never split" {
  expect rising(mean_points([0, 6, 4, 10]), Limits { min_weight: 2 }) == "1-4 at 20/4"
}

test "of two tables that are as good, the one whose first band ends earlier wins" {
  expect shown(means.tabulate(mean_points([3, 2, 1]), :falling, Limits { max_bands: 2 }))
    == "1-1 at 3/1, 2-3 at 3/2"
}

test "a table that's better by less than floats can show wins" {
  n = 1 << 61
  two = Limits { max_bands: 2 }
  expect means.tabulate(mean_points([0, n, 2 * n + 1]), :rising, two).bands[0].end == 2
  expect means.tabulate(mean_points([0, n, 2 * n - each(0, 1)]), :rising, two).bands[0].end == 1
}

test "points that weigh less than the least weight are refused, unless there are none" {
  expect rising(study(), Limits { min_weight: 197 }) == "1-9 at 15/197"
  expect rising(study(), Limits { min_weight: 198 }) fails TooLight { weight: 197, min_weight: 198 }

  empty = means.tabulate(mean_points<Int>([]), :rising, Limits { min_weight: 198 })
  expect empty.bands.is_empty() and empty.look_up(1) is none
}

test "a limit under 1 is refused, even with no points" {
  expect rising([], Limits { min_weight: 0 }) fails :min_weight_not_positive(0)
  expect rising([], Limits { max_bands: 0 }) fails :max_bands_not_positive(0)
  expect rising([], Limits { min_weight: -3, max_bands: 0 }) fails :min_weight_not_positive(-3)
}

test "a table's refusals print their numbers" {
  expect "{TooLight { weight: 197, min_weight: 198 }}"
    == "the points weigh 197 in all, but a band has to weigh at least 198"
  expect "{LimitError.min_weight_not_positive(0)}"
    == "the least weight has to be at least 1, and not 0"
  expect "{LimitError.max_bands_not_positive(-1)}"
    == "the limit on bands has to be at least 1, and not -1"
}

test "bad limits are refused before bad points, and those before light ones" {
  unsorted = [means.Point.of(1, 1), means.Point.of(0, 2)]
  expect rising(unsorted, Limits { min_weight: 9, max_bands: 0 }) fails :max_bands_not_positive(0)
  expect rising(unsorted, Limits { min_weight: 9 }) fails Unsorted { index: 1 }

  heavy = [means.Point.of(0, 1, Int.max_value()), means.Point.of(1, 2)]
  expect rising(heavy, Limits { min_weight: 0 }) fails :min_weight_not_positive(0)
  expect rising(heavy, Limits {}) fails :total_too_large
}

fn grades<Name: Ordered + Copy>(names: [Name]) -> Table<Name, Mean> {
  means.tabulate(List.filled_by(names.size, at => means.Point.of(names[at], at)), :rising)
}

test "a table outlives its points, whether its positions are owned or borrowed" {
  expect grades<Text>(["b", "d", "f"]).look_up("e")?.index == 1
  expect grades<Str>(["b", "d", "f"]).look_up("e")?.index == 1
  expect grades([(1, 0.5), (1, 2.5), (2, 0.0)]).look_up((1, 9.0))?.index == 1
}

test "a band by medians has its points' median and weight" {
  levels =
    medians.tabulate(median_points([1, 2, 3, 10, 11, 500]), :rising, Limits { min_weight: 3 })
  expect shown(levels) == "1-3 at 2, 4-6 at 11"
  expect levels.bands.all(band => band.weight == 3)
}

test "a falling table by medians meets a least weight, and can be looked up" {
  quotes = [(1, 90, 1), (10, 70, 2), (25, 75, 1), (100, 52, 1), (100, 48, 1), (500, 40, 3)]
  points = quotes.map(((quantity, cents, weight)) => medians.Point.of(quantity, cents, weight))
  prices = medians.tabulate(points, :falling, Limits { min_weight: 3 })
  expect shown(prices) == "1-25 at 70, 100-500 at 40"
  expect prices.bands.map(band => Int(band.weight)) == [4, 5]

  answers: List<(Int, Int, Place)> = [(99, 0, :within), (100, 1, :within), (501, 1, :above)]
  for (quantity, index, place) in answers {
    expect prices.look_up(quantity) is some(found) and found.index == index and found.place == place
  }
}

test "a table by medians with a peak meets a limit on bands" {
  points = median_points([4, 31, 9, 12, 26, 29, 17, 18, 6])
  peak = medians.tabulate_peak(points, Limits { max_bands: 3 })
  expect shown(peak.table) == "1-4 at 9, 5-6 at 26, 7-9 at 17" and peak.top == 1
}

test "blocks with different medians share a band if that adds no error" {
  expect medians.fit(median_points([2, 1, 2]), :rising).blocks.size == 2
  expect medians.tabulate(median_points([2, 1, 2]), :rising).bands
    == [Band { start: 0, end: 3, first_position: 1, last_position: 3, weight: 3, summary: 2 }]
}

test "a band can end among equal values" {
  points = List.filled_by(8, at => medians.Point.of(at + 1, if at < 6 { 1 } else { 9 }))
  expect shown(medians.tabulate(points, :rising, Limits { min_weight: 3 })) == "1-5 at 1, 6-8 at 9"
}

test "the largest absolute errors are compared exactly" {
  weight = Int.max_value() / 3
  middle = each(-1, 0)
  points = [("a", Int.min_value()), ("b", middle), ("c", Int.max_value())].map(
    ((name, value)) => medians.Point.of(name, value, weight)
  )

  expect medians.tabulate(points, :rising, Limits { max_bands: 2 }).bands[0].end == 1 - middle
}

test "medians refuse what means do, in the same order" {
  unsorted = [medians.Point.of(1, 1), medians.Point.of(0, 2)]
  nine = Limits { min_weight: 9 }
  expect medians.tabulate(unsorted, :rising, Limits { max_bands: 0 }) fails :max_bands_not_positive(
    0
  )
  expect medians.tabulate(unsorted, :rising, nine) fails Unsorted { index: 1 }
  expect medians.tabulate(unsorted[1..], :rising, nine) fails TooLight { weight: 1, min_weight: 9 }
  expect medians.tabulate(unsorted[2..], :rising, nine).bands.is_empty()
}

test "the highest band needn't hold the highest block" {
  points = [(1, 0, 1), (2, 10, 1), (3, 8, 2), (4, 1, 2)].map(
    ((position, value, weight)) => means.Point.of(position, value, weight)
  )

  expect means.fit_peak(points).top == 1
  peak = means.tabulate_peak(points, Limits { min_weight: 2 })
  expect shown(peak.table) == "1-2 at 10/2, 3-3 at 16/2, 4-4 at 2/2" and peak.top == 1
}

test "a table with a peak is refused as any other is" {
  (nine, no_bands) = (Limits { min_weight: 9 }, Limits { max_bands: 0 })
  by_mean = [means.Point.of(1, 1), means.Point.of(0, 2)]
  expect means.tabulate_peak(by_mean, no_bands) fails :max_bands_not_positive(0)
  expect means.tabulate_peak(by_mean, nine) fails Unsorted { index: 1 }
  expect means.tabulate_peak(by_mean[1..], nine) fails TooLight { weight: 1, min_weight: 9 }
  expect means.tabulate_peak(by_mean[2..], nine).top is none

  by_median = [medians.Point.of(1, 1), medians.Point.of(0, 2)]
  expect medians.tabulate_peak(by_median, no_bands) fails :max_bands_not_positive(0)
  expect medians.tabulate_peak(by_median, nine) fails Unsorted { index: 1 }
  expect medians.tabulate_peak(by_median[1..], nine) fails TooLight { weight: 1, min_weight: 9 }
  expect medians.tabulate_peak(by_median[2..], nine).top is none
}

fn rising_above_zero(points: [means.Point<Int>], limits: Limits = Limits {}) -> Text {
  shown(means.tabulate_above_zero(points, :rising, limits))
}

test "a rate of zero is joined to its neighbor, and lookups find the joined band" {
  rates = means.tabulate_above_zero(study(), :rising)
  expect shown(rates) == "1-4 at 4/160, 6-6 at 6/25, 8-8 at 3/10, 9-9 at 2/2"

  joined = Band {
    start: 0,
    end: 4,
    first_position: 1,
    last_position: 4,
    weight: 160,
    summary: Mean { total: 4, weight: 160 },
  }

  answers: List<(Int, Place)> = [(0, :below), (1, :within), (5, :within)]
  for (age, place) in answers {
    expect rates.look_up(age) is some(found)
      and found.index == 0
      and found.band == joined
      and found.place == place
  }
}

test "totals above zero go with either of the other limits" {
  expect rising_above_zero(study(), each(Limits { min_weight: 30 }, Limits { max_bands: 2 }))
    == "1-4 at 4/160, 6-9 at 11/37"
}

test "a falling table's last band is joined to the one before it" {
  points = [(1, 6, 20), (2, 2, 40), (3, 0, 50)].map(
    ((age, failures, units)) => means.Point.of_total(age, failures, units)
  )

  expect shown(means.tabulate_above_zero(points, :falling)) == "1-1 at 6/20, 2-3 at 2/90"
}

test "both ends of a peak are joined, and its top is in the joined table" {
  hill = means.tabulate_peak_above_zero(mean_points([0, 2, 9, 4, 0]))
  expect shown(hill.table) == "1-2 at 2/2, 3-3 at 9/1, 4-5 at 4/2" and hill.top == 1

  spike = means.tabulate_peak_above_zero(mean_points([0, 5, 0]))
  expect shown(spike.table) == "1-3 at 5/3" and spike.top == 0
}

test "joining goes on until the total is above zero" {
  expect rising_above_zero(mean_points([-3, 1, 2, 4, 9])) == "1-4 at 4/4, 5-5 at 9/1"
}

test "a grouping with less error wins over simply joining" {
  // Joining would leave one of the allowed bands unused.
  two = Limits { max_bands: 2 }
  expect rising(mean_points([0, 10, 11]), two) == "1-1 at 0/1, 2-3 at 21/2"
  expect rising_above_zero(mean_points([0, 10, 11]), two) == "1-2 at 10/2, 3-3 at 11/1"

  // It would take in both of two equal blocks, where one is enough.
  expect rising(mean_points([0, 2, 2]), Limits {}) == "1-1 at 0/1, 2-3 at 4/2"
  expect rising_above_zero(mean_points([0, 2, 2])) == "1-2 at 2/2, 3-3 at 2/1"
}

test "the joined table wins a tie, even against one with fewer bands" {
  peak = means.tabulate_peak_above_zero(mean_points([0, 4, 2]))
  expect shown(peak.table) == "1-2 at 4/2, 3-3 at 2/1" and peak.top == 0
}

test "points whose total isn't above zero are refused, unless there are none" {
  expect rising_above_zero(mean_points([0, 0, 0])) fails TotalNotPositive { total: 0 }
  expect rising_above_zero(mean_points([-4, 1])) fails TotalNotPositive { total: -3 }
  expect means.tabulate_peak_above_zero(mean_points([-4, 1])) fails TotalNotPositive { total: -3 }
  expect "{TotalNotPositive { total: -3 }}"
    == "the points have a total of -3, but a band's total has to be above zero"

  expect means.tabulate_above_zero(mean_points<Int>([]), :rising).bands.is_empty()
  empty = means.tabulate_peak_above_zero(mean_points<Int>([]))
  expect empty.table.bands.is_empty() and empty.top is none
}

test "a refusal gives a total that's too low for an Int" {
  lowest = means.Point.of(1, Int.min_value(), Int.max_value())
  expect rising_above_zero([lowest]) fails TotalNotPositive { total }
    and total == i128(Int.min_value()) * Int.max_value()
}

test "a low total is the last reason to refuse" {
  (five, no_bands) = (Limits { min_weight: 5 }, Limits { max_bands: 0 })
  (low, unsorted) = (mean_points([-4, 1]), mean_points([-4, 1]).reversed())
  expect rising_above_zero(unsorted, no_bands) fails :max_bands_not_positive(0)
  expect rising_above_zero(unsorted, five) fails Unsorted { index: 1 }
  expect rising_above_zero(low, five) fails TooLight { weight: 2, min_weight: 5 }
  expect rising_above_zero(mean_points([0, 0, 0]), five) fails TooLight { weight: 3, min_weight: 5 }

  expect means.tabulate_peak_above_zero(unsorted, no_bands) fails :max_bands_not_positive(0)
  expect means.tabulate_peak_above_zero(unsorted, five) fails Unsorted { index: 1 }
  expect means.tabulate_peak_above_zero(low, five) fails TooLight { weight: 2, min_weight: 5 }
}

fn grades_above_zero<Name: Ordered + Copy>(names: [Name]) -> Table<Name, Mean> {
  points = List.filled_by(names.size, at => means.Point.of(names[at], at))
  means.tabulate_above_zero(points, :rising)
}

test "a joined table outlives its points too" {
  expect grades_above_zero<Text>(["b", "d", "f"]).look_up("e")?.index == 0
  expect grades_above_zero<Str>(["b", "d", "f"]).look_up("f")?.index == 1
}

test "a total of zero stays unless the user asks" {
  expect means.tabulate(study(), :rising).bands[0].summary == Mean { total: 0, weight: 90 }
  expect rising(mean_points([0, 0, 0]), Limits {}) == "1-3 at 0/3"
}
