// Three uses of the package: rates that should rise, prices that should fall by a rule of our own,
// and counts that rise to a peak.
import isotonic { Rule }
import isotonic/bands { Limits }
import isotonic/means
import isotonic/medians

data Cohort { age: Int, failures: Int, units: Int }

fn show_failure_rates() {
  cohorts = [
    Cohort { age: 1, failures: 1, units: 50 },
    Cohort { age: 2, failures: 3, units: 40 },
    Cohort { age: 3, failures: 1, units: 30 },
    Cohort { age: 4, failures: 6, units: 25 },
    Cohort { age: 5, failures: 1, units: 10 },
    Cohort { age: 6, failures: 2, units: 5 },
  ]

  points = cohorts.map(cohort => means.Point.of_total(cohort.age, cohort.failures, cohort.units))
  Console.print("Failure rates by age")
  for index, rate in means.fit(points, :rising).fitted() {
    measured = percent(points[index].mean)
    Console.print("  {cohorts[index].age}: measured {measured}, fitted {percent(rate)} ({rate})")
  }

  rates = means.tabulate(points, :rising, Limits { min_weight: 30 })
  Console.print("The same, in bands of at least 30 units")
  for band in rates.bands {
    Console.print("  {band.first_position} to {band.last_position}: {percent(band.summary)}")
  }

  if rates.look_up(8) is some(found) {
    Console.print("  age 8 is {found.place} the ages seen, and gets {percent(found.band.summary)}")
  }
}

fn percent(mean: means.Mean) -> Text { "{(100.0 * mean.to_float()).to_fixed(1)}%".pad_start(5) }

data Quote { quantity: Int, cents: Int }

// A price break never costs more than a smaller order was quoted.
type LowestPrice {}

LowestPrice is Rule {
  fn position(self, item: Quote) -> Int { item.quantity }
  fn summarize(self, item: Quote) -> Int { item.cents }
  fn combine(self, take earlier: Int, take later: Int) -> Int { min(earlier, later) }
  fn is_below(self, a: Int, b: Int) -> Bool { a < b }
}

fn show_price_breaks() {
  quotes = [(1, 90), (10, 70), (25, 75), (100, 52), (100, 48), (500, 50)].map(
    ((quantity, cents)) => Quote { quantity, cents }
  )

  Console.print("Price breaks")
  for block in isotonic.pool(quotes, :falling, LowestPrice {}).blocks {
    Console.print("  from {quotes[block.start].quantity}: {block.summary} cents each")
  }
}

fn show_busiest_hour() {
  points = [
    (8, 4),
    (9, 31),
    (10, 9),
    (11, 12),
    (12, 26),
    (13, 29),
    (14, 17),
    (15, 18),
    (16, 6),
  ].map(((hour, visitors)) => medians.Point.of(hour, visitors))

  peak = medians.fit_peak(points)
  Console.print("Visitors by hour")
  Console.print("  counted {points.map(point => point.value)}")
  Console.print("  fitted  {peak.fit.fitted()}")
  if peak.top is some(top) {
    Console.print("  busiest at {points[peak.fit.blocks[top].start].position}:00")
  }
}

fn main() {
  show_failure_rates()
  show_price_breaks()
  show_busiest_hour()
}
