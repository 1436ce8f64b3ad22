import isotonic { Block, Rule, Unsorted }
import isotonic/peaks { Cost, PeakRule }
import ./model { FloatDraw, SmallDraw }
import /test/support/sampling { Sample, samples_of }

// The lowest fit that's never under a sample. Its error is the area under it, and its summary also
// says which positions it covers, so that groups combined in the wrong order are noticed.
type Ceiling {}
data Span { first: Int, last: Int, height: Int, weight: Int }

Ceiling is Rule, PeakRule {
  fn position(self, item: Sample) -> Int { item.position }

  fn summarize(self, item: Sample) -> Span {
    Span { first: item.position, last: item.position, height: item.value, weight: item.weight }
  }

  fn combine(self, take earlier: Span, take later: Span) -> Span {
    if later.first - earlier.last is not 0..=1 { panic("the groups aren't adjacent and in order") }
    Span {
      first: earlier.first,
      last: later.last,
      height: max(earlier.height, later.height),
      weight: earlier.weight + later.weight,
    }
  }

  fn is_below(self, a: Span, b: Span) -> Bool { a.height < b.height }
  fn error(self, summary: Span) -> Int { summary.height * summary.weight }
}

fn ceiling(samples: [Sample]) -> (List<Int>, Size?) {
  peak = peaks.pool(samples, Ceiling {})
  (peak.fit.fitted().map(span => span.height), peak.top)
}

expect ceiling([]) == ([], none)
expect ceiling(samples_of([4])) == ([4], 0)
expect ceiling(samples_of([1, 2, 3])) == ([1, 2, 3], 2)
expect ceiling(samples_of([3, 2, 1])) == ([3, 2, 1], 0)
expect ceiling(samples_of([2, 1, 5, 1, 3, 0])) == ([2, 2, 5, 3, 3, 0], 1)
expect ceiling(samples_of([1, 2]).reversed()) fails Unsorted { index: 1 }

test "the error is the least of any cut's" (draws: [SmallDraw]) {
  samples = model.small_samples(draws)
  peak = peaks.pool(samples, Ceiling {})

  // The lowest such ceiling is at the lower of the highest values on each side.
  expected = samples.map(sample => {
    before = samples.filter(other => other.position <= sample.position).map(other => other.value)
    after = samples.filter(other => other.position >= sample.position).map(other => other.value)
    min(before.max() else sample.value, after.max() else sample.value)
  })

  expect peak.fit.fitted().map(span => span.height) == expected
  expect peak.top.map(top => peak.fit.blocks[top].summary.height) == expected.max()
}

expect Int.adds_up_to_less([Int.max_value(), 1], [Int.max_value(), 2])
expect not Int.adds_up_to_less([1, 2], [3])
expect F64.adds_up_to_less([0.5, 0.25], [1.0])
expect not F64.adds_up_to_less([0.5, 0.5], [1.0])

test "one sum that's NaN is enough to fail" {
  bad = each([1.0, F64.nan()], [F64.infinity(), -F64.infinity()])
  expect F64.adds_up_to_less(bad, [1.0]) fails peaks.NanError {}
  expect F64.adds_up_to_less([1.0], bad) fails peaks.NanError {}
}

expect F64.adds_up_to_less([1.0], [F64.infinity()])

test "only an infinite error makes a sum infinite" {
  infinity = F64.infinity()
  largest = F64.max_value()
  expect F64.adds_up_to_less([largest, largest], [infinity])
  expect F64.adds_up_to_less([largest, largest, -infinity], [-largest, -largest])
  expect not F64.adds_up_to_less([infinity, 1.0], [infinity, 2.0])
}

// Means in floats. The error leaves out the sum of the squares, which all fits share.
type FloatMean {}
data Sum { total: F64, count: F64 }

FloatMean is Rule, PeakRule {
  fn position(self, item: (Int, F64)) -> Int { item.0 }
  fn summarize(self, item: (Int, F64)) -> Sum { Sum { total: item.1, count: 1.0 } }

  fn combine(self, take earlier: Sum, take later: Sum) -> Sum {
    Sum { total: earlier.total + later.total, count: earlier.count + later.count }
  }

  fn is_below(self, a: Sum, b: Sum) -> Bool { a.total / a.count < b.total / b.count }
  fn error(self, summary: Sum) -> F64 { -summary.total * summary.total / summary.count }
}

test "a rule can measure its error in floats" {
  peak = peaks.pool([(1, 0.5), (2, 2.0), (3, 0.25), (4, 0.75)], FloatMean {})
  expect peak.fit.fitted().map(sum => sum.total / sum.count) == [0.5, 2.0, 0.5, 0.5]
}

test "an error that's NaN doesn't choose a peak" {
  expect peaks.pool([(1, 0.5), (2, F64.nan())], FloatMean {}) fails peaks.NanError {}
}

test "of two peaks with the same float errors, the earlier wins" {
  // The two fits are mirror images, so their errors are the same floats in the opposite order.
  peak = peaks.pool([(1, 0.7), (2, 0.4), (3, 0.0), (4, 0.4), (5, 0.7)], FloatMean {})
  expect peak.top == 0
}

test "a large float error doesn't hide a small one" {
  large = each(1e17, F64.max_value())
  expect F64.adds_up_to_less([large, large, 1.0], [large, large, 2.0])
}

test "floats are compared by their exact sums" (a: [FloatDraw], b: [FloatDraw], both: [FloatDraw]) {
  left = (both + a).map(draw => draw.float())
  right = (b + both).map(draw => draw.float())
  is_less = model.exact_sum(a).compare(model.exact_sum(b)) < 0
  expect F64.adds_up_to_less(left, right) == is_less
}

// A ceiling whose blocks have whatever errors it's given, so that any cut can be the best.
type Priced { prices: List<F64> }

Priced is Rule, PeakRule {
  fn position(self, item: Sample) -> Int { item.position }
  fn summarize(self, item: Sample) -> Span { Ceiling {}.summarize(item) }

  fn combine(self, take earlier: Span, take later: Span) -> Span {
    Ceiling {}.combine(earlier, later)
  }

  fn is_below(self, a: Span, b: Span) -> Bool { Ceiling {}.is_below(a, b) }
  fn error(self, summary: Span) -> F64 { summary.price(@prices) }
}

fn Span.price<Price: Copy>(self, prices: [Price]) -> Price {
  prices[(@first + @last) % prices.size]
}

// Fits both sides of every cut afresh.
fn fits_at_all_cuts(samples: [Sample]) -> List<List<Span>> {
  model.cuts(samples).map(cut => {
    spans(isotonic.pool(samples[..cut], :rising, Ceiling {}).blocks)
      + spans(isotonic.pool(samples[cut..], :falling, Ceiling {}).blocks)
  })
}

fn spans(blocks: [Block<Span>]) -> List<Span> { blocks.map(block => block.summary) }

test "float errors choose the earliest cut with the least exact total" (
  draws: [SmallDraw],
  prices: [FloatDraw; 7],
) {
  samples = model.small_samples(draws.first_items(24))
  fits = fits_at_all_cuts(samples)
  totals = fits.map(fit => model.exact_sum(fit.map(span => span.price(prices))))
  best = totals.find_where(total => totals.all(other => total.compare(other) <= 0))
    else panic("0 is always a cut")

  peak = peaks.pool(samples, Priced { prices: prices.map(price => price.float()) })
  expect spans(peak.fit.blocks) == fits[best]
}

test "errors of both infinities don't choose a peak, however far apart they are" {
  prices = [F64.infinity(), 0.0, 0.0, 0.0, -F64.infinity()].list()
  expect peaks.pool(samples_of([5, 5, 5]), Priced { prices }) fails peaks.NanError {}
}

// Checks that a peak's total is a number that no cut beats, and that only a NaN total is refused.
fn check_best_or_nan(samples: [Sample], rule: Priced) {
  totals = fits_at_all_cuts(samples).map(fit => fit.sum(span => rule.error(span)))
  peak = peaks.pool(samples, rule) catch peaks.NanError(_) {
    expect totals.any(total => total.is_nan())
    return
  }

  total = peak.fit.blocks.sum(block => rule.error(block.summary))
  expect not total.is_nan() and not totals.any(other => other < total)
}

test "any mix of infinite and NaN errors gives the best peak or fails" {
  kinds = [0.0, 1.0, F64.infinity(), -F64.infinity(), F64.nan()]
  rule = Priced { prices: List.filled_by(3, _ => kinds[each(0..5)]) }

  // These are all the rows of up to five values that are 0 or 1.
  for size in 0..=5 {
    for bits in 0..(1 << size) {
      check_best_or_nan(samples_of(List.filled_by(size, at => (bits >> at) & 1)), rule)
    }
  }
}

// A ceiling that only combines neighbors in order, and fails on a wide group or a negative value.
type Choosy { max_positions: Int = 6 }
type Refusal = too_wide | negative(Int)

Choosy is Rule, PeakRule {
  fn position(self, item: Sample) -> Int { item.position }

  fn summarize(self, item: Sample) -> Span fails Refusal {
    if item.value < 0 { fail Refusal.negative(item.value) }
    Ceiling {}.summarize(item)
  }

  fn combine(self, take earlier: Span, take later: Span) -> Span fails Refusal {
    if later.last - earlier.first + 1 > @max_positions { fail Refusal.too_wide }
    Ceiling {}.combine(earlier, later)
  }

  fn can_combine(self, earlier: Span, later: Span) -> Bool { later.first == earlier.last + 1 }
  fn is_below(self, a: Span, b: Span) -> Bool { Ceiling {}.is_below(a, b) }
  fn error(self, summary: Span) -> Int { Ceiling {}.error(summary) }
}

test "can_combine gets the earlier group first, on the falling side too" {
  peak = peaks.pool(samples_of([2, 1, 5, 1, 3, 1]), Choosy {})
  expect peak.fit.fitted().map(span => span.height) == [2, 2, 5, 3, 3, 1] and peak.top == 1
}

test "a peak fails if the rule does on a group that isn't in the answer" {
  (samples, rule) = (samples_of([1, 2, 3]), Choosy { max_positions: 2 })
  expect isotonic.pool(samples, :rising, rule).fitted().map(span => span.height) == [1, 2, 3]
  expect peaks.pool(samples, rule) fails :too_wide
}

test "a failure to summarize is passed on" {
  samples = samples_of([1, -2, 3])
  expect isotonic.pool(samples, :rising, Choosy {}) fails :negative(-2)
  expect peaks.pool(samples, Choosy {}) fails :negative(-2)
}
