// Fits large inputs whose shapes would make a careless method quadratic, and prints the times. Its
// argument is the number of points.
import isotonic { Direction }
import random
import isotonic/means
import isotonic/medians
import /test/support/sampling { Sample, mean_points, median_points }
import /test/support/timing { confirm, timed }

type Shape = noisy_hill | climb | zigzag | flat | far_from_zero | heavy_swings | one_position

fn sample(shape: Shape, at: Int, count: Int, edit rng: random.Rng) -> Sample {
  (value, weight) = match shape {
    :noisy_hill => (min(at, count - at) + rng.below(count), 1 + rng.below(1000))
    :climb => (at, 1)
    // Every other cut ties for the best peak.
    :zigzag => (at % 2, 1)
    :flat => (7, 1 + at)
    // Floats can't tell these errors apart, and no two weights are the same.
    :far_from_zero => ((1 << 62) + at + rng.below(9), 1_000_000_000 + at)
    // Each heavy value moves the median across all the light ones.
    :heavy_swings => if at < count / 2 {
      (-at, 1)
    } else {
      (if at % 2 == 0 { -count } else { count }, 2 * count)
    }
    :one_position => (rng.below(1 << 62), 1 + rng.below(1000))
  }

  Sample { position: if shape == :one_position { 0 } else { at }, value, weight }
}

fn check<E>(label: Str, is_right: fn() -> Bool fails E) { confirm(label, timed(label, is_right)) }

fn fit_means(shape: Shape, samples: [Sample]) {
  points = mean_points(samples)
  total = points.sum(point => point.mean.total)
  for direction in Direction.all {
    check("{shape}, {direction} means", () => {
      means.fit(points, direction).blocks.sum(block => block.summary.total) == total
    })
  }

  check("{shape}, peak of means", () => {
    means.fit_peak(points).fit.blocks.sum(block => block.summary.total) == total
  })
}

fn fit_medians(shape: Shape, samples: [Sample]) {
  points = median_points(samples)
  check("{shape}, rising medians", () => medians.fit(points, :rising).fitted().is_sorted())
  check(
    "{shape}, falling medians",
    () => medians.fit(points, :falling).fitted().reversed().is_sorted(),
  )
  check("{shape}, peak of medians", () => medians.fit_peak(points).fit.fitted().size == points.size)
}

fn main() {
  count = if Env.args() is [argument] {
    argument.to_int() else panic("expected a count")
  } else {
    100_000
  }

  var rng = random.new(1)
  for shape in Shape.all {
    samples = List.filled_by(count, at => sample(shape, at, count, edit rng))
    fit_means(shape, samples)
    fit_medians(shape, samples)
  }
}
