// Generated samples, and slow, plain versions to check the fits against. They call nothing of the
// package's.
import big { Integer }
import /test/support/sampling { Sample }

// Narrow ranges make ties and near misses common.
type SmallValue = Int where -4 <= it <= 4
type SmallWeight = Int where 1 <= it <= 5

// `moves` is false for a sample at the same position as the one before it.
pub data SmallDraw { moves: Bool, value: SmallValue, weight: SmallWeight }

// Any value, and weights as large as 64 samples can have.
pub data LargeDraw { moves: Bool, value: Int, weight: LargeWeight }
type LargeWeight = Int where 1 <= it < 1 << 57

pub fn small_samples(draws: [SmallDraw]) -> List<Sample> {
  large_samples(draws.map(SmallDraw { moves, value, weight } => LargeDraw { moves, value, weight }))
}

pub fn large_samples(draws: [LargeDraw]) -> List<Sample> {
  var samples = List<Sample>(), position = 0
  for draw in draws.first_items(64) {
    if draw.moves { position += 1 }
    samples.push(Sample { position, value: draw.value, weight: draw.weight })
  }

  samples
}

// Every index that isn't inside a run of equal positions, including both ends.
pub fn cuts(samples: [Sample]) -> List<Int> {
  List.filled_by(samples.size + 1, at => at).filter(at => {
    at == 0 or at == samples.size or samples[at - 1].position != samples[at].position
  })
}

// The denominator is positive.
pub data Ratio { numerator: Integer, denominator: Integer }

pub fn ratio(numerator: i128, denominator: Int = 1) -> Ratio {
  Ratio { numerator: Integer.from_i128(numerator), denominator: Integer.from_int(denominator) }
}

pub fn Ratio.compare(self, other: Ratio) -> Int {
  @numerator.mul(other.denominator).compare(other.numerator.mul(@denominator))
}

pub fn lower_median(samples: [Sample]) -> Int {
  weight = samples.sum(sample => i128(sample.weight))
  var seen: i128 = 0
  for sample in samples.sorted_by(sample => sample.value) {
    seen += sample.weight
    if 2 * seen >= weight { return sample.value }
  }

  panic("there are no samples")
}

pub fn absolute_error(samples: [Sample], level: Int) -> i128 {
  samples.sum(sample => (i128(sample.value) - level).abs() * sample.weight)
}

// The least absolute error of any fit in one direction. Some best fit only takes values that the
// samples have, so this tries each of those at each position.
pub fn least_absolute_error(samples: [Sample], is_rising: Bool) -> i128 {
  var levels = samples.map(sample => sample.value).sorted()
  if not is_rising { levels.reverse() }

  // For each level, the least error so far of a fit that hasn't gone past it.
  var least = List.filled(levels.size, i128(0))
  for run in samples.chunks_by(sample => sample.position) {
    for at, level in levels {
      least[at] += absolute_error(run, level)
      if at > 0 { least[at] = min(least[at], least[at - 1]) }
    }
  }

  least.last() else 0
}

pub fn Ratio.add(self, other: Ratio) -> Ratio {
  Ratio {
    numerator: @numerator.mul(other.denominator).add(other.numerator.mul(@denominator)),
    denominator: @denominator.mul(other.denominator),
  }
}

// Returns `weight * (value - level)²`.
pub fn squared_error(value: Ratio, level: Ratio, weight: Int) -> Ratio {
  gap = value.add(Ratio { ..level, numerator: level.numerator.neg() })
  Ratio { numerator: gap.numerator.pow(2).mul_int(weight), denominator: gap.denominator.pow(2) }
}

// Whether neither of a float's neighbors is closer to `exact` than it is.
pub fn is_nearest_float(float: F64, exact: Ratio) -> Bool {
  if float == 0.0 { return exact.numerator.is_zero() }
  miss = squared_error(exact, float_ratio(float), 1)
  [float.bits() - 1, float.bits() + 1].all(bits => {
    miss.compare(squared_error(exact, float_ratio(F64.from_bits(bits)), 1)) <= 0
  })
}

// This is exact for any float that's near a mean, since those are all multiples of 2^-128.
fn float_ratio(float: F64) -> Ratio {
  Ratio {
    numerator: Integer.from_float(float * 2.0.powi(128)) else panic("a mean is finite"),
    denominator: Integer.from_int(1).shl(128),
  }
}

// The float `digits * 2^exponent`. Its sizes are those at which sums round, underflow and overflow.
pub data FloatDraw { digits: SmallValue, size: FloatSize }

table FloatSize | exponent: Int {
  ordinary      | 0
  coarse        | 53
  least         | -1074
  greatest      | 1021
}

pub fn FloatDraw.float(self) -> F64 {
  // 2^1074 is too large for a float, so this scales in two steps.
  half = @size.exponent / 2
  F64(@digits) * 2.0.powi(half) * 2.0.powi(@size.exponent - half)
}

// The sum of the floats, in units of the least one.
pub fn exact_sum(draws: [FloatDraw]) -> Integer {
  var sum = Integer.from_int(0)
  for draw in draws {
    sum = sum.add(Integer.from_int(draw.digits).shl(draw.size.exponent + 1074))
  }

  sum
}
