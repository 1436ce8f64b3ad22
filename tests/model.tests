// Generated samples, and slow, plain versions to check the fits against. They call nothing of the
// package's.
import big { Integer }

// Narrow ranges make ties and near misses common.
type SmallValue = Int where -4 <= it <= 4
type SmallWeight = Int where 1 <= it <= 5

// `moves` is false for a sample at the same position as the one before it.
pub data SmallDraw { moves: Bool, value: SmallValue, weight: SmallWeight }

// Any value, and weights as large as 64 samples can have.
pub data LargeDraw { moves: Bool, value: Int, weight: LargeWeight }
type LargeWeight = Int where 1 <= it < 1 << 57

pub data Sample { position: Int, value: Int, weight: Int }

pub fn small_samples(draws: [SmallDraw]) -> List<Sample> {
  large_samples(draws.map(SmallDraw { moves, value, weight } => LargeDraw { moves, value, weight }))
}

pub fn large_samples(draws: [LargeDraw]) -> List<Sample> {
  var samples = List<Sample>(), position = 0
  for draw in draws.first_items(64) {
    if draw.moves { position += 1 }
    samples.push(Sample { position, value: draw.value, weight: draw.weight })
  }

  samples
}

// Every index that isn't inside a run of equal positions, including both ends.
pub fn cuts(samples: [Sample]) -> List<Int> {
  List.filled_by(samples.size + 1, at => at).filter(at => {
    at == 0 or at == samples.size or samples[at - 1].position != samples[at].position
  })
}

// The denominator is positive.
pub data Ratio { numerator: Integer, denominator: Integer }

pub fn ratio(numerator: i128, denominator: Int = 1) -> Ratio {
  Ratio { numerator: Integer.from_i128(numerator), denominator: Integer.from_int(denominator) }
}

pub fn Ratio.compare(self, other: Ratio) -> Int {
  @numerator.mul(other.denominator).compare(other.numerator.mul(@denominator))
}
