// Makes points for the tests in tests/ and the scripts in test/.
import isotonic/means
import isotonic/medians

pub data Sample { position: Int, value: Int, weight: Int }

// Each has a weight of 1, and the position after the one before.
pub fn samples_of(values: [Int], first_position: Int = 0) -> List<Sample> {
  List.filled_by(values.size, at => Sample {
    position: first_position + at,
    value: values[at],
    weight: 1,
  })
}

// What a point is made from: a Sample, or just a value. Values get the positions 1, 2, 3 and so on.
pub trait Sampled { sample_at(self, index: Size) -> Sample }

pub Sample is Sampled {
  fn sample_at(self, _index: Size) -> Sample { self }
}

pub Int is Sampled {
  fn sample_at(self, index: Size) -> Sample {
    Sample { position: index + 1, value: self, weight: 1 }
  }
}

pub fn mean_points<Item: Sampled>(items: [Item]) -> List<means.Point<Int>> {
  List.filled_by(items.size, at => {
    Sample { position, value, weight } = items[at].sample_at(at)
    means.Point.of(position, value, weight)
  })
}

pub fn median_points<Item: Sampled>(items: [Item]) -> List<medians.Point<Int>> {
  List.filled_by(items.size, at => {
    Sample { position, value, weight } = items[at].sample_at(at)
    medians.Point.of(position, value, weight)
  })
}
