// The other fits that the claims compare this package's with. Only proofs use this.

pub module

import ./isotonic { Direction }

// A value for each item, in units of `1 / scale`. That leaves out no fit made of fractions, since
// they all have a common denominator.
pub spec data Rival { scale: Int, values: List<Int> }

pub spec fn Rival.follows(self, start: Int, end: Int, direction: Direction) -> Bool {
  0 <= start <= end <= @values.size and every at in start + 1..end {
    if direction == :rising {
      @values[at - 1] <= @values[at]
    } else {
      @values[at - 1] >= @values[at]
    }
  }
}

// It has one peak: it rises over the items before `cut`, and falls over the rest.
pub spec fn Rival.turns_at(self, cut: Int) -> Bool {
  @follows(0, cut, :rising) and @follows(cut, @values.size, :falling)
}

// Unlike `every scale: Int`, `every unit: Unit` isn't limited to 64 bits.
pub spec data Unit { scale: Int }
