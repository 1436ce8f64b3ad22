// The weights that means and medians accept.

pub module

pub type Weight = Int where it >= 1

pub type WeightError = not_positive(Int) | total_too_large

pub WeightError is Shown {
  fn text(self) -> Text {
    match self {
      :not_positive(weight) => "a weight has to be at least 1, and not {weight}"
      :total_too_large => "the weights add up to more than an Int holds"
    }
  }
}

internal fn checked(weight: Int) -> Weight {
  Weight.of(weight) else fail WeightError.not_positive(weight)
}

// Any of the points may end up in one block, whose weight is an Int.
internal fn check_total<Point>(points: [Point], weight_of: fn(Point) -> Weight) {
  claim succeeds == (points.sum(point => weight_of(point)) <= Int.max_value())

  var total = 0
  for point in points {
    total = total.checked_add(weight_of(point)) else fail WeightError.total_too_large
  }
}
