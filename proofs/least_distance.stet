// Why each block's summary is the median of its points.

part of medians

spec fn sum_of<Position: Ordered + Copy>(
  points: [Point<Position>],
  start: Int,
  end: Int,
  measure: Measure,
) -> Int {
  require 0 <= start <= end <= points.size

  points[start..end].sum(point => measure.at(point.value, point.weight))
}

spec fn weight_of<Position: Ordered + Copy>(
  points: [Point<Position>],
  start: Int,
  end: Int,
) -> Int {
  require 0 <= start <= end <= points.size

  points[start..end].sum(point => point.weight)
}

spec fn holds_its_points<Position: Ordered + Copy>(
  points: [Point<Position>],
  block: Block<Group>,
) -> Bool {
  block.start <= block.end <= points.size
    and block.summary.values.weight == weight_of(points, block.start, block.end)
    and every measure: Measure {
      block.summary.values.sum(measure) == sum_of(points, block.start, block.end, measure)
    }
}

proof fn group_has_lower_median<Position: Ordered + Copy>(
  points: [Point<Position>],
  group: Block<Group>,
  block: Block<Int>,
) {
  about holds_its_points(points, group), has_lower_median(points, block)

  require holds_its_points(points, group)
  require block.start == group.start, block.end == group.end
  require block.summary == group.summary.median.value

  claim has_lower_median(points, block)

  own = points[block.start..block.end]
  prove sum_of(points, block.start, block.end, :weight_up_to(block.summary - 1))
    == own.sum(point => if point.value < block.summary { point.weight } else { 0 })
  prove sum_of(points, block.start, block.end, :weight_up_to(block.summary))
    == own.sum(point => if point.value <= block.summary { point.weight } else { 0 })
}
