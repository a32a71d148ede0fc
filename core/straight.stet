// Tells a straight line whose values were rounded from one that really bends.
part of model

// How far a reading may be from the line, in an F64's steps at the largest reading. Computing
// `first + slope * index` rounds by up to half a step for the sum, and one for the product.
const straight_within = 1.5

// The two ends and the slope between them are rounded too. So over the whole series, the best line
// may rise by up to this many steps more or less than theirs.
const most_tilt = 8.0

// Whether the change is one of slope, and some line passes that near to all of these values.
pub fn Model.sees_one_line(self, indexes: [Int], values: [F64]) -> Bool {
  proved require 0 < indexes.size == values.size

  if self is not :slope { return false }
  if values.size == 1 { return true }

  // These are the heights above the line through the two ends, in those steps.
  largest = largest_magnitude(values)
  step = largest.nextafter(F64.infinity()) - largest
  places = indexes.map(at => F64(at) - F64(indexes[0]))
  span = places[places.size - 1]
  slope = (values[values.size - 1] - values[0]) / span
  heights =
    List.filled_by(values.size, i => height_above(values[0], slope, places[i], values[i]) / step)

  // This bisects for the tilt that leaves the highest and the lowest reading closest together.
  var least_tilt = -most_tilt, greatest_tilt = most_tilt
  for _ in 0..30 {
    tilt = (least_tilt + greatest_tilt) / 2.0
    var top = (0.0, 0.0), bottom = (0.0, 0.0)
    for i, place in places {
      point = (heights[i] - tilt * place / span, place)
      if point.0 > top.0 { top = point }
      if point.0 < bottom.0 { bottom = point }
    }

    // No tilt that's left can narrow the width by more than its distance from this one.
    width = top.0 - bottom.0
    if width <= 2.0 * straight_within { return true }
    if width > 2.0 * straight_within + (tilt - least_tilt) { return false }
    if top.1 > bottom.1 { least_tilt = tilt } else { greatest_tilt = tilt }
  }

  false
}
