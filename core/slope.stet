// Fits a line to a stretch with no gaps. Each join picks a new base line that's near both halves,
// and then works with just their small offsets from it.
part of model

// For a stretch with no gaps, its mean index less its first.
fn Summary.middle(self) -> F64 { F64(@size - 1) / 2.0 }

// The least-squares line, if the mean index is `middle` after the first.
fn Summary.line(self, middle: F64) -> Line {
  Line { first: @first + (@mean_offset - @slope_offset * middle), slope: @trend + @slope_offset }
}

// The slope of one line through both stretches is a weighted mean of three slopes: the left's, the
// right's, and the one between their means.
inline fn join_lines(earlier: Summary, later: Summary) -> Summary {
  proved require earlier.size + later.size <= Int.max_value()

  (left_size, right_size) = (F64(earlier.size), F64(later.size))
  (trend, left, right) = on_one_trend(earlier, earlier.middle(), later, later.middle(), left_size)
  size = left_size + right_size
  step = right.mean - left.mean
  between = 2.0 * step / size
  (left_bend, right_bend) = (left.slope - between, right.slope - between)

  // Each weight is 12 times a sum of squared distances between indexes.
  left_weight = left_size * (left_size * left_size - 1.0)
  right_weight = right_size * (right_size * right_size - 1.0)
  between_weight = 3.0 * left_size * right_size * size
  per_weight = 1.0 / (left_weight + right_weight + between_weight)
  bend = (left_weight * left_bend + right_weight * right_bend) * per_weight

  added = left_weight * square(left_bend - bend)
    + right_weight * square(right_bend - bend)
    + between_weight * square(bend)

  Summary {
    size: earlier.size + later.size,
    first: earlier.first,
    trend,
    mean_offset: left.mean + step * right_size / size,
    slope_offset: between + bend,
    misfit: earlier.misfit + later.misfit + added * (1.0 / 12.0),
  }
}

// How far a stretch's mean and slope are above those of a line.
type Offsets { mean: F64, slope: F64 }

// Picks one base line for two stretches, from the left's first value to about the right's mean.
// Returns its slope, and each stretch's offsets from it, which are only as large as the noise and
// any real bend. `distance` is between their first indexes, and each middle is a mean index less
// the first.
inline fn on_one_trend(
  left: Summary,
  left_middle: F64,
  right: Summary,
  right_middle: F64,
  distance: F64,
) -> (F64, Offsets, Offsets) {
  // This multiplies by a reciprocal so that the division needn't wait for the values.
  trend =
    (right.first - left.first + right.trend * right_middle) * (1.0 / (distance + right_middle))

  // The line goes through the left's first value, but the right's is this far above it.
  lift = height_above(left.first, trend, distance, right.first)
  turned = right.offsets_at(trend, right_middle)
  (trend, left.offsets_at(trend, left_middle), Offsets { ..turned, mean: turned.mean + lift })
}

// The offsets from a line that starts at this stretch's first value, and has another trend.
inline fn Summary.offsets_at(self, trend: F64, middle: F64) -> Offsets {
  turn = @trend - trend
  Offsets { mean: @mean_offset + turn * middle, slope: @slope_offset + turn }
}

// How far `value` is above the line from `first`, at this distance along it. Only that height is
// rounded, and not the much larger rise and product that it's the difference of.
inline fn height_above(first: F64, slope: F64, distance: F64, value: F64) -> F64 {
  (rise, lost) = two_sum(value, -first)
  slope.mul_add(-distance, rise) + lost
}
