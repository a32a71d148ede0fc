// Fits a line to readings that have gaps between them. The other kinds of change don't depend on
// where a reading is, and neither does a line without gaps, so those keep the smaller Summary.
part of model

pub data Point { index: Int, value: F64 }

pub fn points(indexes: [Int], values: [F64]) -> List<Point> {
  proved require indexes.size == values.size

  List.filled_by(values.size, i => Point { index: indexes[i], value: values[i] })
}

// Whether readings at these rising indexes need a Gapped.
pub fn Model.sees_gaps(self, indexes: [Int]) -> Bool { self is :slope and has_gaps(indexes) }

fn has_gaps(indexes: [Int]) -> Bool {
  for i in 1..indexes.size {
    if indexes[i].checked_sub(indexes[i - 1]) != 1 { return true }
  }

  false
}

// The same fit, for a segment that starts `gap` indexes before its first reading.
pub fn Fit.after_gap(self, gap: Int) -> Fit {
  if self is :slope(line) and gap > 0 {
    :slope(Line { ..line, first: line.first - line.slope * F64(gap) })
  } else {
    self
  }
}

// A summary for a slope, and where its readings are.
pub type Gapped {
  values: Summary,
  first_index: F64,
  // The mean index less `first_index`.
  index_offset: F64,
  // The squared distances of the indexes from their mean.
  index_squares: F64,
}

pub Gapped is Stretch {
  Reading = Point

  fn single(reading: Point) -> Gapped {
    values = Summary.of(reading.value)
    Gapped { values, first_index: F64(reading.index), index_offset: 0.0, index_squares: 0.0 }
  }

  fn size(self) -> Int { @values.size }
  fn summary(self) -> Summary { @values }

  // As in `join_lines`, the slope is a weighted mean of three.
  inline fn joined(self, later: Gapped, _model: Model) -> Gapped {
    size = @values.size + later.values.size
    right_share = F64(later.values.size) / F64(size)
    apart = later.first_index - @first_index
    distance = apart + (later.index_offset - @index_offset)
    between_weight = square(distance) * right_share * F64(@values.size)
    index_squares = @index_squares + later.index_squares + between_weight
    index_offset = @index_offset + distance * right_share

    values = if @common_slope(later) is some((trend, slope_offset)) {
      Summary { ..@values, size, trend, mean_offset: slope_offset * index_offset, slope_offset }
    } else {
      (trend, left, right) =
        on_one_trend(@values, @index_offset, later.values, later.index_offset, apart)
      step = right.mean - left.mean
      between = step / distance
      (left_bend, right_bend) = (left.slope - between, right.slope - between)
      bend = (@index_squares * left_bend + later.index_squares * right_bend) / index_squares
      added = @index_squares * square(left_bend - bend)
        + later.index_squares * square(right_bend - bend)
        + between_weight * square(bend)

      Summary {
        size,
        first: @values.first,
        trend,
        mean_offset: left.mean + step * right_share,
        slope_offset: between + bend,
        misfit: @values.misfit + later.values.misfit + added,
      }
    }

    Gapped { values, first_index: @first_index, index_offset, index_squares }
  }

  fn fit(self, _model: Model) -> Fit { :slope(@values.line(@index_offset)) }
}

// The trend and the slope's offset of the line that goes through every reading of both, if there is
// one. Uneven indexes have rounded means, which would give such a line a tiny cost, and a penalty
// of 0 would split it.
inline fn Gapped.common_slope(self, right: Gapped) -> (F64, F64)? {
  if @values.misfit > 0.0 or right.values.misfit > 0.0 { return none }
  distance = right.first_index - @first_index
  trend = (right.values.first - @values.first) / distance
  offset = height_above(@values.first, trend, distance, right.values.first) / distance
  if @allows_slope(trend, offset) and right.allows_slope(trend, offset) {
    (trend, offset)
  } else {
    none
  }
}

fn Gapped.allows_slope(self, trend: F64, offset: F64) -> Bool {
  @values.size == 1 or (@values.trend == trend and @values.slope_offset == offset)
}
