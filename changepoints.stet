// Splits a finished series where its level, spread, slope or event rate changes.

pub module

import ./core/model { Model }
import ./core/search
import ./core/total { Total }

// What to look for: `:level`, `:spread`, `:slope` or `:rate`. README.md gives each one's cost.
pub type Change = model.Change

// A segment's fitted values: `:level(mean)`, `:spread(Scatter)`, `:slope(Line)` or `:rate(mean)`.
pub type Fit = model.Fit
pub type Scatter = model.Scatter
pub type Line = model.Line

// The values `series[start..end]`, so `end` is the next segment's `start`.
pub data Segment { start: Int, end: Int, fit: Fit, cost: F64 }

pub data Segmentation { segments: List<Segment> }

// The index at which each segment but the first begins.
pub fn Segmentation.splits(self) -> List<Int> {
  @segments.map(segment => segment.start).filter(start => start > 0)
}

// The sum of the segments' costs, without any penalty.
pub fn Segmentation.cost(self) -> F64 { @total().value() }

fn Segmentation.total(self) -> Total {
  var sum = Total.zero()
  for segment in @segments { sum = sum.plus(segment.cost) }
  sum
}

// Costs are sums of squares, which much larger values would overflow.
pub const largest_value = 1e100

// A case that holds a number gives the index of the first value at fault.
pub type Problem =
  | bad_min_size
  | series_too_short
  | bad_penalty
  | not_finite(Int)
  | too_large(Int)
  | negative_count(Int)

Problem is Shown {
  fn text(self) -> Text {
    match self {
      :bad_min_size => "the shortest allowed segment must be at least 1"
      :series_too_short => "the series is shorter than the shortest allowed segment"
      :bad_penalty => "a penalty must be 0 or more"
      :not_finite(at) => "the value at index {at} isn't finite"
      :too_large(at) => "the value at index {at} is further from 0 than {largest_value}"
      :negative_count(at) => "the count at index {at} is negative"
    }
  }
}

// Returns the segmentation with the least cost, when each split adds `penalty` and no segment has
// fewer than `min_size` values. A tie goes to fewer segments.
pub fn segment(series: [F64], change: Change, min_size: Int, penalty: F64) -> Segmentation
    fails Problem {
  claim succeeds == (penalty >= 0.0 and is_usable(series, change, min_size))
  claim if succeeds { result.covers(series.size, min_size) }
  claim if succeeds and is_constant(series) { result.segments.size == 1 }

  check_penalty(penalty)
  check_series(series, change, min_size)
  cheapest(Model(change, series), series, min_size, penalty)
}

fn check_penalty(penalty: F64) fails Problem {
  if penalty.is_nan() or penalty < 0.0 { fail :bad_penalty }
}

fn check_series(series: [F64], change: Change, min_size: Int) fails Problem {
  if min_size < 1 { fail :bad_min_size }
  if series.size < min_size { fail :series_too_short }
  for at, value in series {
    if not value.is_finite() { fail :not_finite(at) }
    if value.abs() > largest_value { fail :too_large(at) }
    if change is :rate and value < 0.0 { fail :negative_count(at) }
  }
}

fn cheapest(fitter: Model, series: [F64], min_size: Int, penalty: F64) -> Segmentation {
  require 1 <= min_size <= series.size
  claim result.covers(series.size, min_size)
  claim if is_constant(series) { result.segments.size == 1 }

  // No split can save more than the whole cost. This also keeps a huge penalty out of the sums.
  whole = fitted(fitter, series, 0, series.size)
  if series.all(value => value == series[0]) or penalty >= whole.cost {
    return Segmentation { segments: [whole] }
  }

  borders = search.cheapest_borders(fitter, series, min_size, penalty)
  Segmentation {
    segments: List.filled_by(
      borders.size - 1,
      i => fitted(fitter, series, borders[i], borders[i + 1]),
    ),
  }
}

fn fitted(fitter: Model, series: [F64], start: Int, end: Int) -> Segment {
  summary = fitter.summarize(series[start..end])
  Segment { start, end, fit: fitter.fit(summary), cost: fitter.cost(summary) }
}

// The claims above are written in terms of these definitions, which are never compiled.

// The segments run end to end from 0 to `size`, and each has at least `min_size` values.
pub spec fn Segmentation.covers(self, size: Int, min_size: Int) -> Bool {
  @segments.size >= 1
    and @segments[0].start == 0
    and @segments[@segments.size - 1].end == size
    and (every i in 1..@segments.size { @segments[i].start == @segments[i - 1].end })
    and every piece in @segments { piece.end - piece.start >= min_size }
}

pub spec fn is_constant(series: [F64]) -> Bool {
  every value in series { value == series[0] }
}

pub spec fn is_usable(series: [F64], change: Change, min_size: Int) -> Bool {
  1 <= min_size <= series.size and every value in series {
    -1e100 <= value <= 1e100 and (change is not :rate or value >= 0.0)
  }
}
