// What each kind of change fits to a stretch of the series, and what that fit costs.
//
// The search relies on two things. No cost is negative, and cutting a stretch in two never raises
// its cost. Both hold because a cost is the misfit of the best parameters from a fixed set.
//
// This file has what the kinds share, which is all that a level needs. Each other kind has a part
// of its own, and a slope has two more, for readings with gaps and for lines that are straight.
part spread, rate, slope, gaps, straight

import ./total { two_sum }

pub type Change = level | spread | slope | rate

pub type Fit =
  | level(F64)  // The mean.
  | spread(Scatter)
  | slope(Line)
  | rate(F64)  // The events per interval.

// The standard deviation is that of the values themselves, so it divides by n and not by n - 1.
pub data Scatter { mean: F64, deviation: F64 }

// `first` is the line's value at the segment's first index, and `slope` is its rise per index.
pub data Line { first: F64, slope: F64 }

type Count = Int where it >= 1

// All that's needed of a stretch to fit it, or to join it to the next one. Differences of running
// sums would be simpler, but they lose the noise when the values are large or the trend is steep.
pub type Summary {
  pub readonly size: Count,
  first: F64,
  // The slope of a base line that starts at `first`. It's flat unless the change is one of slope.
  trend: F64,
  // How far the mean and the least-squares slope are above the base line's. They're small, so
  // neither a large offset nor a steep trend takes any of their digits.
  mean_offset: F64,
  slope_offset: F64,
  // The squared distances from the mean or the line, or for a rate the Poisson deviance.
  misfit: F64,
}

pub fn Summary.of(value: F64) -> Summary {
  Summary { size: 1, first: value, trend: 0.0, mean_offset: 0.0, slope_offset: 0.0, misfit: 0.0 }
}

// A way to summarize readings: a Summary, or for a slope across gaps, a Gapped.
pub trait Stretch: Plain {
  type Reading: Copy

  single(reading: Self.Reading) -> Self
    claim result.size() == 1

  size(self) -> Int
    claim result >= 1

  summary(self) -> Summary
    claim result.size == @size()

  joined(self, right: Self, model: Model) -> Self
    proved require @size() + right.size() <= Int.max_value()
    claim result.size() == @size() + right.size()

  fit(self, model: Model) -> Fit
}

pub Summary is Stretch {
  Reading = F64

  fn single(reading: F64) -> Summary { Summary.of(reading) }
  fn size(self) -> Int { @size }
  fn summary(self) -> Summary { self }
  inline fn joined(self, right: Summary, model: Model) -> Summary { model.join(self, right) }
  fn fit(self, model: Model) -> Fit { model.fit(self) }
}

// A kind of change, with what it needs to know of the whole series.
pub type Model = level | spread(Scaling) | slope | rate

pub fn Model.new(change: Change, series: [F64], precision: F64? = none) -> Model {
  match change {
    :level => :level
    :spread => :spread(Scaling(series, precision))
    :slope => :slope
    :rate => :rate
  }
}

// The model that gives a segment its final fit and cost.
pub fn Model.for_segment(self, values: [F64]) -> Model {
  if self is :spread(scaling) { :spread(scaling.for_segment(values)) } else { self }
}

// The fit and the cost of these values, which are at these indexes.
pub fn Model.measure(self, indexes: [Int], values: [F64]) -> (Fit, F64) {
  proved require 0 < indexes.size == values.size

  if @sees_gaps(indexes) {
    @measure_as<Gapped>(points(indexes, values))
  } else {
    @measure_as<Summary>(values)
  }
}

fn Model.measure_as<S: Stretch>(self, readings: [S.Reading]) -> (Fit, F64) {
  proved require not readings.is_empty()

  stretch = @summarize<S>(readings)
  (stretch.fit(self), @cost(stretch.summary()))
}

pub fn Model.summarize<S: Stretch>(self, readings: [S.Reading]) -> S {
  require not readings.is_empty()
  claim result.size() == readings.size

  var stretch = S.single(readings[0])
  for reading in readings[1..] { stretch = stretch.joined(S.single(reading), self) }
  stretch
}

// Summarizes `left` followed by `right`. The misfit only gains terms that can't be negative.
pub inline fn Model.join(self, left: Summary, right: Summary) -> Summary {
  proved require left.size + right.size <= Int.max_value()

  match self {
    :level => join_means(left, right, scale: 1.0)
    :spread(scaling) => join_means(left, right, scaling.scale)
    :slope => join_lines(left, right)
    :rate => join_rates(left, right)
  }
}

// The misfit is the squared distances from the mean, of the values times `scale`.
inline fn join_means(left: Summary, right: Summary, scale: F64) -> Summary {
  proved require left.size + right.size <= Int.max_value()

  (step, shift) = step_and_shift(left, right)
  left.followed_by(right, shift, added: (step * scale) * (shift * scale) * F64(left.size))
}

// How far the right's mean is above the left's, and how far their joint mean is. Both base lines
// have to be flat.
inline fn step_and_shift(left: Summary, right: Summary) -> (F64, F64) {
  proved require left.size + right.size <= Int.max_value()

  step = (right.first - left.first) + (right.mean_offset - left.mean_offset)
  (step, step * F64(right.size) / F64(left.size + right.size))
}

// The two as one, if that shifts this one's mean by `shift`, and adds `added` to their misfits.
inline fn Summary.followed_by(self, right: Summary, shift: F64, added: F64) -> Summary {
  proved require @size + right.size <= Int.max_value()

  Summary {
    ..self,
    size: @size + right.size,
    mean_offset: @mean_offset + shift,
    misfit: @misfit + right.misfit + added,
  }
}

pub inline fn Model.cost(self, summary: Summary) -> F64 {
  if self is :spread(scaling) { scaling.cost(summary) } else { summary.misfit }
}

// The least that three neighbors cost, of those that cost anything. It's a scale for the series'
// fine detail that no wild value can move.
pub fn Model.finest_cost<S: Stretch>(self, series: [S.Reading]) -> F64 {
  var finest = F64.infinity()
  for at in 3..=series.size {
    cost = @cost(@summarize<S>(series[at - 3..at]).summary())
    if 0.0 < cost < finest { finest = cost }
  }

  finest
}

pub fn Model.fit(self, summary: Summary) -> Fit {
  mean = summary.first + summary.mean_offset
  match self {
    :level => :level(mean)
    :spread(scaling) => :spread(Scatter { mean, deviation: scaling.deviation(summary) })
    :slope => :slope(summary.line(summary.middle()))
    :rate => :rate(mean)
  }
}

fn largest_magnitude(series: [F64]) -> F64 {
  var largest = 0.0
  for value in series { largest = max(largest, value.abs()) }
  largest
}

fn square(x: F64) -> F64 { x * x }
