// What each kind of change fits to a stretch of the series, and what that fit costs.
//
// The search relies on two things. No cost is negative, and cutting a stretch in two never raises
// its cost. Both hold because a cost is the misfit of the best parameters from a fixed set.
part gaps, straight

import ./total { two_sum }

pub type Change = level | spread | slope | rate

pub type Fit =
  | level(F64)  // The mean.
  | spread(Scatter)
  | slope(Line)
  | rate(F64)  // The events per interval.

// The standard deviation is that of the values themselves, so it divides by n and not by n - 1.
pub data Scatter { mean: F64, deviation: F64 }

// `first` is the line's value at the segment's first index, and `slope` is its rise per index.
pub data Line { first: F64, slope: F64 }

type Count = Int where it >= 1

// All that's needed of a stretch to fit it, or to join it to the next one. Differences of running
// sums would be simpler, but they lose the noise when the values are large or the trend is steep.
pub type Summary {
  pub readonly size: Count,
  first: F64,
  // A rough slope, which stays 0 unless the change is one of slope.
  trend: F64,
  // The mean and the slope of what's left when the line from `first` at that trend is taken off the
  // values. So neither a large offset nor a steep trend takes any of their digits.
  mean_offset: F64,
  slope: F64,
  // The squared distances from the mean or the line, or for a rate the Poisson deviance.
  misfit: F64,
}

pub fn Summary.of(value: F64) -> Summary {
  Summary { size: 1, first: value, trend: 0.0, mean_offset: 0.0, slope: 0.0, misfit: 0.0 }
}

// For a stretch with no gaps, its mean index less its first.
fn Summary.middle(self) -> F64 { F64(@size - 1) / 2.0 }

// The least-squares line, if the mean index is `middle` after the first.
fn Summary.line(self, middle: F64) -> Line {
  Line { first: @first + (@mean_offset - @slope * middle), slope: @trend + @slope }
}

// A way to summarize readings: a Summary, or for a slope across gaps, a Gapped.
pub trait Stretch: Plain {
  type Reading: Copy

  single(reading: Self.Reading) -> Self
    claim result.size() == 1

  size(self) -> Int
    claim result >= 1

  summary(self) -> Summary
    claim result.size == @size()

  joined(self, right: Self, model: Model) -> Self
    proved require @size() + right.size() <= Int.max_value()
    claim result.size() == @size() + right.size()

  fit(self, model: Model) -> Fit
}

pub Summary is Stretch {
  Reading = F64

  fn single(reading: F64) -> Summary { Summary.of(reading) }
  fn size(self) -> Int { @size }
  fn summary(self) -> Summary { self }
  inline fn joined(self, right: Summary, model: Model) -> Summary { model.join(self, right) }
  fn fit(self, model: Model) -> Fit { model.fit(self) }
}

// A spread's misfits are those of the values times `scale`, or tiny ones would square to 0. The
// other kinds have a scale of 1, since their costs are in the values' own unit.
pub type Model {
  change: Change,
  scale: F64 = 1.0,
  least_variance: F64 = 1.0,
  // Brings a misfit to the scale of `least_variance`. It's 1 unless the precision is above every
  // value. Their scale could then overflow the floor, and its scale could lose their deviation.
  to_floor_scale: F64 = 1.0,
  // A spread's precision, if it was given, raised to the lower limit on q.
  precision: F64? = none,
}

pub fn Model.new(change: Change, series: [F64], precision: F64? = none) -> Model {
  if change is not :spread { return Model { change } }

  scale = largest_safe_scale(largest_magnitude(series))
  given = precision.map(q => max(q, least_precision(series)))
  floor_scale = if given is some(q) { min(scale, largest_safe_scale(q)) } else { scale }

  // A run of equal values has no variance, which would make it infinitely likely. But a reading
  // that's rounded to steps of q hides a variance of q * q / 12, so no segment is credited with
  // less. That could still underflow to 0, if a guessed q is under the lower limit.
  step = (given else smallest_step(series)) * floor_scale
  least_variance = max(square(step) / 12.0, F64.smallest_normal())
  to_floor_scale = square(floor_scale / scale)
  Model { change, scale, least_variance, to_floor_scale, precision: given }
}

// The model that gives a segment its final fit and cost. With a precision it's scaled to just these
// values, or a huge reading elsewhere could round their variance to 0.
pub fn Model.for_segment(self, values: [F64]) -> Model {
  if @precision is none { self } else { Model(@change, values, @precision) }
}

// The lower limit on q, which is about 1e-298 of the largest value. It may have only a few bits, so
// it's rounded up, to give the same floor at the series' scale as at a segment's.
pub fn least_precision(series: [F64]) -> F64 {
  least = (12.0 * F64.smallest_normal()).sqrt() / largest_safe_scale(largest_magnitude(series))
  least.nextafter(F64.infinity())
}

fn largest_magnitude(series: [F64]) -> F64 {
  var largest = 0.0
  for value in series { largest = max(largest, value.abs()) }
  largest
}

// A power of two, which rounds nothing. Any number of values under 2^480 have a finite misfit.
fn largest_safe_scale(largest: F64) -> F64 {
  (_, exponent) = largest.frexp()
  1.0.ldexp(min(480 - exponent, 1023))
}

// Between unequal neighbors. It's the guess at a precision that the caller didn't give.
fn smallest_step(series: [F64]) -> F64 {
  var smallest = F64.infinity()
  for at in 1..series.size {
    step = (series[at] - series[at - 1]).abs()
    if 0.0 < step < smallest { smallest = step }
  }

  smallest
}

// The fit and the cost of these values, which are at these indexes.
pub fn Model.measure(self, indexes: [Int], values: [F64]) -> (Fit, F64) {
  proved require 0 < indexes.size == values.size

  if @sees_gaps(indexes) {
    @measure_as<Gapped>(points(indexes, values))
  } else {
    @measure_as<Summary>(values)
  }
}

fn Model.measure_as<S: Stretch>(self, readings: [S.Reading]) -> (Fit, F64) {
  proved require not readings.is_empty()

  stretch = @summarize<S>(readings)
  (stretch.fit(self), @cost(stretch.summary()))
}

pub fn Model.summarize<S: Stretch>(self, readings: [S.Reading]) -> S {
  require not readings.is_empty()
  claim result.size() == readings.size

  var stretch = S.single(readings[0])
  for reading in readings[1..] { stretch = stretch.joined(S.single(reading), self) }
  stretch
}

// Summarizes `earlier` followed by `later`. The misfit only gains terms that can't be negative.
pub inline fn Model.join(self, earlier: Summary, later: Summary) -> Summary {
  proved require earlier.size + later.size <= Int.max_value()

  (left, right) = if @change is :slope {
    on_one_trend(earlier, earlier.middle(), later, later.middle(), F64(earlier.size))
  } else {
    (earlier, later)
  }

  size = left.size + right.size
  (left_size, right_size) = (F64(left.size), F64(right.size))
  step = (right.first - left.first) + (right.mean_offset - left.mean_offset)
  mean_shift = step * right_size / F64(size)
  mean_offset = left.mean_offset + mean_shift

  (slope, added) = match @change {
    :level | :spread => (0.0, (step * @scale) * (mean_shift * @scale) * left_size)
    :slope => join_lines(left, right, step)
    :rate => {
      rate = left.first + mean_offset
      (
        0.0,
        left_size * deviance(rate, -mean_shift) + right_size * deviance(rate, step - mean_shift),
      )
    }
  }

  Summary {
    size,
    first: left.first,
    trend: left.trend,
    mean_offset,
    slope,
    misfit: left.misfit + right.misfit + added,
  }
}

// Measures two stretches from one line, which runs from the left's first value to about the right's
// mean. What's left is then only as large as the noise and any real bend. `distance` is between
// their first indexes, and each middle is a mean index less the first.
inline fn on_one_trend(
  left: Summary,
  left_middle: F64,
  right: Summary,
  right_middle: F64,
  distance: F64,
) -> (Summary, Summary) {
  // This multiplies by a reciprocal so that the division needn't wait for the values.
  trend =
    (right.first - left.first + right.trend * right_middle) * (1.0 / (distance + right_middle))
  (left_turn, right_turn) = (left.trend - trend, right.trend - trend)
  lift = height_above(left.first, trend, distance, right.first)
  (
    Summary {
      ..left,
      trend,
      mean_offset: left.mean_offset + left_turn * left_middle,
      slope: left.slope + left_turn,
    },
    Summary {
      ..right,
      first: left.first,
      trend,
      mean_offset: right.mean_offset + right_turn * right_middle + lift,
      slope: right.slope + right_turn,
    },
  )
}

// How far `value` is above the line from `first`, at this distance along it. Only that height is
// rounded, and not the much larger rise and product that it's the difference of.
inline fn height_above(first: F64, slope: F64, distance: F64, value: F64) -> F64 {
  (rise, lost) = two_sum(value, -first)
  slope.mul_add(-distance, rise) + lost
}

// Returns the slope of one line through both stretches, and how much worse it fits than their own.
// It's a weighted mean of three slopes: the left's, the right's, and the one between their means.
inline fn join_lines(left: Summary, right: Summary, step: F64) -> (F64, F64) {
  (left_size, right_size) = (F64(left.size), F64(right.size))
  size = left_size + right_size
  between = 2.0 * step / size
  (left_bend, right_bend) = (left.slope - between, right.slope - between)

  // Each weight is 12 times a sum of squared distances between indexes.
  left_weight = left_size * (left_size * left_size - 1.0)
  right_weight = right_size * (right_size * right_size - 1.0)
  between_weight = 3.0 * left_size * right_size * size
  per_weight = 1.0 / (left_weight + right_weight + between_weight)
  bend = (left_weight * left_bend + right_weight * right_bend) * per_weight

  added = left_weight * square(left_bend - bend)
    + right_weight * square(right_bend - bend)
    + between_weight * square(bend)

  (between + bend, added * (1.0 / 12.0))
}

fn square(x: F64) -> F64 { x * x }

// The Poisson deviance of a count of `rate + excess`, where `rate` was expected.
inline fn deviance(rate: F64, excess: F64) -> F64 {
  if rate <= 0.0 { return 0.0 }
  count = rate + excess
  if count <= 0.0 { return 2.0 * rate }

  ratio = excess / (count + rate)
  if ratio.abs() > 0.05 { return 2.0 * (count * (count / rate).ln() - excess) }

  // Near the rate those two terms cancel, so this sums the series of their difference (Loader,
  // 2000).
  r2 = ratio * ratio
  rest = 1.0 / 3.0 + r2 * (1.0 / 5.0 + r2 * (1.0 / 7.0 + r2 * (1.0 / 9.0 + r2 * (1.0 / 11.0))))
  2.0 * ratio * (excess + 2.0 * count * r2 * rest)
}

pub inline fn Model.cost(self, summary: Summary) -> F64 {
  if @change is not :spread { return summary.misfit }

  // This is twice the negative log-likelihood of a normal distribution, less that of a constant
  // run.
  size = F64(summary.size)
  misfit = summary.misfit * @to_floor_scale
  variance = misfit / size
  if variance <= @least_variance { return misfit / @least_variance }
  ratio = variance / @least_variance
  size * (1.0 + if ratio.is_finite() { ratio.ln() } else { variance.ln() - @least_variance.ln() })
}

// The least that three neighbors cost, of those that cost anything. It's a scale for the series'
// fine detail that no wild value can move.
pub fn Model.finest_cost<S: Stretch>(self, series: [S.Reading]) -> F64 {
  var finest = F64.infinity()
  for at in 3..=series.size {
    cost = @cost(@summarize<S>(series[at - 3..at]).summary())
    if 0.0 < cost < finest { finest = cost }
  }

  finest
}

pub fn Model.fit(self, summary: Summary) -> Fit {
  size = F64(summary.size)
  mean = summary.first + summary.mean_offset
  match @change {
    :level => :level(mean)
    :spread => :spread(Scatter { mean, deviation: (summary.misfit / size).sqrt() / @scale })
    :slope => :slope(summary.line(summary.middle()))
    :rate => :rate(mean)
  }
}
