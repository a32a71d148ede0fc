// A spread's cost, and the scaling that lets it work in any unit.
part of model

// Tiny values would square to 0. So a spread's misfits are those of the values times `scale`, which
// makes the largest as large as is safe. Its cost is a ratio of variances, so the scale cancels.
//
// The floor under a variance is usually scaled in the same way. But a precision may be far above
// every value, and its square would then overflow. The floor then has a smaller scale of its own,
// which the values can't share, since their deviation could round to 0.
type Scaling {
  scale: F64,
  // The floor, at the floor's scale.
  least_variance: F64,
  // A misfit times this is at the floor's scale. It's 1 if the two scales are the same.
  to_floor_scale: F64,
  // The precision, if it was given, raised to the lower limit on q.
  precision: F64?,
}

fn Scaling.new(series: [F64], precision: F64?) -> Scaling {
  scale = largest_safe_scale(largest_magnitude(series))
  given = precision.map(q => max(q, least_precision(series)))
  floor_scale = if given is some(q) { min(scale, largest_safe_scale(q)) } else { scale }

  // A run of equal values has no variance, which would make it infinitely likely. But a reading
  // that's rounded to steps of q hides a variance of q * q / 12, so no segment is credited with
  // less. That could still underflow to 0, if a guessed q is under the lower limit.
  step = (given else smallest_step(series)) * floor_scale
  least_variance = max(square(step) / 12.0, F64.smallest_normal())
  Scaling { scale, least_variance, to_floor_scale: square(floor_scale / scale), precision: given }
}

// With a precision, a segment is scaled to just its own values, or a huge reading elsewhere could
// round their variance to 0.
fn Scaling.for_segment(self, values: [F64]) -> Scaling {
  if @precision is none { self } else { Scaling(values, @precision) }
}

// Twice the negative log-likelihood of a normal distribution, less that of a constant run.
inline fn Scaling.cost(self, summary: Summary) -> F64 {
  size = F64(summary.size)
  misfit = summary.misfit * @to_floor_scale
  variance = misfit / size
  if variance <= @least_variance { return misfit / @least_variance }
  ratio = variance / @least_variance
  size * (1.0 + if ratio.is_finite() { ratio.ln() } else { variance.ln() - @least_variance.ln() })
}

// The standard deviation, in the values' own unit.
fn Scaling.deviation(self, summary: Summary) -> F64 {
  (summary.misfit / F64(summary.size)).sqrt() / @scale
}

// The lower limit on q, which is about 1e-298 of the largest value. It may have only a few bits, so
// it's rounded up, to give the same floor at the series' scale as at a segment's.
pub fn least_precision(series: [F64]) -> F64 {
  least = (12.0 * F64.smallest_normal()).sqrt() / largest_safe_scale(largest_magnitude(series))
  least.nextafter(F64.infinity())
}

// A power of two, which rounds nothing. Any number of values under 2^480 have a finite misfit.
fn largest_safe_scale(largest: F64) -> F64 {
  (_, exponent) = largest.frexp()
  1.0.ldexp(min(480 - exponent, 1023))
}

// Between unequal neighbors. It's the guess at a precision that the caller didn't give.
fn smallest_step(series: [F64]) -> F64 {
  var smallest = F64.infinity()
  for at in 1..series.size {
    step = (series[at] - series[at - 1]).abs()
    if 0.0 < step < smallest { smallest = step }
  }

  smallest
}
