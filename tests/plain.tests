// Slow and obvious versions, from the textbook formulas. They call nothing of the package's.
import ../core/model { Change, Line }

pub fn is_close(a: F64, b: F64) -> Bool { (a - b).abs() <= 1e-10 * (1.0 + a.abs() + b.abs()) }

// The cost of `series[start..end]` as one segment.
pub fn cost(series: [F64], change: Change, start: Int, end: Int, precision: F64? = none) -> F64 {
  cost_of(series[start..end], change, least_variance(series, precision))
}

fn least_variance(series: [F64], precision: F64?) -> F64 {
  if precision is some(q) { return q * q / 12.0 }
  steps = List.filled_by(series.size - 1, at => (series[at + 1] - series[at]).abs())
  (steps.filter(step => step > 0.0).min() else 1.0).powi(2) / 12.0
}

fn cost_of(stretch: [F64], change: Change, least: F64) -> F64 {
  // Measuring from the first value keeps a large offset out of the sums.
  values = stretch.map(x => x - stretch[0])
  size = F64(values.size)
  mean = values.sum() / size
  match change {
    :level => values.sum(x => (x - mean) * (x - mean))
    :spread => {
      squares = values.sum(x => (x - mean) * (x - mean))
      variance = max(squares / size, least)
      size * (variance / least).ln() + squares / variance
    }
    :slope => {
      (middle, slope) = ((size - 1.0) / 2.0, slope_of(values))
      var squares = 0.0
      for at, x in values { squares += (x - mean - slope * (F64(at) - middle)).powi(2) }
      squares
    }
    :rate => stretch.sum(count => deviance(count, stretch[0] + mean))
  }
}

// The slope of the least-squares line.
pub fn slope_of(values: [F64]) -> F64 {
  (middle, mean) = (F64(values.size - 1) / 2.0, values.sum() / F64(values.size))
  var across = 0.0, along = 0.0
  for at, x in values {
    across += (F64(at) - middle) * (x - mean)
    along += (F64(at) - middle) * (F64(at) - middle)
  }

  if values.size == 1 { 0.0 } else { across / along }
}

// The least-squares line through values at these indexes, and their squared distances from it.
pub fn line(indexes: [Int], readings: [F64]) -> (Line, F64) {
  (places, values) = (indexes.map(at => F64(at - indexes[0])), readings.map(x => x - readings[0]))
  (middle, mean) = (places.sum() / F64(places.size), values.sum() / F64(values.size))
  var across = 0.0, along = 0.0, squares = 0.0
  for i, x in values {
    across += (places[i] - middle) * (x - mean)
    along += (places[i] - middle) * (places[i] - middle)
  }

  slope = if values.size == 1 { 0.0 } else { across / along }
  for i, x in values { squares += (x - mean - slope * (places[i] - middle)).powi(2) }
  (Line { first: readings[0] + mean - slope * middle, slope }, squares)
}

fn deviance(count: F64, rate: F64) -> F64 {
  if count == 0.0 { return 2.0 * rate }
  excess = count - rate
  log_ratio = if count > rate / 2.0 { (excess / rate).log1p() } else { (count / rate).ln() }
  2.0 * (count * log_ratio - excess)
}

// The cost of the cheapest segmentation with its penalties, from trying every start for every end.
pub fn unpruned_total(
  series: [F64],
  change: Change,
  min_size: Int,
  penalty: F64,
  precision: F64? = none,
) -> F64 {
  unpruned_part(series, 0, series.size, change, min_size, penalty, precision)
}

// The same for `series[from..to]` alone, though the floor of a spread is still the whole series'.
pub fn unpruned_part(
  series: [F64],
  from: Int,
  to: Int,
  change: Change,
  min_size: Int,
  penalty: F64,
  precision: F64? = none,
) -> F64 {
  least = least_variance(series, precision)
  var totals = List.filled(to + 1, F64.infinity())
  for end in from + min_size..=to {
    totals[end] = cost_of(series[from..end], change, least)
    for start in from + min_size..end - min_size + 1 {
      split = totals[start] + penalty + cost_of(series[start..end], change, least)
      totals[end] = min(totals[end], split)
    }
  }

  totals[to]
}

// What a segmentation costs with its penalties.
pub fn total(
  series: [F64],
  change: Change,
  splits: [Int],
  penalty: F64,
  precision: F64? = none,
) -> F64 {
  var sum = 0.0, start = 0
  for end in splits {
    sum += cost(series, change, start, end, precision) + penalty
    start = end
  }

  sum + cost(series, change, start, series.size, precision)
}
