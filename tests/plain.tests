// Slow and obvious versions, from the textbook formulas. They call nothing of the package's.
import ../core/model { Change }

pub fn is_close(a: F64, b: F64) -> Bool { (a - b).abs() <= 1e-10 * (1.0 + a.abs() + b.abs()) }

// The cost of `series[start..end]` as one segment.
pub fn cost(series: [F64], change: Change, start: Int, end: Int) -> F64 {
  cost_of(series[start..end], change, least_variance(series))
}

fn least_variance(series: [F64]) -> F64 {
  steps = List.filled_by(series.size - 1, at => (series[at + 1] - series[at]).abs())
  (steps.filter(step => step > 0.0).min() else 1.0).powi(2) / 12.0
}

fn cost_of(values: [F64], change: Change, least: F64) -> F64 {
  size = F64(values.size)
  mean = values.sum() / size
  match change {
    :level => values.sum(x => (x - mean) * (x - mean))
    :spread => {
      squares = values.sum(x => (x - mean) * (x - mean))
      variance = max(squares / size, least)
      size * (variance / least).ln() + squares / variance
    }
    :slope => {
      middle = (size - 1.0) / 2.0
      var across = 0.0, along = 0.0, squares = 0.0
      for at, x in values {
        across += (F64(at) - middle) * (x - mean)
        along += (F64(at) - middle) * (F64(at) - middle)
      }

      slope = if values.size == 1 { 0.0 } else { across / along }
      for at, x in values { squares += (x - mean - slope * (F64(at) - middle)).powi(2) }
      squares
    }
    :rate => values.sum(x => if x == 0.0 { 0.0 } else { 2.0 * x * (x / mean).ln() })
  }
}

// The cost of the cheapest segmentation with its penalties, from trying every start for every end.
pub fn unpruned_total(series: [F64], change: Change, min_size: Int, penalty: F64) -> F64 {
  least = least_variance(series)
  var totals = List.filled(series.size + 1, F64.infinity())
  for end in min_size..=series.size {
    totals[end] = cost_of(series[..end], change, least)
    for start in min_size..end - min_size + 1 {
      split = totals[start] + penalty + cost_of(series[start..end], change, least)
      totals[end] = min(totals[end], split)
    }
  }

  totals[series.size]
}

// What a segmentation costs with its penalties.
pub fn total(series: [F64], change: Change, splits: [Int], penalty: F64) -> F64 {
  var sum = 0.0, start = 0
  for end in splits {
    sum += cost(series, change, start, end) + penalty
    start = end
  }

  sum + cost(series, change, start, series.size)
}
