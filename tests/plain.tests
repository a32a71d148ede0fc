// Slow and obvious versions, from the textbook formulas. They call nothing of the package's.
import ../core/model { Change }

pub fn is_close(a: F64, b: F64) -> Bool { (a - b).abs() <= 1e-10 * (1.0 + a.abs() + b.abs()) }

// The cost of `series[start..end]` as one segment.
pub fn cost(series: [F64], change: Change, start: Int, end: Int) -> F64 {
  cost_of(series[start..end], change, least_variance(series))
}

fn least_variance(series: [F64]) -> F64 {
  steps = List.filled_by(series.size - 1, at => (series[at + 1] - series[at]).abs())
  (steps.filter(step => step > 0.0).min() else 1.0).powi(2) / 12.0
}

fn cost_of(values: [F64], change: Change, least: F64) -> F64 {
  size = F64(values.size)
  mean = values.sum() / size
  match change {
    :level => values.sum(x => (x - mean) * (x - mean))
    :spread => {
      squares = values.sum(x => (x - mean) * (x - mean))
      variance = max(squares / size, least)
      size * (variance / least).ln() + squares / variance
    }
    :slope => {
      middle = (size - 1.0) / 2.0
      var across = 0.0, along = 0.0, squares = 0.0
      for at, x in values {
        across += (F64(at) - middle) * (x - mean)
        along += (F64(at) - middle) * (F64(at) - middle)
      }

      slope = if values.size == 1 { 0.0 } else { across / along }
      for at, x in values { squares += (x - mean - slope * (F64(at) - middle)).powi(2) }
      squares
    }
    :rate => values.sum(x => if x == 0.0 { 0.0 } else { 2.0 * x * (x / mean).ln() })
  }
}
