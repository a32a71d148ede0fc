// Slow and obvious versions, from the textbook formulas. They call nothing of the package's.
import ../core/model { Change, Line }

pub fn is_close(a: F64, b: F64) -> Bool { (a - b).abs() <= 1e-10 * (1.0 + a.abs() + b.abs()) }

// The indexes of the values that aren't NaN.
pub fn present(series: [F64]) -> List<Int> {
  List.filled_by(series.size, at => at).filter(at => not series[at].is_nan())
}

// The cost of `series[start..end]` as one segment.
pub fn cost(series: [F64], change: Change, start: Int, end: Int, precision: F64? = none) -> F64 {
  indexes = List.filled_by(end - start, i => start + i)
  cost_of(indexes, series[start..end], change, precision else smallest_step(series))
}

fn smallest_step(values: [F64]) -> F64 {
  steps = List.filled_by(values.size - 1, at => (values[at + 1] - values[at]).abs())
  steps.filter(step => step > 0.0).min() else 1.0
}

fn cost_of(indexes: [Int], stretch: [F64], change: Change, q: F64) -> F64 {
  // Measuring from the first value keeps a large offset out of the sums.
  values = stretch.map(x => x - stretch[0])
  size = F64(values.size)
  mean = values.sum() / size
  match change {
    :level => values.sum(x => (x - mean) * (x - mean))
    :spread => {
      squares = values.sum(x => (x - mean) * (x - mean))
      least = q * q / 12.0
      variance = max(squares / size, least)
      size * (variance / least).ln() + squares / variance
    }
    :slope => line(indexes, stretch).1
    :rate => stretch.sum(count => deviance(count, stretch[0] + mean))
  }
}

// The least-squares line through values at these indexes, and their squared distances from it.
pub fn line(indexes: [Int], readings: [F64]) -> (Line, F64) {
  (places, values) = (indexes.map(at => F64(at - indexes[0])), readings.map(x => x - readings[0]))
  (middle, mean) = (places.sum() / F64(places.size), values.sum() / F64(values.size))
  var across = 0.0, along = 0.0, squares = 0.0
  for i, x in values {
    across += (places[i] - middle) * (x - mean)
    along += (places[i] - middle) * (places[i] - middle)
  }

  slope = if values.size == 1 { 0.0 } else { across / along }
  for i, x in values { squares += (x - mean - slope * (places[i] - middle)).powi(2) }
  (Line { first: readings[0] + mean - slope * middle, slope }, squares)
}

fn deviance(count: F64, rate: F64) -> F64 {
  if count == 0.0 { return 2.0 * rate }
  excess = count - rate
  log_ratio = if count > rate / 2.0 { (excess / rate).log1p() } else { (count / rate).ln() }
  2.0 * (count * log_ratio - excess)
}

// A series in which NaN is missing, and how it may be cut.
pub data Case {
  series: List<F64>,
  change: Change,
  min_size: Int,
  precision: F64? = none,
  boundaries: List<Int>? = none,
}

// Whether the readings at these two indexes may be in different segments.
pub fn Case.may_part(self, before: Int, after: Int) -> Bool {
  listed = @boundaries else return true
  listed.any(at => before < at <= after)
}

fn Case.q(self) -> F64 {
  @precision else smallest_step(@series.filter(x => not x.is_nan()))
}

// The same for `series[from..to]` alone, though a spread's q is still the whole series'.
pub fn Case.between(self, from: Int, to: Int) -> Case {
  series = List.filled_by(@series.size, at => if from <= at < to { @series[at] } else { F64.nan() })
  Case { ..self, series, precision: @q() }
}

// What the segmentation with these splits costs, with its penalties.
pub fn Case.total(self, splits: [Int], penalty: F64) -> F64 {
  q = @q()
  stretches = present(@series).chunks_by(at => splits.count(split => split <= at))
  costs = stretches.map(indexes => cost_of(indexes, indexes.map(at => @series[at]), @change, q))
  costs.sum() + penalty * F64(splits.size)
}

pub data Cheapest { total: F64, splits: List<Int> }

// Tries every allowed start for every end. Totals within `tie` go to fewer segments, and then to
// the earlier start.
pub fn Case.unpruned(self, penalty: F64, tie: F64 = 0.0) -> Cheapest {
  (indexes, q) = (present(@series), @q())
  values = indexes.map(at => @series[at])
  starts =
    List.filled_by(values.size, i => i).filter(i => i == 0 or @may_part(indexes[i - 1], indexes[i]))

  var best = List.filled(values.size + 1, Cheapest { total: F64.infinity(), splits: [] })
  for end in starts + [values.size] {
    for start in starts.filter(start => end - start >= @min_size) {
      own = cost_of(indexes[start..end], values[start..end], @change, q)
      rival = if start == 0 {
        Cheapest { total: own, splits: [] }
      } else {
        Cheapest {
          total: best[start].total + penalty + own,
          splits: best[start].splits + [indexes[start]],
        }
      }

      saving = best[end].total - rival.total
      if saving > tie or (saving > -tie and rival.splits.size < best[end].splits.size) {
        best[end] = rival
      }
    }
  }

  best[values.size]
}
