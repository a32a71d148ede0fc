// Finds the readings that are far from the median of those around them.

// A reading's window is itself and the `width` readings on each side, or near an end the first or
// last 2 * `width` + 1. It's a spike if it's more than `height` above or below that window's
// median.
pub data Spikes { width: Int, height: F64 }

// Whether each value is a spike.
pub fn Spikes.find(self, values: [F64]) -> List<Bool> {
  proved require @width >= 1
  claim result.size == values.size

  if @width > (values.size - 1) / 2 { return List.filled(values.size, false) }

  var window = values[..2 * @width + 1].sorted(), found = List<Bool>()
  for at, value in values {
    if @width < at < values.size - @width {
      exchange(edit window, values[at - @width - 1], values[at + @width])
    }

    found.push((value - window[@width]).abs() > @height)
  }

  found
}

// Swaps one value of a sorted window for another, and keeps it sorted.
fn exchange(edit window: List<F64>, leaving: F64, entering: F64) {
  window.remove(window.partition_point(value => value < leaving))
  window.insert(window.partition_point(value => value < entering), entering)
}

// The rule, for claims.
pub spec fn Spikes.is_spike(self, values: [F64], at: Int) -> Bool {
  size = 2 * @width + 1
  if not (0 <= at < values.size and 1 < size <= values.size) { return false }
  from = min(max(at - @width, 0), values.size - size)
  window = values[from..from + size]
  any median in window {
    is_median(median, window) and (values[at] - median).abs() > @height
  }
}

// At most half of the window is below it, and at most half above.
spec fn is_median(median: F64, window: [F64]) -> Bool {
  2 * window.count(value => value < median) <= window.size
    and 2 * window.count(value => value > median) <= window.size
}
