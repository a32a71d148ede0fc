// Finds the readings that are far from the median of those around them.

// A reading's window is itself and the `width` readings on each side, or near an end the first or
// last 2 * `width` + 1. It's a spike if it's more than `height` above or below that window's
// median.
pub data Spikes { width: Int, height: F64 }

// Whether each value is a spike.
pub fn Spikes.find(self, values: [F64]) -> List<Bool> {
  proved require @width >= 1 and has_no_nan(values)
  claim result.size == values.size
  claim every at in 0..values.size { result[at] == @is_spike(values, at) }

  if @width > (values.size - 1) / 2 { return List.filled(values.size, false) }

  var window = values[..2 * @width + 1].sorted(), found = List<Bool>()
  prove ranks_agree(window, values[..2 * @width + 1])
  for at, value in values {
    invariant window.size == 2 * @width + 1 and is_in_order(window)
    invariant ranks_agree(window, @window_of(values, at - 1))
    invariant found.size == at and every i in 0..at { found[i] == @is_spike(values, i) }

    if @width < at < values.size - @width {
      proof slide(values, at - @width - 1, at + @width)
      exchange(edit window, values[at - @width - 1], values[at + @width])
    }

    prove ranks_agree(window, @window_of(values, at))
    proof rank_in_order(window, @width)
    prove is_median(window[@width], @window_of(values, at))
    proof one_median_decides(self, values, at, window[@width])
    found.push((value - window[@width]).abs() > @height)
  }

  found
}

// Swaps one value of a sorted window for another, and keeps it sorted.
fn exchange(edit window: List<F64>, leaving: F64, entering: F64) {
  proved require is_in_order(window) and not entering.is_nan()
  proved require any value in window { value == leaving }
  claim is_in_order(window) and window.size == old window.size
  claim every x: F64 {
    below(window, x) == below(old window, x) - Int(leaving < x) + Int(entering < x)
      and up_to(window, x) == up_to(old window, x) - Int(leaving <= x) + Int(entering <= x)
  }

  window.remove(window.partition_point(value => value < leaving))
  window.insert(window.partition_point(value => value < entering), entering)
}

// The rule, for claims. None of what follows is compiled.
pub spec fn Spikes.is_spike(self, values: [F64], at: Int) -> Bool {
  opaque

  0 <= at < values.size and 1 < 2 * @width + 1 <= values.size and any median: F64 {
    is_median(median, @window_of(values, at)) and (values[at] - median).abs() > @height
  }
}

spec fn Spikes.window_of(self, values: [F64], at: Int) -> [F64] {
  size = 2 * @width + 1
  if not (1 < size <= values.size) { return [] }
  from = min(max(at - @width, 0), values.size - size)
  values[from..from + size]
}

// Under half of the window is below it, and over half is at most it.
spec fn is_median(median: F64, window: [F64]) -> Bool {
  2 * below(window, median) < window.size < 2 * up_to(window, median)
}

spec fn below(values: [F64], x: F64) -> Int { values.count(value => value < x) }
spec fn up_to(values: [F64], x: F64) -> Int { values.count(value => value <= x) }

// The two have the same values in any order, if 0 and -0 count as the same.
spec fn ranks_agree(a: [F64], b: [F64]) -> Bool {
  every x: F64 { below(a, x) == below(b, x) and up_to(a, x) == up_to(b, x) }
}

pub spec fn has_no_nan(values: [F64]) -> Bool {
  every value in values { not value.is_nan() }
}

spec fn is_in_order(values: [F64]) -> Bool {
  has_no_nan(values) and every j in 0..values.size {
    every i in 0..j { values[i] <= values[j] }
  }
}

proof fn slide(values: [F64], from: Int, to: Int) {
  require 0 <= from < to < values.size, has_no_nan(values)

  spec before = values[from..to]
  spec after = values[from + 1..to + 1]
  claim below(before, values[from]) < up_to(before, values[from])
  claim every x: F64 {
    below(after, x) == below(before, x) - Int(values[from] < x) + Int(values[to] < x)
      and up_to(after, x) == up_to(before, x) - Int(values[from] <= x) + Int(values[to] <= x)
  }
}

proof fn rank_in_order(values: [F64], at: Int) {
  require is_in_order(values), 0 <= at < values.size
  claim below(values, values[at]) <= at < up_to(values, values[at])
}

proof fn ranks_rise(values: [F64], low: F64, high: F64) {
  claim if low < high { up_to(values, low) <= below(values, high) }
}

proof fn one_median_decides(rule: Spikes, values: [F64], at: Int, median: F64) {
  require 0 <= at < values.size, 1 < 2 * rule.width + 1 <= values.size
  require is_median(median, rule.window_of(values, at))
  claim rule.is_spike(values, at) == ((values[at] - median).abs() > rule.height)

  prove every other: F64 {
    if is_median(other, rule.window_of(values, at)) { other == median }
  } by {
    ranks_rise(rule.window_of(values, at), other, median)
    ranks_rise(rule.window_of(values, at), median, other)
  }
}
