// Which readings of a series count, where they are in it, and where they may be split.
import ./spikes { Spikes, has_no_nan }

// The values that mean "no reading". They're in a set, since a caller may list any number.
pub type Missing { keys: Set<u64> }

pub fn Missing.new(listed: [F64]) -> Missing {
  claim every value: F64 { result.has(value) == is_missing(value, listed) }

  Missing { keys: Set.of(listed.map(key_of)) }
}

pub fn Missing.has(self, value: F64) -> Bool { @keys.has(key_of(value)) }

// Equal values share a key, and so do all NaNs.
fn key_of(value: F64) -> u64 {
  if value.is_nan() { u64.max_value() } else if value == 0.0 { 0 } else { value.bits() }
}

// Some of a series' readings, with their indexes in it. It holds nothing of the others but their
// number, so they can't have a say in an answer.
pub type Kept {
  pub readonly series_size: Size,
  pub readonly indexes: List<Int>,
  pub readonly values: List<F64>,
  // Whether a segment may start at each reading.
  pub readonly may_start: List<Bool>,
}
  claim @values.size == @indexes.size == @may_start.size and are_rising(@indexes, @series_size)

pub fn Kept.new(series: [F64], missing: [F64], spikes: Spikes?) -> Kept {
  proved require if spikes is some(rule) { rule.width >= 1 }
  proved require every value in series { is_missing(value, missing) or not value.is_nan() }
  claim result.is_from(series) and identical(result.indexes, kept_indexes(series, missing, spikes))
  claim result.has_boundaries(none)

  present = Kept.present(series, missing)
  rule = spikes else return present
  is_spike = rule.find(present.values)

  var indexes = List<Int>()
  for i, at in present.indexes {
    invariant identical(
      indexes,
      range_list(0, i)
        .filter(k => not rule.is_spike(present.values, k))
        .map(k => present.indexes[k]),
    )

    if not is_spike[i] { indexes.push(at) }
  }

  Kept.at(series, indexes)
}

fn Kept.present(series: [F64], missing: [F64]) -> Kept {
  claim result.is_from(series) and identical(result.indexes, present_indexes(series, missing))
  claim result.has_boundaries(none)

  markers = Missing(missing)
  var indexes = List<Int>()
  indexes.reserve(series.size)
  for at, value in series {
    invariant are_rising(indexes, at)
    invariant identical(indexes, range_list(0, at).filter(i => not is_missing(series[i], missing)))

    if not markers.has(value) { indexes.push(at) }
  }

  Kept.at(series, indexes)
}

fn Kept.at(series: [F64], take indexes: List<Int>) -> Kept {
  proved require are_rising(indexes, series.size)
  claim result.is_from(series) and identical(result.indexes, indexes)
  claim result.has_boundaries(none)

  values = indexes.map(at => series[at])
  Kept { series_size: series.size, indexes, values, may_start: List.filled(values.size, true) }
}

// Allows a split only where one of these indexes parts a reading from the one before it.
pub fn Kept.split_only_at(edit self, boundaries: [Int]) {
  claim identical(self, Kept { ..old self, may_start: @may_start }) and @has_boundaries(boundaries)

  @may_start = List.filled_by(@indexes.size, reading => reading == 0)
  for boundary in boundaries {
    reading = @indexes.partition_point(at => at < boundary)
    if reading < @indexes.size { @may_start[reading] = true }
  }
}

// Where the series is cut for a segment that begins with this reading, or ends before it. So a gap
// belongs to the segment before it, and a leading gap to the first.
pub fn Kept.cut_in_series(self, reading: Int) -> Int {
  proved require 0 <= reading <= @indexes.size

  if reading == 0 { 0 } else { @indexes.get(reading) else @series_size }
}

// The other indexes of the series, in order.
pub fn Kept.others(self) -> List<Int> {
  claim are_rising(result, @series_size)
  claim every at in 0..@series_size { result.has(at) != @indexes.has(at) }

  var others = List<Int>(), next = 0
  for at in 0..@series_size {
    invariant every i in 0..@indexes.size { (@indexes[i] < at) == (i < next) }

    if @indexes.get(next) == at { next += 1 } else { others.push(at) }
  }

  others
}

// The terms for claims, which follow the rules in README.md. None of this is compiled.

pub spec fn is_missing(value: F64, missing: [F64]) -> Bool {
  any listed in missing { value == listed or (value.is_nan() and listed.is_nan()) }
}

pub spec fn present_indexes(series: [F64], missing: [F64]) -> [Int] {
  claim every at in result { 0 <= at < series.size }

  range_list(0, series.size).filter(at => not is_missing(series[at], missing))
}

pub spec fn kept_indexes(series: [F64], missing: [F64], spikes: Spikes?) -> [Int] {
  claim every at in result { 0 <= at < series.size }

  present = present_indexes(series, missing)
  rule = spikes else return present
  values = values_at(series, present)
  range_list(0, present.size).filter(i => not rule.is_spike(values, i)).map(i => present[i])
}

pub spec fn Kept.is_from(self, series: [F64]) -> Bool {
  @series_size == series.size and identical(@values, values_at(series, @indexes))
}

// A segment may start at the first reading, and at each that may be parted from the one before.
pub spec fn Kept.has_boundaries(self, boundaries: [Int]?) -> Bool {
  every i in 0..@indexes.size {
    @may_start[i] == (i == 0 or may_part(boundaries, @indexes[i - 1], @indexes[i]))
  }
}

// Whether there's a boundary between the readings at these two indexes. With no list, there is.
pub spec fn may_part(boundaries: [Int]?, earlier: Int, later: Int) -> Bool {
  listed = boundaries else return true
  any at in listed { earlier < at <= later }
}

// These are different indexes of a list of this size, in order.
pub spec fn are_rising(indexes: [Int], size: Int) -> Bool {
  (every i in 0..indexes.size { i <= indexes[i] <= size - (indexes.size - i) })
    and every j in 0..indexes.size {
      every i in 0..j { indexes[j] - indexes[i] >= j - i }
    }
}

pub spec fn values_at(series: [F64], indexes: [Int]) -> [F64] {
  require every at in indexes { 0 <= at < series.size }

  indexes.map(at => series[at])
}

pub spec fn is_constant(values: [F64]) -> Bool {
  every value in values { value == values[0] }
}
