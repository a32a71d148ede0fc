// Which readings of a series count, and where they are in it.
import ./spikes { Spikes }

// The values that mean "no reading". They're in a set, since a caller may list any number.
pub type Missing { keys: Set<u64> }

pub fn Missing.new(listed: [F64]) -> Missing { Missing { keys: Set.of(listed.map(key_of)) } }

pub fn Missing.has(self, value: F64) -> Bool { @keys.has(key_of(value)) }

// Equal values share a key, and so do all NaNs.
fn key_of(value: F64) -> u64 {
  if value.is_nan() { u64.max_value() } else if value == 0.0 { 0 } else { value.bits() }
}

// Some of a series' readings, with their indexes in it. It holds nothing of the others but their
// number, so they can't have a say in an answer.
pub type Kept {
  pub readonly series_size: Size,
  pub readonly indexes: List<Int>,
  pub readonly values: List<F64>,
}
  claim @values.size == @indexes.size

pub fn Kept.new(series: [F64], missing: Missing, spikes: Spikes?) -> Kept {
  proved require if spikes is some(rule) { rule.width >= 1 }

  present = Kept.present(series, missing)
  rule = spikes else return present
  is_spike = rule.find(present.values)

  var indexes = List<Int>()
  for i, at in present.indexes {
    if not is_spike[i] { indexes.push(at) }
  }

  Kept.at(series, indexes)
}

fn Kept.present(series: [F64], missing: Missing) -> Kept {
  var indexes = List<Int>()
  indexes.reserve(series.size)
  for at, value in series {
    if not missing.has(value) { indexes.push(at) }
  }

  Kept.at(series, indexes)
}

fn Kept.at(series: [F64], take indexes: List<Int>) -> Kept {
  values = indexes.map(at => series[at])
  Kept { series_size: series.size, indexes, values }
}

// Where the series is cut for a segment that begins with this reading, or ends before it. So a gap
// belongs to the segment before it, and a leading gap to the first.
pub fn Kept.border(self, reading: Int) -> Int {
  proved require 0 <= reading <= @indexes.size

  if reading == 0 { 0 } else { @indexes.get(reading) else @series_size }
}

// The other indexes of the series, in order.
pub fn Kept.others(self) -> List<Int> {
  var others = List<Int>(), next = 0
  for at in 0..@series_size {
    if @indexes.get(next) == at { next += 1 } else { others.push(at) }
  }

  others
}

// The terms for claims, which follow the rules in README.md. None of this is compiled.

pub spec fn is_missing(value: F64, missing: [F64]) -> Bool {
  any listed in missing { value == listed or (value.is_nan() and listed.is_nan()) }
}

pub spec fn present_indexes(series: [F64], missing: [F64]) -> [Int] {
  range_list(0, series.size).filter(at => not is_missing(series[at], missing))
}

pub spec fn kept_indexes(series: [F64], missing: [F64], spikes: Spikes?) -> [Int] {
  present = present_indexes(series, missing)
  rule = spikes else return present
  values = values_at(series, present)
  range_list(0, present.size).filter(i => not rule.is_spike(values, i)).map(i => present[i])
}

pub spec fn values_at(series: [F64], indexes: [Int]) -> [F64] {
  require every at in indexes { 0 <= at < series.size }

  indexes.map(at => series[at])
}
