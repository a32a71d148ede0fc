import random

// A series of values of 0 or more, whose level, noise and trend jump now and then. Some are rounded
// to whole numbers, which makes runs of equal values and ties.
pub fn shifting(seed: Int, size: Size) -> List<F64> {
  var rng = random.new(seed), series = List<F64>(), level = 5.0, noise = 1.0, trend = 0.0
  is_whole = rng.chance(0.5)
  jump_chance = 0.15 * rng.float() * rng.float()
  for _ in 0..size {
    if rng.chance(jump_chance) { level += 2.0 * rng.normal() }
    if rng.chance(jump_chance) { noise = 2.0 * rng.float() }
    if rng.chance(jump_chance) { trend = 0.2 * rng.normal() }
    level += trend
    value = (level + noise * rng.normal()).abs()
    series.push(if is_whole { value.round() } else { value })
  }

  series
}

// Most of the indexes under `size`, with single ones and whole runs left out.
pub fn indexes_with_gaps(seed: Int, size: Size) -> List<Int> {
  var rng = random.new(seed), indexes = List<Int>(), at = rng.below(3)
  while at < size {
    indexes.push(at)
    at += if rng.chance(0.8) { 1 } else if rng.chance(0.8) { 2 } else { 2 + rng.below(10) }
  }

  indexes
}

// The series with `marker` everywhere but at these indexes.
pub fn keeping(series: [F64], indexes: [Int], marker: F64 = F64.nan()) -> List<F64> {
  var marked = List.filled(series.size, marker)
  for at in indexes { marked[at] = series[at] }
  marked
}

// The series, with gaps of NaN if the seed is odd.
pub fn gapped_if_odd(seed: Int, series: [F64]) -> List<F64> {
  if seed % 2 == 0 { series } else { keeping(series, indexes_with_gaps(seed, series.size)) }
}

// Marks about this share of the values as ones at which a segment may start.
pub fn starts(seed: Int, size: Size, share: F64) -> List<Bool> {
  var rng = random.new(seed)
  List.filled_by(size, _ => rng.chance(share))
}
