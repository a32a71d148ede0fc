// The terms for the claims about which input is refused, and how. None of this is compiled.
part of changepoints

// The call has no problem. A search at one penalty gives that as both `lowest` and `highest`.
pub spec fn is_accepted(
  series: [F64],
  change: Change,
  min_size: Int,
  lowest: F64,
  highest: F64,
  precision: F64?,
  missing: [F64],
  spikes: Spikes?,
  boundaries: [Int]?,
) -> Bool {
  0.0 <= lowest <= highest
    and 1 <= min_size <= series.size
    and is_usable_precision(precision)
    and is_usable_spikes(spikes)
    and are_usable_boundaries(boundaries, series.size)
    and are_usable_values(series, change, missing)
    and kept_indexes(series, missing, spikes).size >= min_size
}

// Of a refused call's problems, this is the one that's reported. They're in order.
pub spec fn is_first_problem(
  problem: Problem,
  series: [F64],
  change: Change,
  min_size: Int,
  lowest: F64,
  highest: F64,
  precision: F64?,
  missing: [F64],
  spikes: Spikes?,
  boundaries: [Int]?,
) -> Bool {
  if not (lowest >= 0.0 and highest >= 0.0) { return problem is :bad_penalty }
  if lowest > highest { return problem is :penalties_reversed }
  if min_size < 1 { return problem is :bad_min_size }
  if series.size < min_size { return problem is :series_too_short }
  if not is_usable_precision(precision) { return problem is :bad_precision }
  if not is_usable_spikes(spikes) { return problem is :bad_spikes }
  if not are_usable_boundaries(boundaries, series.size) { return problem is :bad_boundary }
  if not are_usable_values(series, change, missing) {
    return names_first_bad_value(problem, series, change, missing)
  }

  problem is :too_few_readings
}

// The problem gives the index of the first bad value, and says what's wrong with it.
pub spec fn names_first_bad_value(
  problem: Problem,
  series: [F64],
  change: Change,
  missing: [F64],
) -> Bool {
  match problem {
    :not_finite(at) => is_first_bad(at, series, change, missing) and not series[at].is_finite()
    :too_large(at) => is_first_bad(at, series, change, missing)
      and series[at].is_finite()
      and series[at].abs() > 1e100
    :negative_count(at) => is_first_bad(at, series, change, missing) and -1e100 <= series[at] < 0.0
    else => false
  }
}

pub spec fn is_first_bad(at: Int, series: [F64], change: Change, missing: [F64]) -> Bool {
  0 <= at < series.size
    and not is_usable_value(series[at], change, missing)
    and every i in 0..at { is_usable_value(series[i], change, missing) }
}

pub spec fn is_usable_precision(precision: F64?) -> Bool {
  step = precision else return true
  0.0 < step <= 1e100
}

pub spec fn is_usable_spikes(spikes: Spikes?) -> Bool {
  rule = spikes else return true
  rule.width >= 1 and rule.height >= 0.0
}

pub spec fn are_usable_boundaries(boundaries: [Int]?, size: Int) -> Bool {
  listed = boundaries else return true
  every at in listed { 0 <= at <= size }
}

pub spec fn are_usable_values(series: [F64], change: Change, missing: [F64]) -> Bool {
  every value in series { is_usable_value(value, change, missing) }
}

// A value that's listed as missing is never refused.
pub spec fn is_usable_value(value: F64, change: Change, missing: [F64]) -> Bool {
  is_missing(value, missing) or (-1e100 <= value <= 1e100 and (change is not :rate or value >= 0.0))
}
