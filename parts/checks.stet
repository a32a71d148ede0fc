// Refuses input that has no meaning.
part of changepoints

// Checks a call, and returns the readings that it keeps. A search at one penalty gives that as both
// `lowest` and `highest`.
fn checked_readings(
  series: [F64],
  change: Change,
  min_size: Int,
  lowest: F64,
  highest: F64,
  precision: F64?,
  missing: [F64],
  spikes: Spikes?,
  boundaries: [Int]?,
) -> Kept fails Problem {
  claim succeeds == is_accepted(
    series, change, min_size, lowest, highest, precision, missing, spikes, boundaries,
  )
  claim if fails problem {
    is_first_problem(
      problem, series, change, min_size, lowest, highest, precision, missing, spikes, boundaries,
    )
  }

  claim if succeeds {
    result.is_from(series)
      and identical(result.indexes, kept_indexes(series, missing, spikes))
      and result.has_boundaries(boundaries)
  }

  check_penalty(lowest)
  check_penalty(highest)
  if lowest > highest { fail :penalties_reversed }
  if min_size < 1 { fail :bad_min_size }
  if series.size < min_size { fail :series_too_short }
  if precision is some(step) and not (0.0 < step <= largest_value) { fail :bad_precision }
  check_spikes(spikes)
  if boundaries is some(listed) and listed.any(at => at < 0 or at > series.size) {
    fail :bad_boundary
  }

  check_values(series, change, missing)
  var kept = Kept(series, missing, spikes)
  if kept.values.size < min_size { fail :too_few_readings }
  if boundaries is some(listed) { kept.split_only_at(listed) }
  kept
}

fn check_penalty(penalty: F64) fails Problem {
  if penalty.is_nan() or penalty < 0.0 { fail :bad_penalty }
}

fn check_spikes(spikes: Spikes?) fails Problem {
  if spikes is some(rule) and not (rule.width >= 1 and rule.height >= 0.0) { fail :bad_spikes }
}

fn check_values(series: [F64], change: Change, missing: [F64]) fails Problem {
  claim succeeds == are_usable_values(series, change, missing)
  claim if fails problem { names_first_bad_value(problem, series, change, missing) }

  markers = Missing(missing)
  for at, value in series {
    if markers.has(value) { continue }
    if not value.is_finite() { fail :not_finite(at) }
    if value.abs() > largest_value { fail :too_large(at) }
    if change is :rate and value < 0.0 { fail :negative_count(at) }
  }
}
