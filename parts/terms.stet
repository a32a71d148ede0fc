// The terms that the public calls' claims are written in. None of this is compiled.
part of changepoints

// The segments run end to end from 0 to `size`, and each has at least `min_size` values.
pub spec fn Segmentation.covers(self, size: Int, min_size: Int) -> Bool {
  @segments.size >= 1
    and @segments[0].start == 0
    and @segments[@segments.size - 1].end == size
    and (every i in 1..@segments.size { @segments[i].start == @segments[i - 1].end })
    and every piece in @segments { piece.end - piece.start >= min_size }
}

// Each split is at one of these indexes, and each segment has at least `min_size` of them and says
// how many.
pub spec fn Segmentation.counts(self, kept: [Int], min_size: Int) -> Bool {
  opaque

  every piece in @segments {
    0 <= piece.start < piece.end <= 1 << 56
      and (piece.start == 0 or kept.has(piece.start))
      and piece.readings == between(kept, piece.start, piece.end).size
      and piece.readings >= min_size
  }
}

// Two of these indexes with no boundary between them are always in the same segment.
pub spec fn Segmentation.keeps_to(self, boundaries: [Int]?, kept: [Int]) -> Bool {
  opaque

  every earlier in kept {
    every later in kept {
      if earlier < later and not may_part(boundaries, earlier, later) {
        every piece in @segments {
          (piece.start <= earlier < piece.end) == (piece.start <= later < piece.end)
        }
      }
    }
  }
}

spec fn between(indexes: [Int], start: Size, end: Size) -> [Size] {
  claim every at in result { start <= at < end and indexes.has(at) }

  indexes.filter(at => start <= at < end)
}

pub spec fn kept_values(series: [F64], missing: [F64], spikes: Spikes?) -> [F64] {
  values_at(series, kept_indexes(series, missing, spikes))
}

// Each segment has the fit and the cost of its own kept readings, whatever the search worked out
// for it. Given a spread's precision, the other kept readings count only toward the lower limit on
// that. The other kinds are fitted as if there were none.
pub spec fn Segmentation.is_fitted_to(
  self,
  series: [F64],
  kept: [Int],
  change: Change,
  precision: F64?,
) -> Bool {
  opaque

  if not every at in kept { 0 <= at < series.size } { return false }
  all = values_at(series, kept)
  every piece in @segments {
    0 <= piece.start < piece.end <= series.size
      and piece.is_fitted_to(series, between(kept, piece.start, piece.end), all, change, precision)
  }
}

spec fn Segment.is_fitted_to(
  self,
  series: [F64],
  indexes: [Size],
  all: [F64],
  change: Change,
  precision: F64?,
) -> Bool {
  require every at in indexes { 0 <= at < series.size }

  own = values_at(series, indexes)
  if change is :spread and precision is some(q) {
    @is_fit_of(indexes, own, Model(change, own, max(q, model.least_precision(all))))
  } else {
    @is_fit_of(indexes, own, Model(change, all))
  }
}

// The same for a call that left nothing out.
pub spec fn Segmentation.is_fitted_with(
  self,
  series: [F64],
  change: Change,
  precision: F64?,
) -> Bool {
  @is_fitted_to(series, range_list(0, series.size), change, precision)
}

// The same for a call that gave no precision either.
pub spec fn Segmentation.is_fitted(self, series: [F64], change: Change) -> Bool {
  @is_fitted_with(series, change, none)
}

spec fn Segment.is_fit_of(self, indexes: [Size], values: [F64], fitter: Model) -> Bool {
  if indexes.is_empty() or indexes.size != values.size { return false }
  if not (0 <= @start <= indexes[0]) { return false }
  (fit, cost) = fitter.measure(indexes, values)
  identical(@fit, fit.after_gap(indexes[0] - @start)) and identical(@cost, cost)
}

// The answers' penalties run end to end over the range, and each answer has fewer segments than
// the one before it.
pub spec fn spans(answers: [Answer], lowest: F64, highest: F64) -> Bool {
  answers.size >= 1
    and answers[0].penalties.from == lowest
    and answers[answers.size - 1].penalties.from <= highest
    and answers[answers.size - 1].penalties.to == highest
    and answers[answers.size - 1].penalties.includes_to
    and every i in 1..answers.size {
      follows(answers[i - 1], answers[i].penalties.from, answers[i].segmentation)
    }
}

pub spec fn follows(before: Answer, from: F64, after: Segmentation) -> Bool {
  before.penalties.from < from
    and before.penalties.to == from
    and not before.penalties.includes_to
    and after.segments.size < before.segmentation.segments.size
}

// No answer's penalties are reversed or NaN, which is so of any sweep.
pub spec fn has_ranges(answers: [Answer]) -> Bool {
  every answer in answers { answer.penalties.from <= answer.penalties.to }
}

pub spec fn Penalties.includes(self, penalty: F64) -> Bool {
  @from <= penalty and (penalty < @to or (@includes_to and penalty == @to))
}

pub spec fn Answer.splits_at(self, at: Int) -> Bool { @segmentation.splits().has(at) }

pub spec fn Survivor.survives(self, penalty: F64) -> Bool {
  any range in @ranges { range.includes(penalty) }
}

// Among the first `count` answers, some have this split. `strongest` is where the last of them
// ends, and the ranges have just the penalties that they have.
pub spec fn Survivor.sums_up(self, answers: [Answer], count: Int) -> Bool {
  0 <= count <= answers.size
    and (any last in 0..count {
      answers[last].splits_at(@at)
        and @strongest == answers[last].penalties.to
        and every i in last + 1..count { not answers[i].splits_at(@at) }
    })
    and (every range in @ranges { range.from <= range.to })
    and every penalty: F64 {
      @survives(penalty) == any i in 0..count {
        answers[i].splits_at(@at) and answers[i].penalties.includes(penalty)
      }
    }
}

pub spec fn Survivor.outranks(self, next: Survivor, last: Answer) -> Bool {
  if @strongest != next.strongest { return @strongest > next.strongest }
  if last.splits_at(@at) != last.splits_at(next.at) { return last.splits_at(@at) }
  @at < next.at
}

pub spec fn is_accepted(
  series: [F64],
  change: Change,
  min_size: Int,
  precision: F64?,
  missing: [F64],
  spikes: Spikes?,
) -> Bool {
  is_usable(excused(series, missing), change, min_size)
    and is_usable_precision(precision)
    and is_usable_spikes(spikes)
    and kept_indexes(series, missing, spikes).size >= min_size
}

// The series with a value that's never refused in place of each missing one.
pub spec fn excused(series: [F64], missing: [F64]) -> [F64] {
  series.map(value => if is_missing(value, missing) { 0.0 } else { value })
}

pub spec fn is_usable_spikes(spikes: Spikes?) -> Bool {
  rule = spikes else return true
  rule.width >= 1 and rule.height >= 0.0
}

pub spec fn are_usable_boundaries(boundaries: [Int]?, size: Int) -> Bool {
  listed = boundaries else return true
  every at in listed { 0 <= at <= size }
}

pub spec fn is_usable(series: [F64], change: Change, min_size: Int) -> Bool {
  1 <= min_size <= series.size and are_usable(series, change)
}

pub spec fn are_usable(series: [F64], change: Change) -> Bool {
  every value in series { is_usable_value(value, change) }
}

pub spec fn is_usable_precision(precision: F64?) -> Bool {
  step = precision else return true
  0.0 < step <= 1e100
}

pub spec fn is_usable_value(value: F64, change: Change) -> Bool {
  -1e100 <= value <= 1e100 and (change is not :rate or value >= 0.0)
}

// A bad boundary comes after the other settings' faults, and before a bad value.
pub spec fn is_first_refusal_with(
  problem: Problem,
  series: [F64],
  change: Change,
  min_size: Int,
  precision: F64?,
  missing: [F64],
  spikes: Spikes?,
  boundaries: [Int]?,
) -> Bool {
  if 1 <= min_size <= series.size and is_usable_precision(precision) and is_usable_spikes(spikes) {
    if not are_usable_boundaries(boundaries, series.size) { return problem is :bad_boundary }
  }

  is_first_refusal(problem, series, change, min_size, precision, missing, spikes)
}

// The readings' faults come after the minimum's and the precision's, and too few readings last.
pub spec fn is_first_refusal(
  problem: Problem,
  series: [F64],
  change: Change,
  min_size: Int,
  precision: F64?,
  missing: [F64],
  spikes: Spikes?,
) -> Bool {
  if not (1 <= min_size <= series.size and is_usable_precision(precision)) {
    return is_first_fault_with(problem, series, change, min_size, precision)
  }

  if is_usable_spikes(spikes) and are_usable(excused(series, missing), change) {
    return problem is :too_few_readings
  }

  is_first_refusal_of_readings(problem, series, change, missing, spikes)
}

// A bad spikes setting comes before a bad value.
pub spec fn is_first_refusal_of_readings(
  problem: Problem,
  series: [F64],
  change: Change,
  missing: [F64],
  spikes: Spikes?,
) -> Bool {
  if not is_usable_spikes(spikes) { return problem is :bad_spikes }
  is_first_fault(problem, excused(series, missing), change, 1)
}

// A bad precision comes after a bad minimum, and before a bad value.
pub spec fn is_first_fault_with(
  problem: Problem,
  series: [F64],
  change: Change,
  min_size: Int,
  precision: F64?,
) -> Bool {
  if 1 <= min_size <= series.size and not is_usable_precision(precision) {
    return problem is :bad_precision
  }

  is_first_fault(problem, series, change, min_size)
}

// A bad minimum comes before a bad value, and an earlier value before a later one.
pub spec fn is_first_fault(problem: Problem, series: [F64], change: Change, min_size: Int) -> Bool {
  if min_size < 1 { return problem is :bad_min_size }
  if series.size < min_size { return problem is :series_too_short }
  match problem {
    :not_finite(at) => is_first_bad(at, series, change) and not series[at].is_finite()
    :too_large(at) =>
      is_first_bad(at, series, change) and series[at].is_finite() and series[at].abs() > 1e100
    :negative_count(at) => is_first_bad(at, series, change) and -1e100 <= series[at] < 0.0
    else => false
  }
}

pub spec fn is_first_bad(at: Int, series: [F64], change: Change) -> Bool {
  0 <= at < series.size
    and not is_usable_value(series[at], change)
    and every i in 0..at { is_usable_value(series[i], change) }
}
