// The terms for the claims about answers and survivors. None of this is compiled.
part of changepoints

// The segments run end to end from 0 to `size`, and each has at least `min_size` values.
pub spec fn Segmentation.covers(self, size: Int, min_size: Int) -> Bool {
  @segments.size >= 1
    and @segments[0].start == 0
    and @segments[@segments.size - 1].end == size
    and (every i in 1..@segments.size { @segments[i].start == @segments[i - 1].end })
    and every segment in @segments { segment.end - segment.start >= min_size }
}

// Each split is at one of these indexes, and each segment has at least `min_size` of them and says
// how many.
pub spec fn Segmentation.counts(self, kept: [Int], min_size: Int) -> Bool {
  opaque

  every segment in @segments {
    0 <= segment.start < segment.end <= 1 << 56
      and (segment.start == 0 or kept.has(segment.start))
      and segment.readings == between(kept, segment.start, segment.end).size
      and segment.readings >= min_size
  }
}

// Two of these indexes with no boundary between them are always in the same segment.
pub spec fn Segmentation.keeps_to(self, boundaries: [Int]?, kept: [Int]) -> Bool {
  opaque

  every earlier in kept {
    every later in kept {
      if earlier < later and not may_part(boundaries, earlier, later) {
        every segment in @segments {
          (segment.start <= earlier < segment.end) == (segment.start <= later < segment.end)
        }
      }
    }
  }
}

spec fn between(indexes: [Int], start: Size, end: Size) -> [Size] {
  claim every at in result { start <= at < end and indexes.has(at) }

  indexes.filter(at => start <= at < end)
}

// Each segment has the fit and the cost of its own kept readings, whatever the search worked out
// for it. Given a spread's precision, the other kept readings count only toward the lower limit on
// that. The other kinds are fitted as if there were none.
pub spec fn Segmentation.is_fitted_to(
  self,
  series: [F64],
  kept: [Int],
  change: Change,
  precision: F64?,
) -> Bool {
  opaque

  if not every at in kept { 0 <= at < series.size } { return false }
  all = values_at(series, kept)
  every segment in @segments {
    0 <= segment.start < segment.end <= series.size
      and segment.is_fitted_to(
        series,
        between(kept, segment.start, segment.end),
        all,
        change,
        precision,
      )
  }
}

spec fn Segment.is_fitted_to(
  self,
  series: [F64],
  indexes: [Size],
  all: [F64],
  change: Change,
  precision: F64?,
) -> Bool {
  require every at in indexes { 0 <= at < series.size }

  own = values_at(series, indexes)
  if change is :spread and precision is some(q) {
    @is_fit_of(indexes, own, Model(change, own, max(q, model.least_precision(all))))
  } else {
    @is_fit_of(indexes, own, Model(change, all))
  }
}

spec fn Segment.is_fit_of(self, indexes: [Size], values: [F64], fitter: Model) -> Bool {
  if indexes.is_empty() or indexes.size != values.size { return false }
  if not (0 <= @start <= indexes[0]) { return false }
  (fit, cost) = fitter.measure(indexes, values)
  identical(@fit, fit.after_gap(indexes[0] - @start)) and identical(@cost, cost)
}

// The answers' penalties run end to end over the range, and each answer has fewer segments than
// the one before it.
pub spec fn spans(answers: [Answer], lowest: F64, highest: F64) -> Bool {
  answers.size >= 1
    and answers[0].penalties.from == lowest
    and answers[answers.size - 1].penalties.from <= highest
    and answers[answers.size - 1].penalties.to == highest
    and answers[answers.size - 1].penalties.includes_to
    and every i in 1..answers.size {
      follows(answers[i - 1], answers[i].penalties.from, answers[i].segmentation)
    }
}

pub spec fn follows(before: Answer, from: F64, after: Segmentation) -> Bool {
  before.penalties.from < from
    and before.penalties.to == from
    and not before.penalties.includes_to
    and after.segments.size < before.segmentation.segments.size
}

// No answer's penalties are reversed or NaN, which is so of any sweep.
pub spec fn has_ranges(answers: [Answer]) -> Bool {
  every answer in answers { answer.penalties.from <= answer.penalties.to }
}

pub spec fn Penalties.includes(self, penalty: F64) -> Bool {
  @from <= penalty and (penalty < @to or (@includes_to and penalty == @to))
}

pub spec fn Answer.splits_at(self, at: Int) -> Bool { @segmentation.splits().has(at) }

pub spec fn Survivor.survives(self, penalty: F64) -> Bool {
  any range in @ranges { range.includes(penalty) }
}

// Among the first `count` answers, some have this split. `strongest` is where the last of them
// ends, and the ranges have just the penalties that they have.
pub spec fn Survivor.sums_up(self, answers: [Answer], count: Int) -> Bool {
  0 <= count <= answers.size
    and (any last in 0..count {
      answers[last].splits_at(@at)
        and @strongest == answers[last].penalties.to
        and every i in last + 1..count { not answers[i].splits_at(@at) }
    })
    and (every range in @ranges { range.from <= range.to })
    and every penalty: F64 {
      @survives(penalty) == any i in 0..count {
        answers[i].splits_at(@at) and answers[i].penalties.includes(penalty)
      }
    }
}

pub spec fn Survivor.outranks(self, next: Survivor, last: Answer) -> Bool {
  if @strongest != next.strongest { return @strongest > next.strongest }
  if last.splits_at(@at) != last.splits_at(next.at) { return last.splits_at(@at) }
  @at < next.at
}
