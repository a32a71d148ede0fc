// Splits a finished series where its level, spread, slope or event rate changes.
//
// This file has the public types and the four calls. Their claims are written in the terms of
// parts/answer_terms.stet and parts/refusal_terms.stet. The searching is done in core/, starting
// from cutter.stet and sweeper.stet.

pub module

part parts/answers, parts/checks, parts/survivors
part parts/answer_terms, parts/refusal_terms, parts/lemmas

must not panic
must terminate

import ./core/cutter { Cutter }
import ./core/kept as kept_readings {
  Kept, Missing, is_constant, is_missing, kept_indexes, may_part, values_at,
}
import ./core/model { Model }
import ./core/pieces { Piece }
import ./core/spikes as spike_rule
import ./core/sweeper { Stage }
import ./core/total { Total }

// What to look for: `:level`, `:spread`, `:slope` or `:rate`. README.md gives each one's cost.
pub type Change = model.Change

// A segment's fitted values: `:level(mean)`, `:spread(Scatter)`, `:slope(Line)` or `:rate(mean)`.
pub type Fit = model.Fit
pub type Scatter = model.Scatter
pub type Line = model.Line

// The values `series[start..end]`, so `end` is the next segment's `start`. `readings` is how many
// of them were kept, and the fit and the cost come from just those.
pub data Segment { start: Int, end: Int, readings: Int, fit: Fit, cost: F64 }

pub data Segmentation { segments: List<Segment> }

// The index at which each segment but the first begins.
pub fn Segmentation.splits(self) -> List<Int> {
  claim every at: Int {
    result.has(at) == (at > 0 and any segment in @segments { segment.start == at })
  }

  @segments.map(segment => segment.start).filter(start => start > 0)
}

// The sum of the segments' costs, without any penalty.
pub fn Segmentation.cost(self) -> F64 {
  var sum = Total.zero()
  for segment in @segments { sum = sum.plus(segment.cost) }
  sum.value()
}

// The penalties from `from` up to `to`. Only a sweep's last answer, and its splits, include `to`.
pub data Penalties { from: F64, to: F64, includes_to: Bool = false }

// What `segment` returns for each of these penalties, apart from a tie and from which neighbors
// share a wild value's segment.
pub data Answer { penalties: Penalties, segmentation: Segmentation }

// A split, and the penalties whose answers have it. There may be several ranges, since a split can
// drop out and come back as the penalty rises. `strongest` is where the last of them ends.
pub data Survivor { at: Int, strongest: F64, ranges: List<Penalties> }

// A spike is more than `height` from the median of itself and the `width` readings on each side.
pub type Spikes = spike_rule.Spikes

// A reading that has no say in an answer.
pub data LeftOut { at: Int, reason: Reason }
pub type Reason = missing | spike

// Costs are sums of squares, which much larger values would overflow.
pub const largest_value = 1e100

// A case that holds a number gives the index of the first value at fault.
pub type Problem =
  | bad_min_size
  | series_too_short
  | bad_penalty
  | penalties_reversed
  | bad_precision
  | bad_spikes
  | bad_boundary
  | not_finite(Int)
  | too_large(Int)
  | negative_count(Int)
  | too_few_readings

Problem is Shown {
  fn text(self) -> Text {
    match self {
      :bad_min_size => "the shortest allowed segment must be at least 1"
      :series_too_short => "the series is shorter than the shortest allowed segment"
      :bad_penalty => "a penalty must be 0 or more"
      :penalties_reversed => "the lowest penalty is above the highest"
      :bad_precision => "a precision must be above 0 and at most {largest_value}"
      :bad_spikes => "a spike's width must be at least 1, and its height 0 or more"
      :bad_boundary => "a boundary must be an index from 0 to the size of the series"
      :not_finite(at) => "the value at index {at} isn't finite"
      :too_large(at) => "the value at index {at} is further from 0 than {largest_value}"
      :negative_count(at) => "the count at index {at} is negative"
      :too_few_readings => "fewer readings are kept than the shortest allowed segment needs"
    }
  }
}

// Returns the segmentation with the least cost, when each split adds `penalty` and no segment has
// fewer than `min_size` kept readings. A tie goes to fewer segments.
//
// `precision` is the step that the readings are good to, in their own unit. Only `:spread` uses it.
// Without it, that takes the series' smallest step, so one fine step can cause many false splits.
//
// `missing` lists the values that mean "no reading", and `spikes` says which others to leave out.
// Every index in the answer is still that of `series`.
//
// `boundaries` lists the only indexes at which the series may be cut, in any order. An empty list
// allows no split, and no list allows any. If a boundary's reading is left out, its split is at the
// next kept one.
pub fn segment(
  series: [F64],
  change: Change,
  min_size: Int,
  penalty: F64,
  precision: F64? = none,
  missing: [F64] = [],
  spikes: Spikes? = none,
  boundaries: [Int]? = none,
) -> Segmentation fails Problem {
  claim succeeds == is_accepted(
    series, change, min_size, penalty, penalty, precision, missing, spikes, boundaries,
  )
  claim if fails problem {
    is_first_problem(
      problem, series, change, min_size, penalty, penalty, precision, missing, spikes, boundaries,
    )
  }

  spec indexes = kept_indexes(series, missing, spikes)
  claim if succeeds { result.covers(series.size, min_size) }
  claim if succeeds { result.counts(indexes, min_size) }
  claim if succeeds { result.keeps_to(boundaries, indexes) }
  claim if succeeds { result.is_fitted_to(series, indexes, change, precision) }
  claim if succeeds and is_constant(values_at(series, indexes)) { result.segments.size == 1 }

  kept = checked_readings(
    series, change, min_size, penalty, penalty, precision, missing, spikes, boundaries,
  )
  cutter = Cutter(kept, change, min_size, precision)
  segmentation_of(cutter.cheapest(penalty), cutter)
}

// Returns each distinct answer for the penalties from `lowest` to `highest`, weakest penalty first.
// `highest` may be infinite. It usually takes up to two searches for each answer, by the method of
// CROPS (Haynes, Eckley and Fearnhead, 2017). The optional settings are as for `segment`.
pub fn sweep(
  series: [F64],
  change: Change,
  min_size: Int,
  lowest: F64,
  highest: F64,
  precision: F64? = none,
  missing: [F64] = [],
  spikes: Spikes? = none,
  boundaries: [Int]? = none,
) -> List<Answer> fails Problem {
  claim succeeds == is_accepted(
    series, change, min_size, lowest, highest, precision, missing, spikes, boundaries,
  )
  claim if fails problem {
    is_first_problem(
      problem, series, change, min_size, lowest, highest, precision, missing, spikes, boundaries,
    )
  }

  spec indexes = kept_indexes(series, missing, spikes)
  claim if succeeds { spans(result, lowest, highest) and has_ranges(result) }
  claim if succeeds {
    every answer in result {
      answer.segmentation.covers(series.size, min_size)
        and answer.segmentation.counts(indexes, min_size)
        and answer.segmentation.keeps_to(boundaries, indexes)
        and answer.segmentation.is_fitted_to(series, indexes, change, precision)
    }
  }

  claim if succeeds and is_constant(values_at(series, indexes)) {
    result.size == 1 and result[0].segmentation.segments.size == 1
  }

  kept = checked_readings(
    series, change, min_size, lowest, highest, precision, missing, spikes, boundaries,
  )
  cutter = Cutter(kept, change, min_size, precision)
  answers_of(sweeper.stages(cutter, lowest, highest), cutter)
}

// Lists each split in the answers of a `sweep`, with those that survive the strongest penalties
// first, and otherwise in the order of the series.
pub fn survivors(answers: [Answer]) -> List<Survivor> {
  // Every split is listed, and only once.
  claim every answer in answers {
    every at in answer.segmentation.splits() {
      any survivor in result { survivor.at == at }
    }
  }

  claim every j in 0..result.size {
    every i in 0..j { result[i].at != result[j].at }
  }

  claim if has_ranges(answers) {
    every survivor in result { survivor.sums_up(answers, answers.size) }
  }

  claim if has_ranges(answers) {
    every i in 1..result.size { result[i - 1].outranks(result[i], answers[answers.size - 1]) }
  }

  // A split that the highest penalty just removes has the same `strongest` as those that it keeps.
  kept = Set.of(answers.last()?.segmentation.splits() else [])
  gather_splits(answers)
    .values()
    .sorted_by(split => (-split.strongest, not kept.has(split.at), split.at))
}

// Lists the readings that `segment` and `sweep` leave out with these settings, in order.
pub fn left_out(series: [F64], missing: [F64] = [], spikes: Spikes? = none) -> List<LeftOut>
    fails Problem {
  claim succeeds == (is_usable_spikes(spikes) and are_usable_values(series, :level, missing))
  claim if fails problem {
    if is_usable_spikes(spikes) {
      names_first_bad_value(problem, series, :level, missing)
    } else {
      problem is :bad_spikes
    }
  }

  // The list has each index that isn't kept, once and in order, with its reason.
  claim if succeeds {
    every at in 0..series.size {
      kept_indexes(series, missing, spikes).has(at) != any reading in result { reading.at == at }
    }
  }

  claim if succeeds {
    every i in 1..result.size { result[i - 1].at < result[i].at }
  }

  claim if succeeds {
    every reading in result {
      0 <= reading.at < series.size
        and (reading.reason is :missing) == is_missing(series[reading.at], missing)
    }
  }

  check_spikes(spikes)
  check_values(series, :level, missing)
  markers = Missing(missing)
  Kept(series, missing, spikes).others().map(at => {
    LeftOut { at, reason: if markers.has(series[at]) { :missing } else { :spike } }
  })
}
