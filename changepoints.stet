// Splits a finished series where its level, spread, slope or event rate changes.

pub module

must not panic
must terminate

import ./core/cutter { Cutter }
import ./core/kept as kept_readings {
  Kept, Missing, is_constant, is_missing, kept_indexes, may_part, values_at,
}
import ./core/model { Model }
import ./core/pieces { Piece }
import ./core/spikes as spike_rule
import ./core/sweeper { Stage }
import ./core/total { Total }

// What to look for: `:level`, `:spread`, `:slope` or `:rate`. README.md gives each one's cost.
pub type Change = model.Change

// A segment's fitted values: `:level(mean)`, `:spread(Scatter)`, `:slope(Line)` or `:rate(mean)`.
pub type Fit = model.Fit
pub type Scatter = model.Scatter
pub type Line = model.Line

// The values `series[start..end]`, so `end` is the next segment's `start`. `readings` is how many
// of them were kept, and the fit and the cost come from just those.
pub data Segment { start: Int, end: Int, readings: Int, fit: Fit, cost: F64 }

pub data Segmentation { segments: List<Segment> }

// The index at which each segment but the first begins.
pub fn Segmentation.splits(self) -> List<Int> {
  claim every at: Int {
    result.has(at) == (at > 0 and any piece in @segments { piece.start == at })
  }

  @segments.map(segment => segment.start).filter(start => start > 0)
}

// The sum of the segments' costs, without any penalty.
pub fn Segmentation.cost(self) -> F64 {
  var sum = Total.zero()
  for segment in @segments { sum = sum.plus(segment.cost) }
  sum.value()
}

// The penalties from `from` up to `to`. Only a sweep's last answer, and its splits, include `to`.
pub data Penalties { from: F64, to: F64, includes_to: Bool = false }

// What `segment` returns for each of these penalties, apart from a tie and from which neighbors
// share a wild value's segment.
pub data Answer { penalties: Penalties, segmentation: Segmentation }

// A split, and the penalties whose answers have it. There may be several ranges, since a split can
// drop out and come back as the penalty rises. `strongest` is where the last of them ends.
pub data Survivor { at: Int, strongest: F64, ranges: List<Penalties> }

// A spike is more than `height` from the median of itself and the `width` readings on each side.
pub type Spikes = spike_rule.Spikes

// A reading that has no say in an answer.
pub data LeftOut { at: Int, reason: Reason }
pub type Reason = missing | spike

// Costs are sums of squares, which much larger values would overflow.
pub const largest_value = 1e100

// A case that holds a number gives the index of the first value at fault.
pub type Problem =
  | bad_min_size
  | series_too_short
  | bad_penalty
  | penalties_reversed
  | bad_precision
  | bad_spikes
  | bad_boundary
  | not_finite(Int)
  | too_large(Int)
  | negative_count(Int)
  | too_few_readings

Problem is Shown {
  fn text(self) -> Text {
    match self {
      :bad_min_size => "the shortest allowed segment must be at least 1"
      :series_too_short => "the series is shorter than the shortest allowed segment"
      :bad_penalty => "a penalty must be 0 or more"
      :penalties_reversed => "the lowest penalty is above the highest"
      :bad_precision => "a precision must be above 0 and at most {largest_value}"
      :bad_spikes => "a spike's width must be at least 1, and its height 0 or more"
      :bad_boundary => "a boundary must be an index from 0 to the size of the series"
      :not_finite(at) => "the value at index {at} isn't finite"
      :too_large(at) => "the value at index {at} is further from 0 than {largest_value}"
      :negative_count(at) => "the count at index {at} is negative"
      :too_few_readings => "fewer readings are kept than the shortest allowed segment needs"
    }
  }
}

// Returns the segmentation with the least cost, when each split adds `penalty` and no segment has
// fewer than `min_size` kept readings. A tie goes to fewer segments.
//
// `precision` is the step that the readings are good to, in their own unit. Only `:spread` uses it.
// Without it, that takes the series' smallest step, so one fine step can cause many false splits.
//
// `missing` lists the values that mean "no reading", and `spikes` says which others to leave out.
// Every index in the answer is still that of `series`.
//
// `boundaries` lists the only indexes at which the series may be cut, in any order. An empty list
// allows no split, and no list allows any. If a boundary's reading is left out, its split is at the
// next kept one.
pub fn segment(
  series: [F64],
  change: Change,
  min_size: Int,
  penalty: F64,
  precision: F64? = none,
  missing: [F64] = [],
  spikes: Spikes? = none,
  boundaries: [Int]? = none,
) -> Segmentation fails Problem {
  claim succeeds
    == (penalty >= 0.0
      and is_accepted(series, change, min_size, precision, missing, spikes)
      and are_usable_boundaries(boundaries, series.size))
  claim if fails problem {
    if penalty >= 0.0 {
      is_first_refusal_with(
        problem, series, change, min_size, precision, missing, spikes, boundaries,
      )
    } else {
      problem is :bad_penalty
    }
  }

  claim if succeeds { result.covers(series.size, min_size) }
  claim if succeeds {
    result.counts(kept_indexes(series, missing, spikes), min_size)
  }

  claim if succeeds {
    result.keeps_to(boundaries, kept_indexes(series, missing, spikes))
  }

  claim if succeeds {
    result.is_fitted_to(series, kept_indexes(series, missing, spikes), change, precision)
  }

  claim if succeeds and is_constant(kept_values(series, missing, spikes)) {
    result.segments.size == 1
  }

  check_penalty(penalty)
  kept = checked_readings(series, change, min_size, precision, missing, spikes, boundaries)
  cutter = Cutter(kept, change, min_size, precision)
  segmentation_of(cutter.cheapest(penalty), cutter)
}

// Returns each distinct answer for the penalties from `lowest` to `highest`, weakest penalty first.
// `highest` may be infinite. It usually takes up to two searches for each answer, by the method of
// CROPS (Haynes, Eckley and Fearnhead, 2017). The optional settings are as for `segment`.
pub fn sweep(
  series: [F64],
  change: Change,
  min_size: Int,
  lowest: F64,
  highest: F64,
  precision: F64? = none,
  missing: [F64] = [],
  spikes: Spikes? = none,
  boundaries: [Int]? = none,
) -> List<Answer> fails Problem {
  claim succeeds
    == (0.0 <= lowest <= highest
      and is_accepted(series, change, min_size, precision, missing, spikes)
      and are_usable_boundaries(boundaries, series.size))
  claim if fails problem {
    if not (lowest >= 0.0 and highest >= 0.0) {
      problem is :bad_penalty
    } else if lowest > highest {
      problem is :penalties_reversed
    } else {
      is_first_refusal_with(
        problem, series, change, min_size, precision, missing, spikes, boundaries,
      )
    }
  }

  claim if succeeds { spans(result, lowest, highest) and has_ranges(result) }
  claim if succeeds {
    every answer in result { answer.segmentation.covers(series.size, min_size) }
  }

  claim if succeeds {
    every answer in result {
      answer.segmentation.counts(kept_indexes(series, missing, spikes), min_size)
    }
  }

  claim if succeeds {
    every answer in result {
      answer.segmentation.keeps_to(boundaries, kept_indexes(series, missing, spikes))
    }
  }

  claim if succeeds {
    every answer in result {
      answer.segmentation.is_fitted_to(
        series,
        kept_indexes(series, missing, spikes),
        change,
        precision,
      )
    }
  }

  claim if succeeds and is_constant(kept_values(series, missing, spikes)) {
    result.size == 1 and result[0].segmentation.segments.size == 1
  }

  check_penalty(lowest)
  check_penalty(highest)
  if lowest > highest { fail :penalties_reversed }
  kept = checked_readings(series, change, min_size, precision, missing, spikes, boundaries)
  cutter = Cutter(kept, change, min_size, precision)
  answers_of(sweeper.stages(cutter, lowest, highest), cutter)
}

// Lists each split in the answers of a `sweep`, with those that survive the strongest penalties
// first, and otherwise in the order of the series.
pub fn survivors(answers: [Answer]) -> List<Survivor> {
  // Every split is listed, and only once.
  claim every answer in answers {
    every at in answer.segmentation.splits() {
      any survivor in result { survivor.at == at }
    }
  }

  claim every j in 0..result.size {
    every i in 0..j { result[i].at != result[j].at }
  }

  claim if has_ranges(answers) {
    every survivor in result { survivor.sums_up(answers, answers.size) }
  }

  claim if has_ranges(answers) {
    every i in 1..result.size { result[i - 1].outranks(result[i], answers[answers.size - 1]) }
  }

  var found = Map<Int, Survivor>()
  for done, answer in answers {
    invariant every at, survivor in found { survivor.at == at }
    invariant every i in 0..done {
      every at in answers[i].segmentation.splits() { found.has(at) }
    }

    invariant if has_ranges(answers) {
      every _, survivor in found { survivor.sums_up(answers, done) }
    }

    penalties = answer.penalties
    splits = answer.segmentation.splits()
    for seen, at in splits {
      invariant every key, survivor in found { survivor.at == key }
      invariant every i in 0..done {
        every key in answers[i].segmentation.splits() { found.has(key) }
      }

      invariant every key in splits[..seen] { found.has(key) }
      invariant if has_ranges(answers) {
        every key, survivor in found {
          survivor.sums_up(answers, if splits[..seen].has(key) { done + 1 } else { done })
        }
      }

      edit survivor = found.get_or_insert(at, Survivor { at, strongest: penalties.to, ranges: [] })
      survivor.add(penalties)
    }
  }

  // A split that the highest penalty just removes has the same `strongest` as those that it keeps.
  kept = Set.of(answers.last()?.segmentation.splits() else [])
  found.values().sorted_by(split => (-split.strongest, not kept.has(split.at), split.at))
}

fn Survivor.add(edit self, penalties: Penalties) {
  claim @at == old @at and identical(@strongest, penalties.to)
  claim if penalties.from <= penalties.to
      and every range in old @ranges { range.from <= range.to } {
    (every range in @ranges { range.from <= range.to }) and every penalty: F64 {
      @survives(penalty) == ((old self).survives(penalty) or penalties.includes(penalty))
    }
  }

  @strongest = penalties.to
  if edit @ranges.last() is some(range) and range.to == penalties.from and not range.includes_to {
    range = Penalties { ..penalties, from: range.from }
  } else {
    @ranges.push(penalties)
  }
}

// Lists the readings that `segment` and `sweep` leave out with these settings, in order.
pub fn left_out(series: [F64], missing: [F64] = [], spikes: Spikes? = none) -> List<LeftOut>
    fails Problem {
  claim succeeds == (is_usable_spikes(spikes) and are_usable(excused(series, missing), :level))
  claim if fails problem {
    is_first_refusal_of_readings(problem, series, :level, missing, spikes)
  }

  // The list has each index that isn't kept, once and in order, with its reason.
  claim if succeeds {
    every at in 0..series.size {
      kept_indexes(series, missing, spikes).has(at) != any reading in result { reading.at == at }
    }
  }

  claim if succeeds {
    every i in 1..result.size { result[i - 1].at < result[i].at }
  }

  claim if succeeds {
    every reading in result {
      0 <= reading.at < series.size
        and (reading.reason is :missing) == is_missing(series[reading.at], missing)
    }
  }

  check_spikes(spikes)
  check_values(series, :level, missing)
  markers = Missing(missing)
  Kept(series, missing, spikes).others().map(at => {
    LeftOut { at, reason: if markers.has(series[at]) { :missing } else { :spike } }
  })
}

fn check_penalty(penalty: F64) fails Problem {
  if penalty.is_nan() or penalty < 0.0 { fail :bad_penalty }
}

fn checked_readings(
  series: [F64],
  change: Change,
  min_size: Int,
  precision: F64?,
  missing: [F64],
  spikes: Spikes?,
  boundaries: [Int]?,
) -> Kept fails Problem {
  claim succeeds
    == (is_accepted(series, change, min_size, precision, missing, spikes)
      and are_usable_boundaries(boundaries, series.size))
  claim if fails problem {
    is_first_refusal_with(problem, series, change, min_size, precision, missing, spikes, boundaries)
  }

  claim if succeeds {
    result.is_from(series)
      and identical(result.indexes, kept_indexes(series, missing, spikes))
      and result.has_boundaries(boundaries)
  }

  if min_size < 1 { fail :bad_min_size }
  if series.size < min_size { fail :series_too_short }
  if precision is some(step) and not (0.0 < step <= largest_value) { fail :bad_precision }
  check_spikes(spikes)
  if boundaries is some(listed) and listed.any(at => at < 0 or at > series.size) {
    fail :bad_boundary
  }

  check_values(series, change, missing)
  var kept = Kept(series, missing, spikes)
  if kept.values.size < min_size { fail :too_few_readings }
  if boundaries is some(listed) { kept.split_only_at(listed) }
  kept
}

fn check_spikes(spikes: Spikes?) fails Problem {
  if spikes is some(rule) and not (rule.width >= 1 and rule.height >= 0.0) { fail :bad_spikes }
}

fn check_values(series: [F64], change: Change, missing: [F64]) fails Problem {
  claim succeeds == are_usable(excused(series, missing), change)
  claim if fails problem { is_first_fault(problem, excused(series, missing), change, 1) }

  markers = Missing(missing)
  for at, value in series {
    invariant every i in 0..at { is_usable_value(excused(series, missing)[i], change) }

    if markers.has(value) { continue }
    if not value.is_finite() { fail :not_finite(at) }
    if value.abs() > largest_value { fail :too_large(at) }
    if change is :rate and value < 0.0 { fail :negative_count(at) }
  }
}

// Each stage is freed as it's used, since a sweep from 0 can have very many.
fn answers_of(take stages: List<Stage>, cutter: Cutter) -> List<Answer> {
  proved require every stage in stages { cutter.is_cut_into(stage.pieces) }
  claim result.size == old stages.size
  claim every i, answer in result { answer.stands_for(old stages, i, cutter) }

  count = stages.size
  var answers = List<Answer>()
  for done, stage in take stages {
    invariant answers.size == done
    invariant every i, answer in answers { answer.stands_for(old stages, i, cutter) }

    answers.push(Answer {
      penalties: Penalties { from: stage.from, to: stage.to, includes_to: done == count - 1 },
      segmentation: segmentation_of(stage.pieces, cutter),
    })
  }

  answers
}

// Gives pieces of the kept readings the indexes that those have in the series.
fn segmentation_of(pieces: [Piece], cutter: Cutter) -> Segmentation {
  proved require cutter.is_cut_into(pieces)
  claim result.segments.size == pieces.size and result.keeps_the_rules(cutter)

  moved = Segmentation { segments: pieces.map(piece => segment_of(piece, cutter.kept)) }
  proof moving_keeps_the_rules(pieces, moved, cutter)
  moved
}

fn segment_of(piece: Piece, kept: Kept) -> Segment {
  proved require 0 <= piece.start < piece.end <= kept.values.size

  (start, end) = (kept.border(piece.start), kept.border(piece.end))
  fit = piece.fit.after_gap(kept.indexes[piece.start] - start)
  Segment { start, end, readings: piece.end - piece.start, fit, cost: piece.cost }
}

// The claims above are written in terms of these definitions, which are never compiled.

// The segments run end to end from 0 to `size`, and each has at least `min_size` values.
pub spec fn Segmentation.covers(self, size: Int, min_size: Int) -> Bool {
  @segments.size >= 1
    and @segments[0].start == 0
    and @segments[@segments.size - 1].end == size
    and (every i in 1..@segments.size { @segments[i].start == @segments[i - 1].end })
    and every piece in @segments { piece.end - piece.start >= min_size }
}

// Each split is at one of these indexes, and each segment has at least `min_size` of them and says
// how many.
pub spec fn Segmentation.counts(self, kept: [Int], min_size: Int) -> Bool {
  opaque

  every piece in @segments {
    0 <= piece.start < piece.end <= 1 << 56
      and (piece.start == 0 or kept.has(piece.start))
      and piece.readings == between(kept, piece.start, piece.end).size
      and piece.readings >= min_size
  }
}

// Two of these indexes with no boundary between them are always in the same segment.
pub spec fn Segmentation.keeps_to(self, boundaries: [Int]?, kept: [Int]) -> Bool {
  opaque

  every earlier in kept {
    every later in kept {
      if earlier < later and not may_part(boundaries, earlier, later) {
        every piece in @segments {
          (piece.start <= earlier < piece.end) == (piece.start <= later < piece.end)
        }
      }
    }
  }
}

spec fn between(indexes: [Int], start: Size, end: Size) -> [Size] {
  claim every at in result { start <= at < end and indexes.has(at) }

  indexes.filter(at => start <= at < end)
}

pub spec fn kept_values(series: [F64], missing: [F64], spikes: Spikes?) -> [F64] {
  values_at(series, kept_indexes(series, missing, spikes))
}

// Each segment has the fit and the cost of its own kept readings, whatever the search worked out
// for it. Given a spread's precision, the other kept readings count only toward the lower limit on
// that. The other kinds are fitted as if there were none.
pub spec fn Segmentation.is_fitted_to(
  self,
  series: [F64],
  kept: [Int],
  change: Change,
  precision: F64?,
) -> Bool {
  opaque

  if not every at in kept { 0 <= at < series.size } { return false }
  all = values_at(series, kept)
  every piece in @segments {
    0 <= piece.start < piece.end <= series.size
      and piece.is_fitted_to(series, between(kept, piece.start, piece.end), all, change, precision)
  }
}

spec fn Segment.is_fitted_to(
  self,
  series: [F64],
  indexes: [Size],
  all: [F64],
  change: Change,
  precision: F64?,
) -> Bool {
  require every at in indexes { 0 <= at < series.size }

  own = values_at(series, indexes)
  if change is :spread and precision is some(q) {
    @is_fit_of(indexes, own, Model(change, own, max(q, model.least_precision(all))))
  } else {
    @is_fit_of(indexes, own, Model(change, all))
  }
}

// The same for a call that left nothing out.
pub spec fn Segmentation.is_fitted_with(
  self,
  series: [F64],
  change: Change,
  precision: F64?,
) -> Bool {
  @is_fitted_to(series, range_list(0, series.size), change, precision)
}

// The same for a call that gave no precision either.
pub spec fn Segmentation.is_fitted(self, series: [F64], change: Change) -> Bool {
  @is_fitted_with(series, change, none)
}

spec fn Segment.is_fit_of(self, indexes: [Size], values: [F64], fitter: Model) -> Bool {
  if indexes.is_empty() or indexes.size != values.size { return false }
  if not (0 <= @start <= indexes[0]) { return false }
  (fit, cost) = fitter.measure(indexes, values)
  identical(@fit, fit.after_gap(indexes[0] - @start)) and identical(@cost, cost)
}

// The answers' penalties run end to end over the range, and each answer has fewer segments than
// the one before it.
pub spec fn spans(answers: [Answer], lowest: F64, highest: F64) -> Bool {
  answers.size >= 1
    and answers[0].penalties.from == lowest
    and answers[answers.size - 1].penalties.from <= highest
    and answers[answers.size - 1].penalties.to == highest
    and answers[answers.size - 1].penalties.includes_to
    and every i in 1..answers.size {
      follows(answers[i - 1], answers[i].penalties.from, answers[i].segmentation)
    }
}

pub spec fn follows(before: Answer, from: F64, after: Segmentation) -> Bool {
  before.penalties.from < from
    and before.penalties.to == from
    and not before.penalties.includes_to
    and after.segments.size < before.segmentation.segments.size
}

// No answer's penalties are reversed or NaN, which is so of any sweep.
pub spec fn has_ranges(answers: [Answer]) -> Bool {
  every answer in answers { answer.penalties.from <= answer.penalties.to }
}

pub spec fn Penalties.includes(self, penalty: F64) -> Bool {
  @from <= penalty and (penalty < @to or (@includes_to and penalty == @to))
}

pub spec fn Answer.splits_at(self, at: Int) -> Bool { @segmentation.splits().has(at) }

pub spec fn Survivor.survives(self, penalty: F64) -> Bool {
  any range in @ranges { range.includes(penalty) }
}

// Among the first `count` answers, some have this split. `strongest` is where the last of them
// ends, and the ranges have just the penalties that they have.
pub spec fn Survivor.sums_up(self, answers: [Answer], count: Int) -> Bool {
  0 <= count <= answers.size
    and (any last in 0..count {
      answers[last].splits_at(@at)
        and @strongest == answers[last].penalties.to
        and every i in last + 1..count { not answers[i].splits_at(@at) }
    })
    and (every range in @ranges { range.from <= range.to })
    and every penalty: F64 {
      @survives(penalty) == any i in 0..count {
        answers[i].splits_at(@at) and answers[i].penalties.includes(penalty)
      }
    }
}

pub spec fn Survivor.outranks(self, next: Survivor, last: Answer) -> Bool {
  if @strongest != next.strongest { return @strongest > next.strongest }
  if last.splits_at(@at) != last.splits_at(next.at) { return last.splits_at(@at) }
  @at < next.at
}

pub spec fn is_accepted(
  series: [F64],
  change: Change,
  min_size: Int,
  precision: F64?,
  missing: [F64],
  spikes: Spikes?,
) -> Bool {
  is_usable(excused(series, missing), change, min_size)
    and is_usable_precision(precision)
    and is_usable_spikes(spikes)
    and kept_indexes(series, missing, spikes).size >= min_size
}

// The series with a value that's never refused in place of each missing one.
pub spec fn excused(series: [F64], missing: [F64]) -> [F64] {
  series.map(value => if is_missing(value, missing) { 0.0 } else { value })
}

pub spec fn is_usable_spikes(spikes: Spikes?) -> Bool {
  rule = spikes else return true
  rule.width >= 1 and rule.height >= 0.0
}

pub spec fn are_usable_boundaries(boundaries: [Int]?, size: Int) -> Bool {
  listed = boundaries else return true
  every at in listed { 0 <= at <= size }
}

pub spec fn is_usable(series: [F64], change: Change, min_size: Int) -> Bool {
  1 <= min_size <= series.size and are_usable(series, change)
}

pub spec fn are_usable(series: [F64], change: Change) -> Bool {
  every value in series { is_usable_value(value, change) }
}

pub spec fn is_usable_precision(precision: F64?) -> Bool {
  step = precision else return true
  0.0 < step <= 1e100
}

pub spec fn is_usable_value(value: F64, change: Change) -> Bool {
  -1e100 <= value <= 1e100 and (change is not :rate or value >= 0.0)
}

// A bad boundary comes after the other settings' faults, and before a bad value.
pub spec fn is_first_refusal_with(
  problem: Problem,
  series: [F64],
  change: Change,
  min_size: Int,
  precision: F64?,
  missing: [F64],
  spikes: Spikes?,
  boundaries: [Int]?,
) -> Bool {
  if 1 <= min_size <= series.size and is_usable_precision(precision) and is_usable_spikes(spikes) {
    if not are_usable_boundaries(boundaries, series.size) { return problem is :bad_boundary }
  }

  is_first_refusal(problem, series, change, min_size, precision, missing, spikes)
}

// The readings' faults come after the minimum's and the precision's, and too few readings last.
pub spec fn is_first_refusal(
  problem: Problem,
  series: [F64],
  change: Change,
  min_size: Int,
  precision: F64?,
  missing: [F64],
  spikes: Spikes?,
) -> Bool {
  if not (1 <= min_size <= series.size and is_usable_precision(precision)) {
    return is_first_fault_with(problem, series, change, min_size, precision)
  }

  if is_usable_spikes(spikes) and are_usable(excused(series, missing), change) {
    return problem is :too_few_readings
  }

  is_first_refusal_of_readings(problem, series, change, missing, spikes)
}

// A bad spikes setting comes before a bad value.
pub spec fn is_first_refusal_of_readings(
  problem: Problem,
  series: [F64],
  change: Change,
  missing: [F64],
  spikes: Spikes?,
) -> Bool {
  if not is_usable_spikes(spikes) { return problem is :bad_spikes }
  is_first_fault(problem, excused(series, missing), change, 1)
}

// A bad precision comes after a bad minimum, and before a bad value.
pub spec fn is_first_fault_with(
  problem: Problem,
  series: [F64],
  change: Change,
  min_size: Int,
  precision: F64?,
) -> Bool {
  if 1 <= min_size <= series.size and not is_usable_precision(precision) {
    return problem is :bad_precision
  }

  is_first_fault(problem, series, change, min_size)
}

// A bad minimum comes before a bad value, and an earlier value before a later one.
pub spec fn is_first_fault(problem: Problem, series: [F64], change: Change, min_size: Int) -> Bool {
  if min_size < 1 { return problem is :bad_min_size }
  if series.size < min_size { return problem is :series_too_short }
  match problem {
    :not_finite(at) => is_first_bad(at, series, change) and not series[at].is_finite()
    :too_large(at) =>
      is_first_bad(at, series, change) and series[at].is_finite() and series[at].abs() > 1e100
    :negative_count(at) => is_first_bad(at, series, change) and -1e100 <= series[at] < 0.0
    else => false
  }
}

pub spec fn is_first_bad(at: Int, series: [F64], change: Change) -> Bool {
  0 <= at < series.size
    and not is_usable_value(series[at], change)
    and every i in 0..at { is_usable_value(series[i], change) }
}

// This has the penalties of the stage at `at`, and as many segments.
spec fn Answer.stands_for(self, stages: [Stage], at: Int, cutter: Cutter) -> Bool {
  0 <= at < stages.size
    and identical(@penalties.from, stages[at].from)
    and identical(@penalties.to, stages[at].to)
    and @penalties.includes_to == (at == stages.size - 1)
    and @segmentation.segments.size == stages[at].pieces.size
    and @segmentation.keeps_the_rules(cutter)
}

// The rules for one answer, for any call that would have made this cutter.
spec fn Segmentation.keeps_the_rules(self, cutter: Cutter) -> Bool {
  kept = cutter.kept
  @covers(kept.series_size, cutter.min_size)
    and @counts(kept.indexes, cutter.min_size)
    and (every boundaries: List<Int>? {
      if kept.has_boundaries(boundaries) { @keeps_to(boundaries, kept.indexes) }
    })
    and every series: List<F64> {
      if kept.is_from(series) {
        @is_fitted_to(series, kept.indexes, cutter.change, cutter.precision)
      }
    }
}

// What holds of the pieces still holds once they have the series' indexes.
proof fn moving_keeps_the_rules(pieces: [Piece], moved: Segmentation, cutter: Cutter) {
  spec kept = cutter.kept

  require cutter.is_cut_into(pieces), moved.segments.size == pieces.size
  require every i, piece in pieces { identical(moved.segments[i], segment_of(piece, kept)) }

  claim moved.keeps_the_rules(cutter)

  prove every i, piece in pieces {
    own = between(kept.indexes, moved.segments[i].start, moved.segments[i].end)
    identical(own, kept.indexes[piece.start..piece.end])
  } by {
    borders_enclose(kept, piece.start, piece.end)
  }

  prove every series: List<F64> {
    if kept.is_from(series) {
      moved.is_fitted_to(series, kept.indexes, cutter.change, cutter.precision)
    }
  } by {
    prove every piece in pieces {
      identical(
        values_at(series, kept.indexes[piece.start..piece.end]),
        kept.values[piece.start..piece.end],
      )
    }
  }
}

proof fn borders_enclose(kept: Kept, from: Int, to: Int) {
  require 0 <= from < to <= kept.indexes.size
  claim identical(between(kept.indexes, kept.border(from), kept.border(to)), kept.indexes[from..to])

  spec start = kept.border(from)
  spec end = kept.border(to)
  filter_none(kept.indexes[..from], at => start <= at < end)
  filter_all(kept.indexes[from..to], at => start <= at < end)
  filter_none(kept.indexes[to..], at => start <= at < end)
}
