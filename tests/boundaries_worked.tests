// Worked examples of splits that may fall only at listed boundaries.
import changepoints { Change, Problem, Segmentation, Spikes, segment, sweep }

const nan = F64.nan()
const stepped = [1.0, 3.0, 2.0, 9.0, 11.0, 10.0, 13.0, 13.0]

// Each segment's indexes, fit and cost, rounded.
fn descriptions(found: Segmentation) -> List<Text> {
  found.segments.map(piece => {
    fit = match piece.fit {
      :level(mean) | :rate(mean) => mean.to_fixed(6)
      :spread(scatter) => scatter.deviation.to_fixed(6)
      :slope(line) => "{line.first.abs().to_fixed(6)} by {line.slope.to_fixed(6)}"
    }

    "{piece.start}..{piece.end}: {fit}, cost {piece.cost.to_fixed(4)}"
  })
}

test "a level is split at the best of the boundaries" {
  expect segment(stepped, :level, 2, 20.0).splits() == [3]
  found = segment(stepped, :level, 2, 20.0, boundaries: [2, 4, 6])
  expect descriptions(found) == ["0..4: 3.750000, cost 38.7500", "4..8: 11.750000, cost 6.7500"]
  expect segment(stepped, :level, 2, 20.0, boundaries: [6, 4, 2, 4, 0, 8]) == found
  expect segment(stepped, :level, 1, 20.0, boundaries: [0, 1, 2, 3, 4, 5, 6, 7, 8]).splits() == [3]
}

test "an empty list allows no split, and nor do the ends" {
  found = segment(stepped, :level, 2, 20.0, boundaries: [])
  expect descriptions(found) == ["0..8: 7.750000, cost 173.5000"]
  expect segment(stepped, :level, 2, 20.0, boundaries: [0, 8]) == found
  expect sweep(stepped, :level, 2, 0.0, 200.0, boundaries: []).map(a => a.segmentation) == [found]
}

test "a sweep and its survivors rank the boundaries" {
  answers = sweep(stepped, :level, 2, 1.0, F64.infinity(), boundaries: [2, 4, 6])
  expect answers.map(answer => (answer.penalties.from.to_fixed(6), answer.segmentation.splits()))
    == [("1.000000", [2, 4, 6]), ("6.250000", [2, 4]), ("12.250000", [4]), ("128.000000", [])]
  expect changepoints.survivors(answers).map(split => split.at) == [4, 2, 6]
  expect segment(stepped, :level, 2, 128.0, boundaries: [2, 4, 6]).splits() == []
}

test "a slope is split at a boundary" {
  series = [0.0, 1.0, 2.0, 3.0, 4.0, 10.0, 8.0, 6.0, 4.0, 2.0, 0.0, -2.0]
  expect segment(series, :slope, 3, 5.0, boundaries: [5, 8]).splits() == [5]
  expect descriptions(segment(series, :slope, 3, 5.0, boundaries: [4, 8]))
    == ["0..8: 0.000000 by 1.214286, cost 23.5714", "8..12: 4.000000 by -2.000000, cost 0.0000"]
}

test "a rate is split at a boundary" {
  counts = [4.0, 4.0, 4.0, 4.0, 4.0, 0.0, 0.0, 1.0, 0.0, 0.0, 0.0, 1.0]
  expect descriptions(segment(counts, :rate, 3, 5.0, boundaries: [3, 6, 9]))
    == ["0..6: 3.333333, cost 7.2929", "6..12: 0.333333, cost 4.3944"]
  expect segment(counts, :rate, 3, 5.0).splits() == [5]
}

test "a spread is split at a boundary" {
  series = [1.0, -1.0, 1.0, -1.0, 1.0, -1.0, 9.0, -9.0, 9.0, -9.0, 9.0, -9.0]
  expect descriptions(segment(series, :spread, 4, 5.0, precision: 1.0, boundaries: [4, 8]))
    == ["0..4: 1.000000, cost 13.9396", "4..12: 7.810250, cost 60.7662"]
  expect segment(series, :spread, 4, 5.0, precision: 1.0).splits() == [6]
}

test "a step across a boundary still sets a spread's guessed q" {
  series = [5.0, 5.0, 5.0, 5.0, 5.25, 6.25, 4.25, 6.25]
  (precision, cost): (F64?, F64) = each((none, 23.5312), (1.0, 12.4409))
  found = segment(series, :spread, 3, 1.0, precision, boundaries: [4])
  expect found.segments.map(piece => (piece.start, piece.cost.round_to(4))) == [(0, 0.0), (4, cost)]
}

const gapped = [nan, 1.0, 3.0, nan, 2.0, 9.0, 11.0, nan, 10.0, 13.0]

test "boundaries are indexes of the series, and not of the kept readings" {
  found = segment(gapped, :level, 2, 20.0, missing: [nan], boundaries: [4, 8])
  expect found.segments.map(piece => piece.readings) == [2, 3, 2]
  expect descriptions(found) == [
    "0..4: 2.000000, cost 2.0000",
    "4..8: 7.333333, cost 44.6667",
    "8..10: 11.500000, cost 4.5000",
  ]
}

test "a boundary in a gap allows a split at the next kept reading" {
  expect segment(gapped, :level, 2, 20.0, missing: [nan], boundaries: [3, 7]).splits() == [4, 8]

  spiky = [1.0, 1.0, 1.0, 99.0, 5.0, 5.0, 5.0]
  spikes = Spikes { width: 2, height: 20.0 }
  expect segment(spiky, :level, 1, 0.0, spikes: spikes, boundaries: [3]).splits() == [4]
}

test "a boundary with no kept reading on one side allows no split" {
  series = [nan, nan, 1.0, 9.0, nan, nan]
  expect segment(series, :level, 1, 0.0, missing: [nan], boundaries: [1, 2, 4, 5]).splits() == []
}

test "a change between two boundaries may come back as a split at each" {
  series = List.filled_by(40, at => if at < 15 { 0.0 } else { 8.0 })
  expect segment(series, :level, 2, 5.0, boundaries: [10, 20, 30]).splits() == [10, 20]
}

test "whole days hide a daily cycle" {
  hours = List.filled_by(4320, at => {
    usual = if at < 1440 { 100.0 } else if at < 3000 { 106.0 } else { 103.0 }
    usual + if 8 <= at % 24 <= 19 { 10.0 } else { 0.0 }
  })

  expect segment(hours, :level, 6, 100.0).splits().size == 360

  // Days that are alike save nothing by a split, so they stay together even with no penalty.
  midnights = List.filled_by(181, day => 24 * day)
  expect descriptions(segment(hours, :level, 6, each(100.0, 0.0), boundaries: midnights)) == [
    "0..1440: 105.000000, cost 36000.0000",
    "1440..3000: 111.000000, cost 39000.0000",
    "3000..4320: 108.000000, cost 33000.0000",
  ]
}

test "a part day looks like a change, unless it's left out or the usual day is taken off" {
  usual = List.filled_by(728, at => if 8 <= at % 24 <= 19 { 110.0 } else { 100.0 })
  midnights = List.filled_by(31, day => 24 * day)
  var hours = copy usual
  for edit value in hours[248..260] { value = nan }
  expect segment(hours, :level, 6, 100.0, none, [nan], none, midnights).splits() == [240, 264, 720]

  unusual = List.filled_by(728, at => hours[at] - usual[at])
  expect segment(unusual, :level, 6, 100.0, none, [nan], none, midnights).splits() == []

  for edit value in hours[240..264] { value = nan }
  expect segment(hours[..720], :level, 6, 100.0, none, [nan], none, midnights).splits() == []
}

test "a boundary outside the series is refused, before any bad value" {
  (series, change) = ([1.0, nan, 2.0, 3.0], each(Change.all))
  listed: List<Int> = each([2, 5], [-1], [Int.min_value()], [Int.max_value(), 2])
  expect segment(series, change, 1, 1.0, boundaries: listed) fails :bad_boundary
  expect sweep(series, change, 1, 1.0, 2.0, boundaries: listed) fails :bad_boundary
  expect segment(series, change, 1, 1.0, boundaries: [2, 4]) fails :not_finite(1)
  expect sweep(series, change, 1, 1.0, 2.0, boundaries: [2, 4]) fails :not_finite(1)
  expect "{Problem.bad_boundary}" == "a boundary must be an index from 0 to the size of the series"
}

test "a bad boundary comes after the other settings' faults, and before too few readings" {
  (series, change) = ([1.0, nan, 2.0, 3.0], each(Change.all))
  spikes = Spikes { width: 0, height: 1.0 }
  expect segment(series, change, 1, 1.0, spikes: spikes, boundaries: [5]) fails :bad_spikes
  expect sweep(series, change, 1, 1.0, 2.0, spikes: spikes, boundaries: [5]) fails :bad_spikes
  expect segment(series, change, 1, 1.0, precision: 0.0, boundaries: [5]) fails :bad_precision
  expect segment(series, change, 5, 1.0, boundaries: [5]) fails :series_too_short
  expect segment(series, change, 1, -1.0, boundaries: [5]) fails :bad_penalty
  expect segment(series, change, 4, 1.0, missing: [nan], boundaries: [5]) fails :bad_boundary
}
