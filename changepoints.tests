test "a change of level" {
  found = segment([1.0, 3.0, 2.0, 9.0, 11.0, 10.0, 10.0], :level, 2, 5.0)
  expect found.splits() == [3]
  expect found.cost() == 4.0
  expect found.segments == [
    Segment { start: 0, end: 3, readings: 3, fit: :level(2.0), cost: 2.0 },
    Segment { start: 3, end: 7, readings: 4, fit: :level(10.0), cost: 2.0 },
  ]
}

test "a change of spread" {
  series = List.filled_by(40, at => 50.0 + (if at < 20 { 1.0 } else { 8.0 }) * F64(at % 2 * 2 - 1))
  [calm, wild] = segment(series, :spread, 5, 12.0).segments else panic("expected two segments")
  expect wild.start == 20
  expect calm.fit is :spread(a) and a.mean.is_near(50.0, 1e-12) and a.deviation.is_near(1.0, 1e-12)
  expect wild.fit is :spread(b) and b.mean.is_near(50.0, 1e-12) and b.deviation.is_near(8.0, 1e-12)
}

test "a change of spread in tiny values" {
  series = List.filled_by(40, at => (if at < 20 { 1e-170 } else { 8e-170 }) * F64(at % 2 * 2 - 1))
  expect segment(series, :spread, 5, 12.0).splits() == [20]
}

test "a change of slope" {
  expect segment([0.0, 1.0, 2.0, 3.0, 9.0, 6.0, 3.0], :slope, 3, 1.0).segments == [
    Segment {
      start: 0,
      end: 4,
      readings: 4,
      fit: :slope(Line { first: 0.0, slope: 1.0 }),
      cost: 0.0,
    },
    Segment {
      start: 4,
      end: 7,
      readings: 3,
      fit: :slope(Line { first: 9.0, slope: -3.0 }),
      cost: 0.0,
    },
  ]
}

test "a change of rate" {
  found = segment([0.0, 0.0, 0.0, 0.0, 5.0, 7.0, 6.0], :rate, 1, 4.0)
  expect found.segments.map(part => (part.start, part.fit)) == [(0, :rate(0.0)), (4, :rate(6.0))]
}

test "counts needn't be whole" {
  found = segment([0.5, 1.5, 0.25, 0.75, 6.5, 7.5, 5.5, 8.5], :rate, 2, 3.0)
  expect found.segments.map(part => (part.start, part.fit, part.cost.to_fixed(4)))
    == [(0, :rate(0.75), "1.1247"), (4, :rate(7.0), "0.7194")]
}

test "steps that are too small to square aren't split" {
  change = each(Change.level, Change.slope)
  found = segment([0.0, 0.0, 0.0, 1e-170, 1e-170, 1e-170], change, 3, 0.0)
  expect found.splits() == [] and found.cost() == 0.0
  expect segment([0.0, 0.0, 0.0, 1e-150, 1e-150, 1e-150], change, 3, 0.0).splits() == [3]
}

test "a spike can't have a segment shorter than the minimum" {
  series = [0.0, 0.0, 0.0, 9.0, 1.0, 0.0, 0.0]
  expect segment(series, :level, 1, 1.0).splits() == [3, 4]
  expect segment(series, :level, 2, 1.0).splits() == [3, 5]
  expect segment(series, :level, each(4, 7), 1.0).splits() == []
}

test "a constant series is never split" {
  series = List.filled(30, each(0.0, 0.1, 1e100))
  expect segment(series, each(Change.all), each(1, 4), each(0.0, 1.0)).segments.size == 1
}

test "a huge penalty allows no split" {
  penalty = each(F64.max_value(), F64.infinity())
  expect segment([0.0, 0.0, 1e100, 1e100], each(Change.all), 1, penalty).splits() == []
}

test "a wild value doesn't hide the changes after it" {
  var series = List.filled_by(60, at => if at < 40 { 1.0 } else { 2.0 })
  series[0] = each(4294967295.0, 3.4e38)
  expect segment(series, :level, 5, 1.0).splits() == [5, 40]
}

test "many fill values don't hide the changes after them" {
  var series = List.filled_by(600, at => if at < 550 { 1.0 } else { 2.0 })
  for at in 0..500 by 10 { series[at] = 3.4e38 }
  expect segment(series, each(Change.level, Change.slope), 5, 0.5).splits().last() == 550
}

test "fill values of three sizes don't hide the change after them" {
  var series = List.filled_by(80, at => if at < 60 { 0.0 } else { 5.0 })
  series[5] = 9.97e36
  series[15] = 1e20
  series[25] = 4294967295.0
  expect segment(series, :level, 3, 4.0).splits().last() == 60
}

test "input with no meaning is refused" {
  expect segment([1.0], :level, each(0, Int.min_value()), 1.0) fails :bad_min_size
  expect segment([1.0], :level, each(2, Int.max_value()), 1.0) fails :series_too_short
  expect segment([], :level, 1, 1.0) fails :series_too_short
  expect segment([1.0], :level, 1, each(-1.0, F64.nan())) fails :bad_penalty
  expect segment([1.0, each(F64.nan(), F64.infinity())], :level, 1, 1.0) fails :not_finite(1)
  expect segment([1.0, -1e101], :slope, 1, 1.0) fails :too_large(1)
  expect segment([1.0, 0.0, -1.0], :rate, 1, 1.0) fails :negative_count(2)
  expect "{Problem.too_large(3)}" == "the value at index 3 is further from 0 than 1e+100"
}

test "of several faults, the penalty's comes first, then the minimum's, and then the first value's" {
  series = [1.0, -1.0, 1e101, F64.nan()]
  expect segment(series, :rate, 0, -1.0) fails :bad_penalty
  expect segment(series, :rate, 0, 1.0) fails :bad_min_size
  expect segment(series, :rate, 5, 1.0) fails :series_too_short
  expect segment(series, :rate, 1, 1.0) fails :negative_count(1)
  expect segment(series, :level, 1, 1.0) fails :too_large(2)
  expect sweep(series, :rate, 0, 2.0, -1.0) fails :bad_penalty
  expect sweep(series, :rate, 0, 2.0, 1.0) fails :penalties_reversed
  expect sweep(series, :rate, 0, 1.0, 2.0) fails :bad_min_size
}

test "a precision with no meaning is refused, before any bad value" {
  (series, change) = ([1.0, 2.0, F64.nan()], each(Change.all))
  precision = each(0.0, -0.0, -1.0, F64.nan(), 1e101, F64.infinity())
  expect segment(series, change, 1, 1.0, precision) fails :bad_precision
  expect sweep(series, change, 1, 1.0, 2.0, precision) fails :bad_precision
  expect "{Problem.bad_precision}" == "a precision must be above 0 and at most 1e+100"
}

test "the finest and the coarsest precisions are accepted" {
  (series, change, precision) = ([1.0, 2.0, F64.nan()], each(Change.all), each(5e-324, 1e100))
  expect segment(series, change, 1, 1.0, precision) fails :not_finite(2)
  expect sweep(series, change, 1, 1.0, 2.0, precision) fails :not_finite(2)
}

test "the penalty's and the minimum's faults come before the precision's" {
  (series, change) = ([1.0, 2.0, F64.nan()], each(Change.all))
  expect segment(series, change, 1, -1.0, precision: 0.0) fails :bad_penalty
  expect segment(series, change, 0, 1.0, precision: 0.0) fails :bad_min_size
  expect segment(series, change, 4, 1.0, precision: 0.0) fails :series_too_short
  expect sweep(series, change, 1, -1.0, 2.0, precision: 0.0) fails :bad_penalty
  expect sweep(series, change, 1, 2.0, 1.0, precision: 0.0) fails :penalties_reversed
  expect sweep(series, change, 0, 1.0, 2.0, precision: 0.0) fails :bad_min_size
  expect sweep(series, change, 4, 1.0, 2.0, precision: 0.0) fails :series_too_short
}

fn ranges_and_splits(answers: [Answer]) -> List<(F64, F64, List<Int>)> {
  answers.map(answer => (answer.penalties.from, answer.penalties.to, answer.segmentation.splits()))
}

// Its first split saves 4, and its second 162.
const stairs = [0.0, 0.0, 2.0, 2.0, 10.0, 10.0, 10.0, 10.0]

test "a sweep gives each answer with its penalties" {
  expect ranges_and_splits(sweep(stairs, :level, 1, 0.0, F64.infinity()))
    == [(0.0, 4.0, [2, 4]), (4.0, 162.0, [4]), (162.0, F64.infinity(), [])]
}

test "a tie at either end of a sweep goes to fewer segments" {
  expect ranges_and_splits(sweep(stairs, :level, 1, 4.0, 162.0))
    == [(4.0, 162.0, [4]), (162.0, 162.0, [])]
  expect ranges_and_splits(sweep(stairs, :level, 1, 4.0, 4.0)) == [(4.0, 4.0, [4])]
}

test "a sweep of just infinity has the unsplit answer" {
  infinity = F64.infinity()
  answers = sweep(stairs, :level, 1, infinity, infinity)
  expect ranges_and_splits(answers) == [(infinity, infinity, [])]
  expect answers[0].segmentation.segments.map(part => (part.fit, part.cost.to_fixed(4)))
    == [(:level(5.5), "166.0000")]
  expect survivors(answers) == []
}

test "an answer that only ever ties is left out of a sweep" {
  series = [0.0, 2.0, 100.0, 102.0]
  expect ranges_and_splits(sweep(series, :level, 1, 0.0, 9.0))
    == [(0.0, 2.0, [1, 2, 3]), (2.0, 9.0, [2])]
}

test "a wild value doesn't blur the penalties of a sweep" {
  series = [3.4e38, 0.0, 0.0, 0.0, 2.0, 2.0, 10.0, 10.0, 10.0, 10.0]
  expect ranges_and_splits(sweep(series, :level, 2, 1.0, 200.0))
    == [(1.0, 4.0, [2, 4, 6]), (4.0, 162.0, [2, 6]), (162.0, 200.0, [2])]
}

test "a sweep doesn't let a weak split outlive its penalty because of a fill value" {
  series = [2.0, 5.0, 6.0, 6.0, 3.0, 6.0, 1.0, 2.0, 3.4e38, 7.0, 2.0, 3.0, 0.0, 0.0]
  for answer in sweep(series, :slope, 3, 1.0, 100.0) {
    middle = (answer.penalties.from + answer.penalties.to) / 2.0
    expect answer.segmentation.splits() == segment(series, :slope, 3, middle).splits()
  }
}

test "a sweep refuses a range with no meaning" {
  expect sweep(stairs, :level, 1, 2.0, 1.0) fails :penalties_reversed
  expect sweep(stairs, :level, 1, -1.0, 1.0) fails :bad_penalty
  expect sweep(stairs, :level, 1, 0.0, F64.nan()) fails :bad_penalty
  expect sweep(stairs, :level, 9, 0.0, 1.0) fails :series_too_short
}

test "the split that survives longest comes first" {
  expect survivors(sweep(stairs, :level, 1, 1.0, 100.0)) == [
    Survivor {
      at: 4,
      strongest: 100.0,
      ranges: [Penalties { from: 1.0, to: 100.0, includes_to: true }],
    },
    Survivor { at: 2, strongest: 4.0, ranges: [Penalties { from: 1.0, to: 4.0 }] },
  ]

  expect survivors(sweep(stairs, :level, 1, 200.0, 300.0)) == []
}

test "a split that survives the highest penalty comes before one that it just removes" {
  expect segment(stairs, :level, 1, 4.0).splits() == [4]
  expect survivors(sweep(stairs, :level, 1, 1.0, 4.0)).map(split => split.at) == [4, 2]
}

test "splits that last equally long are in the order of the series" {
  ramp = List.filled_by(12, at => F64(at))
  expect survivors(sweep(ramp, :level, 3, 0.0, 1.0)).map(split => split.at) == [3, 6, 9]
  expect survivors(sweep(ramp, :level, 3, 0.0, 200.0)).map(split => split.at) == [6, 4, 8, 3, 9]

  // Here the earlier split is met second, in the answer for the stronger penalties.
  series = [0.0, 0.0, 1.0, 2.0, 3.0, 3.0, 50.0, 50.0]
  answers = sweep(series, :level, 2, 0.0, 5.0)
  expect answers.map(answer => answer.segmentation.splits()) == [[2, 4, 6], [3, 6]]
  expect survivors(answers).map(split => split.at) == [3, 6, 2, 4]
}

test "a split can drop out and come back" {
  // The middle of a ramp is a split of four parts or of two, but not of three.
  ramp = List.filled_by(12, at => F64(at))
  middle = survivors(sweep(ramp, :level, 3, 0.0, 200.0))[0]
  expect middle.at == 6 and middle.strongest == 108.0
  expect middle.ranges == [Penalties { from: 0.0, to: 7.0 }, Penalties { from: 20.0, to: 108.0 }]
}

type Reading = F64 where it.abs() <= largest_value
type Readings = List<Reading> where 1 <= it.size <= 40

test "any values that are accepted give finite costs" (values: Readings, change: Change, pick: u8) {
  series = values.map(x => if change is :rate { x.abs() } else { x })
  answers = sweep(series, change, 1 + Int(pick) % min(series.size, 4), 0.0, F64.infinity())
  for answer in answers {
    expect answer.segmentation.segments.all(piece => 0.0 <= piece.cost < F64.infinity())
  }

  expect answers.last()?.segmentation.segments.size == 1
}
