import changepoints { Change, Segment }
import random
import ./plain
import ./samples

// Steady temperatures, in whole degrees.
fn steady() -> List<F64> {
  List.filled_by(240, at => if at % 12 == 5 { 21.0 } else if at % 12 == 6 { 19.0 } else { 20.0 })
}

fn steady_with_fine_step() -> List<F64> {
  var series = steady()
  series[100] = 20.01
  series
}

const waking = [0.0, 0.0, 0.0, 0.0, 0.0, 0.0, 1.0, -1.0, 1.0, -1.0, 1.0, -1.0]

fn expect_spread(piece: Segment, mean: F64, deviation: F64, cost: F64) {
  :spread(scatter) = piece.fit else panic("expected a spread")
  expect scatter.mean.is_near(mean, 5e-7) and scatter.deviation.is_near(deviation, 5e-7)
  expect piece.cost.to_fixed(4) == cost.to_fixed(4)
}

test "one fine step doesn't split a steady spread whose precision is given" {
  found = changepoints.segment(steady_with_fine_step(), :spread, 5, 22.0, precision: 1.0)
  expect found.splits() == []
  expect_spread(found.segments[0], mean: 20.000042, deviation: 0.408249, cost: 406.3559)
}

test "without a precision, the smallest step stands in for it" {
  splits = changepoints.segment(steady_with_fine_step(), :spread, 5, 22.0).splits()
  expect splits.size == 20 and splits[..3] == [7, 17, 31]
}

test "the rounding in a meter's differences doesn't split a steady spread" {
  var tenths = 482137.0, gains = List<F64>()
  for reading in steady() {
    before = tenths
    tenths += reading - 8.0
    gains.push(tenths / 10.0 - before / 10.0)
  }

  found = changepoints.segment(gains, :spread, 5, 22.0, precision: 0.1)
  expect found.splits() == []
  expect_spread(found.segments[0], mean: 1.2, deviation: 0.040825, cost: 406.3553)
}

test "a real change is still found after a fine step" {
  series = steady_with_fine_step() + List.filled_by(60, at => if at % 2 == 0 { 25.0 } else { 15.0 })
  found = changepoints.segment(series, :spread, 5, 22.0, precision: 1.0)
  expect found.splits() == [240]
  expect_spread(found.segments[0], mean: 20.000042, deviation: 0.408249, cost: 406.3559)
  expect_spread(found.segments[1], mean: 20.0, deviation: 5.0, cost: 402.2269)
}

test "a precision that's finer than the steps lets a split survive longer" {
  cases: List<(F64?, Text)> = [(0.1, "40.2227"), (1.0, "12.5917"), (none, "12.5917")]
  for (precision, crossing) in cases {
    answers = changepoints.sweep(waking, :spread, 3, 1.0, F64.infinity(), precision)
    expect answers.map(answer => answer.segmentation.splits()) == [[6], []]
    expect answers[1].penalties.from.to_fixed(4) == crossing
    expect changepoints.survivors(answers).map(split => split.strongest.to_fixed(4)) == [crossing]
  }
}

test "a change that's under the floor of a coarse precision isn't a split" {
  found = changepoints.segment(waking, :spread, 3, 5.0, precision: 6.0)
  expect found.splits() == []
  expect_spread(found.segments[0], mean: 0.0, deviation: 0.707107, cost: 2.0)
  expect changepoints.segment(waking, :spread, 3, 5.0).splits() == [6]
}

test "tiny values with a tiny precision cost what ordinary ones do" {
  (unit, precision) = each((1.0, 0.1), (1e-200, 1e-201))
  found = changepoints.segment(waking.map(x => x * unit), :spread, 3, 20.0, precision)
  expect found.splits() == [6]
  expect found.segments[0].cost == 0.0 and found.segments[1].cost.to_fixed(4) == "48.5405"
}

test "a change of level is found under any precision" {
  series = [1.0, 3.0, 2.0, 9.0, 11.0, 10.0, 13.0, 13.0]
  found = changepoints.segment(series, :level, 2, 20.0, precision: 100.0)
  expect found.segments.map(piece => (piece.start, piece.fit))
    == [(0, :level(2.0)), (3, :level(11.2))]
}

test "only a spread's answer depends on the precision" {
  (change, precision) = (each(Change.level, Change.slope, Change.rate), each(5e-324, 3.0, 1e100))
  for seed in 0..5 {
    series = samples.shifting(seed, 40)
    expect changepoints.segment(series, change, 2, 4.0, precision)
      == changepoints.segment(series, change, 2, 4.0)
    expect changepoints.sweep(series, change, 2, 0.0, 99.0, precision)
      == changepoints.sweep(series, change, 2, 0.0, 99.0)
  }
}

// Unlike `plain.is_close`, this tells a tiny number from 0.
fn has_same_digits(a: F64, b: F64) -> Bool { a.is_near(b, 1e-12 * b.abs()) }

test "with a precision, no reading elsewhere moves a segment's cost" {
  precision = each(1e-120, 1e-9, 0.1, 1.0, 4.0, 1e10, 1e12, 1e100)
  for seed in 0..30 {
    var rng = random.new(seed), series = samples.shifting(seed, 60)
    at = 1 + rng.below(59)
    series[at] = series[at - 1] + 10.0.powi(-rng.below(15))
    if seed % 3 == 0 { series[rng.below(60)] = 10.0.powi(rng.below(30)) }
    for piece in changepoints.segment(series, :spread, 5, F64(seed % 2 * 8), precision).segments {
      own = series[piece.start..piece.end]
      expect has_same_digits(piece.cost, plain.cost(own, :spread, 0, own.size, precision))
    }
  }
}

test "nor does a huge reading move the cost of tiny ones" {
  (unit, precision) = each((1e-205, 1e-197), (1e-220, 1e-100))
  (tiny, huge) = (waking.map(x => x * unit), List.filled(12, 1e100))
  found = changepoints.segment(tiny + huge, :spread, 12, 0.0, precision)
  expect found.splits() == [12]
  expect has_same_digits(found.segments[0].cost, 72.0 * (unit / precision).powi(2))
  expect found.segments[0] == changepoints.segment(tiny, :spread, 12, 0.0, precision).segments[0]
}

test "a precision of any size changes no mean or deviation" {
  (unit, precision) = (each(1e-300, 1e-100, 1.0, 1e90), each(5e-324, 1e-100, 1.0, 1e100))
  series = samples.shifting(1, 40).map(x => x * unit)
  whole = changepoints.segment(series, :spread, 40, 0.0, precision).segments[0]
  expect whole.fit == changepoints.segment(series, :spread, 40, 0.0).segments[0].fit
  expect 0.0 <= whole.cost < F64.infinity()
}

test "a precision is never taken to be under about 1e-298 of the largest value" {
  costs =
    [1e-297, 1e-299, 5e-324].map(q => changepoints.segment(waking, :spread, 12, 0.0, q).cost())
  expect has_same_digits(costs[0], 12.0 * (1.0 + 6.0.ln() + 594.0 * 10.0.ln()))
  expect costs[0] < costs[1] and costs[1] == costs[2]
}

// For these values the limit is so small that it has only a few bits.
test "a sweep agrees with segment where the precision is under that limit" {
  exponent = each(-84..-74)
  series = waking.map(x => x.ldexp(exponent))
  [first, second] = changepoints.sweep(series, :spread, 6, 1.0, F64.infinity(), precision: 5e-324)
    else panic("expected two answers")

  crossing = first.penalties.to
  for (penalty, answer) in [(crossing - 1e-6, first), (crossing + 1e-6, second)] {
    expect changepoints.segment(series, :spread, 6, penalty, precision: 5e-324)
      == answer.segmentation
  }
}
