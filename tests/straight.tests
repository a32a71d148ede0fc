// Checks that a line that's straight apart from the rounding of its values is never split.
import changepoints { Spikes, segment, survivors, sweep }
import random
import ./plain
import ./samples

const nan = F64.nan()
const tenths = [0.1, 0.2, 0.3, 0.4, 0.5, 0.6, 0.7, 0.8, 0.9, 1.0, 1.1, 1.2]

test "a line of tenths is one segment at any penalty" {
  missing = [each(nan, 0.5)]
  expect segment(tenths, :slope, 3, 0.0, missing: missing).splits() == []
  answers = sweep(tenths, :slope, 3, 0.0, F64.infinity(), missing: missing)
  expect answers.size == 1 and survivors(answers) == []
}

test "so is a long one" {
  (size, first) = each((50_000, 0.0), (1000, 20.0))
  expect segment(List.filled_by(size, i => first + 0.1 * F64(i)), :slope, 10, 0.0).segments.size
    == 1
}

test "a small real change in a line is still found" {
  nudged = List.filled_by(12, i => tenths[i] + if i >= 6 { 0.000000001 } else { 0.0 })
  expect segment(nudged, :slope, 3, 1e-24).splits() == [6]

  large = List.filled_by(12, i => 1e15 + F64(if i >= 6 { i + 10 } else { i }))
  expect segment(large, :slope, 3, 0.0).splits() == [6]
}

test "a bump of 3 F64 steps is still a straight line, and one of 4 isn't" {
  var series = List.filled_by(9, i => F64((1 << 52) + 10 * i))
  series[4] += 3.0
  expect segment(series, :slope, 1, 0.0).segments.map(piece => piece.cost.to_fixed(4)) == ["8.0000"]

  series[4] += 1.0
  expect segment(series, :slope, 1, 0.0).segments.map(piece => (piece.start, piece.cost))
    == [(0, 0.0), (3, 0.0), (5, 0.0)]
}

test "a spike doesn't bend a straight line" {
  series = tenths.map(value => if value == 0.6 { 50.0 } else { value })
  spikes = Spikes { width: 2, height: 5.0 }
  found = segment(series, :slope, 3, 0.0, spikes: spikes, boundaries: [3, 7])
  expect found.segments.map(piece => piece.readings) == [11]
  expect found.segments[0].fit is :slope(line)
    and (line.first.round_to(4), line.slope.round_to(4)) == (0.1, 0.1)

  answers = sweep(series, :slope, 3, 0.0, F64.infinity(), spikes: spikes, boundaries: [3, 7])
  expect answers.map(answer => answer.segmentation) == [found] and survivors(answers) == []
}

// A line of any size and direction, which may cross 0. It has gaps if the seed is odd.
fn rounded_line(seed: Int) -> List<F64> {
  var rng = random.new(seed)
  (size, unit) = (20 + rng.below(200), 10.0.powi(rng.below(170) - 90))
  slope = unit * rng.normal()
  first = [0.0, -slope * F64(size) * rng.float(), unit * 10.0.powi(rng.below(17))][seed % 3]
  samples.gapped_if_odd(seed, List.filled_by(size, at => first + slope * F64(at)))
}

test "no line is split for the rounding of its values" {
  for seed in 0..600 {
    series = rounded_line(seed)
    expect (seed, segment(series, :slope, 1 + seed % 5, 0.0, missing: [nan]).splits()) == (seed, [])
    expect sweep(series, :slope, 1, 0.0, F64.infinity(), missing: [nan]).size == 1
  }
}

test "but any line is split if one reading is 2e-15 of the largest off it" {
  for seed in 0..600 {
    var series = rounded_line(seed)
    kept = plain.present(series)
    largest = kept.map(at => series[at].abs()).max() else panic("some readings are kept")
    series[kept[kept.size / 2]] += 2e-15 * largest
    expect segment(series, :slope, 1, 0.0, missing: [nan]).segments.size > 1
  }
}
