// Checks that a steep trend changes neither a slope's splits nor its costs.
import changepoints { Segmentation, segment, survivors, sweep }
import random
import ./samples

const nan = F64.nan()

// The times of frames in whole ticks.
fn frames(count: Size, ticks_a_second: Int, frames_a_second: Int) -> List<F64> {
  List.filled_by(count, i => F64(i * ticks_a_second / frames_a_second))
}

fn an_hour() -> List<F64> { frames(108_000, 1_000_000_000, 30) }

fn starts_and_costs(found: Segmentation) -> List<(Int, Text)> {
  found.segments.map(piece => (piece.start, piece.cost.to_fixed(1)))
}

test "an hour of steady frames in nanoseconds is one segment" {
  set_time_limit(120s)
  penalty = each(4.0, 50.0, 90_000.0, 1_000_000.0)
  expect starts_and_costs(segment(an_hour(), :slope, 10, penalty)) == [(0, "8000.0")]
}

test "so it is with some of them missing" {
  set_time_limit(120s)
  var series = an_hour()
  for at in 99..series.size by 100 { series[at] = nan }
  penalty = each(4.0, 50.0, 90_000.0, 1_000_000.0)
  expect starts_and_costs(segment(series, :slope, 10, penalty, missing: [nan])) == [(0, "7920.0")]
}

test "so is an hour at three frames a second" {
  expect starts_and_costs(segment(frames(10_800, 1_000_000_000, 3), :slope, 10, 5.0))
    == [(0, "800.0")]
}

test "a delay of one nanosecond is the only survivor" {
  set_time_limit(120s)
  var series = an_hour()
  for edit time in series[100_000..] { time += 1.0 }
  found = survivors(sweep(series, :slope, 10, 50.0, F64.infinity()))
  expect found.map(split => (split.at, split.strongest.to_fixed(1))) == [(100_000, "5882.8")]
}

test "a change from 30 frames a second to 24 is the only split" {
  set_time_limit(120s)
  series = frames(54_000, 1_000_000_000, 30)
    + frames(54_000, 1_000_000_000, 24).map(time => 1_801_000_000_000.0 + time)
  expect starts_and_costs(segment(series, :slope, 10, 50.0)) == [(0, "4000.0"), (54_000, "4000.0")]
}

// Every value is whole and under 2^50, so it stays exact.
test "adding a straight line of any steepness changes no split and no cost" {
  set_time_limit(120s)
  (has_gaps, min_size, penalty) = (each(false, true), each(1, 3, 10), each(0.0, 5.0, 1e4))
  for seed in 0..39 {
    var rng = random.new(seed)
    places = if has_gaps {
      samples.indexes_with_gaps(seed, 300)
    } else {
      List.filled_by(300, i => i)
    }

    // With gaps, the slope is a number of thirds. Some series have a steep bend of their own.
    stride = if has_gaps { 3 } else { 1 }
    indexes = places.map(place => stride * place)
    size = indexes[indexes.size - 1] + 1
    (noise, bend) = (samples.shifting(seed, 300), F64(rng.below(2) * rng.below(1 << seed)))
    values =
      List.filled_by(size, at => noise[at / stride].round() + bend * F64(max(at / stride - 150, 0)))
    rise = rng.below(16 << seed) / 2 - (4 << seed)
    offset = rng.below(1 << 48) * rng.below(2)
    tilted = List.filled_by(size, at => values[at] + F64(offset + rise * (at / stride)))

    expected = segment(samples.keeping(values, indexes), :slope, min_size, penalty, missing: [nan])
    found = segment(samples.keeping(tilted, indexes), :slope, min_size, penalty, missing: [nan])
    expect (seed, found.splits()) == (seed, expected.splits())
    for i, piece in expected.segments {
      expect found.segments[i].cost.is_near(piece.cost, 1e-12 * piece.cost)
    }
  }
}
