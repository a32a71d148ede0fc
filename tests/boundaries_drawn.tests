// Draws series and boundaries, and checks the answers against the unpruned calculation over the
// cuts that those allow.
import changepoints { Change, Spikes, segment, sweep }
import random
import ./compare { expect_cheapest, search }
import ./plain { Case }
import ./samples

const nan = F64.nan()

// It has gaps if the seed is odd. The boundaries are in no order, and may repeat.
fn drawn_case(values: [F64], change: Change, min_size: Int, seed: Int) -> Case {
  var rng = random.new(seed)
  count = values.size / [1, 3, 10][seed % 3]
  Case {
    series: samples.gapped_if_odd(seed, values),
    change,
    min_size,
    boundaries: List.filled_by(count, _ => rng.below(values.size + 1)),
  }
}

test "the answer is the cheapest of those that the boundaries allow" {
  set_time_limit(120s)
  (change, min_size) = (each(Change.all), each(1, 2, 7, 20))
  for seed in 0..18 {
    given = drawn_case(samples.shifting(min_size + seed, 120), change, min_size, seed)
    for penalty in [0.0, 4.0, 30.0] { expect_cheapest(given, search(given, penalty), penalty) }
  }
}

type Counts = List<u8> where 1 <= it.size <= 60

test "so it is for any counts" (counts: Counts, listed: [u8], change: Change, pick: u8, price: u8) {
  given = Case {
    series: counts.map(n => F64(n)),
    change,
    min_size: 1 + Int(pick) % min(counts.size, 6),
    boundaries: listed.map(at => Int(at) % (counts.size + 1)),
  }

  expect_cheapest(given, search(given, F64(price)), F64(price))
}

test "ties go to fewer segments, and then to the earliest split" {
  set_time_limit(120s)
  (change, min_size) = (each(Change.all), each(1, 2, 5))
  var rng = random.new(min_size)
  for seed in 0..36 {
    given = drawn_case(List.filled_by(60, _ => F64(rng.below(2))), change, min_size, seed)
    for penalty in [0.0, 0.5, 2.0 / 3.0, 2.0 * 2.0.ln()] {
      expect search(given, penalty).splits() == given.unpruned(penalty, tie: 1e-10).splits
    }
  }
}

test "a sweep misses no allowed answer, and agrees with a search" {
  set_time_limit(120s)
  (change, min_size) = (each(Change.all), each(1, 2, 5))
  for seed in 0..12 {
    compare.expect_complete_sweep(drawn_case(samples.shifting(seed, 50), change, min_size, seed))
  }
}

test "the stretches that are searched again around wild values keep to the boundaries" {
  set_time_limit(120s)
  (change, min_size) = (each(Change.level, Change.slope, Change.rate), each(1, 3, 7))
  for seed in 0..36 {
    var rng = random.new(seed), values = samples.shifting(seed, 120)
    for _ in 0..=rng.below(5) { values[rng.below(120)] = 10.0.powi(4 + rng.below(96)) }
    given = drawn_case(values, change, min_size, seed)
    for penalty in [0.0, 4.0] { compare.expect_cheapest_around_wild(given, penalty) }
  }
}

const rule = Spikes { width: 2, height: 2.0 }

test "listing every index gives the same answer as giving no list" {
  (change, seed) = (each(Change.all), each(0..6))
  series = drawn_case(samples.shifting(seed, 60), change, 3, seed).series
  all = List.filled_by(61, at => at)
  for listed in [all, all[1..60].reversed()] {
    expect segment(series, change, 3, 1.0, none, [nan], rule, listed)
      == segment(series, change, 3, 1.0, none, [nan], rule)
    expect sweep(series, change, 3, 0.0, 1e9, none, [nan], rule, listed)
      == sweep(series, change, 3, 0.0, 1e9, none, [nan], rule)
  }
}

test "listing just the splits of an answer gives that answer" {
  (change, min_size) = (each(Change.all), each(1, 3, 9))
  for seed in 0..10 {
    series = samples.shifting(seed, 200)
    found = segment(series, change, min_size, 8.0)
    expect segment(series, change, min_size, 8.0, boundaries: found.splits()) == found
  }
}

test "the answer is the same if the spikes are marked as missing instead" {
  change = each(Change.all)
  for seed in 0..12 {
    var given = drawn_case(samples.shifting(seed, 60), change, 2, seed)
    found = segment(given.series, change, 2, 1.0, none, [nan], rule, given.boundaries)
    for reading in changepoints.left_out(given.series, [nan], rule) {
      given.series[reading.at] = nan
    }

    expect search(given, 1.0) == found
  }
}
