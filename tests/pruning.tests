// Checks the pruned search against the unpruned calculation.
import changepoints { Change }
import random
import ./compare { expect_cheapest_around_wild }
import ./plain { Case }
import ./samples

fn expect_cheapest_search(given: Case, penalty: F64) {
  compare.expect_cheapest(given, compare.search(given, penalty), penalty)
}

// The plain version takes cubic time.
type Counts = List<u8> where it.size <= 100

test "pruning costs nothing on any counts" (counts: Counts, change: Change, pick: u8, penalty: u8) {
  if counts.is_empty() { return }
  min_size = 1 + Int(pick) % min(counts.size, 6)
  expect_cheapest_search(Case { series: counts.map(n => F64(n)), change, min_size }, F64(penalty))
}

test "pruning costs nothing on series that shift" {
  set_time_limit(120s)
  (change, min_size) = (each(Change.all), each(1, 2, 3, 7, 20))
  for seed in 0..20 {
    series = samples.shifting(100 * min_size + seed, 60 + 5 * seed)
    for penalty in [0.0, 0.7, 4.0, 15.0, 80.0] {
      expect_cheapest_search(Case { series, change, min_size }, penalty)
    }
  }
}

test "pruning costs nothing at a precision that's finer or coarser than the steps" {
  set_time_limit(120s)
  (precision, min_size) = (each(1e-9, 0.1, 1.0, 4.0, 30.0), each(1, 2, 7))
  for seed in 0..12 {
    series = samples.shifting(seed, 80)
    for penalty in [0.0, 4.0, 20.0] {
      expect_cheapest_search(Case { series, change: :spread, min_size, precision }, penalty)
    }
  }
}

test "pruning costs nothing under a large offset" {
  set_time_limit(120s)
  (change, min_size) = (each(Change.all), each(1, 2, 7))
  for seed in 0..14 {
    // Large counts have a noise of about their square root.
    offset = 10.0.powi(if change is :rate { 4 + seed / 2 } else { 9 + seed / 2 })
    scale = if change is :rate { offset.sqrt() } else { 1.0 }
    series = samples.shifting(seed, 70).map(x => offset + scale * x)
    for penalty in [0.0, 4.0, 20.0] {
      expect_cheapest_search(Case { series, change, min_size }, penalty)
    }
  }
}

test "pruning costs nothing when the offset jumps" {
  set_time_limit(120s)
  (change, min_size) = (each(Change.all), each(1, 2, 7))
  for seed in 0..14 {
    var series = samples.shifting(seed, 70)
    for edit x in series[15 + 3 * seed..] { x += 10.0.powi(2 + seed) }
    for penalty in [0.0, 4.0, 20.0] {
      expect_cheapest_search(Case { series, change, min_size }, penalty)
    }
  }
}

test "pruning costs nothing around fill values" {
  set_time_limit(120s)
  (change, min_size) = (each(Change.all), each(1, 3, 7))
  for seed in 0..16 {
    var rng = random.new(seed), series = samples.shifting(seed, 80)
    for _ in 0..=rng.below(4) {
      series[rng.below(80)] = [65535.0, 4294967295.0, 3.4e38, 1e100][seed % 4]
    }

    for penalty in [0.0, 4.0, 20.0] {
      expect_cheapest_around_wild(Case { series, change, min_size }, penalty)
    }
  }
}

test "pruning costs nothing around wild values of different sizes" {
  set_time_limit(120s)
  (change, min_size) = (each(Change.all), each(1, 3, 7))
  for seed in 0..40 {
    var rng = random.new(seed), series = samples.shifting(seed, 80)
    for _ in 0..=rng.below(6) { series[rng.below(80)] = 10.0.powi(4 + rng.below(96)) }
    for penalty in [0.0, 4.0, 20.0] {
      expect_cheapest_around_wild(Case { series, change, min_size }, penalty)
    }
  }
}

test "no number of wild values of any sizes hides a change between them or after them" {
  set_time_limit(120s)
  (change, min_size) = (each(Change.level, Change.slope, Change.rate), each(3, 7))
  for seed in 0..30 {
    // Each 100 values have a wild one at 20, and a clear step at 60.
    var rng = random.new(seed), series = List<F64>()
    for _ in 0..=seed {
      var stretch = List.filled_by(100, at => rng.float() + if at < 60 { 0.0 } else { 50.0 })
      stretch[20] = 10.0.powi(4 + rng.below(96))
      series.append(stretch)
    }

    for penalty in [0.0, 20.0] {
      splits = changepoints.segment(series, change, min_size, penalty).splits()
      expect splits.count(at => at % 100 == 60) == seed + 1
    }
  }
}

test "searching again doesn't move a wild value's segment away from the splits chosen for it" {
  before = "5575655564666566857647757777777788888888899999888777665554"
  after = "433322211100011122233"
  series = before.bytes.map(digit => F64(digit - '0'))
    + [1e21]
    + after.bytes.map(digit => F64(digit - '0'))
  expect_cheapest_around_wild(Case { series, change: :rate, min_size: 7 }, 0.0)
}

test "pruning costs nothing around a wild value among flat runs" {
  set_time_limit(120s)
  (change, min_size) = (each(Change.all), each(3, 5))
  for seed in 0..150 {
    var rng = random.new(seed), series = List<F64>()
    while series.size < 50 {
      series.grow_by(1 + rng.below(min_size + 1), F64(rng.below(10)))
    }

    series[rng.below(50)] = 10.0.powi(20 + rng.below(80))
    expect_cheapest_around_wild(Case { series, change, min_size }, 0.0)
  }
}
