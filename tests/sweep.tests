import changepoints { Change }
import random
import ./compare { expect_complete_sweep }
import ./plain { Case }
import ./samples

test "a sweep misses no answer on series that shift" {
  set_time_limit(120s)
  (change, min_size) = (each(Change.all), each(1, 2, 5))
  for seed in 0..15 {
    expect_complete_sweep(Case { series: samples.shifting(seed, 40), change, min_size })
  }
}

test "a sweep misses no answer at a given precision" {
  set_time_limit(120s)
  (precision, min_size) = (each(1e-9, 0.1, 1.0, 4.0, 30.0), each(1, 2, 5))
  for seed in 0..10 {
    series = samples.shifting(seed, 40)
    expect_complete_sweep(Case { series, change: :spread, min_size, precision })
  }
}

// Few values make many ties, and the plain version is too slow for a long series.
type Count = u8 where it <= 4
type Counts = List<Count> where 1 <= it.size <= 30

test "a sweep misses no answer on any small counts" (counts: Counts, change: Change, pick: u8) {
  min_size = 1 + Int(pick) % min(counts.size, 4)
  expect_complete_sweep(Case { series: counts.map(n => F64(n)), change, min_size })
}

test "a split's ranges are the penalties that give it" (counts: Counts, change: Change) {
  series = counts.map(n => F64(n))
  found = changepoints.survivors(changepoints.sweep(series, change, 1, 0.0, F64.infinity()))
  for quarters in 0..40 {
    penalty = F64(quarters) / 4.0 + 0.001
    alive = found.filter(split => split.ranges.any(range => range.from <= penalty < range.to))
    expect alive.map(split => split.at).sorted()
      == changepoints.segment(series, change, 1, penalty).splits()
  }
}

test "survivors tell splits apart wherever a sweep ends" (counts: Counts, change: Change) {
  series = counts.map(n => F64(n))
  for ending in changepoints.sweep(series, change, 1, 0.0, F64.infinity()) {
    answers = changepoints.sweep(series, change, 1, 0.0, ending.penalties.from)
    found = changepoints.survivors(answers)
    last_answers = found.filter_map(split => {
      answers.find_last_where(answer => answer.segmentation.splits().has(split.at))
    })

    expect last_answers.reversed().is_sorted()

    lasting = ending.segmentation.splits()
    for kept in found.filter(split => lasting.has(split.at)) {
      expect found.all(split => lasting.has(split.at) or split.ranges != kept.ranges)
    }
  }
}

test "a sweep misses no answer under a large offset" {
  set_time_limit(120s)
  (change, min_size) = (each(Change.all), each(1, 3))
  for seed in 0..6 {
    // Large counts have a noise of about their square root.
    (offset, scale) = if change is :rate { (1e8, 1e4) } else { (1e12, 1.0) }
    series = samples.shifting(seed, 40).map(x => offset + scale * x)
    expect_complete_sweep(Case { series, change, min_size })
  }
}

// Rounding may decide which neighbors share a wild value's segment. So here the wild values are in
// a quiet stretch that's far above the rest, where that choice can't move any other split.
test "wild values in one stretch change none of a sweep's answers for another" {
  set_time_limit(120s)
  (change, min_size) = (each(Change.level, Change.slope, Change.rate), each(3, 5, 7))
  for seed in 0..12 {
    var rng = random.new(seed), quiet = List.filled_by(200, _ => 1e4 + 0.01 * rng.float())
    for at in 20..200 by 30 {
      quiet[at] = [4294967295.0, 3.4e38, 10.0.powi(8 + rng.below(92))][seed % 3]
    }

    ordinary = samples.shifting(seed, 60)
    alone = changepoints.sweep(ordinary, change, min_size, 0.1, 1000.0)
    joined = changepoints.sweep(quiet + ordinary, change, min_size, 0.1, 1000.0)
    expect joined.size == alone.size
    for i, answer in joined {
      expect answer.segmentation.splits().map(at => at - quiet.size).filter(at => at > 0)
        == alone[i].segmentation.splits()
      expect (answer.penalties.from / alone[i].penalties.from).is_near(1.0, 2e-5)
    }
  }
}
