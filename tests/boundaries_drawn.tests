// Draws series and boundaries, and checks the answers against the unpruned calculation over the
// cuts that those allow.
import changepoints { Change, Segmentation, Spikes, segment, sweep }
import random
import ./plain
import ./samples

const nan = F64.nan()

// A series in which NaN is missing, and how it may be cut.
data Case { series: List<F64>, change: Change, min_size: Int, boundaries: List<Int> }

// It has gaps if the seed is odd. The boundaries are in no order, and may repeat.
fn Case.of(values: [F64], change: Change, min_size: Int, seed: Int) -> Case {
  var rng = random.new(seed)
  count = values.size / [1, 3, 10][seed % 3]
  Case {
    series: samples.gapped_if_odd(seed, values),
    change,
    min_size,
    boundaries: List.filled_by(count, _ => rng.below(values.size + 1)),
  }
}

fn Case.search(self, penalty: F64) -> Segmentation {
  segment(@series, @change, @min_size, penalty, none, [nan], none, @boundaries)
}

fn Case.kept(self) -> List<Int> {
  List.filled_by(@series.size, at => at).filter(at => not @series[at].is_nan())
}

fn Case.parts(self, before: Int, after: Int) -> Bool { @boundaries.any(at => before < at <= after) }

// Tries every allowed start for every end, and returns the least total and its splits. Totals
// within `tie` go to fewer segments, and then to the earlier start.
fn Case.unpruned(self, penalty: F64, tie: F64 = 0.0) -> (F64, List<Int>) {
  indexes = @kept()
  values = indexes.map(at => @series[at])
  starts =
    List.filled_by(values.size, i => i).filter(i => i == 0 or @parts(indexes[i - 1], indexes[i]))

  var best = List.filled(values.size + 1, (F64.infinity(), List<Int>()))
  for end in starts + [values.size] {
    for start in starts.filter(start => end - start >= @min_size) {
      cost = if @change is :slope {
        plain.line(indexes[start..end], values[start..end]).1
      } else {
        plain.cost(values, @change, start, end)
      }

      (total, splits) = if start == 0 {
        (cost, List<Int>())
      } else {
        (best[start].0 + penalty + cost, best[start].1 + [indexes[start]])
      }

      saving = best[end].0 - total
      if saving > tie or (saving > -tie and splits.size < best[end].1.size) {
        best[end] = (total, splits)
      }
    }
  }

  best[values.size]
}

fn Case.expect_cheapest(self, found: Segmentation, penalty: F64) {
  expect plain.is_close(found.cost() + penalty * F64(found.splits().size), @unpruned(penalty).0)

  // Two kept readings with no boundary between them are in the same segment.
  indexes = @kept()
  for i in 1..indexes.size {
    (before, after) = (indexes[i - 1], indexes[i])
    expect @parts(before, after)
      or found.segments.any(piece => piece.start <= before and after < piece.end)
  }
}

test "the answer is the cheapest of those that the boundaries allow" {
  set_time_limit(120s)
  (change, min_size) = (each(Change.all), each(1, 2, 7, 20))
  for seed in 0..18 {
    given = Case.of(samples.shifting(min_size + seed, 120), change, min_size, seed)
    for penalty in [0.0, 4.0, 30.0] { given.expect_cheapest(given.search(penalty), penalty) }
  }
}

type Counts = List<u8> where 1 <= it.size <= 60

test "so it is for any counts" (counts: Counts, listed: [u8], change: Change, pick: u8, price: u8) {
  given = Case {
    series: counts.map(n => F64(n)),
    change,
    min_size: 1 + Int(pick) % min(counts.size, 6),
    boundaries: listed.map(at => Int(at) % (counts.size + 1)),
  }

  given.expect_cheapest(given.search(F64(price)), F64(price))
}

test "ties go to fewer segments, and then to the earliest split" {
  set_time_limit(120s)
  (change, min_size) = (each(Change.all), each(1, 2, 5))
  var rng = random.new(min_size)
  for seed in 0..36 {
    given = Case.of(List.filled_by(60, _ => F64(rng.below(2))), change, min_size, seed)
    for penalty in [0.0, 0.5, 2.0 / 3.0, 2.0 * 2.0.ln()] {
      expect given.search(penalty).splits() == given.unpruned(penalty, tie: 1e-10).1
    }
  }
}

// An answer that's cheapest at both ends of its range is cheapest all through it.
test "a sweep misses no allowed answer, and agrees with a search" {
  set_time_limit(120s)
  (change, min_size) = (each(Change.all), each(1, 2, 5))
  for seed in 0..12 {
    given = Case.of(samples.shifting(seed, 50), change, min_size, seed)
    for answer in sweep(
      given.series,
      change,
      min_size,
      0.0,
      1e7,
      none,
      [nan],
      none,
      given.boundaries,
    ) {
      (from, to) = (answer.penalties.from, answer.penalties.to)
      for penalty in [from, to] { given.expect_cheapest(answer.segmentation, penalty) }
      for penalty in [from, (from + to) / 2.0] {
        expect given.search(penalty) == answer.segmentation
      }
    }
  }
}

// A wild value's cost would hide any error in the total. But an answer that's the cheapest is also
// the cheapest between any two of its splits, so this checks each run of segments that has none.
test "the stretches that are searched again around wild values keep to the boundaries" {
  set_time_limit(120s)
  (change, min_size) = (each(Change.level, Change.slope, Change.rate), each(1, 3, 7))
  for seed in 0..36 {
    var rng = random.new(seed), values = samples.shifting(seed, 120)
    for _ in 0..=rng.below(5) { values[rng.below(120)] = 10.0.powi(4 + rng.below(96)) }
    given = Case.of(values, change, min_size, seed)
    for penalty in [0.0, 4.0] {
      found = given.search(penalty)
      given.expect_cheapest(found, penalty)
      for run in found.segments.split_where(
        piece => values[piece.start..piece.end].any(x => x > 1e3)
      ) {
        if run.is_empty() { continue }
        (from, to) = (run[0].start, run[run.size - 1].end)
        alone = Case {
          ..given,
          series: given.series[from..to],
          boundaries: given.boundaries.map(at => at - from),
        }

        total = run.sum(piece => piece.cost) + penalty * F64(run.size - 1)
        expect plain.is_close(total, alone.unpruned(penalty).0)
      }
    }
  }
}

const rule = Spikes { width: 2, height: 2.0 }

test "listing every index gives the same answer as giving no list" {
  (change, seed) = (each(Change.all), each(0..6))
  series = Case.of(samples.shifting(seed, 60), change, 3, seed).series
  all = List.filled_by(61, at => at)
  for listed in [all, all[1..60].reversed()] {
    expect segment(series, change, 3, 1.0, none, [nan], rule, listed)
      == segment(series, change, 3, 1.0, none, [nan], rule)
    expect sweep(series, change, 3, 0.0, 1e9, none, [nan], rule, listed)
      == sweep(series, change, 3, 0.0, 1e9, none, [nan], rule)
  }
}

test "listing just the splits of an answer gives that answer" {
  (change, min_size) = (each(Change.all), each(1, 3, 9))
  for seed in 0..10 {
    series = samples.shifting(seed, 200)
    found = segment(series, change, min_size, 8.0)
    expect segment(series, change, min_size, 8.0, boundaries: found.splits()) == found
  }
}

test "the answer is the same if the spikes are marked as missing instead" {
  change = each(Change.all)
  for seed in 0..12 {
    var given = Case.of(samples.shifting(seed, 60), change, 2, seed)
    found = segment(given.series, change, 2, 1.0, none, [nan], rule, given.boundaries)
    for reading in changepoints.left_out(given.series, [nan], rule) {
      given.series[reading.at] = nan
    }

    expect given.search(1.0) == found
  }
}
