// Draws series with gaps and spikes. It checks that what's left out has no say, and that the kept
// readings are cut in the cheapest way.
import changepoints { Change, Spikes }
import random
import ./compare
import ./plain { Case }
import ./samples { keeping }

const nan = F64.nan()

// A shifting series with gaps, and about one spike in 20.
fn dirty(seed: Int, size: Size, marker: F64) -> List<F64> {
  var rng = random.new(seed)
  spiky = samples.shifting(seed, size).map(x => if rng.chance(0.05) { x + 1e3 } else { x })
  keeping(spiky, samples.indexes_with_gaps(seed, size), marker)
}

const rule = Spikes { width: 2, height: 4.0 }

test "the answer is the same whichever listed value marks a gap" {
  set_time_limit(120s)
  (change, marker) = (each(Change.all), each(-999.0, 5e-324, 1e100, F64.infinity()))
  (spikes, precision): (Spikes?, F64?) = each((none, none), (rule, none), (rule, 5e-324))
  for seed in 0..4 {
    (series, other) = (dirty(seed, 60, nan), dirty(seed, 60, marker))
    expect changepoints.sweep(other, change, 3, 0.0, 1e9, precision, [marker], spikes)
      == changepoints.sweep(series, change, 3, 0.0, 1e9, precision, [nan], spikes)
    expect changepoints.segment(other, change, 3, 4.0, precision, [marker], spikes)
      == changepoints.segment(series, change, 3, 4.0, precision, [nan], spikes)
  }
}

test "the answer is the same if the spikes are marked as missing instead" {
  change = each(Change.all)
  for seed in 0..10 {
    series = dirty(seed, 60, nan)
    var marked = copy series
    for reading in changepoints.left_out(series, [nan], rule) { marked[reading.at] = nan }
    expect changepoints.sweep(marked, change, 3, 0.0, 1e9, none, [nan])
      == changepoints.sweep(series, change, 3, 0.0, 1e9, none, [nan], rule)
    expect changepoints.segment(marked, change, 3, 4.0, none, [nan])
      == changepoints.segment(series, change, 3, 4.0, none, [nan], rule)
  }
}

test "settings that leave nothing out change nothing" {
  (change, series) = (each(Change.all), samples.shifting(each(0..3), 60))
  expect changepoints.segment(series, change, 3, 4.0, none, [nan], Spikes { width: 2, height: 1e3 })
    == changepoints.segment(series, change, 3, 4.0)
}

test "but for a slope, the answer is that of the kept readings by themselves" {
  (change, min_size) = (each(Change.level, Change.spread, Change.rate), each(1, 2, 7))
  for seed in 0..20 {
    (series, indexes) = (samples.shifting(seed, 100), samples.indexes_with_gaps(seed, 100))
    penalty = F64(seed % 4 * 2)
    found = changepoints.segment(keeping(series, indexes), change, min_size, penalty, none, [nan])
    alone = changepoints.segment(indexes.map(at => series[at]), change, min_size, penalty)
    expect found.splits() == alone.splits().map(split => indexes[split])
    expect found.segments.map(piece => (piece.readings, piece.fit, piece.cost))
      == alone.segments.map(piece => (piece.end - piece.start, piece.fit, piece.cost))
  }
}

test "a slope's segments have the textbook's lines, and are the cheapest" {
  set_time_limit(120s)
  (min_size, offset) = (each(1, 2, 3, 7), each(0.0, 1e12))
  for seed in 0..12 {
    indexes = samples.indexes_with_gaps(seed, 90)
    series = keeping(samples.shifting(seed, 90).map(x => x + offset), indexes)
    penalty = [0.0, 0.7, 4.0, 30.0][seed % 4]
    found = changepoints.segment(series, :slope, min_size, penalty, missing: [nan])
    compare.expect_cheapest(Case { series, change: :slope, min_size }, found, penalty)

    for piece in found.segments {
      own = indexes.filter(at => piece.start <= at < piece.end)
      (line, cost) = plain.line(own, own.map(at => series[at]))
      expect piece.readings == own.size and plain.is_close(piece.cost, cost)
      expect piece.fit is :slope(fit)
        and plain.is_close(fit.slope, line.slope)
        and plain.is_close(fit.first, line.first - line.slope * F64(own[0] - piece.start))
    }
  }
}

test "a slope's ties go to fewer segments, and then to the earliest split" {
  set_time_limit(120s)
  min_size = each(1, 2, 3, 5)
  var rng = random.new(min_size)
  for round in 0..60 {
    // A trend changes no cost, but it does change the rounding.
    counts = List.filled_by(50, at => F64(rng.below(2 + round % 2) + round % 3 * 7 * at))
    series = keeping(counts, samples.indexes_with_gaps(round, 50))
    for penalty in [0.0, 1.0 / 6.0, 0.5, 9.0 / 14.0, 2.0 / 3.0] {
      expect changepoints.segment(series, :slope, min_size, penalty, missing: [nan]).splits()
        == Case { series, change: :slope, min_size }.unpruned(penalty, tie: 1e-10).splits
    }
  }
}

test "gaps don't split a straight line, or equal readings, even at a penalty of 0" {
  (change, rise) = each((Change.slope, 3.0), (Change.slope, -0.25), (each(Change.all), 0.0))
  for seed in 0..5 {
    line = List.filled_by(2000, at => 7.0 + rise * F64(at))
    series = keeping(line, samples.indexes_with_gaps(seed, 2000).filter(at => at / 168 != 5))
    expect changepoints.segment(series, change, 1 + seed, 0.0, missing: [nan]).splits() == []
    expect changepoints.sweep(series, change, 1 + seed, 0.0, 9.0, missing: [nan]).size == 1
  }
}

test "a wild value doesn't hide a change of slope across gaps" {
  var values = List.filled_by(200, at => if at < 150 { F64(at) } else { 900.0 - F64(at) })
  values[10] = each(4294967295.0, 3.4e38, 1e100)
  values[40] = 1e20
  series = keeping(values, List.filled_by(200, at => at).filter(at => at % 7 > 1))
  expect changepoints.segment(series, :slope, 5, 1.0, missing: [nan]).splits().last() == 150
}

// An answer that's cheapest at both ends of its range is cheapest all through it.
test "a sweep agrees with a search, and misses no answer" {
  set_time_limit(120s)
  (change, min_size) = (each(Change.all), each(1, 2, 5))
  for seed in 0..8 {
    series = dirty(seed, 60, nan)
    for answer in changepoints.sweep(series, change, min_size, 0.0, 1e7, none, [nan], rule) {
      (from, to, found) = (answer.penalties.from, answer.penalties.to, answer.segmentation)
      for penalty in [from, (from + to) / 2.0] {
        expect changepoints.segment(series, change, min_size, penalty, none, [nan], rule) == found
      }

      next = changepoints.segment(series, change, min_size, to, none, [nan], rule)
      extra_splits = F64(found.segments.size - next.segments.size)
      expect plain.is_close(found.cost() + to * extra_splits, next.cost())
    }
  }
}

type Readings = List<F64> where it.size <= 30

test "any values give finite costs or a refusal" (series: Readings, change: Change, width: u8) {
  bad = series.filter(x => not (x.abs() <= 1e100) or (change is :rate and x < 0.0))
  spikes = Spikes { width: 1 + Int(width) % 4, height: 1e50 }
  kept = series.size - changepoints.left_out(series, bad, spikes).size
  if kept == 0 {
    expect changepoints.segment(series, change, 1, 0.0, none, bad, spikes) fails problem
      and problem == if series.is_empty() { :series_too_short } else { :too_few_readings }
    return
  }

  for answer in changepoints.sweep(series, change, 1, 0.0, F64.infinity(), none, bad, spikes) {
    expect answer.segmentation.segments.all(piece => 0.0 <= piece.cost < F64.infinity())
    expect answer.segmentation.segments.sum(piece => piece.readings) == kept
  }
}
