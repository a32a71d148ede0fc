import ../tests/plain
import ../tests/samples
import ./model { Change, Stretch }

// Tries every start. It shares the package's costs, so it can take longer series than plain.tests.
fn unpruned_total<S: Stretch>(
  model: Model,
  series: [S.Reading],
  may_start: [Bool],
  min_size: Int,
  penalty: F64,
) -> F64 {
  var totals = List.filled(series.size + 1, F64.infinity())
  totals[0] = -penalty
  for start in 0..series.size {
    if start > 0 and not may_start[start] { continue }
    var stretch = S.single(series[start])
    for end in start + 1..=series.size {
      if end - start >= min_size {
        totals[end] = min(totals[end], totals[start] + penalty + model.cost(stretch.summary()))
      }

      if end < series.size { stretch = stretch.joined(S.single(series[end]), model) }
    }
  }

  totals[series.size]
}

test "skipping large blocks costs nothing" {
  set_time_limit(120s)
  (change, min_size, share) = (each(Change.all), each(1, 5, 130), each(1.0, 0.5, 0.03))
  for seed in 0..6 {
    series = samples.shifting(min_size + seed, 700)
    (model, may_start) = (Model(change, series), samples.starts(seed, 700, share))
    penalty = 3.0.powi(seed + 1)
    indexes = List.filled_by(series.size, at => at)
    splits = cheapest_cuts(model, indexes, series, may_start, min_size, penalty)
      .filter(at => 0 < at < series.size)
    expect splits.all(at => may_start[at])
    least = unpruned_total<Summary>(model, series, may_start, min_size, penalty)
    expect plain.is_close(plain.Case { series, change, min_size }.total(splits, penalty), least)
  }
}

test "nor does it for a slope across gaps" {
  set_time_limit(120s)
  (min_size, share) = (each(1, 5, 130), each(1.0, 0.5, 0.03))
  for seed in 0..6 {
    series = samples.shifting(min_size + seed, 1000)
    indexes = samples.indexes_with_gaps(seed, 1000)
    values = indexes.map(index => series[index])
    (model, penalty) = (Model(:slope, values), 3.0.powi(seed + 1))
    may_start = samples.starts(seed, values.size, share)
    cuts = cheapest_cuts(model, indexes, values, may_start, min_size, penalty)

    var total = penalty * F64(cuts.size - 2)
    for i in 1..cuts.size {
      (start, end) = (cuts[i - 1], cuts[i])
      total += plain.line(indexes[start..end], values[start..end]).1
    }

    expect plain.is_close(
      total,
      unpruned_total<Gapped>(model, points(indexes, values), may_start, min_size, penalty),
    )
  }
}

test "the starts before a clear change are discarded" {
  step = each(1, 20)
  series = List.filled_by(200, at => F64(at / 100 * 10 + at % 2))
  var search = Search<Tails<Summary>, Marked>(
    Tails<Summary>(Model(:level, series)),
    Marked(List.filled_by(200, at => at % step == 0)),
    series.size,
    5,
    10.0,
    F64.infinity(),
    proof_only(none),
  )
  for _ in series { search.advance(series) }
  expect search.first_hopeful.last() == 100
}
