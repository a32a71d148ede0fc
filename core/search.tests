import ../tests/plain
import ../tests/samples
import ./model { Change }

// Tries every start. It shares the package's costs, so it can take longer series than plain.tests.
fn unpruned_total(model: Model, series: [F64], min_size: Int, penalty: F64) -> F64 {
  var totals = List.filled(series.size + 1, F64.infinity())
  totals[0] = -penalty
  for start in 0..series.size {
    var summary = Summary.of(series[start])
    for end in start + 1..=series.size {
      if end - start >= min_size {
        totals[end] = min(totals[end], totals[start] + penalty + model.cost(summary))
      }

      if end < series.size { summary = model.join(summary, Summary.of(series[end])) }
    }
  }

  totals[series.size]
}

test "skipping large blocks costs nothing" {
  set_time_limit(120s)
  (change, min_size) = (each(Change.all), each(1, 5, 130))
  for seed in 0..6 {
    series = samples.shifting(min_size + seed, 700)
    model = Model(change, series)
    penalty = 3.0.powi(seed + 1)
    splits = cheapest_borders(model, series, min_size, penalty).filter(at => 0 < at < series.size)
    least = unpruned_total(model, series, min_size, penalty)
    expect plain.is_close(plain.total(series, change, splits, penalty), least)
  }
}

test "the starts before a clear change are discarded" {
  series = List.filled_by(200, at => F64(at / 100 * 10 + at % 2))
  var search = Search<Tails>(
    Tails(Model(:level, series)),
    series.size,
    5,
    10.0,
    F64.infinity(),
    proof_only(none),
  )
  for _ in series { search.advance(series) }
  expect search.first_hopeful.last() == 100
}
