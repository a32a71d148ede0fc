import ../tests/plain

fn fit_of(change: Change, values: [F64]) -> Fit {
  model = Model(change, values)
  model.fit(model.summarize(values))
}

fn cost_of(change: Change, values: [F64]) -> F64 {
  model = Model(change, values)
  model.cost(model.summarize(values))
}

expect fit_of(:level, [1.0, 2.0, 6.0]) == :level(3.0)
expect fit_of(:spread, [3.0, 7.0]) == :spread(Scatter { mean: 5.0, deviation: 2.0 })
expect fit_of(:slope, [10.0, 8.0, 6.0, 4.0]) == :slope(Line { first: 10.0, slope: -2.0 })
expect fit_of(:slope, [5.0]) == :slope(Line { first: 5.0, slope: 0.0 })
expect fit_of(:rate, [0.0, 0.0, 3.0, 5.0]) == :rate(2.0)

test "two stretches join to the textbook's cost" (change: Change, left: [u8], right: [u8]) {
  if left.is_empty() or right.is_empty() { return }
  series = (left + right).map(n => F64(n))
  model = Model(change, series)
  (first, second) = (model.summarize(series[..left.size]), model.summarize(series[left.size..]))
  joined = model.cost(model.join(first, second))
  expect plain.is_close(joined, plain.cost(series, change, 0, series.size))

  // The search's pruning rests on this.
  expect joined >= (model.cost(first) + model.cost(second)) * (1.0 - 1e-13)
}

test "a constant run costs exactly nothing" {
  expect cost_of(each(Change.all), List.filled(50, each(0.0, 0.1, 7e99))) == 0.0
}

test "a large offset changes no cost" {
  change = each(Change.level, Change.spread, Change.slope)
  values = [3.0, 1.0, 4.0, 1.0, 5.0, 9.0, 2.0]
  expect cost_of(change, values.map(x => x + 1e15)) == cost_of(change, values)
}

test "a steep trend doesn't drown the noise around it" {
  noise = List.filled_by(5000, at => F64(at * at % 7))
  steep = List.filled_by(5000, at => noise[at] + 1e6 * F64(at))
  expect (cost_of(:slope, steep) / cost_of(:slope, noise)).is_near(1.0, 1e-6)
}

test "a small difference between large counts keeps its digits" {
  expect (cost_of(:rate, [1e12 - 1.0, 1e12 + 1.0]) / 2e-12).is_near(1.0, 1e-12)
}

test "values of very different sizes have a finite cost" {
  values = [0.0, 5e-324, 1e-200, 1e100, 0.0]
  expect 0.0 < cost_of(each(Change.all), values) < F64.infinity()
}
