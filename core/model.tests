import ../tests/plain

fn fit_of(change: Change, values: [F64]) -> Fit {
  model = Model(change, values)
  model.fit(model.summarize<Summary>(values))
}

fn cost_of(change: Change, values: [F64]) -> F64 {
  model = Model(change, values)
  model.cost(model.summarize<Summary>(values))
}

expect fit_of(:level, [1.0, 2.0, 6.0]) == :level(3.0)
expect fit_of(:spread, [3.0, 7.0]) == :spread(Scatter { mean: 5.0, deviation: 2.0 })
expect fit_of(:slope, [10.0, 8.0, 6.0, 4.0]) == :slope(Line { first: 10.0, slope: -2.0 })
expect fit_of(:slope, [5.0]) == :slope(Line { first: 5.0, slope: 0.0 })
expect fit_of(:rate, [0.0, 0.0, 3.0, 5.0]) == :rate(2.0)

test "two stretches join to the textbook's cost" (change: Change, left: [u8], right: [u8]) {
  if left.is_empty() or right.is_empty() { return }
  series = (left + right).map(n => F64(n))
  model = Model(change, series)
  (first, second) =
    (model.summarize<Summary>(series[..left.size]), model.summarize<Summary>(series[left.size..]))
  joined = model.cost(model.join(first, second))
  expect plain.is_close(joined, plain.cost(series, change, 0, series.size))

  // The search's pruning rests on this.
  expect joined >= (model.cost(first) + model.cost(second)) * (1.0 - 1e-13)
}

test "a constant run costs exactly nothing" {
  expect cost_of(each(Change.all), List.filled(50, each(0.0, 0.1, 7e99))) == 0.0
}

test "a large offset changes no cost" {
  change = each(Change.level, Change.spread, Change.slope)
  values = [3.0, 1.0, 4.0, 1.0, 5.0, 9.0, 2.0]
  expect cost_of(change, values.map(x => x + 1e15)) == cost_of(change, values)
}

test "a steep trend doesn't drown the noise around it" {
  noise = List.filled_by(5000, at => F64(at * at % 7))
  steep = List.filled_by(5000, at => noise[at] + 1e6 * F64(at))
  expect (cost_of(:slope, steep) / cost_of(:slope, noise)).is_near(1.0, 1e-6)
}

test "a small difference between large counts keeps its digits" {
  expect (cost_of(:rate, [1e12 - 1.0, 1e12 + 1.0]) / 2e-12).is_near(1.0, 1e-12)
}

test "values of very different sizes have a finite cost" {
  values = [0.0, 5e-324, 1e-200, 1e100, 0.0]
  expect 0.0 < cost_of(each(Change.all), values) < F64.infinity()
}

fn gapped(points: [Point]) -> Gapped { Model.slope.summarize<Gapped>(points) }

// Each step is a gap, and the value after it.
fn points_of(steps: [(u8, u8)]) -> List<Point> {
  var points = List<Point>(), index = 0
  for (gap, value) in steps {
    index += 1 + Int(gap)
    points.push(Point { index, value: F64(value) })
  }

  points
}

test "stretches with gaps join to the textbook's line" (left: [(u8, u8)], right: [(u8, u8)]) {
  if left.is_empty() or right.is_empty() { return }
  (points, model) = (points_of(left + right), Model.slope)
  (first, second) = (gapped(points[..left.size]), gapped(points[left.size..]))
  joined = first.joined(second, model)
  (line, cost) = plain.line(points.map(point => point.index), points.map(point => point.value))
  expect plain.is_close(joined.values.misfit, cost)
  expect joined.fit(model) is :slope(found)
    and plain.is_close(found.first, line.first)
    and plain.is_close(found.slope, line.slope)

  // The search's pruning rests on this.
  expect joined.values.misfit >= first.values.misfit + second.values.misfit
}

test "a straight line with gaps costs exactly nothing" {
  (rise, run) = (each(0, 2, -7), each(1, 3, 49))
  steps = List.filled_by(5000, at => 5 * at + at * at % 5)
  points = steps.map(step => Point { index: run * step, value: 1e9 + F64(rise * step) })
  expect gapped(points).values.misfit == 0.0
}

test "a steep trend with gaps doesn't drown the noise around it" {
  noise = List.filled_by(5000, at => Point { index: 5 * at + at * at % 5, value: F64(at * at % 7) })
  steep = noise.map(point => Point { ..point, value: point.value + 1e6 * F64(point.index) })
  expect (gapped(steep).values.misfit / gapped(noise).values.misfit).is_near(1.0, 1e-6)
}
