// Checks the package against every possible segmentation of every short series of a few values.
// The costs here are whole numbers, so a tie is exactly a tie.
import changepoints { Change }

// Each cost of up to 10 whole values is a whole number of these parts.
const parts = 55_440

fn exact_cost(values: [Int], change: Change) -> Int {
  n = values.size
  around_mean = parts * values.sum(x => x * x) - parts / n * values.sum() * values.sum()
  if change is :level or n == 1 { return around_mean }

  var lean = 0
  for at, x in values { lean += (2 * at - (n - 1)) * x }
  around_mean - parts / (n * (n * n - 1)) * 3 * lean * lean
}

// Every list of splits that leaves no segment of `0..end` shorter than `min_size`.
fn all_splits(end: Int, min_size: Int) -> List<List<Int>> {
  var found: List<List<Int>> = [[]]
  for last in min_size..end - min_size + 1 {
    for splits in all_splits(last, min_size) { found.push(splits + [last]) }
  }

  found
}

fn total_cost(series: [Int], change: Change, splits: [Int]) -> Int {
  var total = 0, start = 0
  for end in splits {
    total += exact_cost(series[start..end], change)
    start = end
  }

  total + exact_cost(series[start..], change)
}

fn all_series(values: [Int], size: Int) -> List<List<Int>> {
  if size == 0 { return [[]] }
  all_series(values, size - 1).flat_map(series => values.map(value => series + [value]))
}

test "the answer is the cheapest, and a tie goes to fewer segments" {
  set_time_limit(120s)
  change = each(Change.level, Change.slope)
  (min_size, size) = each((1, 6), (2, 8), (3, 10))
  choices = all_splits(size, min_size)
  for series in all_series(each([0, 1, 2], [0, 1, 3], [0, 1, 1000]), size) {
    costed = choices.map(splits => (total_cost(series, change, splits), splits))
    for sixths in [0, 3, 4, 6] {
      (_, expected) = costed.min_by(((cost, splits)) => {
        (cost + splits.size * sixths * parts / 6, splits.size, splits.reversed())
      }) else panic("the series can always be left whole")

      found = changepoints.segment(series.map(x => F64(x)), change, min_size, F64(sixths) / 6.0)
      expect (series, sixths, found.splits()) == (series, sixths, expected)
    }
  }
}

test "a pattern that repeats isn't split where that saves nothing" {
  pattern = each([0.1, 0.7, 0.3], [1e6, 0.0, 1.0])
  series = List.filled_by(90, at => pattern[at % 3])
  change = each(Change.level, Change.rate)
  expect changepoints.segment(series[..6], each(change, Change.spread), 3, 0.0).splits() == []
  expect changepoints.segment(series, change, 45, 0.0).splits() == []
}

test "a tie is still a tie after thousands of roundings" {
  series = List.filled_by(3000, at => if at < 1000 { 0.0 } else { 3.0 })
  expect changepoints.segment(series, :level, 900, 6000.0).splits() == []
  expect changepoints.segment(series, :level, 900, 5999.99999).splits() == [1000]
}

test "totals that agree to 13 digits are a tie, and those that differ in the 12th aren't" {
  (change, scale) = (each(Change.all), each(1e-30, 1.0, 1e30))
  series = [5.0, 5.0, 5.0, 9.0, 9.0, 9.0].map(x => scale * x)

  // The halves cost nothing, so the two totals are the penalty and this.
  whole = changepoints.segment(series, change, 6, 0.0).cost()
  expect changepoints.segment(series, change, 3, whole * (1.0 - 5e-13)).splits() == []
  expect changepoints.segment(series, change, 3, whole * (1.0 - 5e-12)).splits() == [3]
}

test "a wild value widens later ties only to about a millionth of the penalty" {
  // The split at 4 saves 4.
  series = [each(1e6, 3.4e38), 0.0, 0.0, 0.0, 2.0, 2.0]
  expect changepoints.segment(series, :level, 2, 4.0 * (1.0 - 5e-6)).splits() == [2, 4]
  expect changepoints.segment(series, :level, 2, 4.0).splits() == [2]
}
