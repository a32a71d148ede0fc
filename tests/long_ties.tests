// Checks ties for every kind of change, on series long enough for blocks of starts to be skipped.
// Small counts make many ties, and their sums are exact, so a tie is easy to tell from a near miss.
import changepoints { Change }
import random

// Rounding moves these totals by much less, and unequal ones are much further apart.
const tie = 1e-10

// `moment` adds up each count times its place in the stretch.
data Sums { size: Int = 0, sum: Int = 0, squares: Int = 0, moment: Int = 0 }

fn Sums.add(edit self, count: Int) {
  @sum += count
  @squares += count * count
  @moment += @size * count
  @size += 1
}

// A rate's cost leaves out the sum of 2 x ln x, which is the same for every segmentation.
fn Sums.cost(self, change: Change, least_variance: F64) -> F64 {
  (size, sum) = (F64(@size), F64(@sum))
  around_mean = F64(@size * @squares - @sum * @sum) / size
  lean = F64(2 * @moment - (@size - 1) * @sum)
  match change {
    :level => around_mean
    :spread => {
      variance = max(around_mean / size, least_variance)
      size * (variance / least_variance).ln() + around_mean / variance
    }
    :slope if @size == 1 => 0.0
    :slope => around_mean - 3.0 * lean * lean / (size * (size * size - 1.0))
    :rate if @sum == 0 => 0.0
    :rate => -2.0 * sum * (sum / size).ln()
  }
}

data Cut { total: F64, splits: List<Int> }

// Tries every start for every end, earliest first, so that the earliest keeps a full tie.
fn unpruned_splits(
  counts: [Int],
  change: Change,
  min_size: Int,
  penalty: F64,
  precision: F64? = none,
) -> List<Int> {
  steps = List.filled_by(counts.size - 1, at => (counts[at + 1] - counts[at]).abs())
  q = precision else F64(steps.filter(step => step > 0).min() else 1)
  least_variance = q * q / 12.0

  var best = List.filled(counts.size + 1, Cut { total: F64.infinity(), splits: [] })
  for start in 0..counts.size {
    if 0 < start < min_size { continue }
    before = if start == 0 {
      Cut { total: 0.0, splits: [] }
    } else {
      Cut { total: best[start].total + penalty, splits: best[start].splits + [start] }
    }

    var sums = Sums {}
    for end in start + 1..=counts.size {
      sums.add(counts[end - 1])
      if sums.size < min_size { continue }
      total = before.total + sums.cost(change, least_variance)
      saving = best[end].total - total
      if saving > tie or (saving > -tie and before.splits.size < best[end].splits.size) {
        best[end] = Cut { total, splits: before.splits }
      }
    }
  }

  best[counts.size].splits
}

fn expect_unpruned(
  counts: [Int],
  change: Change,
  min_size: Int,
  penalty: F64,
  precision: F64? = none,
) {
  found = changepoints.segment(counts.map(n => F64(n)), change, min_size, penalty, precision)
  expected = unpruned_splits(counts, change, min_size, penalty, precision)
  expect (counts, penalty, found.splits()) == (counts, penalty, expected)
}

// Penalties that a split of small counts often saves exactly.
fn tying_penalties(change: Change) -> List<F64> {
  match change {
    :level | :slope => [0.0, 1.0 / 6.0, 0.5, 2.0 / 3.0, 1.0]
    :spread => [0.0, 2.0 + 2.0 * 3.0.ln(), 4.0 + 4.0 * 3.0.ln()]
    :rate => [0.0, 2.0 * 2.0.ln(), 4.0 * 2.0.ln(), 2.0 * 3.0.ln()]
  }
}

test "a block isn't skipped if one of its starts ties with fewer segments" {
  counts = [1, 2, 2, 2, 1, 1, 1, 1, 0, 1, 1, 0, 1, 1, 1, 0, 2, 0, 1]
  expect changepoints.segment(counts.map(n => F64(n)), :rate, 2, 0.0).splits() == [2, 4, 8, 12, 17]

  // Fewer than one random series in ten thousand has such a tie, so these came from a long search.
  expect_unpruned([2, 0, 2, 0, 2, 0, 2, 0, 2, 0, 1, 0, 0], :rate, 1, 2.0 * 2.0.ln())
  expect_unpruned([1, 1, 1, 1, 0, 2, 0, 1, 1, 0, 2, 0, 0, 1, 1, 0], :rate, 2, 0.0)
}

test "ties in random counts go to fewer segments, and then to the earliest split" {
  set_time_limit(120s)
  (change, min_size) = (each(Change.all), each(1, 2, 3, 5, 11))
  var rng = random.new(min_size)
  for round in 0..60 {
    counts = List.filled_by(30 + 2 * round, _ => rng.below(2 + round % 2))
    for penalty in tying_penalties(change) { expect_unpruned(counts, change, min_size, penalty) }
  }
}

test "so do ties in patterns that repeat for a long time" {
  set_time_limit(120s)
  (change, min_size) = (each(Change.all), each(1, 2, 4, 12))
  var rng = random.new(min_size)
  for _ in 0..8 {
    var counts = List<Int>()
    while counts.size < 260 {
      pattern = List.filled_by(1 + rng.below(4), _ => rng.below(3))
      for _ in 0..=rng.below(50) { counts.extend(pattern) }
    }

    for penalty in tying_penalties(change) { expect_unpruned(counts, change, min_size, penalty) }
  }
}

test "so do ties in a spread whose precision is given" {
  set_time_limit(120s)
  (precision, min_size) = (each(0.5, 2.0, 6.0), each(1, 2, 3, 5))

  // Under the floor, a spread costs what a level does, divided by the floor.
  floor = precision * precision / 12.0
  penalties = tying_penalties(:level).map(penalty => penalty / floor) + [2.0 + 2.0 * 12.0.ln()]
  var rng = random.new(min_size)
  for round in 0..40 {
    counts = List.filled_by(30 + 2 * round, _ => rng.below(2 + round % 2))
    for penalty in penalties {
      expect_unpruned(counts, :spread, min_size, penalty, precision)
    }
  }
}
