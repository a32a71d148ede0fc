// Checks the pruned search against the unpruned calculation.
import changepoints { Change }
import ./plain
import ./samples

fn expect_cheapest(series: [F64], change: Change, min_size: Int, penalty: F64) {
  found = changepoints.segment(series, change, min_size, penalty)
  splits = found.splits()
  least = plain.unpruned_total(series, change, min_size, penalty)
  expect plain.is_close(plain.total(series, change, splits, penalty), least)
  expect plain.is_close(found.cost() + penalty * F64(splits.size), least)
}

// The plain version takes cubic time.
type Counts = List<u8> where it.size <= 100

test "pruning costs nothing on any counts" (counts: Counts, change: Change, pick: u8, penalty: u8) {
  if counts.is_empty() { return }
  min_size = 1 + Int(pick) % min(counts.size, 6)
  expect_cheapest(counts.map(n => F64(n)), change, min_size, F64(penalty))
}

test "pruning costs nothing on series that shift" {
  set_time_limit(120s)
  (change, min_size) = (each(Change.all), each(1, 2, 3, 7, 20))
  for seed in 0..20 {
    series = samples.shifting(100 * min_size + seed, 60 + 5 * seed)
    for penalty in [0.0, 0.7, 4.0, 15.0, 80.0] {
      expect_cheapest(series, change, min_size, penalty)
    }
  }
}
