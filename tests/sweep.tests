import changepoints { Change }
import ./plain
import ./samples

// An answer's total is a line in the penalty, and the least total is concave. So an answer that's
// cheapest at both ends of its range is cheapest all through it, and none can have been missed.
fn expect_complete(series: [F64], change: Change, min_size: Int) {
  for answer in changepoints.sweep(series, change, min_size, 0.0, 1e7) {
    (from, to) = (answer.penalties.from, answer.penalties.to)
    splits = answer.segmentation.splits()
    for penalty in [from, to] {
      least = plain.unpruned_total(series, change, min_size, penalty)
      expect plain.is_close(plain.total(series, change, splits, penalty), least)
    }

    for penalty in [from, (from + to) / 2.0] {
      expect changepoints.segment(series, change, min_size, penalty) == answer.segmentation
    }
  }
}

test "a sweep misses no answer on series that shift" {
  set_time_limit(120s)
  (change, min_size) = (each(Change.all), each(1, 2, 5))
  for seed in 0..15 {
    expect_complete(samples.shifting(seed, 40), change, min_size)
  }
}

// Few values make many ties, and the plain version is too slow for a long series.
type Count = u8 where it <= 4
type Counts = List<Count> where 1 <= it.size <= 30

test "a sweep misses no answer on any small counts" (counts: Counts, change: Change, pick: u8) {
  expect_complete(counts.map(n => F64(n)), change, 1 + Int(pick) % min(counts.size, 4))
}

test "a split's ranges are the penalties that give it" (counts: Counts, change: Change) {
  series = counts.map(n => F64(n))
  found = changepoints.survivors(changepoints.sweep(series, change, 1, 0.0, F64.infinity()))
  for quarters in 0..40 {
    penalty = F64(quarters) / 4.0 + 0.001
    alive = found.filter(split => split.ranges.any(range => range.from <= penalty < range.to))
    expect alive.map(split => split.at).sorted()
      == changepoints.segment(series, change, 1, penalty).splits()
  }
}

test "a sweep misses no answer under a large offset" {
  set_time_limit(120s)
  (change, min_size) = (each(Change.all), each(1, 3))
  for seed in 0..6 {
    // Large counts have a noise of about their square root.
    (offset, scale) = if change is :rate { (1e8, 1e4) } else { (1e12, 1.0) }
    expect_complete(samples.shifting(seed, 40).map(x => offset + scale * x), change, min_size)
  }
}
