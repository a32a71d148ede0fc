// Times the search on long series, and fails if it misses a change that was planted in one, if
// listing a year's midnights doubles its time, or if a steep trend triples it.
// Usage: bench SIZE
import changepoints { Change, Spikes }
import random

data WrongAnswer { splits: Text }
data WrongCost { cost: F64 }
data TooSlow { change: Change }

// Noisy values that alternate between two behaviors, in `parts` stretches of equal length.
fn planted(change: Change, size: Size, parts: Int) -> List<F64> {
  var rng = random.new(1)
  length = size.ceil_div(parts)
  List.filled_by(size, at => {
    shift = F64(at / length % 2)
    match change {
      :level => 2.0 * shift + rng.normal()
      :spread => (1.0 + 3.0 * shift) * rng.normal()
      :slope => shift * (5.0 + 0.01 * F64(at % length)) + rng.normal()
      :rate => (100.0 + 20.0 * shift + 10.0 * rng.normal()).round()
    }
  })
}

fn time_search(change: Change, size: Size, parts: Int) {
  series = planted(change, size, parts)
  started = Clock.monotonic()
  splits = changepoints.segment(series, change, 10, 4.0 * F64(size).ln()).splits()
  Console.print("{change}, {parts} segments: {(Clock.monotonic() - started).ms()} ms")
  check_planted(splits, size, parts)
}

// The same with 1% left out, half as missing and half as spikes.
fn time_dirty_search(change: Change, size: Size, parts: Int) {
  var rng = random.new(2), series = planted(change, size, parts)
  for edit value in series {
    if rng.chance(0.01) {
      value = if rng.chance(0.5) { F64.nan() } else { value + 1e4 }
    }
  }

  (missing, spikes) = ([F64.nan()], Spikes { width: 100, height: 100.0 })
  started = Clock.monotonic()
  found = changepoints.segment(series, change, 10, 4.0 * F64(size).ln(), none, missing, spikes)
  Console.print("  with 1% left out: {(Clock.monotonic() - started).ms()} ms")
  check_planted(found.splits(), size, parts)
}

fn check_planted(splits: [Int], size: Size, parts: Int) {
  if splits.size != parts - 1 { fail WrongAnswer { splits: "{splits}" } }
  for i, split in splits {
    if (split - (i + 1) * size.ceil_div(parts)).abs() > 30 {
      fail WrongAnswer { splits: "{splits}" }
    }
  }
}

// A steady drift has no clear place to split, so it's the hardest shape to prune.
fn time_drift(size: Size) {
  var rng = random.new(1)
  series = List.filled_by(size, at => 5.0 * F64(at) / F64(size) + rng.normal())
  started = Clock.monotonic()
  count = changepoints.segment(series, :level, 1440, 4.0 * F64(size).ln()).segments.size
  Console.print("drift, {count} segments: {(Clock.monotonic() - started).ms()} ms")
}

// Steady whole readings with one fine step, which only their precision keeps from being split.
fn time_steady(size: Size) {
  var rng = random.new(1)
  var series = List.filled_by(size, _ => (20.0 + 0.4 * rng.normal()).round())
  series[size / 2] = 20.01
  started = Clock.monotonic()
  splits = changepoints.segment(series, :spread, 10, 4.0 * F64(size).ln(), precision: 1.0).splits()
  Console.print("steady spread, with a precision: {(Clock.monotonic() - started).ms()} ms")
  if not splits.is_empty() { fail WrongAnswer { splits: "{splits}" } }
}

// A year by the minute with four changes, first with no list and then with each midnight listed.
fn time_year(change: Change) {
  (size, penalty) = (365 * 1440, 4.0 * F64(365 * 1440).ln())
  (series, midnights) = (planted(change, size, 5), List.filled_by(366, day => 1440 * day))
  started = Clock.monotonic()
  check_planted(changepoints.segment(series, change, 10, penalty).splits(), size, 5)
  halfway = Clock.monotonic()
  splits = changepoints.segment(series, change, 10, penalty, boundaries: midnights).splits()
  (free, listed) = (halfway - started, Clock.monotonic() - halfway)
  Console.print("{change}, a year: {free.ms()} ms, and {listed.ms()} ms with its midnights")
  check_planted(splits, size, 5)
  if listed > free * 2 { fail TooSlow { change } }
}

// Hourly values. A cut inside a day would always pay, which mustn't stop the pruning.
fn time_daily_cycle(size: Size) {
  var series = planted(:level, size, 1)
  for at, edit value in series {
    if 8 <= at % 24 <= 19 { value += 10.0 }
  }

  (days, midnights) = (series[..size - size % 24], List.filled_by(size / 24, day => 24 * day))
  started = Clock.monotonic()
  splits = changepoints.segment(days, :level, 6, 100.0, boundaries: midnights).splits()
  Console.print("daily cycle, {midnights.size} days: {(Clock.monotonic() - started).ms()} ms")
  if not splits.is_empty() { fail WrongAnswer { splits: "{splits}" } }
}

// The times of frames at 30 a second, in microseconds, first with their trend taken off.
fn time_frames() {
  series = List.filled_by(525_600, i => F64(i * 1_000_000 / 30))
  level = List.filled_by(series.size, i => series[i] - 33_333.0 * F64(i))
  started = Clock.monotonic()
  check_planted(changepoints.segment(level, :slope, 10, 5.0).splits(), series.size, 1)
  halfway = Clock.monotonic()
  found = changepoints.segment(series, :slope, 10, 5.0)
  (gentle, steep) = (halfway - started, Clock.monotonic() - halfway)
  Console.print("frames: {gentle.ms()} ms, and {steep.ms()} ms with their trend")
  check_planted(found.splits(), series.size, 1)
  if not found.cost().is_near(38_933.3, 0.05) { fail WrongCost { cost: found.cost() } }
  if steep > gentle * 3 { fail TooSlow { change: :slope } }
}

fn time_sweep(size: Size) {
  series = planted(:level, size, 10)
  started = Clock.monotonic()
  answers = changepoints.sweep(series, :level, 10, 4.0 * F64(size).ln(), F64.infinity())
  Console.print("sweep, {answers.size} answers: {(Clock.monotonic() - started).ms()} ms")
}

fn main() -> u8 {
  size = Env.args().first()?.to_int() else 0
  if size < 10_000 or size % 1000 != 0 {
    Log.line("give a size of at least 10000, in whole thousands")
    return 2
  }

  for change in Change.all {
    for parts in [1, 10, size / 1000] {
      time_search(change, size, parts)
      time_dirty_search(change, size, parts)
    }
  }

  time_drift(size)
  time_steady(size)
  time_sweep(size)
  for change in Change.all { time_year(change) }
  time_daily_cycle(size)
  time_frames()
  0
}
