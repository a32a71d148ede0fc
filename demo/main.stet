// Looks back over 180 days of response times. They rose by 12 ms on day 60, fell by 4 ms on day
// 130, and were 8 ms higher for the five days from day 100.
import changepoints
import random

fn response_times() -> List<F64> {
  var rng = random.new(7)
  List.filled_by(180, day => {
    usual = if day < 60 { 100.0 } else if day < 130 { 112.0 } else { 108.0 }
    usual + (if 100 <= day < 105 { 8.0 } else { 0.0 }) + 2.0 * rng.normal()
  })
}

fn main() {
  times = response_times()

  // For a change of level, start near 3 * variance * ln(size). The noise here has a variance of 4.
  penalty = 3.0 * 4.0 * F64(times.size).ln()
  Console.print("At a penalty of {penalty.to_fixed(0)}:")
  for part in changepoints.segment(times, :level, min_size: 5, penalty: penalty).segments {
    if part.fit is :level(mean) {
      Console.print("  days {part.start} to {part.end - 1}: {mean.to_fixed(1)} ms")
    }
  }

  answers = changepoints.sweep(times, :level, min_size: 5, lowest: 30.0, highest: F64.infinity())
  Console.print("Each answer from a penalty of 30 up:")
  for answer in answers {
    Console.print("  from {answer.penalties.from.to_fixed(0)}: {answer.segmentation.splits()}")
  }

  Console.print("The splits, firmest first:")
  for split in changepoints.survivors(answers) {
    Console.print("  day {split.at} lasts until {split.strongest.to_fixed(0)}")
  }
}
