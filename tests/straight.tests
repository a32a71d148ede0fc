// Checks that a line that's straight apart from the rounding of its values is never split.
import changepoints { segment, survivors, sweep }

const nan = F64.nan()
const tenths = [0.1, 0.2, 0.3, 0.4, 0.5, 0.6, 0.7, 0.8, 0.9, 1.0, 1.1, 1.2]

test "a line of tenths is one segment at any penalty" {
  missing = [each(nan, 0.5)]
  expect segment(tenths, :slope, 3, 0.0, missing: missing).splits() == []
  answers = sweep(tenths, :slope, 3, 0.0, F64.infinity(), missing: missing)
  expect answers.size == 1 and survivors(answers) == []
}

test "so is a long one" {
  (size, first) = each((50_000, 0.0), (1000, 20.0))
  expect segment(List.filled_by(size, i => first + 0.1 * F64(i)), :slope, 10, 0.0).segments.size
    == 1
}

test "a small real change in a line is still found" {
  nudged = List.filled_by(12, i => tenths[i] + if i >= 6 { 0.000000001 } else { 0.0 })
  expect segment(nudged, :slope, 3, 1e-24).splits() == [6]

  large = List.filled_by(12, i => 1e15 + F64(if i >= 6 { i + 10 } else { i }))
  expect segment(large, :slope, 3, 0.0).splits() == [6]
}
