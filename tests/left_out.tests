// Checks which readings are left out.
import changepoints { Problem, Reason, Spikes }
import random
import ./plain

const nan = F64.nan()

fn listed(series: [F64], missing: [F64], spikes: Spikes? = none) -> List<(Int, Reason)> {
  changepoints.left_out(series, missing, spikes).map(reading => (reading.at, reading.reason))
}

test "each listed value is missing" {
  series = [nan, 1.0, 3.0, 2.0, nan, -999.0, 9.0, 11.0, 10.0, 13.0, 13.0, nan]
  expect listed(series, [nan, -999.0])
    == [(0, :missing), (4, :missing), (5, :missing), (11, :missing)]
}

test "any value may be listed, and matches just its equals" {
  marker = each(5e-324, -1.0, 1e101, F64.infinity(), -F64.infinity())
  expect listed([1.0, marker, 0.0, (-1.0).nextafter(0.0)], [marker, marker]) == [(1, :missing)]
  expect listed([0.0, 1.0, -0.0], [each(0.0, -0.0)]) == [(0, :missing), (2, :missing)]
}

test "a NaN matches any NaN" {
  nans = [nan, -nan, F64.from_bits(0x7ff0_0000_0000_0001), F64.from_bits(u64.max_value())]
  expect listed(nans, [nans[each(0..4)]]).size == 4
}

test "nothing is left out unless it's asked for" {
  expect changepoints.left_out([1.0, -999.0, 1e100]) == []
  expect listed([], [nan]) == []
}

test "a bad value that isn't listed is refused at its own index" {
  expect listed([1.0, nan, F64.infinity(), 2.0], [nan]) fails :not_finite(2)
  expect listed([F64.infinity(), -F64.infinity()], [F64.infinity()]) fails :not_finite(1)
  expect listed([-999.0, -1e101, nan], [-999.0]) fails :too_large(1)
}

fn spikes_in(series: [F64], width: Int, height: F64) -> List<Int> {
  found = changepoints.left_out(series, [nan], Spikes { width, height })
  found.filter(reading => reading.reason is :spike).map(reading => reading.at)
}

test "a wider window finds a wider spike" {
  series = [90, 10, 11, 10, 9, 70, 80, 10, 11, 10, 30, 31, 29, 30, -40, 30, 31, 30].map(n => F64(n))
  expect spikes_in(series, width: 2, height: 5.0) == [0, 5, 6, 14]
  expect spikes_in(series, width: 1, height: 5.0) == [0, 6, 14]
}

const lone_nine = [5.0, 5.0, nan, 9.0, nan, 5.0, 5.0, 5.0]

test "a window reaches across gaps" {
  expect listed(lone_nine, [nan], Spikes { width: 1, height: 3.0 })
    == [(2, :missing), (3, :spike), (4, :missing)]
}

test "a spike is more than the height from the median" {
  expect spikes_in(lone_nine, width: 1, height: each(4.0, F64.infinity())) == []
  expect spikes_in(lone_nine, width: 1, height: each(4.0.nextafter(0.0), 0.0, -0.0)) == [3]
  expect spikes_in([0.1, 0.4, 0.1], width: 1, height: 0.3) == [1]
}

test "with too few readings for one window, nothing is a spike" {
  expect spikes_in(lone_nine, width: each(3, Int.max_value()), height: 3.0) == []
  expect spikes_in(lone_nine[..7], width: 2, height: 3.0) == [3]
  expect spikes_in([nan, 1.0, 9.0][..each(0..=3)], width: 1, height: 0.0) == []
}

test "a shift of more than the width isn't taken for spikes" {
  (width, length) = (each(1..5), each(1..7))
  series = List.filled_by(30, at => if 12 <= at < 12 + length { 9.0 } else { 0.0 })
  expect spikes_in(series, width, 1.0).size == if length <= width { length } else { 0 }
}

test "a spikes setting with no meaning is refused, before any bad value" {
  (width, height) = each((0, 1.0), (Int.min_value(), 1.0), (1, -1.0), (1, -5e-324), (1, nan))
  expect listed([1.0, nan, F64.infinity(), 2.0], [], Spikes { width, height }) fails :bad_spikes
  expect "{Problem.bad_spikes}" == "a spike's width must be at least 1, and its height 0 or more"
}

test "a bad value is never taken for a spike" {
  expect spikes_in([1.0, nan, 1.0, F64.infinity(), 1.0, 1.0], 1, 2.0) fails :not_finite(3)
  expect spikes_in([1.0, nan, 1.0, 1e101, 1.0, 1.0], 1, 2.0) fails :too_large(3)
}

// Sorts each window afresh.
fn plain_spikes(series: [F64], width: Int, height: F64) -> List<Int> {
  present = plain.present(series)
  size = 2 * width + 1
  if present.size < size { return [] }

  var found = List<Int>()
  for i, at in present {
    from = (i - width).clamp(0, present.size - size)
    median = present[from..from + size].map(other => series[other]).sorted()[width]
    if series[at] > median + height or series[at] < median - height { found.push(at) }
  }

  found
}

test "the spikes are those of the plain rule" {
  width = each(1, 2, 3, 10, 60)
  var rng = random.new(width)
  for size in 0..200 {
    // Few different values make many equal ones, and zeros of both signs.
    series = List.filled_by(size, _ => {
      if rng.chance(0.1) { nan } else { (F64(1 + size % 9) * rng.normal()).round() }
    })

    height = F64(size % 4)
    expect spikes_in(series, width, height) == plain_spikes(series, width, height)
  }
}
