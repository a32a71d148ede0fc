// Checks which readings are left out.
import changepoints { Reason }

const nan = F64.nan()

fn listed(series: [F64], missing: [F64]) -> List<(Int, Reason)> {
  changepoints.left_out(series, missing).map(reading => (reading.at, reading.reason))
}

test "each listed value is missing" {
  series = [nan, 1.0, 3.0, 2.0, nan, -999.0, 9.0, 11.0, 10.0, 13.0, 13.0, nan]
  expect listed(series, [nan, -999.0])
    == [(0, :missing), (4, :missing), (5, :missing), (11, :missing)]
}

test "any value may be listed, and matches just its equals" {
  marker = each(5e-324, -1.0, 1e101, F64.infinity(), -F64.infinity())
  expect listed([1.0, marker, 0.0, (-1.0).nextafter(0.0)], [marker, marker]) == [(1, :missing)]
  expect listed([0.0, 1.0, -0.0], [each(0.0, -0.0)]) == [(0, :missing), (2, :missing)]
}

test "a NaN matches any NaN" {
  nans = [nan, -nan, F64.from_bits(0x7ff0_0000_0000_0001), F64.from_bits(u64.max_value())]
  expect listed(nans, [nans[each(0..4)]]).size == 4
}

test "nothing is left out unless it's asked for" {
  expect changepoints.left_out([1.0, -999.0, 1e100]) == []
  expect listed([], [nan]) == []
}

test "a bad value that isn't listed is refused at its own index" {
  expect listed([1.0, nan, F64.infinity(), 2.0], [nan]) fails :not_finite(2)
  expect listed([F64.infinity(), -F64.infinity()], [F64.infinity()]) fails :not_finite(1)
  expect listed([-999.0, -1e101, nan], [-999.0]) fails :too_large(1)
}
