// Worked examples of searches and sweeps that leave readings out.
import changepoints { Change, Line, Problem, Segment, Segmentation, Spikes }

const nan = F64.nan()

fn ends_and_readings(found: Segmentation) -> List<(Int, Int, Int)> {
  found.segments.map(piece => (piece.start, piece.end, piece.readings))
}

// Each segment's fitted values and then its cost, to four places unless it says.
fn numbers(found: Segmentation, places: Int = 4) -> List<List<F64>> {
  found.segments.map(piece => {
    fit: List<F64> = match piece.fit {
      :level(mean) | :rate(mean) => [mean]
      :spread(scatter) => [scatter.mean, scatter.deviation]
      :slope(line) => [line.first, line.slope]
    }

    (fit + [piece.cost]).map(x => x.round_to(places))
  })
}

const outages = [nan, 1.0, 3.0, 2.0, nan, -999.0, 9.0, 11.0, 10.0, 13.0, 13.0, nan]

fn level_of_outages(min_size: Int) -> Segmentation {
  changepoints.segment(outages, :level, min_size, 20.0, missing: [nan, -999.0])
}

test "a gap belongs to the segment before it, and a leading gap to the first" {
  expect ends_and_readings(level_of_outages(2)) == [(0, 6, 3), (6, 12, 5)]
  expect numbers(level_of_outages(2)) == [[2.0, 2.0], [11.2, 12.8]]
}

test "the minimum counts kept readings" {
  expect ends_and_readings(level_of_outages(4)) == [(0, 7, 4), (7, 12, 4)]
  expect numbers(level_of_outages(4)) == [[3.75, 38.75], [11.75, 6.75]]
  expect ends_and_readings(level_of_outages(5)) == [(0, 12, 8)]
  expect numbers(level_of_outages(5)) == [[7.75, 173.5]]
}

test "a sweep and its survivors have the original indexes" {
  answers = changepoints.sweep(outages, :level, 2, 1.0, F64.infinity(), missing: [nan, -999.0])
  expect answers.map(answer => (answer.penalties.from.round_to(4), answer.segmentation.splits()))
    == [(1.0, [6, 9]), (10.8, [6]), (158.7, [])]
  expect changepoints.survivors(answers).map(split => split.at) == [6, 9]
}

test "a slope is fitted against the original indexes" {
  series = [
    nan,
    12.0,
    14.0,
    16.0,
    nan,
    nan,
    nan,
    24.0,
    26.0,
    28.0,
    nan,
    50.0,
    49.0,
    nan,
    47.0,
    46.0,
  ]
  found = changepoints.segment(series, :slope, 3, 1.0, missing: [nan])
  expect ends_and_readings(found) == [(0, 11, 6), (11, 16, 4)]
  expect numbers(found, 12) == [[10.0, 2.0, 0.0], [50.0, -1.0, 0.0]]

  whole = changepoints.segment(series, :slope, 3, 1000.0, missing: [nan])
  expect ends_and_readings(whole) == [(0, 16, 10)]
  expect numbers(whole, 6)[0][..2] == [7.384477, 2.904332] and whole.cost().round_to(4) == 254.3718
}

test "one kept reading has a flat line" {
  expect changepoints.segment([nan, nan, 7.0, nan], :slope, 1, 0.0, missing: [nan]).segments == [
    Segment {
      start: 0,
      end: 4,
      readings: 1,
      fit: :slope(Line { first: 7.0, slope: 0.0 }),
      cost: 0.0,
    },
  ]
}

test "an outage isn't a run of zeros" {
  series = [4, -1, 4, 4, -1, -1, 4, 0, 0, -1, 0, 1].map(n => F64(n))
  found = changepoints.segment(series, :rate, 2, 5.0, missing: [-1.0])
  expect ends_and_readings(found) == [(0, 7, 4), (7, 12, 4)]
  expect numbers(found) == [[4.0, 0.0], [0.25, 2.7726]]

  spikes: Spikes? = each(none, Spikes { width: 1, height: 2.0 })
  expect changepoints.segment(series, :rate, 2, 5.0, none, [nan], spikes) fails :negative_count(1)
}

test "spikes don't make splits" {
  series = [90, 10, 11, 10, 9, 70, 80, 10, 11, 10, 30, 31, 29, 30, -40, 30, 31, 30].map(n => F64(n))
  found = changepoints.segment(series, :level, 3, 20.0, spikes: Spikes { width: 2, height: 5.0 })
  expect ends_and_readings(found) == [(0, 10, 7), (10, 18, 7)]
  expect numbers(found, 6) == [[10.142857, 2.857143], [30.142857, 2.857143]]
  expect changepoints.segment(series, :level, 3, 20.0).splits() == [4, 7, 12, 15]
}

test "equal readings around a spike aren't split" {
  series = [5.0, 5.0, nan, 9.0, nan, 5.0, 5.0, 5.0]
  found =
    changepoints.segment(series, :level, 1, 0.0, none, [nan], Spikes { width: 1, height: 3.0 })
  expect ends_and_readings(found) == [(0, 8, 5)]

  no_spike = each(Spikes { width: 1, height: 4.0 }, Spikes { width: 3, height: 3.0 })
  expect changepoints.segment(series, :level, 1, 0.0, none, [nan], no_spike).splits() == [3, 5]
}

test "a spread's size and q come from the kept readings" {
  series = [0.0, 0.0, 0.0, 0.001, 0.0, 0.0, 0.0, nan, 1.0, -1.0, 1.0, 500.0, -1.0, 1.0, -1.0]
  (missing, spikes) = ([nan, 0.001], Spikes { width: 2, height: 10.0 })
  expect changepoints.left_out(series, missing, spikes).map(reading => (reading.at, reading.reason))
    == [(3, :missing), (7, :missing), (11, :spike)]

  cases: List<(F64?, F64)> = [(none, 20.9094), (0.1, 48.5405)]
  for (precision, cost) in cases {
    found = changepoints.segment(series, :spread, 3, 5.0, precision, missing, spikes)
    expect ends_and_readings(found) == [(0, 8, 6), (8, 15, 6)]
    expect numbers(found) == [[0.0, 0.0, 0.0], [0.0, 1.0, cost]]
  }
}

test "every setting works at once" {
  series = [nan, 20.0, 21.0, 20.0, 19.0, 20.0, 90.0, 20.0, -999.0, 20.0].list()
    + [26.0, 14.0, 25.0, 15.0, nan, 26.0, 14.0, 25.0]
  (missing, spikes, boundaries) = ([nan, -999.0], Spikes { width: 2, height: 30.0 }, [6, 10, 14])
  expect changepoints.left_out(series, missing, spikes).map(reading => (reading.at, reading.reason))
    == [(0, :missing), (6, :spike), (8, :missing), (14, :missing)]

  found = changepoints.segment(series, :spread, 3, 8.0, 1.0, missing, spikes, boundaries)
  expect ends_and_readings(found) == [(0, 10, 7), (10, 18, 7)]
  expect numbers(found) == [[20.0, 0.5345, 15.625], [20.7143, 5.5476, 48.3814]]

  answers =
    changepoints.sweep(series, :spread, 3, 0.0, F64.infinity(), 1.0, missing, spikes, boundaries)
  expect answers.map(answer => (answer.penalties.from.round_to(4), answer.segmentation.splits()))
    == [(0.0, [10, 15]), (0.1573, [10]), (23.2962, [])]
  expect changepoints.survivors(answers).map(split => split.at) == [10, 15]
}

test "six months of hourly values have just their two real changes" {
  series = List.filled_by(4320, at => {
    usual = if at < 1500 { 100.0 } else if at < 3000 { 106.0 } else { 103.0 }
    spike = if at % 200 == 50 { 300.0 } else { 0.0 }
    if 1490 <= at <= 1509 { nan } else { usual + F64(at % 2 * 2 - 1) + spike }
  })

  spikes = Spikes { width: 3, height: 10.0 }
  expect changepoints.left_out(series, [nan], spikes).count(reading => reading.reason is :spike)
    == 22
  expect ends_and_readings(changepoints.segment(series, :level, 24, 100.0, none, [nan], spikes))
    == [(0, 1510, 1482), (1510, 3000, 1483), (3000, 4320, 1313)]
  expect changepoints.segment(series, :level, 24, 100.0, missing: [nan]).splits().size == 46
}

// Runs every kind of change, by a search and by a sweep.
fn any_call(
  series: [F64],
  min_size: Int,
  missing: [F64],
  spikes: Spikes? = none,
  precision: F64? = none,
) -> Segmentation {
  change = each(Change.all)
  if each(true, false) {
    changepoints.segment(series, change, min_size, 1.0, precision, missing, spikes)
  } else {
    changepoints.sweep(
      series,
      change,
      min_size,
      1.0,
      2.0,
      precision,
      missing,
      spikes,
    )[0].segmentation
  }
}

const faulty = [1.0, nan, F64.infinity(), 2.0]

expect any_call(faulty, 1, [nan]) fails :not_finite(2)
expect any_call(faulty, 4, [nan]) fails :not_finite(2)
expect ends_and_readings(any_call(faulty, 2, [nan, F64.infinity()])) == [(0, 4, 2)]
expect any_call(faulty, 3, [nan, F64.infinity()]) fails :too_few_readings
expect any_call(faulty, 5, [nan, F64.infinity()]) fails :series_too_short
expect any_call([nan, nan], 1, [nan]) fails :too_few_readings
expect any_call([1.0, 9.0, 1.0], 3, [], Spikes { width: 1, height: 1.0 }) fails :too_few_readings

expect "{Problem.too_few_readings}"
  == "fewer readings are kept than the shortest allowed segment needs"

test "a bad spikes setting comes after a bad precision, and before a bad value" {
  (width, height) = each((0, 1.0), (1, -1.0), (1, nan))
  (precision, problem): (F64?, Problem) = each((none, :bad_spikes), (0.0, :bad_precision))
  expect any_call(faulty, 1, [], Spikes { width, height }, precision) fails found
    and found == problem
}
