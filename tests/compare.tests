// Compares the package's answers with the unpruned calculation in plain.tests.
import changepoints { Segmentation }
import ./plain { Case }

const nan = F64.nan()

pub fn search(given: Case, penalty: F64) -> Segmentation {
  Case { series, change, min_size, precision, boundaries } = given
  changepoints.segment(series, change, min_size, penalty, precision, [nan], none, boundaries)
}

// The segments are the cheapest by the textbook's costs, and by the costs that they give.
pub fn expect_cheapest(given: Case, found: Segmentation, penalty: F64) {
  (splits, least) = (splits_within(found), given.unpruned(penalty).total)
  expect plain.is_close(given.total(splits, penalty), least)
  expect plain.is_close(found.cost() + penalty * F64(splits.size), least)

  // Two kept readings with no boundary between them are in the same segment.
  indexes = plain.present(given.series)
  for i in 1..indexes.size {
    (before, after) = (indexes[i - 1], indexes[i])
    expect given.may_part(before, after)
      or found.segments.any(piece => piece.start <= before and after < piece.end)
  }
}

// Unlike `splits()`, this leaves out the start of a stretch that begins after 0.
pub fn splits_within(found: Segmentation) -> List<Int> {
  found.segments[1..].map(piece => piece.start)
}

// A wild value's cost would hide any error in the total. But an answer that's the cheapest is also
// the cheapest between any two of its splits. So this returns each run of segments that has no wild
// value, with the case that it has to be the cheapest for.
pub fn stretches_between_wild(given: Case, found: Segmentation) -> List<(Case, Segmentation)> {
  found.segments
    .split_where(piece => given.series[piece.start..piece.end].any(value => value > 1e3))
    .filter(run => not run.is_empty())
    .map(
      run => (given.between(run[0].start, run[run.size - 1].end), Segmentation { segments: run })
    )
}

pub fn expect_cheapest_around_wild(given: Case, penalty: F64) {
  found = search(given, penalty)
  expect_cheapest(given, found, penalty)
  for (stretch, run) in stretches_between_wild(given, found) {
    expect_cheapest(stretch, run, penalty)
  }
}

// An answer's total is a line in the penalty, and the least total is concave. So an answer that's
// cheapest at both ends of its range is cheapest all through it, and none can have been missed.
pub fn expect_complete_sweep(given: Case) {
  Case { series, change, min_size, precision, boundaries } = given
  answers =
    changepoints.sweep(series, change, min_size, 0.0, 1e7, precision, [nan], none, boundaries)
  for answer in answers {
    (from, to) = (answer.penalties.from, answer.penalties.to)
    for penalty in [from, to] { expect_cheapest(given, answer.segmentation, penalty) }
    for penalty in [from, (from + to) / 2.0] {
      expect search(given, penalty) == answer.segmentation
    }
  }
}
