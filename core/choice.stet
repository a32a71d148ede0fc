// The ways of cutting a series that the search weighs, and which of two is better.
import ./total { Total }

// Two totals are tied if they differ by less than this share of their size.
const tie_share = 1e-12

// One way to cut the values so far, whose last segment begins at `start`.
pub data Choice { start: Int, segments: Int, total: Total, last_cost: F64 }

pub fn Choice.unsplit(cost: F64) -> Choice {
  Choice { start: 0, segments: 1, total: Total.zero().plus(cost), last_cost: cost }
}

pub fn Choice.extended(self, cost: F64) -> Choice {
  Choice { ..self, total: @total.plus(cost), last_cost: @last_cost + cost }
}

// How far rounding may have moved the total. Earlier segments count only up to `history_cap`, or
// one wild value long ago, which the rivals share, would make everything a tie.
fn Choice.margin(self, history_cap: F64) -> F64 {
  tie_share * (@last_cost + min(@total.value(), history_cap))
}

// Whether this costs more than `other` by more than a tie.
pub fn Choice.is_behind(self, other: Choice, history_cap: F64) -> Bool {
  @total.minus(other.total) > max(@margin(history_cap), other.margin(history_cap))
}

// A tie goes to fewer segments, and then to the earlier start.
pub fn Choice.beats(self, other: Choice, history_cap: F64) -> Bool {
  if @is_behind(other, history_cap) { return false }
  if other.is_behind(self, history_cap) { return true }
  (@segments, @start) < (other.segments, other.start)
}

// A made-up choice that's at least as good as these two in every way.
pub fn Choice.best_of_both(self, other: Choice) -> Choice {
  // A floor with the cheaper one's count of segments would lose a tie that the other one wins.
  claim result.segments <= @segments and result.segments <= other.segments
  claim result.start <= @start and result.start <= other.start

  cheaper = if @total.minus(other.total) <= 0.0 { self } else { other }
  Choice { ..cheaper, start: min(@start, other.start), segments: min(@segments, other.segments) }
}
