// The ways of cutting a series that the search weighs, and which of two is better.
import ./total { Total, is_whole, largest_exact, whole }

// Two totals are tied if they differ by less than this share of their size.
const tie_share = 1e-12

// A total's earlier segments count toward a tie's margin only up to this many penalties. With
// `tie_share`, they then add at most a millionth of the penalty to it.
const most_penalties_of_history = 1e6

// The series' finest cost stands in for a penalty near 0, which would leave them no margin at all.
pub fn history_cap_for(penalty: F64, finest_cost: F64) -> F64 {
  most_penalties_of_history * (penalty + finest_cost)
}

// One way to cut the values so far, whose last segment begins at `start`.
pub data Choice { start: Int, segments: Int, total: Total, last_cost: F64 }

pub fn Choice.unsplit(cost: F64) -> Choice {
  claim result.start == 0 and result.segments == 1
  claim if is_whole(cost) { result.is_whole() and result.score().total == whole(cost) }

  Choice { start: 0, segments: 1, total: Total.zero().plus(cost), last_cost: cost }
}

pub fn Choice.extended(self, cost: F64) -> Choice {
  claim result.start == @start and result.segments == @segments
  claim if @is_whole() and is_whole(cost) and @score().total + whole(cost) <= largest_exact {
    result.is_whole() and result.score().total == @score().total + whole(cost)
  }

  proof if @is_whole() and is_whole(cost) and @score().total + whole(cost) <= largest_exact {
    total.is_exact(@last_cost, cost, whole(@last_cost), whole(cost))
  }

  Choice { ..self, total: @total.plus(cost), last_cost: @last_cost + cost }
}

// How far rounding may have moved the total. Earlier segments count only up to `history_cap`, or
// one wild value long ago, which the rivals share, would make everything a tie.
fn Choice.margin(self, history_cap: F64) -> F64 {
  claim if @is_whole() and history_cap >= 0.0 { 0.0 <= result <= 0.5 }

  tie_share * (@last_cost + min(@total.value(), history_cap))
}

// Whether this costs more than `other` by more than a tie.
pub fn Choice.is_behind(self, other: Choice, history_cap: F64) -> Bool {
  claim if @is_whole() and other.is_whole() and history_cap >= 0.0 {
    result == (@score().total > other.score().total)
  }

  @total.minus(other.total) > max(@margin(history_cap), other.margin(history_cap))
}

// A tie goes to fewer segments, and then to the earlier start.
pub fn Choice.beats(self, other: Choice, history_cap: F64) -> Bool {
  claim if @is_whole() and other.is_whole() and history_cap >= 0.0 {
    result == @score().beats(other.score())
  }

  if @is_behind(other, history_cap) { return false }
  if other.is_behind(self, history_cap) { return true }
  (@segments, @start) < (other.segments, other.start)
}

// A made-up choice that's at least as good as these two in every way.
pub fn Choice.best_of_both(self, other: Choice) -> Choice {
  // A floor with the cheaper one's count of segments would lose a tie that the other one wins.
  claim result.segments <= @segments and result.segments <= other.segments
  claim result.start <= @start and result.start <= other.start
  claim if @is_whole() and other.is_whole() {
    result.is_whole() and result.score().total == min(@score().total, other.score().total)
  }

  cheaper = if @total.minus(other.total) <= 0.0 { self } else { other }
  Choice { ..cheaper, start: min(@start, other.start), segments: min(@segments, other.segments) }
}

// What a choice is judged by, in exact arithmetic.
pub spec data Score { total: Int, segments: Int, start: Int }

pub spec fn Score.beats(self, other: Score) -> Bool {
  if @total != other.total { return @total < other.total }
  if @segments != other.segments { return @segments < other.segments }
  @start < other.start
}

// Whether this is made of whole numbers, so that its score is exact.
pub spec fn Choice.is_whole(self) -> Bool {
  @total.is_whole() and is_whole(@last_cost) and whole(@last_cost) <= @total.whole()
}

pub spec fn Choice.score(self) -> Score {
  Score { total: @total.whole(), segments: @segments, start: @start }
}

pub spec fn Choice.has_score(self, score: Score) -> Bool { @is_whole() and @score() == score }
