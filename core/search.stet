// Finds the cheapest segmentation by dynamic programming. The best way to cut the first `end`
// values is some last segment, after the best way to cut the values before it.
import ./model { Model }
import ./tails { Tails }
import ./total { Total }

// Two totals are tied if they differ by less than this share of their size.
const tie_share = 1e-12

// One way to cut the values so far, whose last segment begins at `start`.
type Choice { start: Int, segments: Int, total: Total, last_cost: F64 }

fn Choice.extended(self, cost: F64) -> Choice {
  Choice { ..self, total: @total.plus(cost), last_cost: @last_cost + cost }
}

// How far rounding may have moved the total. Earlier segments count only up to `history_cap`, or
// one wild value long ago, which the rivals share, would make everything a tie.
fn Choice.margin(self, history_cap: F64) -> F64 {
  tie_share * (@last_cost + min(@total.value(), history_cap))
}

// Whether this costs more than `other` by more than a tie.
fn Choice.is_behind(self, other: Choice, history_cap: F64) -> Bool {
  @total.minus(other.total) > max(@margin(history_cap), other.margin(history_cap))
}

// A tie goes to fewer segments, and then to the earlier start.
fn Choice.beats(self, other: Choice, history_cap: F64) -> Bool {
  if @is_behind(other, history_cap) { return false }
  if other.is_behind(self, history_cap) { return true }
  (@segments, @start) < (other.segments, other.start)
}

type Search {
  min_size: Int,
  penalty: F64,
  history_cap: F64,
  tails: Tails,
  // The best choice for each number of values. Those for fewer than `min_size` are never followed.
  best: List<Choice>,
  // For each number of values, the first start after 0 that hadn't yet been overtaken.
  first_hopeful: List<Int>,
}

// The choice to start a segment at `start`, with the split paid for but none of its values yet.
fn Search.opening(self, start: Int) -> Choice {
  before = @best[start]
  Choice {
    start,
    segments: before.segments + 1,
    total: before.total.plus(@penalty),
    last_cost: 0.0,
  }
}

fn Search.starting_at(edit self, start: Int) -> Choice {
  @opening(start).extended(@tails.cost_from(start))
}

fn unsplit(cost: F64) -> Choice {
  Choice { start: 0, segments: 1, total: Total.zero().plus(cost), last_cost: cost }
}

fn Search.push(edit self, value: F64) {
  @tails.push(value)
  end = @best.size
  var winner = unsplit(@tails.cost_from(0))
  if end >= 2 * @min_size {
    // A start that was overtaken at some split can still win until that split is allowed.
    newest = end - @min_size
    for start in @first_hopeful[newest]..=newest {
      choice = @starting_at(start)
      if choice.beats(winner, @history_cap) { winner = choice }
    }
  }

  @best.push(winner)
  @discard_overtaken(end)
}

// A start that costs more than a fresh split at `end` can never catch up with that split, since
// cutting its segment there wouldn't raise its cost. This is the rule of PELT (Killick, 2012).
fn Search.discard_overtaken(edit self, end: Int) {
  fresh = @opening(end)
  var first = @first_hopeful[end - 1]
  while first <= end - @min_size and @starting_at(first).is_behind(fresh, @history_cap) {
    first += 1
  }

  @first_hopeful.push(first)
}

// Returns 0, then each split, and then the size of the series.
pub fn cheapest_borders(model: Model, series: [F64], min_size: Int, penalty: F64) -> List<Int> {
  require 1 <= min_size <= series.size

  var search = Search {
    min_size,
    penalty,
    history_cap: 1e6 * (penalty + model.finest_cost(series)),
    tails: Tails(model),
    best: [unsplit(0.0)],
    first_hopeful: [min_size],
  }

  for value in series { search.push(value) }

  var borders: List<Int> = [series.size], end = series.size
  while end > 0 {
    end = search.best[end].start
    borders.push(end)
  }

  borders.reverse()
  borders
}
