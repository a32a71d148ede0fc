// Finds the cheapest segmentation by dynamic programming. The best way to cut the first `end`
// values is some last segment, after the best way to cut the values before it.
//
// Cutting a segment never raises its cost, and that prunes the starts to try in two ways:
// - A start that has been overtaken by a later one is discarded for good.
// - That discards little until the series changes, so alone it takes quadratic time on a quiet
//   stretch. The starts are therefore grouped in blocks of 2, 4, 8 and so on, and each block
//   records its best total once. That floor, plus the cost of the values since, is a lower bound
//   for all of its starts, and a block whose bound loses is skipped.
import ./choice { Choice }
import ./model { Model }
import ./tails { Tails }

// A floor covers this many values from its block's last start, or `min_size` if that's less. The
// bound gets a free cut there, which gains a lot if it's far from the block and the series drifts.
// Right at the block it would gain a lot too, since one or two values have almost no spread.
const floor_reach = 8

type Search {
  min_size: Int,
  penalty: F64,
  history_cap: F64,
  tails: Tails,
  // The same costs, but only as far as the newest floors reach.
  floor_tails: Tails,
  // The best choice for each number of values. Those for fewer than `min_size` are never followed.
  best: List<Choice>,
  // For each number of values, the first start after 0 that hadn't yet been overtaken.
  first_hopeful: List<Int>,
  // Each block's floor. The index is the block's middle, which no other block shares, since a block
  // begins at a multiple of its size.
  floors: List<Choice>,
}
  claim @min_size >= 1
  claim every end, chosen in @best { is_allowed(chosen.start, end, @min_size) }
  claim every first in @first_hopeful { first >= @min_size }

// Whether a last segment may run from `start` to `end`. It has to leave room for one before it.
spec fn is_allowed(start: Int, end: Int, min_size: Int) -> Bool {
  start == 0 or min_size <= start <= end - min_size
}

fn Search.new(model: Model, series: [F64], min_size: Int, penalty: F64) -> Search {
  require min_size >= 1

  Search {
    min_size,
    penalty,
    history_cap: 1e6 * (penalty + model.finest_cost(series)),
    tails: Tails(model),
    floor_tails: Tails(model),
    best: [Choice.unsplit(0.0)],
    first_hopeful: [min_size],
    floors: List.filled(series.size, Choice.unsplit(0.0)),
  }
}

// The choice to start a segment at `start`, with the split paid for but none of its values yet.
fn Search.opening(self, start: Int) -> Choice {
  before = @best[start]
  total = before.total.plus(@penalty)
  Choice { start, segments: before.segments + 1, total, last_cost: 0.0 }
}

fn Search.starting_at(edit self, start: Int) -> Choice {
  @opening(start).extended(@tails.cost_from(start))
}

// Finds the best choice for one more of the series' values.
fn Search.advance(edit self, series: [F64]) {
  claim @min_size == old @min_size and @best.size == old @best.size + 1

  end = @best.size
  @tails.push(series[end - 1])
  floor_end = @floor_end(end - @min_size)
  if floor_end > 0 { @floor_tails.push(series[floor_end - 1]) }

  var winner = Choice.unsplit(@tails.cost_from(0))
  if end >= 2 * @min_size {
    // A start that was overtaken at some split can still win until that split is allowed.
    newest = end - @min_size
    first = @first_hopeful[newest]
    @record_floors(first, newest + 1)

    // The last winner usually wins again, and a good winner lets the most blocks be skipped.
    if @best[end - 1].start > 0 { @try_start(@best[end - 1].start, edit winner) }

    var to = newest + 1
    while to > first {
      from = to - (1 << to.trailing_zeros())
      @try_block(first, from, to, edit winner)
      to = from
    }
  }

  @best.push(winner)
  @discard_overtaken(end)
}

fn Search.try_start(edit self, start: Int, edit winner: Choice) {
  rival = @starting_at(start)
  if rival.beats(winner, @history_cap) { winner = rival }
}

// Tries the starts in `from..to`, apart from those before `first`.
fn Search.try_block(edit self, first: Int, from: Int, to: Int, edit winner: Choice) {
  require first < to, from < to
  claim winner.start == old winner.start or first <= winner.start < to
  claim @min_size == old @min_size and @best.size == old @best.size
  decreases to - from

  if to - from == 1 {
    if from != winner.start { @try_start(from, edit winner) }
    return
  }

  // A block whose older half has been discarded has no floor, and the winner's own can't lose.
  middle = from + (to - from) / 2
  has_floor = first < middle
  if has_floor and not (from <= winner.start < to) {
    if not @lower_bound(middle, to).beats(winner, @history_cap) { return }
  }

  @try_block(first, middle, to, edit winner)
  if has_floor { @try_block(first, from, middle, edit winner) }
}

// Where the floor of a block with this last start stops counting values.
fn Search.floor_end(self, last_start: Int) -> Int { last_start + min(@min_size, floor_reach) }

fn Search.floor_from(edit self, start: Int) -> Choice {
  @opening(start).extended(@floor_tails.cost_from(start))
}

fn Search.lower_bound(edit self, middle: Int, to: Int) -> Choice {
  floor_end = @floor_end(to - 1)
  floor = @floors[middle]
  if floor_end == @best.size { floor } else { floor.extended(@tails.cost_from(floor_end)) }
}

// Records the floor of each block that ends at `to`, whose last start has just been allowed.
fn Search.record_floors(edit self, first: Int, to: Int) {
  if to % 2 == 1 { return }
  var floor = @floor_from(to - 1), half = 1
  while to % (2 * half) == 0 and first < to - half {
    middle = to - half
    for start in reverse max(first, middle - half)..middle {
      floor = floor.best_of_both(@floor_from(start))
    }

    @floors[middle] = floor
    half *= 2
  }
}

// A start that costs more than a fresh split at `end` can never catch up with that split. This is
// the rule of PELT (Killick, 2012), applied to the oldest starts.
fn Search.discard_overtaken(edit self, end: Int) {
  fresh = @opening(end)
  var first = @first_hopeful[end - 1]
  while first <= end - @min_size and @starting_at(first).is_behind(fresh, @history_cap) {
    first += 1
  }

  @first_hopeful.push(first)
}

// Returns 0, then each split, and then the size of the series.
pub fn cheapest_borders(model: Model, series: [F64], min_size: Int, penalty: F64) -> List<Int> {
  require 1 <= min_size <= series.size
  claim result.size >= 2 and result[0] == 0 and result[result.size - 1] == series.size
  claim every i in 1..result.size { result[i] - result[i - 1] >= min_size }

  var search = Search(model, series, min_size, penalty)
  for _ in series { search.advance(series) }

  var borders: List<Int> = [series.size], end = series.size
  while end > 0 {
    invariant borders.size >= 1 and borders[0] == series.size and borders[borders.size - 1] == end
    invariant end == 0 or min_size <= end <= series.size

    // The borders are found last first, and each step back is a segment that was allowed.
    invariant every i in 1..borders.size { borders[i - 1] - borders[i] >= min_size }
    decreases end

    end = search.best[end].start
    borders.push(end)
  }

  borders.reverse()
  borders
}
