// Finds the cheapest segmentation by dynamic programming. The best way to cut the first `end`
// values is some last segment, after the best way to cut the values before it.
//
// Cutting a segment never raises its cost, and that prunes the starts to try in two ways:
// - A start that has been overtaken by a later one is discarded for good.
// - That discards little until the series changes, so alone it takes quadratic time on a quiet
//   stretch. The starts are therefore grouped in blocks of 2, 4, 8 and so on, and each block
//   records its best total once. That floor, plus the cost of the values since, is a lower bound
//   for all of its starts, and a block whose bound loses is skipped.
//
// A segment runs from one boundary to another. So nothing is chosen at any other end, and a block
// with no boundary is skipped.
//
// The claims that begin `if @exact` say that pruning loses nothing. They only apply to the exact
// costs in core/proved.stet, so `stet prove` notes that they're empty for the package's own.
part search_terms

import ./boundaries { Boundaries, Everywhere, Marked, are_allowed_cuts, are_marked_by }
import ./choice { Choice, Score, history_cap_for }
import ./costs { Costs, largest_whole }
import ./model { Gapped, Model, Summary, points }
import ./pruning { are_hopeless, cutting_never_costs_more, is_floor, is_no_worse }
import ./tails { Tails }
import ./unpruned { Puzzle, best_is_best }

// A floor covers this many values from its block's last start, or `min_size` if that's less. The
// bound gets a free cut there, which gains a lot if it's far from the block and the series drifts.
// Right at the block it would gain a lot too, since one or two values have almost no spread.
// It then goes on to the next boundary, since a cut inside a daily cycle would gain a lot as well.
const floor_reach = 8

// Returns 0, then each split, and then the number of values, for the model's own costs. The values
// are at these indexes of the series, but the cuts count just the values. A split is only at a
// value that `may_start` marks.
pub fn cheapest_cuts(
  model: Model,
  indexes: [Int],
  values: [F64],
  may_start: [Bool],
  min_size: Int,
  penalty: F64,
) -> List<Int> {
  proved require 1 <= min_size <= values.size == indexes.size and may_start.size == values.size
  claim are_allowed_cuts(result, may_start, min_size)

  if model.sees_gaps(indexes) {
    (costs, series) = (Tails<Gapped>(model), points(indexes, values))
    cap = history_cap_for(penalty, model.finest_cost<Gapped>(series))
    cuts_for_costs(costs, series, may_start, min_size, penalty, cap, proof_only(none))
  } else {
    costs = Tails<Summary>(model)
    cap = history_cap_for(penalty, model.finest_cost<Summary>(values))
    cuts_for_costs(costs, values, may_start, min_size, penalty, cap, proof_only(none))
  }
}

// The same for any costs, which mustn't have been given a value yet.
internal fn cuts_for_costs<C: Costs + Copy + Owned>(
  costs: C,
  series: [C.Reading],
  may_start: [Bool],
  min_size: Int,
  penalty: F64,
  history_cap: F64,
  exact: ProofOnly<Puzzle?>,
) -> List<Int> {
  proved require 1 <= min_size <= series.size == may_start.size and costs.size() == 0
  proved require if exact is some(puzzle) {
    is_posed(puzzle, costs, series.size, min_size, penalty, history_cap)
      and identical(puzzle.may_start, may_start)
  }

  claim are_allowed_cuts(result, may_start, min_size)
  claim if exact is some(puzzle) { puzzle.is_solved_by(result) }

  size = series.size
  if may_start.all(may => may) {
    everywhere = Everywhere { count: size }
    Search<C, Everywhere>(costs, everywhere, size, min_size, penalty, history_cap, exact)
      .run(series)
  } else {
    marked = Marked(may_start)
    Search<C, Marked>(costs, marked, size, min_size, penalty, history_cap, exact).run(series)
  }
}

type Search<C: Costs + Copy + Owned, B: Boundaries + Owned> {
  min_size: Size,
  penalty: F64,
  history_cap: F64,
  boundaries: B,
  tails: C,
  // The same costs, but only as far as the newest floors reach.
  floor_tails: C,
  // The best choice for each number of values. Those for fewer than `min_size` are never followed.
  // Between boundaries, it repeats the last boundary's.
  best: List<Choice>,
  // For each number of values, the first start after 0 that hadn't yet been overtaken.
  first_hopeful: List<Size>,
  // Each block's floor. The index is the block's middle, which no other block shares, since a block
  // begins at a multiple of its size.
  floors: List<Choice>,
  // What the search is solving, if its costs are exact.
  exact: ProofOnly<Puzzle?>,
}
  claim 1 <= @min_size <= @floors.size == @boundaries.size()
  claim every end, chosen in @best {
    is_allowed(chosen, end, @min_size) and @boundaries.has(chosen.start)
  }
  claim every end, first in @first_hopeful {
    @min_size <= first <= max(@min_size, end - @min_size + 1)
  }
  claim if @exact is some(puzzle) {
    is_posed(puzzle, @tails, @floors.size, @min_size, @penalty, @history_cap)
      and are_marked_by(@boundaries, puzzle.may_start)
      and identical(@floor_tails.table(), @tails.table())
      and (every end, chosen in @best {
        if @boundaries.has(end) { chosen.has_score(puzzle.best(end)) }
      })
      and (every split, first in @first_hopeful { are_hopeless(puzzle, first, split) })
      and every middle, floor in @floors { is_block_floor(puzzle, floor, middle) }
  }

// A block has 2 to the power of its level starts.
type Level = Int where 0 <= it <= 56

fn Search.new(
  costs: C,
  take boundaries: B,
  size: Size,
  min_size: Int,
  penalty: F64,
  history_cap: F64,
  exact: ProofOnly<Puzzle?>,
) -> Search<C, B> {
  proved require 1 <= min_size <= size == boundaries.size() and boundaries.has(0)
  proved require if exact is some(puzzle) {
    is_posed(puzzle, costs, size, min_size, penalty, history_cap)
      and are_marked_by(boundaries, puzzle.may_start)
  }

  Search {
    min_size,
    penalty,
    history_cap,
    boundaries,
    tails: costs,
    floor_tails: costs,
    best: [Choice.unsplit(0.0)],
    first_hopeful: [min_size],
    floors: List.filled(size, Choice.unsplit(0.0)),
    exact,
  }
}

fn Search.is_boundary(self, at: Int) -> Bool {
  proved require 0 <= at <= @floors.size
  claim result == @boundaries.has(at)

  @boundaries.next(at) == at
}

// The choice to start a segment at `start`, with the split paid for but none of its values yet.
fn Search.opening(self, start: Int) -> Choice {
  proved require 0 <= start < @best.size and @boundaries.has(start)
  claim result.start == start and result.segments == @best[start].segments + 1
  claim if @exact is some(puzzle) {
    result.is_whole() and result.score().total == puzzle.best(start).total + puzzle.penalty
  }

  before = @best[start]
  total = before.total.plus(@penalty)
  Choice { start, segments: before.segments + 1, total, last_cost: 0.0 }
}

fn Search.starting_at(edit self, start: Int) -> Choice {
  proved require 0 < start < @best.size
    and start < @tails.size() <= @floors.size
    and @boundaries.has(start)
  claim @tails.size() == old @tails.size()
  claim result.start == start and result.segments <= start + 1 and @is_right(result, @tails.size())

  @opening(start).extended(@tails.cost_from(start))
}

// Goes through the whole series, and returns the cheapest cuts.
fn Search.run(take self, series: [C.Reading]) -> List<Int> {
  proved require @is_at(0, 0) and @first_hopeful.size == 1 and series.size == @floors.size
  proved require @boundaries.has(series.size)
  claim every may_start: List<Bool> {
    if are_marked_by(old @boundaries, may_start) {
      are_allowed_cuts(result, may_start, old @min_size)
    }
  }

  claim if old @exact is some(puzzle) { puzzle.is_solved_by(result) }

  for done in 0..series.size {
    invariant @is_at(done, done) and @first_hopeful.size == done + 1
    invariant @min_size == old @min_size and @floors.size == series.size
    invariant identical(@exact, old @exact) and identical(@boundaries, old @boundaries)

    @advance(series)
  }

  @trace_back()
}

// Follows the best choices back from the end of the series.
fn Search.trace_back(self) -> List<Int> {
  proved require @best.size == @floors.size + 1 and @boundaries.has(@floors.size)

  size = @floors.size
  var cuts: List<Int> = [size], end = size
  for at in reverse 0..size {
    invariant cuts.size >= 1 and cuts[0] == size and cuts[cuts.size - 1] == end
    invariant at <= end <= size and every cut in cuts { @boundaries.has(cut) }
    invariant end == 0 or (@min_size <= end and @best[end].start < at)

    // The cuts are found last first, and each step back is a segment that was allowed.
    invariant every i in 1..cuts.size { cuts[i - 1] - cuts[i] >= @min_size }
    invariant every i in 1..cuts.size {
      0 <= cuts[i - 1] <= size and cuts[i] == @best[cuts[i - 1]].start
    }

    if at == @best[end].start {
      cuts.push(at)
      end = at
    }
  }

  cuts.reverse()
  cuts
}

// Finds the best choice for one more of the series' values.
fn Search.advance(edit self, series: [C.Reading]) {
  spec done = old @best.size - 1
  proved require @is_at(done, done)
    and @first_hopeful.size == done + 1
    and done < series.size == @floors.size
  claim @is_at(done + 1, done + 1) and @first_hopeful.size == done + 2
  claim @min_size == old @min_size and @floors.size == series.size

  end = @best.size
  @tails.push(series[end - 1])
  newest = end - @min_size
  if newest > -@reach() {
    for reading in series[@floor_end(newest - 1)..@floor_end(newest)] { @floor_tails.push(reading) }
  }

  if newest >= @min_size { @record_floors(@first_hopeful[newest], newest + 1) }

  if not @is_boundary(end) {
    @best.push(@best[end - 1])
    @first_hopeful.push(@first_hopeful[end - 1])
    return
  }

  var winner = Choice.unsplit(@tails.cost_from(0))
  spec unsplit = winner
  if newest >= @min_size {
    // A start that was overtaken at some split can still win until that split is allowed.
    first = @first_hopeful[newest]

    // The last winner usually wins again, and a good winner lets the most blocks be skipped.
    if @best[end - 1].start > 0 { @try_start(@best[end - 1].start, edit winner) }

    var to = newest + 1
    while to > first {
      invariant @is_choosing() and to <= newest + 1 and @may_win(winner)
      invariant @has_tried(to, newest + 1, unsplit, winner)
      decreases to

      level = to.trailing_zeros()
      @try_block(first, to, level, edit winner)
      to -= 1 << level
    }
  }

  proof if @exact is some(puzzle) { best_is_best(puzzle, 0, end) }
  prove if @exact is some(puzzle) { winner.start == puzzle.best(end).start }
  @best.push(winner)
  @discard_overtaken(end)
}

fn Search.try_start(edit self, start: Int, edit winner: Choice) {
  proved require @is_choosing() and @allows(start) and @boundaries.has(start) and @may_win(winner)
  claim @is_choosing() and @may_win(winner)
  claim @has_tried(start, start + 1, old winner, winner)

  rival = @starting_at(start)
  proof if @exact is some(puzzle) {
    best_is_best(puzzle, start, @best.size)
    best_is_best(puzzle, winner.start, @best.size)
  }

  if rival.beats(winner, @history_cap) { winner = rival }
}

// Tries the starts in the block that ends before `to`, apart from those before `first`.
fn Search.try_block(edit self, first: Int, to: Int, level: Level, edit winner: Choice) {
  proved require @is_choosing() and @min_size <= first < to and @allows(to - 1)
  proved require level <= to.trailing_zeros() and @boundaries.has(@best.size) and @may_win(winner)
  claim @is_choosing() and @may_win(winner)
  claim @has_tried(max(first, to - (1 << level)), to, old winner, winner)
  decreases level

  from = to - (1 << level)
  if @boundaries.next(from) >= to { return }
  if level == 0 {
    if from != winner.start { @try_start(from, edit winner) }
    return
  }

  // A block whose older half has been discarded has no floor, and the winner's own can't lose.
  middle = to - (1 << (level - 1))
  has_floor = first < middle
  proof middle_of_block(to, level - 1)
  proof if @exact is some(puzzle) { best_is_best(puzzle, winner.start, @best.size) }
  if has_floor and not (from <= winner.start < to) {
    if not @lower_bound(middle, to).beats(winner, @history_cap) { return }
  }

  @try_block(first, to, level - 1, edit winner)
  if has_floor { @try_block(first, middle, level - 1, edit winner) }
}

fn Search.reach(self) -> Int { min(@min_size, floor_reach) }

// Where the floor of a block with this last start stops counting values.
fn Search.floor_end(self, last_start: Int) -> Int {
  proved require -@reach() <= last_start <= @floors.size - @min_size

  @boundaries.next(last_start + @reach())
}

fn Search.floor_from(edit self, start: Int) -> Choice {
  proved require @is_choosing() and @allows(start) and @boundaries.has(start)
  claim @is_choosing() and result.start == start and @is_right(result, @floor_tails.size())

  @opening(start).extended(@floor_tails.cost_from(start))
}

fn Search.lower_bound(edit self, middle: Int, to: Int) -> Choice {
  proved require @is_choosing()
    and @boundaries.has(@best.size)
    and 0 < middle < to
    and @allows(to - 1)
  proved require to - middle == 1 << middle.trailing_zeros()
  claim @is_choosing()
  claim if @exact is some(puzzle) {
    best = puzzle.best(@best.size)
    result.is_whole()
      and if 0 < best.start and 2 * middle - to <= best.start < to {
        is_no_worse(result.score(), best)
      }
  }

  floor_end = @floor_end(to - 1)
  floor = @floors[middle]
  proof if @exact is some(puzzle) {
    unfold is_block_floor(puzzle, floor, middle)
    pruning.floor_is_a_bound(puzzle, floor.score(), 2 * middle - to, to, floor_end, @best.size)
  }

  if floor_end == @best.size { floor } else { floor.extended(@tails.cost_from(floor_end)) }
}

// Records the floor of each block that ends at `to`, whose last start has just been allowed.
fn Search.record_floors(edit self, first: Int, to: Int) {
  proved require @is_choosing() and @min_size <= first < to == @best.size - @min_size + 1
  proved require if @exact is some(puzzle) { are_hopeless(puzzle, first, to - 1) }
  claim @is_choosing() and @floors.size == old @floors.size

  if to % 2 == 1 { return }
  var floor: Choice? = if @is_boundary(to - 1) { @floor_from(to - 1) } else { none }
  for level in 0..to.trailing_zeros() {
    invariant @is_choosing() and @floors.size == old @floors.size
    invariant @is_below(floor, max(first, to - (1 << level)), to)

    half = 1 << level
    middle = to - half
    if middle <= first { return }
    for start in reverse max(first, middle - half)..middle {
      invariant @is_choosing() and @is_below(floor, start, to)

      if not @is_boundary(start) { continue }
      rival = @floor_from(start)
      floor = floor?.best_of_both(rival) else rival
    }

    lowest = floor else continue
    proof middle_of_block(to, level)
    proof if @exact is some(puzzle) { unfold is_block_floor(puzzle, lowest, middle) }
    @floors[middle] = lowest
  }
}

// A start that costs more than a fresh split at `end` can never catch up with that split. This is
// the rule of PELT (Killick, 2012), applied to the oldest starts.
fn Search.discard_overtaken(edit self, end: Int) {
  proved require @is_at(end, end) and 1 <= end == @first_hopeful.size and @boundaries.has(end)
  claim @is_at(end, end) and @first_hopeful.size == end + 1

  fresh = @opening(end)
  var first = @first_hopeful[end - 1]
  while first <= end - @min_size {
    invariant @is_at(end, end)
    invariant if @exact is some(puzzle) { are_hopeless(puzzle, first, end) }

    if @is_boundary(first) and not @starting_at(first).is_behind(fresh, @history_cap) { break }
    proof if @exact is some(puzzle) and @boundaries.has(first) {
      pruning.overtaken_is_hopeless(puzzle, first, end)
    }

    first += 1
  }

  @first_hopeful.push(first)
}
