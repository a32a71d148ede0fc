// The unpruned calculation in exact arithmetic, and why it finds the cheapest segmentation. Its
// functions are only for proofs.
import ./boundaries { are_allowed_cuts, is_boundary }
import ./choice { Score }
import ./costs { Table, Whole, largest_whole }

// A series of `size` values to cut, of which only the costs matter, and where a segment may start.
pub data Puzzle { table: Table, size: Size, may_start: List<Bool>, min_size: Size, penalty: Whole }
  where 1 <= min_size <= size == may_start.size

pub spec fn Puzzle.is_boundary(self, at: Int) -> Bool { is_boundary(@may_start, at) }

// The first boundary from `at` on. Past the series' end, that's `at` itself.
pub spec fn Puzzle.next_boundary(self, at: Int) -> Int {
  claim at <= result and (result >= @size or @is_boundary(result))
  claim every i in at..result { i < @size and not @is_boundary(i) }
  decreases @size - at

  if at >= @size or @is_boundary(at) { at } else { @next_boundary(at + 1) }
}

pub spec fn Puzzle.cost(self, start: Int, end: Int) -> Int {
  claim 0 <= result <= largest_whole and (start < end or result == 0)

  if 0 <= start < end <= @size { @table.cost(start, end) } else { 0 }
}

// Whether a last segment may run from `start` to `end`. It has to leave room for one before it.
pub spec fn Puzzle.allows(self, start: Int, end: Int) -> Bool {
  start == 0 or (@min_size <= start <= end - @min_size and @is_boundary(start))
}

// The best way to cut the first `end` values.
pub spec fn Puzzle.best(self, end: Int) -> Score {
  claim 0 <= result.total <= @cost(0, end) and result.segments >= 1 and @allows(result.start, end)
  decreases (max(end, 0), max(end, 0) + 2)

  @best_up_to(max(end - @min_size, 0), end)
}

// The best of those whose last segment starts at `last` or before.
spec fn Puzzle.best_up_to(self, last: Int, end: Int) -> Score {
  require 0 <= last <= max(end - @min_size, 0)
  claim 0 <= result.total <= @cost(0, end) and result.segments >= 1 and @allows(result.start, end)
  decreases (max(end, 0), last + 1)

  if last < @min_size { return @starting_at(0, end) }
  (rival, winner) = (@starting_at(last, end), @best_up_to(last - 1, end))
  if @is_boundary(last) and rival.beats(winner) { rival } else { winner }
}

// The best of those whose last segment starts at `start`.
pub spec fn Puzzle.starting_at(self, start: Int, end: Int) -> Score {
  require start == 0 or 0 < start < end
  claim 0 <= result.total and result.segments >= 1 and result.start == start
  decreases (max(end, 0), 0)

  if start == 0 { return Score { total: @cost(0, end), segments: 1, start: 0 } }
  before = @best(start)
  Score { total: before.total + @penalty + @cost(start, end), segments: before.segments + 1, start }
}

// No allowed start beats the best one, and the best is one of them.
pub proof fn best_is_best(puzzle: Puzzle, start: Int, end: Int) {
  require puzzle.allows(start, end)

  spec best = puzzle.best(end)
  claim puzzle.allows(best.start, end) and best == puzzle.starting_at(best.start, end)
  claim best.start == start or best.beats(puzzle.starting_at(start, end))

  best_so_far(puzzle, start, max(end - puzzle.min_size, 0), end)
}

proof fn best_so_far(puzzle: Puzzle, start: Int, last: Int, end: Int) {
  require puzzle.allows(start, end), 0 <= last <= max(end - puzzle.min_size, 0)

  spec best = puzzle.best_up_to(last, end)
  claim best.start <= last
    and puzzle.allows(best.start, end)
    and best == puzzle.starting_at(best.start, end)
  claim if start <= last {
    best.start == start or best.beats(puzzle.starting_at(start, end))
  }

  decreases last

  if last >= puzzle.min_size { best_so_far(puzzle, start, last - 1, end) }
}

pub spec fn Puzzle.is_cut_by(self, cuts: [Int]) -> Bool {
  are_allowed_cuts(cuts, @may_start, @min_size)
}

// The costs of the first `count` segments, and a penalty for each split between them.
pub spec fn Puzzle.total(self, cuts: [Int], count: Int) -> Int {
  if not (1 <= count < cuts.size) { return 0 }
  cost = @cost(cuts[count - 1], cuts[count])
  if count == 1 { cost } else { @total(cuts, count - 1) + @penalty + cost }
}

pub spec fn Puzzle.score(self, cuts: [Int], count: Int) -> Score {
  require 1 <= count < cuts.size

  Score { total: @total(cuts, count), segments: count, start: cuts[count - 1] }
}

// These are the cuts that the unpruned calculation finds.
pub spec fn Puzzle.is_solved_by(self, cuts: [Int]) -> Bool {
  @is_cut_by(cuts) and every i in 1..cuts.size { cuts[i - 1] == @best(cuts[i]).start }
}

pub proof fn none_beats_the_best(puzzle: Puzzle, cuts: [Int], count: Int) {
  require puzzle.is_cut_by(cuts), 1 <= count < cuts.size
  claim cuts[count] >= puzzle.min_size
  claim not puzzle.score(cuts, count).beats(puzzle.best(cuts[count]))
  decreases count

  if count > 1 { none_beats_the_best(puzzle, cuts, count - 1) }
  best_is_best(puzzle, cuts[count - 1], cuts[count])
}

pub proof fn solution_is_the_best(puzzle: Puzzle, cuts: [Int], count: Int) {
  require puzzle.is_solved_by(cuts), 1 <= count < cuts.size
  claim cuts[count] > 0 and puzzle.score(cuts, count) == puzzle.best(cuts[count])
  decreases count

  if count > 1 { solution_is_the_best(puzzle, cuts, count - 1) }
  best_is_best(puzzle, 0, cuts[count])
}
