// The terms that the search's claims are written in. None of this is compiled.
part of search

// Whether this can be a way to cut `end` values. Its last segment has to leave room for one before
// it.
spec fn is_allowed(chosen: Choice, end: Int, min_size: Int) -> Bool {
  (chosen.start == 0 or min_size <= chosen.start <= end - min_size)
    and chosen.segments <= chosen.start + 1
}

// The costs reach to `end`, and the best choices for `done` values and fewer are known.
spec fn Search.is_at(self, end: Int, done: Int) -> Bool {
  0 <= done <= end <= @floors.size
    and @best.size == done + 1
    and @tails.size() == end
    and @floor_tails.size() == @floor_end(max(end - @min_size, -@reach()))
}

// The search is choosing the last segment of `@best.size` values.
spec fn Search.is_choosing(self) -> Bool { @is_at(@best.size, @best.size - 1) }

// Whether a last segment of the values so far may begin at a split here.
spec fn Search.allows(self, start: Int) -> Bool { @min_size <= start <= @best.size - @min_size }

// A search with these settings is given this puzzle, and may prune it.
pub spec fn is_posed<C: Costs>(
  puzzle: Puzzle,
  costs: C,
  size: Int,
  min_size: Int,
  penalty: F64,
  history_cap: F64,
) -> Bool {
  cutting_never_costs_more(puzzle)
    and identical(costs.table(), some(puzzle.table))
    and size == puzzle.size
    and min_size == puzzle.min_size
    and penalty == F64(puzzle.penalty)
    and history_cap >= 0.0
}

// The floor holds for the block with this middle. One that was never recorded is 0, and so does.
spec fn is_block_floor(puzzle: Puzzle, floor: Choice, middle: Int) -> Bool {
  opaque

  if not (0 < middle <= puzzle.size) { return true }
  half = 1 << middle.trailing_zeros()
  floor_end = puzzle.next_boundary(middle + half - 1 + min(puzzle.min_size, floor_reach))
  floor.is_whole()
    and floor.score().total <= 3 * largest_whole
    and is_floor(puzzle, floor.score(), middle - half, middle + half, floor_end)
}

// This is the best way to cut `end` values, of those with the same last segment.
spec fn Search.is_right(self, chosen: Choice, end: Int) -> Bool {
  (chosen.start == 0 or 0 < chosen.start < end)
    and if @exact is some(puzzle) { chosen.has_score(puzzle.starting_at(chosen.start, end)) }
}

// This is an allowed way to cut the values so far, and its score is right.
spec fn Search.may_win(self, winner: Choice) -> Bool {
  is_allowed(winner, @best.size, @min_size)
    and @boundaries.has(winner.start)
    and @is_right(winner, @best.size)
}

// If the best start was the winner's before, or is in `from..to`, then it's the winner's now.
spec fn Search.has_tried(self, from: Int, to: Int, before: Choice, winner: Choice) -> Bool {
  puzzle = @exact else return true
  best = puzzle.best(@best.size).start
  winner.start == best or not (before.start == best or from <= best < to)
}

// As far as the newest floors reach, this is no worse in any way than the starts in `from..to`.
spec fn Search.is_below(self, lowest: Choice?, from: Int, to: Int) -> Bool {
  puzzle = @exact else return true
  floor = lowest else return every start in from..to { not puzzle.is_boundary(start) }
  end = @floor_tails.size()
  floor.is_whole() and floor.score().total <= 3 * largest_whole and every start in from..to {
    if puzzle.is_boundary(start) {
      0 < start < end and is_no_worse(floor.score(), puzzle.starting_at(start, end))
    }
  }
}

// Each half of a block is a block, and its middle tells its size.
proof fn middle_of_block(to: Int, level: Int) {
  require 0 < to <= 1 << 56, 0 <= level < to.trailing_zeros()
  claim to >= 2 << level and (to - (1 << level)).trailing_zeros() == level by bits
}
