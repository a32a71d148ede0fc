// Why the search's two ways of pruning never lose the best start, in exact arithmetic.
import ./choice { Score }
import ./unpruned { Puzzle, best_is_best }

// All that pruning needs of the costs.
pub spec fn cutting_never_costs_more(puzzle: Puzzle) -> Bool {
  opaque

  every end in 0..=puzzle.size {
    every cut in 0..end {
      every start in 0..cut {
        puzzle.cost(start, cut) + puzzle.cost(cut, end) <= puzzle.cost(start, end)
      }
    }
  }
}

proof fn cut_at(puzzle: Puzzle, start: Int, cut: Int, end: Int) {
  require cutting_never_costs_more(puzzle), 0 <= start <= cut <= end <= puzzle.size
  claim puzzle.cost(start, cut) + puzzle.cost(cut, end) <= puzzle.cost(start, end)
}

// No start between 0 and `first` is the best again, once a split at `split` is allowed.
pub spec fn are_hopeless(puzzle: Puzzle, first: Int, split: Int) -> Bool {
  every end in split + puzzle.min_size..puzzle.size + 1 { not (0 < puzzle.best(end).start < first) }
}

// A start that costs more than a fresh split stays behind that split.
pub proof fn overtaken_is_hopeless(puzzle: Puzzle, first: Int, split: Int) {
  require cutting_never_costs_more(puzzle), are_hopeless(puzzle, first, split)
  require puzzle.min_size <= first < split, puzzle.is_boundary(split)
  require puzzle.starting_at(first, split).total > puzzle.best(split).total + puzzle.penalty
  claim are_hopeless(puzzle, first + 1, split)

  prove every end in split + puzzle.min_size..puzzle.size + 1 {
    puzzle.best(end).start != first
  } by {
    // Starting at `first` costs at least as much as it would with a free cut at the split.
    cut_at(puzzle, first, split, end)
    best_is_best(puzzle, split, end)
  }
}

pub spec fn is_no_worse(floor: Score, other: Score) -> Bool {
  floor.total <= other.total and floor.segments <= other.segments and floor.start <= other.start
}

// Counting the values before `floor_end`, the floor is no worse in any way than a start in
// `from..to` that will ever be the best.
pub spec fn is_floor(puzzle: Puzzle, floor: Score, from: Int, to: Int, floor_end: Int) -> Bool {
  to <= floor_end and every end in to - 1 + puzzle.min_size..puzzle.size + 1 {
    start = puzzle.best(end).start
    if 0 < start and from <= start < to { is_no_worse(floor, puzzle.starting_at(start, floor_end)) }
  }
}

// If the best start is in a block, its floor and the cost of the values since are no worse.
pub proof fn floor_is_a_bound(
  puzzle: Puzzle,
  floor: Score,
  from: Int,
  to: Int,
  floor_end: Int,
  end: Int,
) {
  require cutting_never_costs_more(puzzle), is_floor(puzzle, floor, from, to, floor_end)
  require max(floor_end, to - 1 + puzzle.min_size) <= end <= puzzle.size

  spec best = puzzle.best(end)
  claim if 0 < best.start and from <= best.start < to {
    is_no_worse(Score { ..floor, total: floor.total + puzzle.cost(floor_end, end) }, best)
  }

  best_is_best(puzzle, 0, end)

  // The bound has a free cut where the floor stops counting.
  if 0 < best.start < to { cut_at(puzzle, best.start, floor_end, end) }
}
