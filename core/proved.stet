// Runs the package's own search on exact costs, where its answer is either right or wrong.

must only panic explicitly
must terminate

import ./costs { Costs, Table }
import ./pruning { cutting_never_costs_more }
import ./search
import ./unpruned { Puzzle }

// Looks its costs up, and so needs only the count of the values.
type Lookup { table: Table, pushed: Int = 0 }

Lookup is Costs {
  Reading = F64

  spec fn size(self) -> Int { @pushed }
  spec fn table(self) -> Table? { @table }
  fn push(edit self, _reading: F64) { @pushed += 1 }
  fn cost_from(edit self, start: Int) -> F64 { F64(@table.cost(start, @pushed)) }
}

// Returns 0, then each split, and then the size.
pub fn exact_cuts(puzzle: Puzzle) -> List<Int> {
  proved require cutting_never_costs_more(puzzle)

  // Pruning changes nothing.
  claim puzzle.is_solved_by(result)

  // No segmentation is cheaper, and none that costs the same has fewer segments.
  claim every other: List<Int> {
    if puzzle.is_cut_by(other) {
      saving = puzzle.total(other, other.size - 1) - puzzle.total(result, result.size - 1)
      saving > 0 or (saving == 0 and result.size <= other.size)
    }
  } by {
    unpruned.solution_is_the_best(puzzle, result, result.size - 1)
    unpruned.none_beats_the_best(puzzle, other, other.size - 1)
  }

  search.cuts_for_costs(
    Lookup { table: puzzle.table },
    List.filled(puzzle.size, 0.0),
    puzzle.may_start,
    puzzle.min_size,
    F64(puzzle.penalty),
    F64.infinity(),
    proof_only(puzzle),
  )
}
