// Runs the package's own search on exact costs, where its answer is either right or wrong.
import ./costs { Costs, Table, Whole }
import ./search

// Looks its costs up, and so needs only the count of the values.
type Lookup { table: Table, pushed: Int = 0 }

Lookup is Costs {
  spec fn size(self) -> Int { @pushed }
  spec fn table(self) -> Table? { @table }
  fn push(edit self, _value: F64) { @pushed += 1 }
  fn cost_from(edit self, start: Int) -> F64 { F64(@table.cost(start, @pushed)) }
}

// Returns 0, then each split, and then `size`.
pub fn exact_borders(table: Table, size: Size, min_size: Int, penalty: Whole) -> List<Int> {
  require 1 <= min_size <= size

  search.pruned_borders(
    Lookup { table },
    List.filled(size, 0.0),
    min_size,
    F64(penalty),
    F64.infinity(),
  )
}
