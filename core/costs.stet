// What the search asks of its costs. The package's own come from `Tails`, and are rounded.
// core/proved.stet runs the same search on a table of whole numbers, where nothing is.

pub trait Costs {
  type Reading

  // How many values have been pushed.
  spec size(self) -> Int

  // The exact costs, if that's what these are.
  spec table(self) -> Table?

  push(edit self, reading: Self.Reading)
    claim @size() == (old self).size() + 1 and identical(@table(), (old self).table())

  // The cost of the values from `start` to the newest, as one segment.
  cost_from(edit self, start: Int) -> F64
    proved require 0 <= start < @size()
    claim @size() == (old self).size() and identical(@table(), (old self).table())
    claim if @table() is some(table) { result == F64(table.cost(start, @size())) }
}

// Sums of a few of these are exact in an F64, and unequal ones are too far apart to tie.
pub const largest_whole = 10_000_000_000
pub type Whole = Int where 0 <= it <= largest_whole

// `rows[start][end]` is the cost of the values in `start..end`.
pub data Table { rows: List<List<Whole>> }

// A stretch that's empty, or that the table doesn't have, costs nothing.
pub fn Table.cost(self, start: Int, end: Int) -> Whole {
  if start >= end { 0 } else { @rows.get(start)?.get(end) else 0 }
}
