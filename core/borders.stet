// Where the search may begin or end a segment. The two ends of the series are always borders.

pub trait Borders {
  // How many values the series has.
  spec size(self) -> Int

  spec has(self, at: Int) -> Bool

  // The first border from `at` on.
  next(self, at: Int) -> Int
    proved require 0 <= at <= @size()
    claim at <= result <= @size() and @has(result) and every i in at..result { not @has(i) }
}

// A border at every value. It has a type of its own, so that such a search looks nothing up.
pub data Everywhere { count: Size }

pub Everywhere is Borders {
  spec fn size(self) -> Int { @count }
  spec fn has(self, at: Int) -> Bool { 0 <= at <= @count }
  fn next(self, at: Int) -> Int { at }
}

// `nexts[at]` is the first border from `at` on.
pub type Marked { nexts: List<Int> }
  claim every at, next in @nexts {
    at <= next < @nexts.size and every i in at..=next { @nexts[i] == next }
  }

pub fn Marked.new(may_start: [Bool]) -> Marked {
  claim are_marked_by(result, may_start)

  var nexts = List.filled(may_start.size + 1, may_start.size)
  for at in reverse 0..may_start.size {
    nexts[at] = if at == 0 or may_start[at] { at } else { nexts[at + 1] }
  }

  Marked { nexts }
}

pub Marked is Borders {
  spec fn size(self) -> Int { @nexts.size - 1 }
  spec fn has(self, at: Int) -> Bool { 0 <= at < @nexts.size and @nexts[at] == at }
  fn next(self, at: Int) -> Int { @nexts[at] }
}

pub spec fn is_border(may_start: [Bool], at: Int) -> Bool {
  at == 0 or at == may_start.size or (0 < at < may_start.size and may_start[at])
}

pub spec fn are_marked_by<B: Borders>(borders: B, may_start: [Bool]) -> Bool {
  borders.size() == may_start.size
    and every at in 0..=may_start.size { borders.has(at) == is_border(may_start, at) }
}
