// A boundary is a place where a cut is allowed, and a cut is one that the search chose. Here both
// count the values that the search is given, whose two ends are always boundaries.

pub trait Boundaries {
  // How many values the series has.
  spec size(self) -> Int

  spec has(self, at: Int) -> Bool

  // The first boundary from `at` on.
  next(self, at: Int) -> Int
    proved require 0 <= at <= @size()
    claim at <= result <= @size() and @has(result) and every i in at..result { not @has(i) }
}

// A boundary at every value. It has a type of its own, so that such a search looks nothing up.
pub data Everywhere { count: Size }

pub Everywhere is Boundaries {
  spec fn size(self) -> Int { @count }
  spec fn has(self, at: Int) -> Bool { 0 <= at <= @count }
  fn next(self, at: Int) -> Int { at }
}

// `nexts[at]` is the first boundary from `at` on.
pub type Marked { nexts: List<Int> }
  claim every at, next in @nexts {
    at <= next < @nexts.size and every i in at..=next { @nexts[i] == next }
  }

pub fn Marked.new(may_start: [Bool]) -> Marked {
  claim are_marked_by(result, may_start)

  var nexts = List.filled(may_start.size + 1, may_start.size)
  for at in reverse 0..may_start.size {
    nexts[at] = if at == 0 or may_start[at] { at } else { nexts[at + 1] }
  }

  Marked { nexts }
}

pub Marked is Boundaries {
  spec fn size(self) -> Int { @nexts.size - 1 }
  spec fn has(self, at: Int) -> Bool { 0 <= at < @nexts.size and @nexts[at] == at }
  fn next(self, at: Int) -> Int { @nexts[at] }
}

pub spec fn is_boundary(may_start: [Bool], at: Int) -> Bool {
  at == 0 or at == may_start.size or (0 < at < may_start.size and may_start[at])
}

// The cuts are 0, then each split, and then the number of values. Each is at a boundary, and no
// segment is under the minimum.
pub spec fn are_allowed_cuts(cuts: [Int], may_start: [Bool], min_size: Int) -> Bool {
  cuts.size >= 2
    and cuts[0] == 0
    and cuts[cuts.size - 1] == may_start.size
    and (every i in 1..cuts.size { cuts[i] - cuts[i - 1] >= min_size })
    and every at in cuts { is_boundary(may_start, at) }
}

pub spec fn are_marked_by<B: Boundaries>(boundaries: B, may_start: [Bool]) -> Bool {
  boundaries.size() == may_start.size
    and every at in 0..=may_start.size { boundaries.has(at) == is_boundary(may_start, at) }
}
