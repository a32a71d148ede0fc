// Cuts the kept readings into the cheapest pieces at any penalty. That usually takes one search,
// but it takes none where no split could pay, and more where rounding spoiled the first.
part cutter_terms

import ./boundaries { is_boundary }
import ./kept { Kept, is_constant }
import ./model { Change, Model }
import ./pieces { Piece, run_from }
import ./search

// All that a search needs but its penalty.
pub type Cutter {
  pub readonly kept: Kept,
  pub readonly change: Change,
  pub readonly min_size: Int,
  pub readonly precision: F64?,
  model: Model,
}
  claim 1 <= @min_size <= @kept.values.size
  claim identical(@model, Model(@change, @kept.values, @precision))

pub fn Cutter.new(take kept: Kept, change: Change, min_size: Int, precision: F64?) -> Cutter {
  proved require 1 <= min_size <= kept.values.size

  model = Model(change, kept.values, precision)
  Cutter { kept, change, min_size, precision, model }
}

pub fn Cutter.size(self) -> Int { @kept.values.size }

// The kept readings `start..end` as one piece.
pub fn Cutter.piece(self, start: Int, end: Int) -> Piece {
  proved require 0 <= start < end <= @size()

  values = @kept.values[start..end]
  (fit, cost) = @model.for_segment(values).measure(@kept.indexes[start..end], values)
  Piece { start, end, fit, cost }
}

pub fn Cutter.cheapest(self, penalty: F64) -> List<Piece> {
  claim @is_cut_into(result)
  claim if is_constant(@kept.values) { result.size == 1 }

  if @model.sees_one_line(@kept.indexes, @kept.values) { return [@piece(0, @size())] }
  @cheapest_in(0, @size(), penalty)
}

// The cheapest of the answers that have these pieces.
pub fn Cutter.cheapest_around(self, held: [Piece], penalty: F64) -> List<Piece> {
  proved require @are_fitted(held) and @leaves_room(held)
  claim @is_cut_into(result)

  var pieces = List<Piece>(), from = 0
  for done, piece in held {
    invariant from == if done == 0 { 0 } else { held[done - 1].end }
    invariant run_from(pieces, 0, from, @min_size) and @are_fitted(pieces)

    if from < piece.start { pieces.append(@cheapest_in(from, piece.start, penalty)) }
    pieces.push(piece)
    from = piece.end
  }

  if from < @size() { pieces.append(@cheapest_in(from, @size(), penalty)) }
  pieces
}

// The cheapest way to cut the kept readings in `start..end`.
fn Cutter.cheapest_in(self, start: Int, end: Int, penalty: F64) -> List<Piece> {
  proved require @may_cut_out(start, end)
  claim run_from(result, start, end, @min_size) and @are_fitted(result)
  claim if is_constant(@kept.values) { result.size == 1 }

  // The cheapest answer is also the cheapest between any two of its splits. So a stretch that one
  // search couldn't see clearly is searched again, without the costs that came before it.
  var pieces = List<Piece>(), from = start, to = end
  var later_ends = List<Int>()  // Where the stretches after this one end, with the nearest on top.
  loop {
    invariant run_from(pieces, start, from, @min_size) and @are_fitted(pieces)
    invariant every later in later_ends { is_boundary(@kept.may_start, later) }
    invariant count_down(later_ends, end, to, @min_size)
    invariant if is_constant(@kept.values) { pieces.is_empty() and later_ends.is_empty() }
    decreases (end - from, to - from)

    found = @search_once(from, to, penalty)
    splits = splits_for_searching_again(found, penalty)
    if splits.is_empty() {
      pieces.append(found)
      from = to
    } else {
      later_ends.push(to)
      later_ends.append(splits.reversed())
    }

    to = later_ends.pop() else return pieces
  }
}

fn Cutter.search_once(self, from: Int, to: Int, penalty: F64) -> List<Piece> {
  proved require @may_cut_out(from, to)
  claim run_from(result, from, to, @min_size) and @are_fitted(result)
  claim if is_constant(@kept.values) { result.size == 1 }

  // No split can save more than the whole cost. This also keeps a huge penalty out of the sums.
  (indexes, values) = (@kept.indexes[from..to], @kept.values[from..to])
  whole = @piece(from, to)
  if values.all(value => value == values[0]) or penalty >= whole.cost { return [whole] }

  may_start = @kept.may_start[from..to]
  cuts = search.cheapest_cuts(@model, indexes, values, may_start, @min_size, penalty)
  List.filled_by(cuts.size - 1, i => @piece(from + cuts[i], from + cuts[i + 1]))
}

// If any piece is drowned, this returns the splits at both ends of all the others, so that
// searching again can't move them.
fn splits_for_searching_again(pieces: [Piece], penalty: F64) -> List<Int> {
  proved require not pieces.is_empty()

  spec from = pieces[0].start
  spec to = pieces[pieces.size - 1].end
  claim every at in result {
    any piece in pieces { piece.start == at }
  }

  claim every min_size: Size {
    if run_from(pieces, from, to, min_size) { are_spaced(result, from, to, min_size) }
  }

  var splits = List<Int>(), before = pieces[0].cost, was_drowned = false, any_drowned = false
  for done, piece in pieces[1..] {
    invariant every min_size: Size {
      if run_from(pieces, from, to, min_size) {
        are_spaced(splits, from, pieces[done].end, min_size)
      }
    }

    is_drowned = piece.is_drowned(penalty, before)
    if not (is_drowned and was_drowned) { splits.push(piece.start) }
    if is_drowned { any_drowned = true }
    was_drowned = is_drowned
    before += piece.cost
  }

  if any_drowned { splits } else { [] }
}
