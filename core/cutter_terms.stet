// The terms that the cutter's claims are written in. None of this is compiled.
part of cutter

// These pieces are an allowed answer for all of the kept readings.
pub spec fn Cutter.is_cut_into(self, pieces: [Piece]) -> Bool {
  pieces.size >= 1 and run_from(pieces, 0, @size(), @min_size) and @are_fitted(pieces)
}

// Each piece begins and ends where a cut is allowed, and has its own fit.
pub spec fn Cutter.are_fitted(self, pieces: [Piece]) -> Bool {
  every piece in pieces {
    0 <= piece.start < piece.end <= @size()
      and is_boundary(@kept.may_start, piece.start)
      and is_boundary(@kept.may_start, piece.end)
      and identical(piece, @piece(piece.start, piece.end))
  }
}

// The kept readings `start..end` are enough for a piece, and a cut is allowed at both ends.
spec fn Cutter.may_cut_out(self, start: Int, end: Int) -> Bool {
  0 <= start
    and start + @min_size <= end <= @size()
    and is_boundary(@kept.may_start, start)
    and is_boundary(@kept.may_start, end)
}

// These splits cut `from..to` into stretches of at least `min_size` readings.
spec fn are_spaced(splits: [Int], from: Int, to: Int, min_size: Int) -> Bool {
  to - from >= min_size
    and (every at in splits { from + min_size <= at <= to - min_size })
    and every j in 0..splits.size {
      every i in 0..j { splits[j] - splits[i] >= min_size }
    }
}

// These pieces are in order, and each stretch around them is empty or has at least `min_size`
// readings.
pub spec fn Cutter.leaves_room(self, pieces: [Piece]) -> Bool {
  (every piece in pieces {
    piece.end - piece.start >= @min_size
      and (piece.start == 0 or piece.start >= @min_size)
      and (piece.end == @size() or @size() - piece.end >= @min_size)
  })
    and every j in 0..pieces.size {
      every i in 0..j {
        pieces[j].start == pieces[i].end or pieces[j].start - pieces[i].end >= @min_size
      }
    }
}

// These go from `size` toward `to`, in steps of at least `min_size`.
spec fn count_down(ends: [Int], size: Int, to: Int, min_size: Int) -> Bool {
  (ends.first() else to) == size
    and (every end in ends { to + min_size <= end <= size })
    and every j in 0..ends.size {
      every i in 0..j { ends[i] - ends[j] >= min_size }
    }
}
