// Why the rules that hold of the cutter's pieces hold of an answer. None of this is compiled.
part of changepoints

// This has the penalties of the stage at `at`, and as many segments.
spec fn Answer.stands_for(self, stages: [Stage], at: Int, cutter: Cutter) -> Bool {
  0 <= at < stages.size
    and identical(@penalties.from, stages[at].from)
    and identical(@penalties.to, stages[at].to)
    and @penalties.includes_to == (at == stages.size - 1)
    and @segmentation.segments.size == stages[at].pieces.size
    and @segmentation.keeps_the_rules(cutter)
}

// The rules for one answer, for any call that would have made this cutter.
spec fn Segmentation.keeps_the_rules(self, cutter: Cutter) -> Bool {
  kept = cutter.kept
  @covers(kept.series_size, cutter.min_size)
    and @counts(kept.indexes, cutter.min_size)
    and (every boundaries: List<Int>? {
      if kept.has_boundaries(boundaries) { @keeps_to(boundaries, kept.indexes) }
    })
    and every series: List<F64> {
      if kept.is_from(series) {
        @is_fitted_to(series, kept.indexes, cutter.change, cutter.precision)
      }
    }
}

// What holds of the pieces still holds once they have the series' indexes.
proof fn moving_keeps_the_rules(pieces: [Piece], moved: Segmentation, cutter: Cutter) {
  spec kept = cutter.kept

  require cutter.is_cut_into(pieces), moved.segments.size == pieces.size
  require every i, piece in pieces { identical(moved.segments[i], segment_of(piece, kept)) }

  claim moved.keeps_the_rules(cutter)

  prove every i, piece in pieces {
    own = between(kept.indexes, moved.segments[i].start, moved.segments[i].end)
    identical(own, kept.indexes[piece.start..piece.end])
  } by {
    cuts_enclose(kept, piece.start, piece.end)
  }

  prove every series: List<F64> {
    if kept.is_from(series) {
      moved.is_fitted_to(series, kept.indexes, cutter.change, cutter.precision)
    }
  } by {
    prove every piece in pieces {
      identical(
        values_at(series, kept.indexes[piece.start..piece.end]),
        kept.values[piece.start..piece.end],
      )
    }
  }
}

proof fn cuts_enclose(kept: Kept, from: Int, to: Int) {
  require 0 <= from < to <= kept.indexes.size
  claim identical(
    between(kept.indexes, kept.cut_in_series(from), kept.cut_in_series(to)),
    kept.indexes[from..to],
  )

  spec start = kept.cut_in_series(from)
  spec end = kept.cut_in_series(to)
  filter_none(kept.indexes[..from], at => start <= at < end)
  filter_all(kept.indexes[from..to], at => start <= at < end)
  filter_none(kept.indexes[to..], at => start <= at < end)
}
