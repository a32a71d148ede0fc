// Turns what was found among the kept readings into answers, which have the series' indexes.
part of changepoints

// Each stage is freed as it's used, since a sweep from 0 can have very many.
fn answers_of(take stages: List<Stage>, cutter: Cutter) -> List<Answer> {
  proved require every stage in stages { cutter.is_cut_into(stage.pieces) }
  claim result.size == old stages.size
  claim every i, answer in result { answer.stands_for(old stages, i, cutter) }

  count = stages.size
  var answers = List<Answer>()
  for done, stage in take stages {
    answers.push(Answer {
      penalties: Penalties { from: stage.from, to: stage.to, includes_to: done == count - 1 },
      segmentation: segmentation_of(stage.pieces, cutter),
    })
  }

  answers
}

// Gives pieces of the kept readings the indexes that those have in the series.
fn segmentation_of(pieces: [Piece], cutter: Cutter) -> Segmentation {
  proved require cutter.is_cut_into(pieces)
  claim result.segments.size == pieces.size and result.keeps_the_rules(cutter)

  moved = Segmentation { segments: pieces.map(piece => segment_of(piece, cutter.kept)) }
  proof moving_keeps_the_rules(pieces, moved, cutter)
  moved
}

fn segment_of(piece: Piece, kept: Kept) -> Segment {
  proved require 0 <= piece.start < piece.end <= kept.values.size

  (start, end) = (kept.cut_in_series(piece.start), kept.cut_in_series(piece.end))
  fit = piece.fit.after_gap(kept.indexes[piece.start] - start)
  Segment { start, end, readings: piece.end - piece.start, fit, cost: piece.cost }
}
