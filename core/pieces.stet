// The segments of the kept readings, before they're given their indexes in the series.
import ./model { Fit }

// The kept readings `start..end`. So a piece's numbers count just the kept readings, while a
// `Segment`'s are indexes of the series.
pub data Piece { start: Int, end: Int, fit: Fit, cost: F64 }

// The pieces that aren't among the others.
pub fn apart_from(pieces: [Piece], others: [Piece]) -> List<Piece> {
  shared = Set.of(others.map(piece => (piece.start, piece.end)))
  pieces.filter(piece => not shared.has((piece.start, piece.end)))
}

// The pieces run end to end from `from` to `to`, and each has at least `min_size` readings.
pub spec fn run_from(pieces: [Piece], from: Int, to: Int, min_size: Int) -> Bool {
  if pieces.is_empty() { return from == to }
  pieces[0].start == from
    and pieces[pieces.size - 1].end == to
    and (every i in 1..pieces.size { pieces[i].start == pieces[i - 1].end })
    and every piece in pieces { piece.end - piece.start >= min_size }
}
