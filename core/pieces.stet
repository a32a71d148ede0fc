// The segments of the kept readings, before they're given their indexes in the series.
import ./model { Fit }
import ./total { least_clear_share }

// The kept readings `start..end`. So a piece's numbers count just the kept readings, while a
// `Segment`'s are indexes of the series.
pub data Piece { start: Int, end: Int, fit: Fit, cost: F64 }

// The pieces that aren't among the others.
pub fn apart_from(pieces: [Piece], others: [Piece]) -> List<Piece> {
  shared = Set.of(others.map(piece => (piece.start, piece.end)))
  pieces.filter(piece => not shared.has((piece.start, piece.end)))
}

// A huge cost can mislead a search in two ways. It makes its own piece wild, and if it's far larger
// still, it drowns the pieces after it. So a drowned piece always comes after a wild one, but most
// wild pieces drown nothing.

// A cost is good to 12 digits, so at this many times the penalty, its rounding is 1% of that.
const wild_ratio = 1e10

// Whether the rounding of this piece's own cost can decide which neighbors it has. No search can do
// better, so a sweep just keeps such a piece in place while it compares the others.
pub fn Piece.is_wild(self, penalty: F64) -> Bool { @cost > wild_ratio * penalty }

// Whether the costs before this piece leave too few of a total's digits for its own. The cutter
// mends that, by searching its stretch again without them.
pub fn Piece.is_drowned(self, penalty: F64, cost_before: F64) -> Bool {
  @cost + penalty < least_clear_share * cost_before
}

// The pieces run end to end from `from` to `to`, and each has at least `min_size` readings.
pub spec fn run_from(pieces: [Piece], from: Int, to: Int, min_size: Int) -> Bool {
  if pieces.is_empty() { return from == to }
  pieces[0].start == from
    and pieces[pieces.size - 1].end == to
    and (every i in 1..pieces.size { pieces[i].start == pieces[i - 1].end })
    and every piece in pieces { piece.end - piece.start >= min_size }
}
