// Finds each distinct way to cut the kept readings over a range of penalties, by the method of
// CROPS (Haynes, Eckley and Fearnhead, 2017).
//
// An answer's total is a line in the penalty, and a stronger penalty never gives more pieces. So
// the sweep searches at both ends of the range, and then where those two answers' lines cross. That
// either finds a new answer between them, which is treated the same way, or shows that the stronger
// one takes over there.
//
// That would be all in exact arithmetic. sweeper_guards.stet has three guards against rounding.
part sweeper_guards, sweeper_terms

import ./cutter { Cutter }
import ./kept { is_constant }
import ./pieces { Piece, apart_from }
import ./total { Total }

// The pieces that are cheapest at the penalties from `from` to `to`.
pub data Stage { from: F64, to: F64, pieces: List<Piece> }

// Returns the stages from `lowest` to `highest`, weakest penalty first.
pub fn stages(cutter: Cutter, lowest: F64, highest: F64) -> List<Stage> {
  proved require lowest <= highest
  claim result.size >= 1 and are_chained(result, lowest)
  claim result[result.size - 1].from <= result[result.size - 1].to == highest
  claim every stage in result { cutter.is_cut_into(stage.pieces) }
  claim if is_constant(cutter.kept.values) { result.size == 1 and result[0].pieces.size == 1 }

  var done = List<Stage>(), from = lowest
  var current = try_penalty(cutter, lowest.ordered_bits())

  // Trials at stronger penalties than the current one's, with the nearest on top.
  var ahead: List<Trial> = [try_penalty(cutter, highest.ordered_bits())]
  while ahead.pop() is some(tried) {
    invariant every waiting in ahead { waiting.is_of(cutter) }

    // The stages so far run end to end up to `from`, where the current trial takes over.
    invariant lowest <= from <= highest and are_chained(done, lowest)
    invariant if done.last() is some(last) {
      last.leads_to(from, current.found)
    } else {
      from == lowest
    }

    invariant if is_constant(cutter.kept.values) {
      done.is_empty() and current.count() == 1 and every waiting in ahead { waiting.count() == 1 }
    }

    // Each pass moves to an answer with fewer segments, or to a stronger penalty, or tries a nearer
    // one.
    invariant every i in 1..ahead.size { ahead[i - 1].place > ahead[i].place }
    invariant ahead.size <= 1 or current.place < ahead[ahead.size - 1].place
    decreases (current.count(), room(current, ahead), nearest(ahead))

    next = search_again_if_wild_moved(cutter, current, tried)  // Guard 3.

    // If the stronger penalty removes no split, the current answer holds as far as that.
    if current.count() <= next.count() {
      current.place = next.place
      continue
    }

    match next_step(cutter, current, next) {
      :search_at(place) => {
        ahead.push(next)
        ahead.push(try_penalty(cutter, place))
      }
      :take_over_at(crossing) => {
        // A tie at the end of the range can put it a rounding error outside.
        to = min(crossing, highest)
        if from < to {
          done.push(Stage { from, to, pieces: current.found })
          from = to
        }

        current = next
      }
    }
  }

  done.push(Stage { from, to: highest, pieces: current.found })
  done
}

// A penalty's `ordered_bits`, which is where it comes in the order of all F64s.
type Place = u64

// A penalty that a sweep has tried, and what the search found there among the kept readings.
type Trial { place: Place, found: List<Piece> }

fn Trial.count(self) -> Int { @found.size }
fn Trial.penalty(self) -> F64 { F64.from_ordered_bits(@place) }

fn try_penalty(cutter: Cutter, place: Place) -> Trial {
  Trial { place, found: cutter.cheapest(F64.from_ordered_bits(place)) }
}

// Between two trials there's a penalty still to try, or else the one at which the stronger takes
// over.
type Step = search_at(Place) | take_over_at(F64)

// The stronger trial has to have fewer pieces.
fn next_step(cutter: Cutter, weaker: Trial, stronger: Trial) -> Step {
  proved require weaker.is_of(cutter)
  claim if result is :search_at(place) { weaker.place < place < stronger.place }

  crossing = Crossing(weaker, stronger)
  if crossing.is_trusted() {
    step_by_crossing(cutter, weaker, crossing.penalty, stronger)
  } else {
    step_by_bisection(weaker, crossing.penalty, stronger)  // Guard 2.
  }
}

// Where two trials' totals are equal. `own_cost` is that of the pieces that only the weaker has,
// and `saving` is how much more the stronger's own pieces cost.
type Crossing { penalty: F64, own_cost: F64, saving: F64 }

fn Crossing.new(weaker: Trial, stronger: Trial) -> Crossing {
  own = total_apart_from(weaker.found, stronger.found)
  saving = total_apart_from(stronger.found, weaker.found).minus(own)
  penalty = max(saving / F64(weaker.count() - stronger.count()), weaker.penalty())
  Crossing { penalty, own_cost: own.value(), saving }
}

fn total_apart_from(pieces: [Piece], others: [Piece]) -> Total {
  var sum = Total.zero()
  for piece in apart_from(pieces, others) { sum = sum.plus(piece.cost) }
  sum
}

// Any answer between two trials has to win at their crossing, so that's where to search. There's no
// need to if the crossing is one of their own penalties, or no number of pieces is between theirs.
// `holds_down_to` and `nearer_place` are guard 1, and can be ignored on a first reading.
fn step_by_crossing(cutter: Cutter, weaker: Trial, crossing: F64, stronger: Trial) -> Step {
  proved require weaker.is_of(cutter)

  place = crossing.ordered_bits()
  is_untried = weaker.place < place < stronger.place
  has_room_between = weaker.count() - stronger.count() > 1
  if is_untried and (has_room_between or not stronger.holds_down_to(crossing)) {
    :search_at(nearer_place(cutter, weaker, crossing) else place)
  } else {
    :take_over_at(crossing)
  }
}
