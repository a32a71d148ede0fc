// Finds each distinct way to cut the kept readings over a range of penalties.
import ./cutter { Cutter }
import ./kept { is_constant }
import ./pieces { Piece, apart_from }
import ./total { Total }

// The pieces that are cheapest at the penalties from `from` to `to`.
pub data Stage { from: F64, to: F64, pieces: List<Piece> }

// Returns the stages from `lowest` to `highest`, weakest penalty first.
pub fn stages(cutter: Cutter, lowest: F64, highest: F64) -> List<Stage> {
  proved require lowest <= highest
  claim result.size >= 1 and are_chained(result, lowest)
  claim result[result.size - 1].from <= result[result.size - 1].to == highest
  claim every stage in result { cutter.is_cut_into(stage.pieces) }
  claim if is_constant(cutter.kept.values) { result.size == 1 and result[0].pieces.size == 1 }

  var done = List<Stage>(), from = lowest
  var current = try_penalty(cutter, lowest.ordered_bits())

  // Trials at stronger penalties than the current one's, with the nearest on top.
  var ahead: List<Trial> = [try_penalty(cutter, highest.ordered_bits())]
  while ahead.pop() is some(tried) {
    invariant every waiting in ahead { waiting.is_of(cutter) }

    // The stages so far run end to end up to `from`, where the current trial takes over.
    invariant lowest <= from <= highest and are_chained(done, lowest)
    invariant if done.last() is some(last) {
      last.leads_to(from, current.found)
    } else {
      from == lowest
    }

    invariant if is_constant(cutter.kept.values) {
      done.is_empty() and current.count() == 1 and every waiting in ahead { waiting.count() == 1 }
    }

    // Each pass moves to an answer with fewer segments, or to a stronger penalty, or tries a nearer
    // one.
    invariant every i in 1..ahead.size { ahead[i - 1].place > ahead[i].place }
    invariant ahead.size <= 1 or current.place < ahead[ahead.size - 1].place
    decreases (current.count(), room(current, ahead), nearest(ahead))

    next = comparable(tried, current, cutter)
    if current.count() <= next.count() {
      current.place = next.place
      continue
    }

    match look_between(cutter, current, next) {
      :search_at(place) => {
        ahead.push(next)
        ahead.push(try_penalty(cutter, place))
      }
      :crossing(crossing) => {
        // A tie at the end of the range can put it a rounding error outside.
        to = min(crossing, highest)
        if from < to {
          done.push(Stage { from, to, pieces: current.found })
          from = to
        }

        current = next
      }
    }
  }

  done.push(Stage { from, to: highest, pieces: current.found })
  done
}

// A penalty's `ordered_bits`, which is where it comes in the order of all F64s.
type Place = u64

// A penalty that a sweep has tried, and what the search found there among the kept readings.
type Trial { place: Place, found: List<Piece> }

fn Trial.count(self) -> Int { @found.size }
fn Trial.penalty(self) -> F64 { F64.from_ordered_bits(@place) }

fn try_penalty(cutter: Cutter, place: Place) -> Trial {
  Trial { place, found: cutter.cheapest(F64.from_ordered_bits(place)) }
}

// A segment is wild if it costs this many times the penalty, since its rounding can then sway a
// search.
const wild_ratio = 1e10

// A trial with no fewer segments than the current one shows that the current splits still pay, but
// only if it has the same wild segments. Rounding may have given a wild value other neighbors, and
// then this searches the stretches between the current wild segments instead.
fn comparable(take tried: Trial, current: Trial, cutter: Cutter) -> Trial {
  proved require current.is_of(cutter) and tried.is_of(cutter)
  claim result.place == tried.place and result.is_of(cutter)

  if tried.count() < current.count() { return tried }
  wild = current.found.filter(piece => piece.cost > wild_ratio * tried.penalty())
  if wild.is_empty() or apart_from(wild, tried.found).is_empty() { return tried }
  Trial { ..tried, found: cutter.cheapest_around(wild, tried.penalty()) }
}

// Between two trials there's a penalty still to try, or else the one at which the second takes
// over.
type Between = search_at(Place) | crossing(F64)

// Costs are good to 12 digits, so a saving that's this share of them is good to five.
const least_trusted_saving = 1e-7

// Two penalties whose bits are this close agree to about five digits.
const near_in_bits: u64 = 1 << 36

// A search's margin for a tie grows with its penalty, so what ties at a strong one can be far from
// the cheapest at a weak one. An answer is only used down to its own penalty divided by this.
const reach = 10.0

fn look_between(cutter: Cutter, weaker: Trial, stronger: Trial) -> Between {
  proved require weaker.is_of(cutter)
  claim if result is :search_at(place) { weaker.place < place < stronger.place }

  // The two cost the same at this penalty, so any answer between them has to win there.
  extra_splits = weaker.count() - stronger.count()
  own_cost = total_apart_from(weaker.found, stronger.found)
  saving = total_apart_from(stronger.found, weaker.found).minus(own_cost)
  crossing = max(saving / F64(extra_splits), weaker.penalty())
  (low, guess, high) = (weaker.place, crossing.ordered_bits(), stronger.place)
  if saving >= least_trusted_saving * own_cost.value() {
    // The unsplit answer has no rival to tie with.
    is_in_reach = stronger.count() == 1 or stronger.penalty() <= reach * crossing
    if (extra_splits == 1 and is_in_reach) or not (low < guess < high) {
      return :crossing(crossing)
    }

    // What's found at a distant crossing may have to be found again. The next answer takes over by
    // the time that the weakest split stops paying, so a search just past that saves one.
    if crossing > reach * weaker.penalty() {
      nearer = (2.0 * least_saving(cutter, weaker.found)).ordered_bits()
      if low < nearer < guess { return :search_at(nearer) }
    }

    return :search_at(guess)
  }

  // This saving may be all rounding, as when the two cut around a wild value differently. So the
  // crossing is only a first guess for a bisection, which goes by bits to reach 0 and infinity.
  if high <= low or high - low <= near_in_bits { return :crossing(stronger.penalty()) }
  middle = if low < guess < high {
    guess
  } else if high == guess {
    high - near_in_bits
  } else {
    low + (high - low) / 2
  }

  :search_at(middle)
}

fn total_apart_from(pieces: [Piece], others: [Piece]) -> Total {
  var sum = Total.zero()
  for piece in apart_from(pieces, others) { sum = sum.plus(piece.cost) }
  sum
}

// The least that any one split saves, if the others stay where they are.
fn least_saving(cutter: Cutter, pieces: [Piece]) -> F64 {
  proved require cutter.is_cut_into(pieces)

  var least = F64.infinity()
  for i in 1..pieces.size {
    (left, right) = (pieces[i - 1], pieces[i])
    least = min(least, cutter.piece(left.start, right.end).cost - left.cost - right.cost)
  }

  least
}

// The terms for the claims above. None of this is compiled.

// The stages run end to end from `lowest`, and each has fewer pieces than the one before it.
pub spec fn are_chained(chain: [Stage], lowest: F64) -> Bool {
  (chain.is_empty() or chain[0].from == lowest)
    and every i in 1..chain.size { chain[i - 1].leads_to(chain[i].from, chain[i].pieces) }
}

pub spec fn Stage.leads_to(self, from: F64, pieces: [Piece]) -> Bool {
  @from < from and @to == from and pieces.size < @pieces.size
}

spec fn Trial.is_of(self, cutter: Cutter) -> Bool { cutter.is_cut_into(@found) }

// How far the current trial's penalty can still rise.
spec fn room(current: Trial, ahead: [Trial]) -> Int {
  if ahead.is_empty() { 0 } else { (1 << 64) - current.place }
}

spec fn nearest(ahead: [Trial]) -> Int { ahead.last()?.place else 0 }
