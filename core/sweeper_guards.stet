// What a sweep does where rounding would mislead its plain method.
part of sweeper

// Guard 1: an answer that was found at a much stronger penalty.
//
// A search's margin for a tie grows with its penalty, so what ties at a strong one can be far from
// the cheapest at a weak one. An answer is only used down to its own penalty divided by this, and
// below that it's searched for again.
const widest_penalty_ratio = 10.0

// The unsplit answer holds anywhere, since it has no rival to tie with.
fn Trial.holds_down_to(self, weaker_penalty: F64) -> Bool {
  @count() == 1 or @penalty() <= widest_penalty_ratio * weaker_penalty
}

// By that rule, what's found at a distant crossing may have to be found again. The next answer
// takes over by the time that the weakest split stops paying, so a search just past that saves one.
fn nearer_place(cutter: Cutter, weaker: Trial, crossing: F64) -> Place? {
  proved require weaker.is_of(cutter)

  is_distant = crossing > widest_penalty_ratio * weaker.penalty()
  if not is_distant { return none }
  nearer = (2.0 * least_saving(cutter, weaker.found)).ordered_bits()
  if weaker.place < nearer < crossing.ordered_bits() { nearer } else { none }
}

// The least that any one split saves, if the others stay where they are.
fn least_saving(cutter: Cutter, pieces: [Piece]) -> F64 {
  proved require cutter.is_cut_into(pieces)

  var least = F64.infinity()
  for i in 1..pieces.size {
    (left, right) = (pieces[i - 1], pieces[i])
    least = min(least, cutter.piece(left.start, right.end).cost - left.cost - right.cost)
  }

  least
}

// Guard 2: a crossing that may be all rounding.
//
// That happens when the saving is tiny beside the costs that it's the difference of, as when two
// trials cut around a wild value differently. Costs are good to 12 digits, so a saving that's this
// share of them is good to five.
const least_trusted_saving = 1e-7

fn Crossing.is_trusted(self) -> Bool { @saving >= least_trusted_saving * @own_cost }

// Two penalties whose places are this close agree to about five digits.
const near_in_places: Place = 1 << 36

// Narrows the penalties between two trials until they agree, with the crossing as just a first
// guess. It halves their places and not their values, so that it can reach 0 and infinity.
fn step_by_bisection(weaker: Trial, crossing: F64, stronger: Trial) -> Step {
  (low, guess, high) = (weaker.place, crossing.ordered_bits(), stronger.place)
  if high <= low or high - low <= near_in_places { return :take_over_at(stronger.penalty()) }

  // If the guess has been tried and was right, one search just below it shows that.
  middle = if low < guess < high {
    guess
  } else if high == guess {
    high - near_in_places
  } else {
    low + (high - low) / 2
  }

  :search_at(middle)
}

// Guard 3: a wild piece that has moved.
//
// A trial with no fewer pieces than the current one shows that the current splits still pay, but
// only if it has the same wild pieces. Rounding may have given a wild value other neighbors, and
// then this searches the stretches between the current wild pieces instead.
fn search_again_if_wild_moved(cutter: Cutter, current: Trial, take tried: Trial) -> Trial {
  proved require current.is_of(cutter) and tried.is_of(cutter)
  claim result.place == tried.place and result.is_of(cutter)

  if tried.count() < current.count() { return tried }
  wild = current.found.filter(piece => piece.is_wild(tried.penalty()))
  if wild.is_empty() or apart_from(wild, tried.found).is_empty() { return tried }
  prove cutter.leaves_room(current.found)
  Trial { ..tried, found: cutter.cheapest_around(wild, tried.penalty()) }
}
