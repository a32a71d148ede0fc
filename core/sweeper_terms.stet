// The terms that the sweeper's claims are written in. None of this is compiled.
part of sweeper

// The stages run end to end from `lowest`, and each has fewer pieces than the one before it.
pub spec fn are_chained(chain: [Stage], lowest: F64) -> Bool {
  (chain.is_empty() or chain[0].from == lowest)
    and every i in 1..chain.size { chain[i - 1].leads_to(chain[i].from, chain[i].pieces) }
}

pub spec fn Stage.leads_to(self, from: F64, pieces: [Piece]) -> Bool {
  @from < from and @to == from and pieces.size < @pieces.size
}

spec fn Trial.is_of(self, cutter: Cutter) -> Bool { cutter.is_cut_into(@found) }

// How far the current trial's penalty can still rise.
spec fn room(current: Trial, ahead: [Trial]) -> Int {
  if ahead.is_empty() { 0 } else { (1 << 64) - current.place }
}

spec fn nearest(ahead: [Trial]) -> Int { ahead.last()?.place else 0 }
