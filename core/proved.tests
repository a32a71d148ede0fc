import random
import ../tests/samples
import ./costs { Whole }

// Any costs will do if cutting never raises them. These rise by little, so they're full of ties.
fn random_table(edit rng: random.Rng, size: Size) -> Table {
  var rows = List.filled(size, List.filled(size + 1, Whole(0)))
  rise_chance = rng.float() * rng.float()
  for start in reverse 0..size {
    for end in start + 1..=size {
      var cost = 0
      for cut in start + 1..end { cost = max(cost, rows[start][cut] + rows[cut][end]) }
      rows[start][end] = cost + if rng.chance(rise_chance) { 1 + rng.below(2) } else { 0 }
    }
  }

  Table { rows }
}

// Tries every start. The cuts come last first, so that comparing them follows the rule for ties.
fn unpruned_cuts(table: Table, may_start: [Bool], min_size: Int, penalty: Int) -> List<Int> {
  size = may_start.size
  var best = List<(Int, Int, List<Int>)>()
  for end in 0..=size {
    var winner: (Int, Int, List<Int>) = (table.cost(0, end), 1, [end, 0])
    for start in min_size..end - min_size + 1 {
      if not may_start[start] { continue }
      (total, segments, cuts) = best[start]
      rival = (total + penalty + table.cost(start, end), segments + 1, [end].list() + cuts)
      if rival < winner { winner = rival }
    }

    best.push(winner)
  }

  best[size].2.reversed()
}

test "on exact costs, the search gives the unpruned calculation's answer" {
  set_time_limit(120s)
  min_size = each(1, 2, 3, 9)
  var rng = random.new(min_size)
  for round in 0..200 {
    size = 20 + round % 30
    table = random_table(edit rng, size)
    for share in [1.0, 0.8, 0.4, 0.1] {
      may_start = samples.starts(round, size, share)
      for penalty in 0..4 {
        expect exact_cuts(Puzzle { table, size, may_start, min_size, penalty })
          == unpruned_cuts(table, may_start, min_size, penalty)
      }
    }
  }
}
