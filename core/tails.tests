import ../tests/plain
import ./model { Change, Summary }

// Each step pushes a value, and then asks about a few starts.
test "costs are right in any order of asking" (change: Change, steps: [(u8, List<u8>)]) {
  series = steps.map(step => F64(step.0))
  var tails = Tails<Summary>(Model(change, series))
  for at, step in steps {
    tails.push(series[at])
    for pick in step.1 {
      start = Int(pick) % (at + 1)
      expect plain.is_close(tails.cost_from(start), plain.cost(series, change, start, at + 1))
    }
  }
}
