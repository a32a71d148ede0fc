// The cost from any start to the end of the values that have been pushed so far.
import ./costs { Costs, Table }
import ./model { Model, Stretch }

// Each start keeps the summary that it was last asked for, which ends where another's begins. A
// question follows that chain to the end and updates each link, so it usually takes one join.
pub type Tails<S: Stretch> {
  model: Model,
  summaries: List<S> = [],
  chain: List<Int> = [],  // Scratch space, which is empty between calls.
}
  claim @chain.is_empty()
  claim every at, stretch in @summaries { at + stretch.size() <= @summaries.size }

pub fn Tails.new(model: Model) -> Tails<S> {
  claim result.size() == 0

  Tails { model }
}

pub Tails<S> is Costs {
  Reading = S.Reading

  spec fn size(self) -> Int { @summaries.size }
  spec fn table(self) -> Table? { none }

  fn push(edit self, reading: S.Reading) { @summaries.push(S.single(reading)) }

  fn cost_from(edit self, start: Int) -> F64 {
    // The cost is that of a summary of just as many values as there are from `start` on.
    claim @summaries[start].size() == @size() - start
      and identical(result, @model.cost(@summaries[start].summary()))

    var at = start
    while at + @summaries[at].size() < @summaries.size {
      decreases @summaries.size - at

      @chain.push(at)
      at += @summaries[at].size()
    }

    var tail = @summaries[at]
    while @chain.pop() is some(link) {
      spec reached = @summaries.size - tail.size()

      invariant 0 <= reached
        and identical(tail, @summaries[reached])
        and leads(@chain, @summaries, start, reached)

      tail = @summaries[link].joined(tail, @model)
      @summaries[link] = tail
    }

    @model.cost(tail.summary())
  }
}

// The links' summaries run end to end from `from` to `to`.
spec fn leads<S: Stretch>(chain: [Int], summaries: [S], from: Int, to: Int) -> Bool {
  from == (chain.first() else to) and every i, link in chain {
    0 <= link < to
      and link < summaries.size
      and link + summaries[link].size() == (chain.get(i + 1) else to)
      and every j in 0..i { chain[j] < link }
  }
}
