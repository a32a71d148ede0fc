// The cost from any start to the end of the values that have been pushed so far.
import ./costs { Costs, Table }
import ./model { Model, Summary }

// Each start keeps the summary that it was last asked for, which ends where another's begins. A
// question follows that chain to the end and updates each link, so it usually takes one join.
pub type Tails {
  model: Model,
  summaries: List<Summary> = [],
  chain: List<Int> = [],  // Scratch space, which is empty between calls.
}
  claim @chain.is_empty()
  claim every at, summary in @summaries { at + summary.size <= @summaries.size }

pub fn Tails.new(model: Model) -> Tails {
  claim result.size() == 0

  Tails { model }
}

pub Tails is Costs {
  spec fn size(self) -> Int { @summaries.size }
  spec fn table(self) -> Table? { none }

  fn push(edit self, value: F64) { @summaries.push(Summary.of(value)) }

  fn cost_from(edit self, start: Int) -> F64 {
    // The cost is that of a summary of just as many values as there are from `start` on.
    claim @summaries[start].size == @size() - start
      and identical(result, @model.cost(@summaries[start]))

    var at = start
    while at + @summaries[at].size < @summaries.size {
      decreases @summaries.size - at

      @chain.push(at)
      at += @summaries[at].size
    }

    var tail = @summaries[at]
    while @chain.pop() is some(link) {
      spec reached = @summaries.size - tail.size

      invariant 0 <= reached
        and identical(tail, @summaries[reached])
        and leads(@chain, @summaries, start, reached)

      tail = @model.join(@summaries[link], tail)
      @summaries[link] = tail
    }

    @model.cost(tail)
  }
}

// The links' summaries run end to end from `from` to `to`.
spec fn leads(chain: [Int], summaries: [Summary], from: Int, to: Int) -> Bool {
  from == (chain.first() else to) and every i, link in chain {
    0 <= link < to
      and link < summaries.size
      and link + summaries[link].size == (chain.get(i + 1) else to)
      and every j in 0..i { chain[j] < link }
  }
}
