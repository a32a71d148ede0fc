// The cost from any start to the end of the values that have been pushed so far.
import ./model { Model, Summary }

// Each start keeps the summary that it was last asked for, which ends where another's begins. A
// question follows that chain to the end and updates each link, so it usually takes one join.
pub type Tails {
  model: Model,
  summaries: List<Summary> = [],
  chain: List<Int> = [],  // Scratch space, which is empty between calls.
}

pub fn Tails.new(model: Model) -> Tails { Tails { model } }

pub fn Tails.push(edit self, value: F64) { @summaries.push(Summary.of(value)) }

pub fn Tails.cost_from(edit self, start: Int) -> F64 {
  var at = start
  while at + @summaries[at].size < @summaries.size {
    decreases @summaries.size - at

    @chain.push(at)
    at += @summaries[at].size
  }

  var tail = @summaries[at]
  while @chain.pop() is some(link) {
    tail = @model.join(@summaries[link], tail)
    @summaries[link] = tail
  }

  @model.cost(tail)
}
