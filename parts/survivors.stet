// Gathers the penalties that keep each of a sweep's splits.
part of changepoints

// Each split's survivor, by its index.
fn gather_splits(answers: [Answer]) -> Map<Int, Survivor> {
  var found = Map<Int, Survivor>()
  for done, answer in answers {
    invariant every at, survivor in found { survivor.at == at }
    invariant every i in 0..done {
      every at in answers[i].segmentation.splits() { found.has(at) }
    }

    invariant if has_ranges(answers) {
      every _, survivor in found { survivor.sums_up(answers, done) }
    }

    penalties = answer.penalties
    splits = answer.segmentation.splits()
    for seen, at in splits {
      invariant every key, survivor in found { survivor.at == key }
      invariant every i in 0..done {
        every key in answers[i].segmentation.splits() { found.has(key) }
      }

      invariant every key in splits[..seen] { found.has(key) }
      invariant if has_ranges(answers) {
        every key, survivor in found {
          survivor.sums_up(answers, if splits[..seen].has(key) { done + 1 } else { done })
        }
      }

      edit survivor = found.get_or_insert(at, Survivor { at, strongest: penalties.to, ranges: [] })
      survivor.add(penalties)
    }
  }

  found
}

fn Survivor.add(edit self, penalties: Penalties) {
  claim @at == old @at and identical(@strongest, penalties.to)
  claim if penalties.from <= penalties.to
      and every range in old @ranges { range.from <= range.to } {
    (every range in @ranges { range.from <= range.to }) and every penalty: F64 {
      @survives(penalty) == ((old self).survives(penalty) or penalties.includes(penalty))
    }
  }

  @strongest = penalties.to
  if edit @ranges.last() is some(range) and range.to == penalties.from and not range.includes_to {
    range = Penalties { ..penalties, from: range.from }
  } else {
    @ranges.push(penalties)
  }
}
