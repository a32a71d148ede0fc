// Rules that compare two calls: what's left out has no say in an answer, and nor has a list of
// every index.
import ./changepoints { Change, Spikes, segment, sweep }
import ./core/kept { is_missing, kept_indexes, may_part, present_indexes, values_at }

// A series, and what to leave out of it.
pub data Input { series: List<F64>, missing: List<F64>, spikes: Spikes? }

// The two have the same size, and keep the same readings at the same indexes.
pub spec fn keep_the_same(a: Input, b: Input) -> Bool {
  kept = kept_indexes(a.series, a.missing, a.spikes)
  a.series.size == b.series.size
    and identical(kept, kept_indexes(b.series, b.missing, b.spikes))
    and every at in kept { identical(a.series[at], b.series[at]) }
}

pub proof fn only_kept_readings_decide_a_search(
  a: Input,
  b: Input,
  change: Change,
  min_size: Int,
  penalty: F64,
  precision: F64?,
  boundaries: [Int]?,
) {
  require keep_the_same(a, b)
  claim if segment(
    a.series, change, min_size, penalty, precision, a.missing, a.spikes, boundaries,
  ) returns found {
    if segment(
      b.series, change, min_size, penalty, precision, b.missing, b.spikes, boundaries,
    ) returns other {
      identical(found, other)
    }
  }
}

pub proof fn only_kept_readings_decide_a_sweep(
  a: Input,
  b: Input,
  change: Change,
  min_size: Int,
  lowest: F64,
  highest: F64,
  precision: F64?,
  boundaries: [Int]?,
) {
  require keep_the_same(a, b)
  claim if sweep(
    a.series, change, min_size, lowest, highest, precision, a.missing, a.spikes, boundaries,
  ) returns found {
    if sweep(
      b.series, change, min_size, lowest, highest, precision, b.missing, b.spikes, boundaries,
    ) returns other {
      identical(found, other)
    }
  }
}

// It doesn't matter which listed values mark the gaps.
pub proof fn any_marker_will_do(a: Input, b: Input) {
  require a.series.size == b.series.size, identical(a.spikes, b.spikes)
  require every at, value in a.series {
    is_missing(value, a.missing) == is_missing(b.series[at], b.missing)
      and (is_missing(value, a.missing) or identical(value, b.series[at]))
  }

  claim keep_the_same(a, b)

  filter_same(
    range_list(0, a.series.size),
    at => not is_missing(a.series[at], a.missing),
    at => not is_missing(b.series[at], b.missing),
  )
  present = present_indexes(a.series, a.missing)
  prove identical(present, present_indexes(b.series, b.missing))
  prove identical(values_at(a.series, present), values_at(b.series, present))
}

// Nor does it matter if the spikes are marked as missing instead.
pub proof fn spikes_may_be_marked(a: Input, b: Input) {
  require a.series.size == b.series.size, b.spikes is none
  require every at, value in b.series {
    if kept_indexes(a.series, a.missing, a.spikes).has(at) {
      identical(value, a.series[at]) and not is_missing(value, b.missing)
    } else {
      is_missing(value, b.missing)
    }
  }

  claim keep_the_same(a, b)

  same_members_sorted(
    kept_indexes(a.series, a.missing, a.spikes),
    present_indexes(b.series, b.missing),
    (i, j) => i < j,
  )
}

// The two ends needn't be listed.
pub spec fn lists_every_index(listed: [Int], size: Int) -> Bool {
  every at in 1..size { listed.has(at) }
}

proof fn every_index_parts_all(listed: [Int], size: Int) {
  require lists_every_index(listed, size)
  claim every later in 0..size {
    every earlier in 0..later { may_part(listed, earlier, later) }
  }
}

pub proof fn every_index_is_no_list_in_a_search(
  a: Input,
  change: Change,
  min_size: Int,
  penalty: F64,
  precision: F64?,
  listed: [Int],
) {
  require lists_every_index(listed, a.series.size)
  claim if segment(
    a.series, change, min_size, penalty, precision, a.missing, a.spikes, listed,
  ) returns found {
    if segment(a.series, change, min_size, penalty, precision, a.missing, a.spikes) returns other {
      identical(found, other)
    }
  }

  every_index_parts_all(listed, a.series.size)
}

pub proof fn every_index_is_no_list_in_a_sweep(
  a: Input,
  change: Change,
  min_size: Int,
  lowest: F64,
  highest: F64,
  precision: F64?,
  listed: [Int],
) {
  require lists_every_index(listed, a.series.size)
  claim if sweep(
    a.series, change, min_size, lowest, highest, precision, a.missing, a.spikes, listed,
  ) returns found {
    if sweep(
      a.series, change, min_size, lowest, highest, precision, a.missing, a.spikes,
    ) returns other {
      identical(found, other)
    }
  }

  every_index_parts_all(listed, a.series.size)
}
