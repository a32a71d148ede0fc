// Checks sweeps of series in which one change, or one wild value, dwarfs the rest.
import changepoints { Answer, Change, Segmentation, segment, survivors, sweep }
import random
import ./compare
import ./plain { Case }
import ./samples

const infinity = F64.infinity()

// Each answer's splits, and the penalty at which it takes over, to within this share.
fn expect_answers(answers: [Answer], expected: [(F64, List<Int>)], share: F64) {
  expect answers.map(answer => answer.segmentation.splits()) == expected.map(pair => pair.1)
  for i, (from, _) in expected { expect answers[i].penalties.from.is_near(from, share * from) }
}

test "a counter's change of rate outlasts one extra count" {
  boundaries: List<Int>? = each(none, [5000, 5001, 9990])
  series = List.filled_by(10_000, i => {
    F64((if i <= 5000 { 100 * i } else { 1000 * i - 4_499_970 }) + if i >= 9990 { 1 } else { 0 })
  })

  answers = sweep(series, :slope, 5, 1.0, infinity, boundaries: boundaries)
  expect_answers(answers, [(1.0, [5001, 9990]), (9.92, [5001]), (4.21875e15, [])], 1e-4)
  expect survivors(answers).map(split => split.at) == [5001, 9990]
}

test "of two splits that tie at a huge penalty, a sweep has the cheaper" {
  series = [2.0, 3000001.0, 3000002.0, 3000002.0, 3000000.0, 3000002.0]
  answers = sweep(series, :slope, 1, 0.0, infinity, boundaries: [1, 2, 3])
  expect_answers(answers, [(0.0, [1, 3]), (0.13333, [2]), (4.2857e12, [])], 1e-4)
  expect answers[1].segmentation.cost().is_near(2.8, 1e-9)
}

test "a sweep past a fill value's own strength starts as a lower one does" {
  series = [2.0, 1.0, 4.0, 0.0, 1.0, 1e20, 1.0, 12.0, 14.0, 10.0, 14.0, 11.0]
  answers = sweep(series, :slope, 1, 1.0, each(1e6, infinity))
  expect_answers(answers.first_items(2), [(1.0, [2, 4, 6, 8, 10]), (6.9, [5, 7])], 1e-9)
}

fn total(found: Segmentation, penalty: F64) -> F64 {
  found.cost() + penalty * F64(found.segments.size - 1)
}

// An answer that's cheapest at both ends of its range is cheapest all through it.
fn finite_ends(answer: Answer) -> List<F64> {
  [answer.penalties.from, answer.penalties.to].filter(penalty => penalty.is_finite())
}

// Small counts, with a few jumps and bends that are each up to 1e12 times as large.
fn lopsided(seed: Int, size: Size) -> List<F64> {
  var rng = random.new(seed), series = List.filled_by(size, _ => F64(rng.below(4)))
  for _ in 0..=rng.below(3) {
    (start, step, is_bend) = (rng.below(size), 10.0.powi(rng.below(13)), rng.chance(0.7))
    for i, edit value in series[start..] {
      value += if is_bend { step * F64(i) } else { step }
    }
  }

  series
}

test "each answer is as cheap as a search's throughout its range, however high the sweep goes" {
  set_time_limit(120s)
  (change, min_size, highest) = (each(Change.all), each(1, 2, 5), each(1e3, 1e15, infinity))
  for seed in 0..30 {
    series = lopsided(seed, 30)
    marks = samples.starts(seed, 30, [1.0, 0.5][seed % 2])
    listed = List.filled_by(30, at => at).filter(at => marks[at])
    for answer in sweep(series, change, min_size, 0.0, highest, boundaries: listed) {
      for penalty in finite_ends(answer) {
        least = total(segment(series, change, min_size, penalty, boundaries: listed), penalty)
        expect total(answer.segmentation, penalty) <= least * (1.0 + 2e-11)
      }
    }
  }
}

fn numbers(text: Str) -> List<F64> {
  text.words().map(word => word.to_float() else panic("a number"))
}

test "a fill value doesn't make noise far from it last as long as a real shift" {
  series = numbers("3 3 1 3 3 2 0 1e20 0 1 1 10 14 12 11 11 13 12 12 13")
  found = survivors(sweep(series, :level, 3, 1.0, infinity))
  expect found.all(split => split.at <= 13 or split.strongest <= 2.4 + 1e-9)
  expect found.any(split => split.at == 11 and split.strongest > 100.0)
}

// Beside a wild value's cost, the end of a range is only good to about five digits.
fn expect_sweep_around_wild(series: [F64], change: Change, min_size: Int, highest: F64) {
  given = Case { series, change, min_size }
  for answer in sweep(series, change, min_size, 0.1, highest) {
    for (stretch, run) in compare.stretches_between_wild(given, answer.segmentation) {
      for penalty in finite_ends(answer) {
        least = stretch.unpruned(penalty).total
        expect stretch.total(compare.splits_within(run), penalty) <= least + 2e-5 * penalty
      }
    }
  }
}

test "nor does it keep a weak split of counts past its penalty" {
  series = numbers("0 1 0 3 5 12 12 11 14 14 15 12 11 12 1e34 14 9 10 11 9 9 9 9")
  expect_sweep_around_wild(series, :rate, 4, 1e6)
}

test "the stretches between wild values are cut in the cheapest way throughout each range" {
  set_time_limit(120s)
  (change, min_size, highest) = (each(Change.all), each(2, 3, 5), each(100.0, infinity))
  for seed in 0..24 {
    var rng = random.new(seed), series = samples.shifting(seed, 60)
    for _ in 0..=rng.below(5) {
      series[rng.below(60)] = [4294967295.0, 1e20, 3.4e38, 10.0.powi(4 + rng.below(96))][seed % 4]
    }

    expect_sweep_around_wild(series, change, min_size, highest)
  }
}
