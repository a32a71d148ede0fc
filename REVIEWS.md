# Reviews

## 2027-01-07, after boundaries were added (9494c86)
One bug, in `sweep`. None was found in `segment`, `left_out` or the handling of boundaries.

### What was tried
- About 21,000 generated series of up to 2,000 values, against an unpruned calculation in exact or
  60-digit arithmetic. They had every kind of change, unsorted, repeated and clustered boundaries, gaps,
  spikes, precisions, many ties, large offsets and wild values. 18,000 short ones were also swept, and
  2,800 had their fits and `left_out` checked.
- Sweeps of counters whose rate changes, against `segment` at the same penalties.
- Times for 200,000 to 525,600 values (noise, cycles, ramps, flat runs, sparse counts and fill values),
  with no list and with several lists. A search of a year with its midnights took about 0.1 s for every
  shape and kind, and was always faster than with no list.
- Boundaries out of range, the extreme Ints, three million repeats and the widest spike window.

### Bug: a sweep gives an answer that isn't the cheapest, and overrates a weak split
Take a counter that rises by 100 a step and then by 1,000, with one extra count at index 9990:
```stet
series = List.filled_by(10_000, i => {
  F64((if i <= 5000 { 100 * i } else { 1000 * i - 4_499_970 }) + if i >= 9990 { 1 } else { 0 })
})

answers = changepoints.sweep(series, :slope, min_size: 5, lowest: 1.0, highest: F64.infinity())
```
Splits at 5001 and 9990 cost 0. A split at just 5001 costs 9.92, and one at just 5000 costs 908.96. Exact
arithmetic agrees, and `segment` gives the right answers at penalties of 9, 10, 50, 2000, 1e9 and 1e14.

| Penalties | The right splits | The sweep's |
|-|-|-|
| 1 to 9.92 | 5001, 9990 | 5001, 9990 |
| 9.92 to 908.96 | 5001 | **5001, 9990** |
| 908.96 to 1e14 and beyond | 5001 | **5000** |

So at a penalty of 500 the sweep's answer totals 1000, and the cheapest totals 510. At 2000 they total
2909 and 2010. The answer with just 5001 is never listed. `survivors` puts 5000 first, and says that the
real change at 5001 and the one extra count at 9990 are equally strong, both lasting until 908.96. With a
`highest` of 1e6 or 1e12, it rightly says that 5001 lasts throughout, and 9990 until 9.92. The same
happens with `boundaries: [5000, 5001, 9990]`, so releases are ranked wrongly too.

That breaks SPEC.md's "each distinct answer", rule 5 of NOTES.md, and README.md's word that a sweep agrees
with `segment` apart from the splits beside a wild value. No value here is wild, and at those penalties
the totals differ in their first digit, so they aren't a tie.

Two more forms of it:
- Slope of 2, 3000001, 3000002, 3000002, 3000000, 3000002, with minimum 1 and boundaries 1, 2, 3, from 0
  to infinity. At a penalty of 1 the cheapest split is at 2 (cost 2.8), as `segment` says. The sweep has
  1 and 3, and from 0.533 just 1 (cost 3.2). It never lists 2.
- A mild form is common. Of 24 counters with one change of rate and noise of ±1 (100 to 100,000 values),
  12 had a sweep to infinity whose one lasting split was 1 or 2 indexes from `segment`'s at the weak end
  of its range. Those cost up to 0.1 more.

### For the owner to decide
README.md or NOTES.md names the first four, so they aren't counted as bugs.
- **A release during an outage is reported at an index that isn't in the list.** Take six 10s, two missing
  readings and six 20s, with boundaries 3, 6, 11. The one survivor is 8. Releases often cause a gap or a
  spike, and a caller that looks up its release by `at` then finds none. Should a split name its boundary?
- **`:slope` can't compare whole days.** README.md's year, with each midnight listed, is split at all 364
  of them, though it has one change.
- **A spread with no precision can fill with false splits.** README.md's example gives 20, with no warning.
- **Long sweeps are slow.** For a noisy year by the minute, a level sweep from 0 with its midnights listed
  took 38 s (273 answers). With no list and a steady drift, one from 40 to infinity took 74 s (38 answers).
- **A gap in a daily cycle looks like a change.** Take 30 equal days of hourly values, 10 higher from 8:00
  to 20:00, with those 12 hours missing on one day. For level, with midnights listed, minimum 6 and penalty
  100, that day is split off (240 and 264). That's the cheapest answer, but README.md doesn't warn of it.

## 2027-01-07, a second look at the same code (844df4d)
One new bug, in `:slope` on long, steep series. The sweep's bug above is still open.

### What was tried
The first review checked answers on series of up to 2,000 values, so this one looked mostly at longer ones.
It called the package from another program, by `stet add`. Only the steep lines showed a bug.
- Steep lines of up to a million whole values, against exact arithmetic, and against the same series with
  its trend taken off.
- 320 searches of 10,000 to 525,600 values, against an unpruned calculation from exact sums. They had every
  kind, with steps, walks, cycles, drifts and sparse counts. Those of over 10,000 values had boundaries.
- 480 searches of exactly repeating days at a penalty of 0, for level, spread and rate. Every allowed answer
  ties, and none was split.
- 1,600 sweeps of 300 to 3,000 values, some with gaps, boundaries or fill values, against `segment` at the
  start and the middle of each range.
- 4,800 calls with no list, against the version before boundaries (2a026ce). Every answer was the same, and
  a year's search took from 9% less time to 14% more.
- Times for a year by the minute, for 13 shapes, every kind and six settings. Also with dense lists, and for
  sweeps with midnights listed. README.md's four examples print what it says.

### Bug: `:slope` finds changes in a steady, steep line, and ranks them above a real one
Take an hour of timestamps in nanoseconds, at exactly 30 frames a second:
```stet
stamps = List.filled_by(108_000, i => F64(i * 1_000_000_000 / 30))
found = changepoints.segment(stamps, :slope, min_size: 10, penalty: 50.0)
```
The right answer is one segment, of cost 8000. An F64 holds each value exactly, and each is within a third
of a nanosecond of one line. In exact arithmetic the two splits below save 0.00002 in all, and their penalties
are 100. With 33,333,333 × i taken off each value, which changes no slope's cost, `segment` gives the right
answer.

| Penalty | The right answer | The program's |
|-|-|-|
| 4 (about README.md's first penalty) | No split | **16653, 50433, 83883** |
| 50 | No split | **34816, 72201** |
| 90,000 | No split | **34452** |
| 1,000,000 | No split, cost 8000 | No split, **cost 113,780** |

Now add 1 to each value from index 100,000 on, and sweep from 50 to infinity. The one survivor should be
100000, which lasts until 5883. `survivors` lists five, and puts first a false one at 49181, which lasts until
63,211. So neither a stronger penalty nor a sweep tells the false changes from the real one.

That breaks SPEC.md's "cheapest segmentation", and README.md's cost for a slope, which it says is tested with
steep trends. Rounding is the likely cause, but I don't think "apart from rounding" covers a cost that's 14
times too high. README.md's warning about a value that's 10⁷ times the noise is about the splits beside a wild
value, and none here is wild.

Other forms of it, all with minimum 10 unless it says otherwise:
- **It can take 100 times as long.** For 525,600 frames in microseconds, `i * 1_000_000 / 30`, a penalty of 5
  took 89 s and gave a false split at 262146. With 33,333 × i taken off, it took 0.9 s and gave none.
- Random noise shows it too. Take 525,600 or 604,800 ticks of a second, in nanoseconds, with normal noise of
  10 and a penalty of 5800. All four seeds gave a false split. The two with minimum 5 took 41 and 55 s.
- A shorter case is 10,800 values of `i * 1_000_000_000 / 3`, which a penalty of 5 splits at 5763.

I saw it only where the line rises by over 10¹⁰ times its noise.

### For the owner to decide
README.md names both, so they aren't counted as bugs.
- **A fill value can change a sweep far from itself.** With one to four values of 1e20 or 1e37, 30 sweeps
  differed from `segment` by up to 10 splits that weren't beside any of them. Those were weak splits, and the
  real change kept its strength in 1,080 simpler series. README.md allows for a few such splits, but under
  "What's only tested" it excepts just those beside the wild value.
- **A search of a year's drift can take over a minute.** For 0, 1, … 525,599, a spread with minimum 60 and
  penalty 10,000 took 99 s (104 splits). A spread of a noisy daily sine, with minimum 1440 and penalty 50, took
  24 s. README.md warns of drifts, but its example takes just 7 s.
