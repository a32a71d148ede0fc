# changepoints
This package finds where a series of measurements changed. Give it six months of response times, for
example, and it tells you on which days they shifted, and what they were in between. It can look for a
change of level, of spread, of slope or of the rate of events. It works on a finished series whose
readings are evenly spaced, and some of them may be missing.

## Find where a series changed
Add the package to a Stet program with `stet add PATH/TO/THIS/FOLDER stats/changepoints`. Put this in the
program's src/main.stet, and run it with `stet run src/main.stet`.

```stet
import stats/changepoints

fn main() {
  series = [1.0, 3.0, 2.0, 9.0, 11.0, 10.0, 13.0, 13.0]

  found = changepoints.segment(series, :level, min_size: 2, penalty: 20.0)
  for part in found.segments {
    Console.print("{part.start}..{part.end}: {part.fit}, cost {part.cost.to_fixed(1)}")
  }
}
```
```text
0..3: level(2), cost 2.0
3..8: level(11.2), cost 12.8
```
Each line is a *segment*, which is a stretch with no change in it. The first has the readings at indexes
0, 1 and 2, since a segment's `end` isn't part of it, and their mean is 2. The second has the rest, whose
mean is 11.2. So the level changed at index 3, and that index is called a *split*.

A segment's *cost* says how badly it fits its readings. For a level, that's the sum of their squared
distances from the mean. More splits nearly always fit better, even in pure noise, so you set a *penalty*,
which is the price of each split. `segment` returns the *cheapest* answer, which is the one whose costs
and penalties add up to the least. If two answers tie, you get the one with fewer segments. No segment
has fewer than `min_size` readings.

Left whole, this series would cost 173.5. The split at 3 brings that down to 14.8, so it saves 158.7, and
is well worth its penalty of 20. Another split at 6 would save only 10.8, so it isn't made.

## See which splits survive a stronger penalty
If you don't know what penalty to choose, `sweep` tries a whole range of them, and `survivors` ranks the
splits that it found.

```stet
import stats/changepoints

fn main() {
  series = [1.0, 3.0, 2.0, 9.0, 11.0, 10.0, 13.0, 13.0]

  answers = changepoints.sweep(series, :level, min_size: 2, lowest: 1.0, highest: F64.infinity())
  for split in changepoints.survivors(answers) {
    Console.print("the split at {split.at} lasts until a penalty of {split.strongest.to_fixed(1)}")
  }
}
```
```text
the split at 3 lasts until a penalty of 158.7
the split at 6 lasts until a penalty of 10.8
```
The longer a split lasts, the clearer its change is. Here any penalty between 10.8 and 158.7 gives just
the split at 3, and an answer that holds over such a wide range is a good one to choose.

demo/main.stet is a longer example. Run it from this folder with `stet run demo/main.stet`.

## Missing readings and spikes
Real series have gaps, and lone readings that are far off. `segment` and `sweep` can leave both out, and
`left_out` tells you which readings those are.

```stet
import stats/changepoints { Spikes }

fn main() {
  nan = F64.nan()
  series = [nan, 10.0, 11.0, 70.0, 9.0, 10.0, -999.0, nan, 30.0, 31.0, 29.0, 30.0]
  missing = [nan, -999.0]
  spikes = Spikes { width: 2, height: 25.0 }

  found = changepoints.segment(series, :level, 3, penalty: 20.0, missing: missing, spikes: spikes)
  for part in found.segments {
    Console.print("{part.start}..{part.end}: {part.fit} from {part.readings} readings")
  }

  for reading in changepoints.left_out(series, missing, spikes) {
    Console.print("left out {reading.at}: {reading.reason}")
  }
}
```
```text
0..8: level(10) from 4 readings
8..12: level(30) from 4 readings
left out 0: missing
left out 3: spike
left out 6: missing
left out 7: missing
```
`missing` lists the values that mean "no reading". Any value may be listed, and NaN matches any NaN.

Among the other readings, a spike is one that's more than `height` above or below the median of its
window. That's itself and the `width` readings on each side, reaching across gaps, or near an end the
first or last 2 × `width` + 1. Spikes count in each other's windows. With too few readings for one
window, nothing is a spike.

The rest are *kept*, and only they count toward `min_size`, a fit, a cost and the guess at a spread's
precision. So a rate is per kept interval. Every index is still that of your series, and a slope is fitted
against those. A split is always at a kept reading, so a gap belongs to the segment before it, and a
leading gap to the first.

- **Choose a `width`** of at least the longest burst of bad readings, and more if bursts come close
  together. A width of 3 to 5 suits lone spikes.
- **A real shift of `width` readings or fewer is taken for spikes,** if it's higher than `height`. So keep
  `width` under the shortest change that you care about, and look at what `left_out` lists.
- **Choose a `height`** that noise never reaches and your spikes do, such as six times the noise's
  standard deviation. Take that from the noisiest stretch, or you'll trim a real rise in spread. For
  counts, allow about 6 × √rate + 3. On a trend, add `width` × the slope, since the readings at an end or
  a peak are up to that far from their median.

## Kinds of change, and a first penalty
The second argument says what kind of change to look for. Below, n is the number of readings and σ² is
the variance of their noise. If you don't know σ², use a sweep.

| `change` | A segment's `fit` | Its cost | A first penalty |
|-|-|-|-|
| `:level` | `:level(mean)` | Squared distances from the mean | 3 σ² ln n |
| `:spread` | `:spread(Scatter { mean, deviation })` | size × (1 + ln(variance / floor)) | 4 ln n |
| `:slope` | `:slope(Line { first, slope })` | Squared distances from the least-squares line | 4 σ² ln n |
| `:rate` | `:rate(events per interval)` | Poisson deviance of the counts | 3 ln n |

- `:spread` finds where the readings got noisier or steadier. It gives each segment its own mean, so it
  splits at a shift of level too. Use a `min_size` of 5 or more, since a few values are often close by
  chance, and give a `precision`, which sets the floor.
- `:slope` fits each segment's line alone, so the lines needn't meet. `first` is the value at `start`.
- `:rate` takes the count of events in each interval. Counts that come in bursts need more penalty.

### The precision of a spread
`precision` is the step that your readings are good to, in their own unit, and it's called q below. A
spread's floor is q² / 12, whether the series' own steps are finer or coarser. A segment with less
variance than that costs size × variance / floor. The values aren't rounded to the precision, and the
other kinds of change give the same answer without it.

**Without a precision, q is a guess:** the smallest step between unequal neighbors. That fails if even
one step is finer than the instrument, as with a 20.01 among whole degrees, or the step from 0.3 to
0.30000000000000004 in readings that were computed, such as a meter's differences. The floor is then so
low that every long enough run of equal values gets its own segment. It also fails if every step is
coarser than the instrument, since the higher floor can hide a real change.

```stet
import stats/changepoints

fn main() {
  var degrees = List.filled_by(240, i => match i % 12 { 5 => 21.0; 6 => 19.0; else => 20.0 })
  degrees[100] = 20.01

  guessed = changepoints.segment(degrees, :spread, min_size: 5, penalty: 22.0)
  given = changepoints.segment(degrees, :spread, min_size: 5, penalty: 22.0, precision: 1.0)
  Console.print("{guessed.splits().size} splits by the guess, and {given.splits().size} when told")
}
```
```text
20 splits by the guess, and 0 when told
```

## Where a split may fall
If a change can only happen at certain times, such as at midnight or at a release, list those as
`boundaries`. That also keeps a daily cycle from being taken for changes.

```stet
import stats/changepoints

fn main() {
  // A year by the minute. It's 10 higher each day from 8:00 to 20:00, and rises by 6 on day 100.
  minutes = List.filled_by(365 * 1440, at => {
    (if at < 100 * 1440 { 100.0 } else { 106.0 }) + if 480 <= at % 1440 < 1200 { 10.0 } else { 0.0 }
  })

  midnights = List.filled_by(365, day => day * 1440)
  anywhere = changepoints.segment(minutes, :level, min_size: 60, penalty: 100.0)
  by_day = changepoints.segment(minutes, :level, min_size: 60, penalty: 100.0, boundaries: midnights)
  Console.print("{anywhere.splits().size} splits with no list")
  Console.print("with each midnight listed, on days {by_day.splits().map(at => at / 1440)}")
}
```
```text
731 splits with no list
with each midnight listed, on days [100]
```
`boundaries` lists indexes of your series, in any order and with any repeats. A boundary at i allows a cut
between the readings before i and those from i on, and you get the cheapest answer that's cut nowhere
else. An empty list allows no split, and no list allows any. 0 and the size of the series have no effect.
If you list your releases and sweep, `survivors` ranks them.

- **A change between two boundaries may come back as a split at each,** since the stretch between them
  is like neither of its neighbors.
- **If a boundary's reading is left out, its split is at the next kept reading,** which needn't be in
  your list. Several boundaries in one gap allow the same one split.
- `min_size` still counts readings, and a cycle still counts in each cost. Whole days have the same
  level, spread and rate, but a line can follow part of a daily cycle, so `:slope` may split every day.
- **With whole days or weeks as boundaries, a part cycle can look like a change.** In 30 equal days, one
  with its busy hours missing is split off, and so are 8 more hours at the end. To avoid that, trim the
  series to whole cycles, and mark all of a cycle as missing if much of it is. Or first subtract from each
  reading the usual value for its time of day or week, which keeps every reading. That suits every kind
  but `:rate`, whose counts can't be negative.

## The calls, and what they refuse
| Call | What it returns |
|-|-|
| `segment(series, change, min_size, penalty)` | It returns the cheapest segments. Each has its `start`, its `end` (not included), its number of kept `readings`, its `fit` and its `cost`. `splits()` lists the answer's splits, and `cost()` adds up its costs. |
| `sweep(series, change, min_size, lowest, highest)` | It returns each distinct answer over that range of penalties, with the penalties that give it. Those include `from`, and `to` only if `includes_to` says so, as it does in the last answer. |
| `survivors(answers)` | It returns each split in a sweep, with the ranges of penalties that keep it. The one that lasts longest is first. |
| `left_out(series, missing, spikes)` | It returns each index that those two settings leave out, in order, with its `reason`, which is `:missing` or `:spike`. |

`segment` and `sweep` also take `precision`, `missing`, `spikes` and `boundaries`, which are all optional.
They fail with a `Problem` in these cases, and if a call has several, you get the first in this list:
1. A penalty is negative or NaN.
2. `lowest` is above `highest`.
3. `min_size` is under 1, or over the size of the series. So an empty series is always refused.
4. The precision is 0, negative, NaN or above 1e100.
5. A spike's width is under 1, or its height is negative or NaN.
6. A boundary is negative, or above the size of the series.
7. A value is NaN or beyond ±1e100, or a rate's count is negative. The first such value is reported. A
   value that's listed as missing is never refused.
8. Fewer than `min_size` readings are kept.

`left_out` refuses the same spikes settings and values, apart from a negative count.

## Limits
### Speed
A million values take 1 to 2 seconds and about 250 MB, whether they have a thousand changes or none
(bench/main.stet). A steady drift takes several times as long, and more if the penalty leaves it only a
few segments: a ramp of 80,000 values can take 7 seconds. **A long drift can take minutes.** The spread of
0, 1, … 525,599, with a `min_size` of 60 and a penalty of 10,000, takes about 85 seconds. The worst case
is still quadratic, as when a `min_size` in the thousands meets a penalty that's small enough to split
noise. A sweep usually takes up to two searches for each answer, and near a penalty of 0 there can be
almost an answer for each value.

Finding the spikes in a million values adds about 0.15 seconds at a `width` of 100, and a slope with gaps
takes about 320 MB. That time grows with the width, to 5 seconds at 10,000 and 40 at 100,000.

Boundaries usually save time. A year by the minute, with each midnight listed, takes about 0.1 seconds,
and 0.6 to 1 with no list.

### Wild values
A *wild* value is one that dwarfs the rest, such as a fill value of 3.4e38 that you didn't list as missing.
- Wild values don't hide the changes between them or after them. They can double the time, since those
  stretches are searched again.
- If a value is 10⁷ or so times the noise, rounding can decide which neighbors share its segment, and
  differently at each penalty. Don't rely on the splits beside it. The stretches between such segments
  are still cut in the cheapest way, throughout the range of a sweep's answer too. A sweep then takes
  several times as long, so list a fill value as `missing` if you can.

### Rounding
- Totals that agree to about 12 digits are a tie, and a tie goes to fewer segments. But where a segment
  costs some 10¹⁰ times both the penalty and the series' finest detail, rounding can settle a tie for
  more segments. That takes wild values, or a penalty near 0.
- **A slope is never split if one straight line passes within 1.5 F64 steps of every kept reading.** The
  step is the one at the largest reading, so that's 2e-16 to 3e-16 of it. It covers the rounding of
  0.1, 0.2, 0.3 and so on, and of `first + slope * index`. A real change that small is missed too, as a
  change of 1 can be in values past about 1e15. Other series, such as two lines of decimals end to end
  or a running sum of 0.1, can still be split on their rounding at a penalty near 0.
- A steep trend doesn't change a slope's splits, its costs or its time, within two limits. An F64 has to
  hold your values exactly, as it does whole numbers up to about 9e15, and they have to be further from a
  straight line than the rule above allows.

## What's proved
The compiler proves these rules for every input. Every call ends, and none panics, unless memory runs out.

These hold of `segment` and `sweep`:
- The segments cover every index once, in order. Each split is at a kept reading. Each segment has at
  least `min_size` kept readings, and says how many.
- A reading is kept exactly when the rules above call it neither missing nor a spike.
- Two kept readings with no boundary between them are in the same segment.
- Listing every index as a boundary gives the same answer as giving no list (proved.stet).
- What's left out has no say. It doesn't matter which listed value marks a gap, or if you mark the spikes
  as missing instead (proved.stet).
- Each segment's fit and cost are what the package's formulas give for its own kept readings and their
  indexes. A precision changes those formulas only for a spread.
- If you give a spread's precision, readings in other segments can't change a segment's fit or cost,
  except by raising a precision that's too small to work with. Without one, they can.
- If the kept readings are all equal, there's no split.
- Input is refused exactly when the list of problems above says so. If it has several, you get the first
  in that list.
- A sweep's ranges run from `lowest` to `highest` with no gap or overlap, and each answer has fewer
  segments than the one before.

Code that never split anything would meet all of those. That the formulas are right, that changes are
found and that an answer is the cheapest are only tested.

`left_out` lists each index that isn't kept, once and in order, with the right reason. It refuses just
what the list of problems says.

`survivors` sums up a sweep faithfully, so it's only as right as that sweep:
- It lists each of the sweep's splits once, and nothing else. A split's ranges are the penalties of the
  answers that have it, and `strongest` is where the last of those ends.
- The strongest comes first. Of equally strong ones, those that survive `highest` itself come first,
  and otherwise they're in the order of the series.

The search uses dynamic programming. The *unpruned calculation* tries every start for every segment, while
the package saves time by *pruning* the starts that can no longer win.

**Pruning loses nothing when nothing is rounded.** core/proved.stet runs the package's own search, at one
penalty, on a table of exact costs. Wherever splits are allowed, it gives the unpruned calculation's
answer: no allowed segmentation is cheaper, and none that costs the same has fewer segments. That holds
if the costs and the penalty are whole numbers up to 10¹⁰, and cutting a segment never raises its cost.

A real series' costs are rounded, even if its readings are whole. So this proof rules out a slip in the
search's logic, but doesn't say how much rounding can cost. Nor does it cover how a sweep chooses its
answers and their ranges.

## What's only tested
- With the real costs, `segment` gives the cheapest answer apart from rounding. It's compared with the
  unpruned calculation, also with a precision, gaps, boundaries or large offsets, and between wild
  values. That covers what the proof leaves out: that cutting never raises a real cost, that the search
  is given the right costs and every allowed cut, that its splits are the ones returned, that it's
  skipped only where no split could pay or a line is straight, and that it's run again wherever wild
  values hid a stretch's costs.
- With the real costs, ties go to fewer segments. Every kind of change is compared with the unpruned
  calculation on up to a few hundred small counts, and level and slope with every segmentation of short
  series. A slope with gaps is compared on up to 50 small counts, and each kind with boundaries on 60.
  The 12 digits of a tie are tested from both sides.
- The formulas for costs and fitted values are right, also with large offsets, steep trends and wild
  values, and `cost()` adds the costs up. That includes a slope across gaps, and its `first` after a
  leading gap.
- Adding a straight line changes no split of a slope, and no cost's first six digits. That's tested on
  whole values of up to about 1e15, with gaps and without.
- A rounded straight line isn't split, but is once a reading is 2e-15 of the largest off it.
- A spread's floor is q² / 12 for a given precision, and a precision is raised only if it's under about
  1e-298 of the largest kept reading. A precision moves no split of the other kinds.
- A spread gives the same answer in any unit, when any precision is in that unit too.
- A sweep misses no answer, and agrees with `segment`, apart from a tie and the splits beside a wild
  value. That includes sweeps to infinity where one change is up to 10¹² times the rest. The
  stretches between wild values are compared with the unpruned calculation at both ends of each range.
- `survivors` joins ranges that touch.
- Long series are quick. test/large.sh runs series of 500,000 values, both clean and with 1% left out,
  and fails if listing a year's midnights doubles its time, or a steep trend triples it.
