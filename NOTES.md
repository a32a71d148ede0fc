# Notes

## Open questions about the spec
None.

## Rules that must always hold
1. My segments cover every index of my original series once, in order. Each split is at a kept
   reading, and no segment has fewer kept readings than my minimum.
2. Pruning never gives me a costlier answer than the unpruned calculation, apart from rounding. With
   boundaries, that's the cheapest of the answers that they allow.
3. A series with no change is never split, even at a penalty of 0. That's one whose kept readings are
   all equal, or for slope, one whose kept readings leave a straight line only by the rounding of the
   values themselves. README.md gives the limit.
4. Of two answers that cost the same, I get the one with fewer segments. Rounding may settle a
   tie only where a segment costs some 10¹⁰ times both the penalty and the series' finest detail.
5. Over a range of penalties I get each distinct answer once, with the penalties that give it. At each
   of those it's as cheap as a search's, apart from a tie and from which neighbors share a wild value's
   segment. How high I sweep doesn't change that.
6. Input that has no meaning is refused, and never turned into an answer. A value that I list as
   missing is never refused, and a bad one that I don't list is never taken for a spike.
7. When I give a precision, a segment's cost depends on just its own kept readings and that precision,
   apart from the lower limit on q. No reading elsewhere in the series moves it.
8. A spread gives the same answer in any unit, when any precision, missing values and spike height are
   in that unit too.
9. What's left out has no say. My answer is the same whichever listed value marks a gap, and the same
   if I mark the spikes as missing instead.
10. When I list boundaries, two kept readings with no boundary between them are always in the same
    segment. Listing every index gives the same answer as giving no list.
11. For slope, adding a straight line to my series changes no split, apart from a tie, and no cost's
    first six digits, while its values stay exact and within README.md's limits.

## Other rules
- Counts needn't be whole, so weighted counts work.
- Of tied answers with equally many segments, the one whose last split is earliest wins, and so on
  backward.
- A boundary with no kept reading on one side allows no split.
- A spike's window and the steps that set a spread's guessed q reach across boundaries.
- 0 and -0 are equal, so listing either as missing leaves out both.
- A spike's distance from its median is rounded as any F64 subtraction is. So 0.4 is more than 0.3
  above 0.1. An infinite height is accepted, and nothing is then a spike.
- `left_out` gives an empty list for an empty series.
- Segments before the last add at most about a millionth of the penalty to the margin for a tie (or
  of the least cost of three neighbors, at a penalty near 0). So one wild value doesn't turn every
  later comparison into a tie.
- A sweep's margin for a tie is up to ten times a search's, so their totals agree to about 11 digits.
- An answer that never does better than tie with one of fewer segments isn't in a sweep. If `highest`
  is exactly where an answer takes over, that answer is listed, from `highest` to `highest`.
- Where two answers of a sweep differ in segments that cost over 10⁷ times what one saves, the penalty
  between them is good to about five digits.
- A spread's q is never taken to be under about 1e-298 of the largest kept reading, whether it's guessed
  or given. The search keeps fewer digits of steps that are under that limit, and so may misjudge a cost
  by up to about 1e-15 for each value. With a precision, the fits and costs that I get back keep those
  digits.
- For level and slope, steps under about 1e-162 cost 0, since an F64 can't hold their squares. So they
  aren't split even at a penalty of 0. The same goes for a spread's steps that are under about 1e-162
  of its precision.
