// A sum of costs, kept to about 32 digits.
//
// One wild value can give its segment a cost of 1e19. In a plain F64 that would round away every
// later cost and penalty, and hide the changes in the rest of the series.

// `low` is what rounding left out of `high`.
pub type Total { high: F64, low: F64 }

pub fn Total.zero() -> Total { Total { high: 0.0, low: 0.0 } }

// This is Knuth's two-sum. The order of its operations matters.
pub fn Total.plus(self, cost: F64) -> Total {
  high = @high + cost
  added = high - @high
  lost = (@high - (high - added)) + (cost - added)
  Total { high, low: @low + lost }
}

// Whatever the two sums have in common cancels, however large it is.
pub fn Total.minus(self, other: Total) -> F64 { (@high - other.high) + (@low - other.low) }

pub fn Total.value(self) -> F64 { @high + @low }
