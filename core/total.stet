// A sum of costs, kept to about 48 digits.
//
// One wild value can give its segment a cost of 1e19. In a plain F64 that would round away every
// later cost and penalty, and hide the changes in the rest of the series.

// Each part is what rounding left out of the one before. Two wouldn't do for a series with many
// fill values such as 3e38, whose costs take up one part, and their rounding another.
pub type Total { high: F64, middle: F64, low: F64 }

pub fn Total.zero() -> Total { Total { high: 0.0, middle: 0.0, low: 0.0 } }

pub fn Total.plus(self, cost: F64) -> Total {
  (high, left_over) = two_sum(@high, cost)
  (middle, rest) = two_sum(@middle, left_over)
  Total { high, middle, low: @low + rest }
}

// Returns the rounded sum and exactly what it lost (Knuth). The order of the operations matters.
fn two_sum(a: F64, b: F64) -> (F64, F64) {
  sum = a + b
  added = sum - a
  (sum, (a - (sum - added)) + (b - added))
}

// Whatever the two sums have in common cancels, however large it is.
pub fn Total.minus(self, other: Total) -> F64 {
  (@high - other.high) + (@middle - other.middle) + (@low - other.low)
}

pub fn Total.value(self) -> F64 { @high + (@middle + @low) }
