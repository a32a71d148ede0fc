// A sum of costs, kept to about 48 digits.
//
// One wild value can give its segment a cost of 1e19. In a plain F64 that would round away every
// later cost and penalty, and hide the changes in the rest of the series.

// Each part is what rounding left out of the one before. Two wouldn't do for a series with many
// fill values such as 3e38, whose costs take up one part, and their rounding another.
pub type Total { high: F64, middle: F64, low: F64 }

// A cost that's at least this share of a total keeps 12 digits in it, with room for a long sum.
pub const least_clear_share = 1e-30

pub fn Total.zero() -> Total {
  claim result.equals(0)

  Total { high: 0.0, middle: 0.0, low: 0.0 }
}

pub fn Total.plus(self, cost: F64) -> Total {
  claim if @is_whole() and is_whole(cost) and @whole() + whole(cost) <= largest_exact {
    result.equals(@whole() + whole(cost))
  }

  (high, left_over) = two_sum(@high, cost)
  (middle, rest) = two_sum(@middle, left_over)

  Total { high, middle, low: @low + rest }
}

// Returns the rounded sum and exactly what it lost (Knuth). The order of the operations matters.
pub fn two_sum(a: F64, b: F64) -> (F64, F64) {
  claim if is_whole(a) and is_whole(b) { result.0 == F64(whole(a) + whole(b)) and result.1 == 0.0 }

  sum = a + b
  added = sum - a
  proof if is_whole(a) and is_whole(b) {
    is_exact(a, b, whole(a), whole(b))
    is_exact(sum, a, whole(a) + whole(b), whole(a))
    is_exact(sum, added, whole(a) + whole(b), whole(b))
  }

  (sum, (a - (sum - added)) + (b - added))
}

// Whatever the two sums have in common cancels, however large it is.
pub fn Total.minus(self, other: Total) -> F64 {
  claim if @is_whole() and other.is_whole() { result == F64(@whole() - other.whole()) }

  proof if @is_whole() and other.is_whole() { is_exact(@high, other.high, @whole(), other.whole()) }
  (@high - other.high) + (@middle - other.middle) + (@low - other.low)
}

pub fn Total.value(self) -> F64 {
  claim if @is_whole() { result == F64(@whole()) }

  @high + (@middle + @low)
}

// The claims say that nothing is rounded while the numbers are whole, and no larger than this.
pub const largest_exact = 100_000_000_000

pub spec fn whole(x: F64) -> Int {
  opaque

  claim 0 <= result <= largest_exact

  x.to_int_clamped(0, largest_exact)
}

pub spec fn is_whole(x: F64) -> Bool { x == F64(whole(x)) }

pub spec fn Total.whole(self) -> Int { whole(@high) }
pub spec fn Total.is_whole(self) -> Bool { is_whole(@high) and @middle == 0.0 and @low == 0.0 }
pub spec fn Total.equals(self, n: Int) -> Bool { @is_whole() and @whole() == n }

pub proof fn is_exact(x: F64, y: F64, m: Int, n: Int) {
  require 0 <= m <= 2 * largest_exact, 0 <= n <= largest_exact, x == F64(m), y == F64(n)
  claim x + y == F64(m + n) and x - y == F64(m - n)

  prove F64(m) + F64(n) == F64(m + n)
  prove x - y == F64(m) - F64(n)
}
