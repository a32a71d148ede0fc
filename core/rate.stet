// A rate's misfit, which is the Poisson deviance of its counts.
part of model

// Each stretch adds the deviance of its own rate from the joint one, once for each of its counts.
inline fn join_rates(left: Summary, right: Summary) -> Summary {
  proved require left.size + right.size <= Int.max_value()

  (step, shift) = step_and_shift(left, right)
  rate = left.first + (left.mean_offset + shift)
  added = F64(left.size) * deviance(rate, -shift) + F64(right.size) * deviance(rate, step - shift)
  left.followed_by(right, shift, added)
}

// The Poisson deviance of a count of `rate + excess`, where `rate` was expected.
inline fn deviance(rate: F64, excess: F64) -> F64 {
  if rate <= 0.0 { return 0.0 }
  count = rate + excess
  if count <= 0.0 { return 2.0 * rate }

  ratio = excess / (count + rate)
  if ratio.abs() > 0.05 { return 2.0 * (count * (count / rate).ln() - excess) }

  // Near the rate those two terms cancel, so this sums the series of their difference (Loader,
  // 2000).
  r2 = ratio * ratio
  rest = 1.0 / 3.0 + r2 * (1.0 / 5.0 + r2 * (1.0 / 7.0 + r2 * (1.0 / 9.0 + r2 * (1.0 / 11.0))))
  2.0 * ratio * (excess + 2.0 * count * r2 * rest)
}
