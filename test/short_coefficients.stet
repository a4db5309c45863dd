// A short coefficient is answered with no allowance, however long its largest part is.

import big { Nat }
import binomod { binomial, multinomial }
import ./helpers/checks { check, power }

fn main() {
  n = power(7, 12_000)
  chosen = binomial(n, Nat.from_u64(1000))
  check("1,000 things from 10,000 digits", chosen.remainder(1_000_000_007, 0), 578_398_872)
  check(
    "those, for the largest prime",
    chosen.remainder(Int.max_value() - 24, 0),
    2_439_729_509_274_568_913,
  )
  check("their last 18 digits", chosen.last_nonzero_digits(18, 10, 0), 617_004_552_147_897_568)

  ones = multinomial(List.filled(1000, Nat.from_u64(1)) + List.filled(100_000, Nat.zero()) + [n])
  check("1,000 ones among 100,000 zeros", ones.remainder(1_000_000_007, 0), 389_109_447)

  round = binomial(power(10, 100_000), Nat.from_u64(3))
  check(
    "a factor with 100,000 zeros",
    round.last_nonzero_digits(18, 10, 0),
    666_666_666_666_666_667,
  )
}
