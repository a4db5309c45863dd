// Counts the zeros that a coefficient ends with in some base.

import ./addition { Addition }
import ./primes { PrimePower }

// `additions` has the coefficient's addition for each of the base's primes, in the same order.
pub fn count(base_factors: [PrimePower], edit additions: [Addition]) -> Size {
  require additions.size == base_factors.size, not base_factors.is_empty()

  // The largest prime usually has the fewest carries, and then the other additions can stop early.
  last = base_factors.size - 1
  var zeros = additions[last].count_carries() / base_factors[last].exponent
  for at, power in base_factors[..last] {
    if not additions[at].has_carries(zeros * power.exponent) {
      zeros = additions[at].carries / power.exponent
    }
  }

  zeros
}
