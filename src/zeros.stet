// Counts the zeros that a coefficient ends with in some base.

import ./carries { Addition }
import ./modular { Positive }
import ./parts { Parts }
import ./primes

pub fn count(parts: Parts, base: Positive) -> Size {
  require base >= 2

  // Once one prime has limited the zeros, the other additions can stop early.
  var zeros: Int? = none, rest: Positive = base
  while rest > 1 {
    power = primes.take_least_power(edit rest)
    var addition = Addition(power.prime, 1)
    enough = zeros.map(limit => limit * power.exponent) else Int.max_value()
    zeros = min(addition.count_carries(parts, enough), enough) / power.exponent
  }

  zeros else panic("a base has a prime factor")
}
