// Counts the zeros that a coefficient ends with in some base.

import ./carries { Addition }
import ./modular { Positive }
import ./parts { Parts }
import ./primes

pub fn count(parts: Parts, base: Positive) -> Size {
  require base >= 2

  // Once one prime has limited the zeros, the other additions can stop early.
  var zeros: Int? = none
  primes.each_power(base, (prime, exponent) => {
    var addition = Addition(prime, 1)
    enough = zeros.map(limit => limit * exponent) else Int.max_value()
    zeros = min(addition.count_carries(parts, enough), enough) / exponent
  })

  zeros else panic("a base has a prime factor")
}
