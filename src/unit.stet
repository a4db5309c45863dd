// Finds a coefficient's *unit*, which is what's left of it once a prime has been divided out,
// modulo a power q of that prime.
//
// Write F(m) for the product of the numbers up to m that the prime p doesn't divide. Then n! with p
// divided out is F(n) F(n / p) F(n / p^2) and so on. Each whole run of q numbers gives the same
// product, 1 or -1, so apart from its sign F(m) is the table's entry at m % q, which is a window of
// n's digits. This is Theorem 1 of Granville's "Binomial coefficients modulo prime powers", for any
// number of parts.

import ./addition { Addition }
import ./factorials { Shape }
import ./modular { Ring }
import ./parts { Parts }
import ./primes { PrimePower }
import ./table_cache { TableCache }
import ./twos

// Returns the table that `find` will read, or none if the unit is plainly 1.
pub fn table_needed(addition: Addition, power: PrimePower) -> Shape? {
  require addition.is_finished

  if addition.parts.size < 2 or power.value == 2 { return none }

  // No window of the total or of a part is larger than the total.
  is_one_word = addition.total[1..].all(word => word == 0)
  Shape.reaching(power, if is_one_word { addition.total[0] } else { u64.max_value() })
}

// Returns the unit modulo `power`. The cache must have been prepared with `table_needed`.
pub fn find(parts: Parts, addition: Addition, power: PrimePower, tables: TableCache) -> u64 {
  if power.prime == 2 { return twos.unit(parts, power.exponent) % u64(power.value) }
  shape = table_needed(addition, power) else return 1
  factorials = tables.get(shape) else panic("the table was prepared")

  // The table may be for a higher power, so its products are reduced again.
  ring = Ring(power.value)
  numerator = ring.reduce(factorials.window_product(addition.radix, addition.total, power.exponent))
  var denominator: u64 = 1
  for part in addition.parts {
    product = factorials.window_product(addition.radix, part.words, power.exponent)
    denominator = ring.mul(denominator, ring.reduce(product))
  }

  // The total has one more whole run than its parts for each carry out of a window.
  is_negated = addition.carries_from(power.exponent) % 2 == 1
  quotient = ring.mul(numerator, ring.inverse(denominator))
  if is_negated { ring.modulus - quotient } else { quotient }
}
