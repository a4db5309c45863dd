// The compact tables serve powers up to 2^32, where their sums and products are nearest to their
// limits. test/large.stet has the primes of that size, whose tables are slow to build.

import big { Nat }
import random
import ../binomod { Modulus, multinomial }
import ./blocks { Blocks }
import ./plain { nat }
import ./samples { parts_with_few_carries }

// Returns parts that never carry, and whose total has only the highest digits.
fn fullest_parts(edit rng: random.Rng, prime: Int, digits: Int) -> List<Nat> {
  total = nat(prime).pow(digits).checked_sub(nat(1)) else panic("a power is positive")
  first = samples.random_part(edit rng, total.bit_length() - 1)
  [first, total.checked_sub(first) else panic("it's shorter than the total")]
}

test "the largest power of each kind matches the slow version" {
  // The odd ones are the largest whose windows can be cut into two pieces of 16 bits. Powers of 2
  // change their arithmetic above 2^32.
  (prime, exponent) = each(
    (2, 31),
    (2, 32),
    (2, 33),
    (3, 20),
    (5, 12),
    (7, 10),
    (11, 8),
    (13, 8),
    (37, 6),
    (251, 3),
    (251, 4),
    (65_521, 2),
  )

  slow = Blocks(prime, exponent)
  var rng = random.new(prime + exponent), modulus = Modulus(prime.pow(exponent), 1 << 40)
  for bits in [800, 300, 60, 40] {
    digits = bits / u64(prime - 1).bit_width()
    for parts in [
      fullest_parts(edit rng, prime, digits),
      parts_with_few_carries(edit rng, prime, digits),
    ] {
      expect modulus.remainder_of(multinomial(parts)) == slow.remainder(parts)
    }
  }

  expect modulus.table_bytes() == if prime == 2 { 0 } else { 4 * prime.pow(exponent) }
}
