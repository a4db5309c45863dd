// The compact tables serve powers up to 2^32, where their sums and products are nearest to their
// limits. test/largest_tables.stet has the primes of that size, whose tables are slow to build.

import big { Nat }
import random
import ../../binomod { Modulus, multinomial }
import ../helpers/nats { highest_digits }
import ../helpers/samples { parts_with_few_carries }
import ../models/blocks { Blocks }

// Returns parts that never carry, and whose total has only the highest digits.
fn fullest_parts(edit rng: random.Rng, prime: Int, digits: Int) -> List<Nat> {
  total = highest_digits(prime, digits)
  first = samples.random_part(edit rng, total.bit_length() - 1)
  [first, total.checked_sub(first) else panic("it's shorter than the total")]
}

test "the largest power of each kind matches the slow version" {
  // The odd ones are the largest whose windows can be cut into two pieces of 16 bits. Powers of 2
  // change their arithmetic above 2^32.
  (prime, exponent, bytes) = each(
    (2, 31, 0),
    (2, 32, 0),
    (2, 33, 0),
    (3, 20, 629_860),
    (5, 12, 175_004),
    (7, 10, 192_084),
    (11, 8, 170_372),
    (13, 8, 333_948),
    (37, 6, 602_364),
    (251, 3, 3012),
    (251, 4, 755_012),
    (65_521, 2, 786_252),
  )

  slow = Blocks(prime, exponent)
  var rng = random.new(prime + exponent), modulus = Modulus(prime.pow(exponent), 1 << 40)
  for bits in [800, 300, 60, 40] {
    digits = bits / u64(prime - 1).bit_width()
    for parts in [
      fullest_parts(edit rng, prime, digits),
      parts_with_few_carries(edit rng, prime, digits),
    ] {
      expect modulus.remainder_of(multinomial(parts)) == slow.remainder(parts)
    }
  }

  // One table of the whole power answered them all.
  expect modulus.table_bytes() == bytes
}
