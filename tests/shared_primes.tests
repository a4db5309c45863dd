// If a fraction's denominator shares a prime with the modulus or the base, the question fails with
// the least such prime. The tests in answers/ also meet this, wherever they compare with the exact
// fraction.

import ../binomod { Modulus, SharedPrime, TablesTooLarge, ratio }
import ./helpers/nats { nat }
import ./helpers/questions { ratio_of }
import ./helpers/samples { large_prime }

test "a shared prime fails the count, though an earlier prime shows that there are no zeros" {
  expect ratio_of([6], [7]).times_divisible_by(2 * 7) fails SharedPrime { prime: 7 }
}

test "the least shared prime is given, when there are large ones too" {
  (small, large) = (1_000_003, 1_000_000_007)
  reciprocal = ratio([], [nat(10).pow(200)])
  expect reciprocal.times_divisible_by(small * large) fails SharedPrime { prime: 1_000_003 }
  expect "{SharedPrime { prime: 7 }}"
    == "the denominator shares the prime 7 with the modulus or the base"
}

test "a shared prime comes before a refusal for memory" {
  tiny = ratio_of([100_000_000], [200_000_000])
  expect tiny.remainder(3 * large_prime, max_table_bytes: 0) fails SharedPrime { prime: 3 }
  expect tiny.remainder(large_prime, max_table_bytes: 0) fails TablesTooLarge { .. }
}

test "a shared prime builds no table, and drops none" {
  var modulus = Modulus(101 * 103, max_table_bytes: 4 * 103)
  expect modulus.remainder_of_ratio(ratio_of([101], [100])) == 101
  expect modulus.table_bytes() == 4 * 103

  // The share for 101 would need the room that the table for 103 has.
  expect modulus.remainder_of_ratio(ratio_of([102], [103])) fails SharedPrime { prime: 103 }
  expect modulus.remainder_of_ratio(ratio_of([100], [99])) fails TablesTooLarge { .. }
  expect modulus.table_bytes() == 4 * 103
}
