// The slow versions in models/ are only worth comparing with if they're right themselves.

import random
import ./helpers/nats { nat }
import ./helpers/samples
import ./models/blocks { Blocks }
import ./models/plain { Factorials, full_remainder }

test "the slow version matches the full coefficient" (a: u8, b: u8) {
  full = plain.full_coefficient(nat(a), [Int(b)])
  for (prime, power) in [(2, 4), (2, 64), (3, 243), (11, 121)] {
    expected = full_remainder(full, power)
    expect plain.remainder_by_factorials([nat(a), nat(b)], prime, power) == expected
  }
}

test "blocks give the answers of the plain list of factorials" (seed: u64) {
  var rng = random.new(seed)
  for (prime, exponent) in [(2, 3), (2, 8), (3, 5), (11, 2)] {
    parts = samples.parts_with_few_carries(edit rng, prime, 30)
    expect Blocks(prime, exponent).remainder(parts)
      == Factorials(prime, prime.pow(exponent)).remainder(parts)
  }
}
