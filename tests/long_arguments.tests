// When every part is long, the full coefficient can't be formed, so these compare with a slow
// version that works on whole numbers, and with known identities.

import big { Nat }
import random
import ../binomod { Modulus, binomial, multinomial }
import ./plain { nat }

// Random parts would carry hundreds of times, and every remainder would be zero. So this deals each
// digit of a total among the parts, and then disturbs a few places.
fn parts_with_few_carries(edit rng: random.Rng, prime: Int, digits: Int) -> List<Nat> {
  lengths = List.filled_by(2 + rng.below(3), at => if at < 2 { digits } else { rng.below(digits) })
  var parts = lengths.map(_ => Nat.zero())
  for place in reverse 0..digits {
    var left = prime - 1
    for at in reverse 0..parts.size {
      digit = if place < lengths[at] { rng.below(left + 1) } else { 0 }
      parts[at] = parts[at].mul(nat(prime)).add(nat(digit))
      left -= digit
    }
  }

  for _ in 0..rng.below(3) { parts[0] = parts[0].add(nat(prime).pow(rng.below(digits))) }
  parts
}

test "parts of hundreds of digits match the slow version" {
  (prime, exponent) =
    each((2, 2), (2, 3), (2, 11), (3, 1), (3, 6), (5, 4), (7, 3), (47, 2), (1009, 1))
  power = prime.pow(exponent)
  var rng = random.new(u64(power)), modulus = Modulus(power), nonzero = 0
  for _ in 0..12 {
    parts = parts_with_few_carries(edit rng, prime, 900 / u64(prime).bit_width())
    expected = plain.remainder_by_factorials(parts, prime, power)
    expect modulus.remainder_of(multinomial(parts)) == expected
    if expected != 0 { nonzero += 1 }
  }

  expect nonzero >= 3
}

test "parts that end anywhere in a word match the slow version" (seed: u64, length: u8) {
  var rng = random.new(seed)
  for (prime, power) in [(2, 64), (3, 243), (11, 121)] {
    parts = parts_with_few_carries(edit rng, prime, 1 + Int(length) / 2)
    expect multinomial(parts).remainder(power) == plain.remainder_by_factorials(parts, prime, power)
  }
}

test "the slow version matches the full coefficient" (a: u8, b: u8) {
  full = plain.full_coefficient(nat(a), [Int(b)])
  for (prime, power) in [(2, 4), (2, 64), (3, 243), (11, 121)] {
    expected = plain.int(plain.divide(full, power).remainder)
    expect plain.remainder_by_factorials([nat(a), nat(b)], prime, power) == expected
  }
}

test "Pascal's rule holds for long arguments and a composite modulus" (seed: u64) {
  number = 64 * 81 * 125 * 49
  var rng = random.new(seed), modulus = Modulus(number)
  for prime in [2, 3, 5, 7] {
    parts = parts_with_few_carries(edit rng, prime, 300)
    (n, k) = (parts[0].add(parts[1]), parts[0])
    left = modulus.remainder_of(binomial(n, k))
    right = modulus.remainder_of(binomial(n, k.add(nat(1))))
    expect modulus.remainder_of(binomial(n.add(nat(1)), k.add(nat(1)))) == (left + right) % number
  }
}

test "multiplying both arguments by a prime above 3 changes nothing modulo its cube" {
  // This is Ljunggren's congruence.
  prime = each(5, 7, 31)
  scale = nat(prime).pow(400)
  expect binomial(nat(20).mul(scale), nat(9).mul(scale)).remainder(prime.pow(3))
    == 167_960 % prime.pow(3)
}
