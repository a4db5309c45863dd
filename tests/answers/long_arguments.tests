// When every part is long, the full coefficient can't be formed, so these compare with a slow
// version that works on whole numbers, and with known identities.

import random
import ../../binomod { Ending, Modulus, binomial, multinomial }
import ../helpers/nats { minus, nat, pow_mod }
import ../helpers/samples { any_parts, parts_with_few_carries }
import ../models/plain { Factorials }

test "parts of hundreds of digits match the slow version" {
  (prime, exponent) =
    each((2, 2), (2, 3), (2, 11), (3, 1), (3, 6), (5, 4), (7, 3), (47, 2), (1009, 1))
  power = prime.pow(exponent)
  var rng = random.new(u64(power)), modulus = Modulus(power), nonzero = 0
  for _ in 0..12 {
    parts = parts_with_few_carries(edit rng, prime, 900 / u64(prime).bit_width())
    expected = plain.remainder_by_factorials(parts, prime, power)
    expect modulus.remainder_of(multinomial(parts)) == expected
    if expected != 0 { nonzero += 1 }
  }

  expect nonzero >= 3
}

test "parts that end anywhere in a word match the slow version" (seed: u64, length: u8) {
  var rng = random.new(seed)
  for (prime, power) in [(2, 64), (3, 243), (11, 121)] {
    parts = parts_with_few_carries(edit rng, prime, 1 + Int(length) / 2)
    expect multinomial(parts).remainder(power) == plain.remainder_by_factorials(parts, prime, power)
  }
}

test "Pascal's rule holds for long arguments and a composite modulus" (seed: u64) {
  number = 64 * 81 * 125 * 49
  var rng = random.new(seed), modulus = Modulus(number)
  for prime in [2, 3, 5, 7] {
    parts = parts_with_few_carries(edit rng, prime, 300)
    (n, k) = (parts[0].add(parts[1]), parts[0])
    left = modulus.remainder_of(binomial(n, k))
    right = modulus.remainder_of(binomial(n, k.add(nat(1))))
    expect modulus.remainder_of(binomial(n.add(nat(1)), k.add(nat(1)))) == (left + right) % number
  }
}

test "the highest power of 2 follows the rule for the next binomial in a row" (seed: u64) {
  // C(n, k + 1) (k + 1) is C(n, k) (n - k).
  var rng = random.new(seed), modulus = Modulus(1 << 62, max_table_bytes: 0)
  parts = parts_with_few_carries(edit rng, 2, 1 + rng.below(1000))
  (n, k, next) = (parts[0].add(parts[1]), parts[0], parts[0].add(nat(1)))
  expect nat(modulus.remainder_of(binomial(n, next))).mul(next).low_bits(62)
    == nat(modulus.remainder_of(binomial(n, k))).mul(parts[1]).low_bits(62)
}

test "multiplying both arguments by a prime above 3 changes nothing modulo its cube" {
  // This is Ljunggren's congruence.
  prime = each(5, 7, 31)
  scale = nat(prime).pow(400)
  expect binomial(nat(20).mul(scale), nat(9).mul(scale)).remainder(prime.pow(3))
    == 167_960 % prime.pow(3)
}

test "every kind of coefficient matches the slow version, with the tables kept" {
  (prime, exponent) = each(
    (2, 6),
    (2, 16),
    (3, 3),
    (3, 9),
    (5, 6),
    (7, 1),
    (7, 5),
    (13, 1),
    (37, 1),
    (37, 3),
    (257, 1),
    (70_001, 1),
  )

  slow = Factorials(prime, prime.pow(exponent))
  var rng = random.new(prime + exponent), modulus = Modulus(prime.pow(exponent))
  for _ in 0..12 {
    parts = any_parts(edit rng, prime, 100 + rng.below(1200))
    expect modulus.remainder_of(multinomial(parts)) == slow.remainder(parts)
  }
}

test "counts and final digits of long parts match the slow version" (seed: u64) {
  (twos, fives) = (Factorials(2, 16), Factorials(5, 625))
  var rng = random.new(seed), ending = Ending(4)
  for prime in [2, 5] {
    parts = any_parts(edit rng, prime, 1 + rng.below(500))
    zeros = min(twos.split(parts).0, fives.split(parts).0)
    expect multinomial(parts).times_divisible_by(10) == zeros

    // The digits, with their zeros put back, have the coefficient's unit for each prime.
    digits = ending.digits_of(multinomial(parts)) else panic("a multinomial isn't zero")
    for (slow, own, other) in [(twos, 2, 5), (fives, 5, 2)] {
      (count, left) = slow.split(parts)
      power = own.pow(4)
      expect digits * pow_mod(other, zeros, power) % power
        == left * pow_mod(own, count - zeros, power) % power
    }
  }
}

test "a carry may stop at any place, though the high digits of the longest part are skipped" {
  // A word has 6 digits and a row has 48, so these runs cross a word and the rows tried first.
  prime = 127
  slow = Factorials(prime, prime * prime)
  var rng = random.new(1), ending = Ending(2, prime)
  second = each(nat(1), nat(prime).pow(8).add(nat(1)))
  for run in List.filled_by(26, at => if at < 13 { 1 + at } else { 75 + at }) {
    high = samples.random_part(edit rng, 1500).mul(nat(prime).pow(run))
    parts = [minus(high, 1), copy second]
    expect ending.digits_of(multinomial(parts)) == slow.split(parts).1
  }
}
