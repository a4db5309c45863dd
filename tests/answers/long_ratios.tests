// Ratios that are too large to form are compared with slow versions, and with known identities.

import big { Nat }
import random
import ../../binomod { Ending, factorial, multinomial, ratio }
import ../helpers/nats { highest_digits, int, minus, nat }
import ../helpers/questions
import ../helpers/samples { any_parts, random_part }
import ../models/blocks { Blocks }
import ../models/exact
import ../models/plain { Factorials }

// These are on both sides of each length where the code takes another path.
fn edge_numbers(edit rng: random.Rng) -> List<Nat> {
  [5, 44, 63, 64, 128, 352, 700].flat_map(bits => {
    [highest_digits(2, bits), nat(1).shl(bits), random_part(edit rng, bits)].list()
  })
}

test "a long factorial's last digits in a prime's base match the slow version" {
  (prime, exponent) = each(
    (2, 1),
    (2, 2),
    (2, 3),
    (2, 8),
    (2, 15),
    (3, 1),
    (3, 3),
    (3, 9),
    (17, 3),
    (67, 1),
    (8209, 1),
  )
  slow = Factorials(prime, prime.pow(exponent))
  var rng = random.new(prime + exponent), ending = Ending(exponent, prime)
  for n in edge_numbers(edit rng) {
    expect ending.digits_of_ratio(factorial(n)) == slow.split_factorial(n).1
  }
}

test "so do those for the largest powers of each kind" {
  (prime, exponent) = each((2, 16), (2, 32), (2, 33), (3, 20), (5, 12), (251, 4), (65_521, 2))
  slow = Blocks(prime, exponent)
  var rng = random.new(prime + exponent), ending = Ending(exponent, prime)
  for n in edge_numbers(edit rng) {
    expect ending.digits_of_ratio(factorial(n)) == slow.factorial_unit(n)
  }
}

test "a giant count of zeros is dropped from every prime's share" (seed: u64) {
  var rng = random.new(seed)
  n = random_part(edit rng, 1 + rng.below(300))
  factors = [[(2, 1), (5, 1)], [(2, 2), (3, 1)], [(2, 1), (3, 2)], [(3, 3), (7, 1)]][rng.below(4)]
  base = factors[0].0.pow(factors[0].1) * factors[1].0.pow(factors[1].1)
  zeros = factorial(n).times_divisible_by(base) else panic("a factorial isn't zero")
  digits = factorial(n).last_nonzero_digits(2, base) else panic("a factorial isn't zero")
  expect digits % base != 0

  // Multiplying the digits by the zeros again gives n!, without those zeros' share of the prime.
  for (prime, exponent) in factors {
    power = prime.pow(2 * exponent)
    (count, unit) = Factorials(prime, power).split_factorial(n)
    left = count.checked_sub(zeros.mul(nat(exponent))) else panic("there aren't too many zeros")
    expect digits * long_pow(base / prime.pow(exponent), zeros, power) % power
      == unit * long_pow(prime, left, power) % power
  }
}

fn long_pow(base: Int, exponent: Nat, modulus: Int) -> Int {
  int(big.pow_mod(nat(base), exponent, nat(modulus)) else panic("the modulus isn't zero"))
}

test "a multinomial has the same answers when it's written as a ratio" (seed: u64) {
  var rng = random.new(seed)
  (prime, count) = [(2, 31), (3, 7), (5, 5), (13, 3), (8209, 1)][rng.below(5)]
  parts = any_parts(edit rng, prime, 1 + rng.below(600))
  var total = Nat.zero()
  for part in parts { total = total.add(part) }

  (coefficient, written) = (multinomial(parts), ratio([total], parts))
  expect written.remainder(prime.pow(count)) == coefficient.remainder(prime.pow(count))
  expect written.last_nonzero_digits(count, 2 * prime)
    == coefficient.last_nonzero_digits(count, 2 * prime)
  expect written.times_divisible_by(6 * prime)
    == coefficient.times_divisible_by(6 * prime).map(zeros => nat(zeros))
}

test "neighboring factorials give n, or its reciprocal" (limbs: List<u64>) {
  n = Nat.from_limbs(limbs).add(nat(1))
  (whole, reciprocal) = (ratio([n], [minus(n, 1)]), ratio([minus(n, 1)], [n]))
  for modulus in [1 << 62, 3.pow(7), 720_720, 8209 * 25] {
    expect questions.remainder(whole, modulus) == exact.Exact(n, nat(1)).remainder(modulus)
    expect questions.remainder(reciprocal, modulus) == exact.Exact(nat(1), n).remainder(modulus)
  }
}
