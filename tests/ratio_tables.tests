import big { Nat }
import random
import ../binomod { Ending, Modulus, SharedPrime, TablesTooLarge }
import ../binomod { binomial, factorial, multinomial, ratio }
import ./helpers/nats { minus, nat }
import ./helpers/outcomes { need, outcome_of }
import ./helpers/questions { ratio_of }
import ./helpers/samples { any_parts, large_prime, random_part }

test "one table serves all the factorials, and reaches only to the largest" {
  expect need(ratio_of([20], []), large_prime) == 4 * 21
  expect need(ratio_of([20, 20, 7, 19], [30, 3, 12]), large_prime) == 4 * 31
  expect need(ratio_of([1000], [10]), (1 << 61) - 1) == 8 * 1001
  expect need(ratio_of([20], [4]), 1009 * large_prime) == 2 * 4 * 21
}

test "a factorial cancels as often as it's on both sides, and no more" {
  expect need(ratio_of([500, 9, 500], [500, 500]), large_prime) == 4 * 10
  expect need(ratio_of([500, 9, 500], [500]), large_prime) == 4 * 501
  expect need(ratio_of([500, 9], [500, 500]), large_prime) == 4 * 501
  expect need(ratio_of([500, 0, 1, 1], [500]), large_prime) == 0
}

test "a table is for the power that remains, and neither 2 nor a zero share has one" {
  (times, bytes) = each((3, 45), (4, 15), (5, 5), (6, 0), (100, 0))
  n = nat(3).pow(times).mul(nat(7).pow(100))
  asked = ratio([n], [minus(n, 1)])
  expect need(asked, 3.pow(6) << 50) == bytes

  var modulus = Modulus(3.pow(6) << 50)
  _ = modulus.remainder_of_ratio(asked)
  expect modulus.table_bytes() == bytes
}

test "a share that's zero once the zeros are dropped has no table" {
  // Only 2 is scarce in a factorial in base 2^20 * 3.
  expect factorial(nat(10).pow(100)).last_nonzero_digits(2, 3 << 20, max_table_bytes: 0) is not none
}

test "a shared prime builds no table, and drops none" {
  var modulus = Modulus(101 * 103, max_table_bytes: 4 * 103)
  expect modulus.remainder_of_ratio(ratio_of([101], [100])) == 101
  expect modulus.table_bytes() == 4 * 103

  // The share for 101 would need the room that the table for 103 has.
  expect modulus.remainder_of_ratio(ratio_of([102], [103])) fails SharedPrime { prime: 103 }
  expect modulus.remainder_of_ratio(ratio_of([100], [99])) fails TablesTooLarge { .. }
  expect modulus.table_bytes() == 4 * 103
}

test "binomials and ratios share their tables" {
  var modulus = Modulus(1009, max_table_bytes: 4 * 1009)
  expect modulus.remainder_of_ratio(factorial(nat(1008))) == 1008
  expect modulus.table_bytes() == 4 * 1009
  expect modulus.remainder_of(binomial(nat(10), nat(3))) == 120
  expect modulus.remainder_of(binomial(nat(2017), nat(1001))) == 1008
  expect modulus.table_bytes() == 4 * 1009
}

// Returns lists that nearly balance, so that some primes are shared and some shares aren't zero.
fn any_lists(edit rng: random.Rng, prime: Int) -> (List<Nat>, List<Nat>) {
  bits = 1 + rng.below(1 << (2 + rng.below(7)))
  var below = any_parts(edit rng, prime, bits), total = nat(rng.below(3))
  for part in below { total = total.add(part) }
  var above: List<Nat> = [total, nat(rng.below(6))]
  if rng.chance(0.3) { below.push(nat(rng.below(12))) }
  (above, below)
}

test "earlier questions, the lists' order and what cancels change no outcome" (seed: u64) {
  var rng = random.new(seed)
  (base, count) = [(2 * 3 * 5, 4), (3 * 3 * 7, 3), (5 * 67, 2), (3, 8)][rng.below(4)]
  (number, allowance) = (base.pow(count), rng.below(1 << (6 + rng.below(10))))
  factors = [2, 3, 5, 7, 67].filter(prime => base % prime == 0)
  var modulus = Modulus(number, allowance), ending = Ending(count, base, allowance)
  for _ in 0..8 {
    var (above, below) = any_lists(edit rng, factors[rng.below(factors.size)])
    (first, coefficient) = (ratio(above, below), multinomial(below))
    spare = random_part(edit rng, rng.below(200))
    above.push(spare)
    below.push(spare)
    rng.shuffle(edit above)
    rng.shuffle(edit below)
    rewritten = ratio(above, below)

    expect outcome_of(() => modulus.remainder_of_ratio(rewritten))
      == questions.remainder(first, number, allowance)
    expect outcome_of(() => ending.digits_of_ratio(rewritten))
      == questions.digits(first, count, base, allowance)
    expect outcome_of(() => modulus.remainder_of(coefficient))
      == outcome_of(() => coefficient.remainder(number, allowance))
    expect outcome_of(() => ending.digits_of(coefficient))
      == outcome_of(() => coefficient.last_nonzero_digits(count, base, allowance))
    expect max(modulus.table_bytes(), ending.table_bytes()) <= allowance
  }
}

test "a factorial's final digits in base 16 need no table" {
  expect factorial(nat(10).pow(100)).last_nonzero_digits(15, 16, max_table_bytes: 0)
    == 560_982_161_972_052_696
}

test "a ratio needs no table if only 0! and 1! are left of it" {
  expect binomod.arrangements(nat(10).pow(100), nat(0)).remainder(large_prime, 0) == 1
  expect binomod.catalan(nat(each(0, 1))).remainder(large_prime, 0) == 1
  expect binomod.catalan(nat(2)).remainder(large_prime, 0) fails TablesTooLarge {
    needed_bytes: 20,
    ..,
  }
}

test "a kept table stays through zeros and all that it reaches, and then doubles" {
  var modulus = Modulus(large_prime)
  expect modulus.remainder_of(binomial(nat(2002), nat(1001))) == 67_979_922
  expect modulus.table_bytes() == 8192
  expect modulus.remainder_of_ratio(factorial(nat(10).pow(100))) == 0
  expect modulus.table_bytes() == 8192
  expect modulus.remainder_of(binomial(nat(3), nat(4))) == 0
  expect modulus.table_bytes() == 8192
  expect modulus.remainder_of_ratio(factorial(nat(2047))) == 690_769_186
  expect modulus.table_bytes() == 8192
  expect modulus.remainder_of_ratio(factorial(nat(2048))) == 695_283_030
  expect modulus.table_bytes() == 16_384
}
