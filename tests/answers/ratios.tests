// A ratio's answers are those of the exact fraction in lowest terms.

import big { Nat }
import ../../binomod { Base, DivisionByZero, Positive, Ratio, SharedPrime, TooManyDigits }
import ../../binomod { arrangements, binomial, catalan, factorial, product, quotient, ratio }
import ../helpers/nats { highest_digits, minus, nat }
import ../helpers/questions { FormableRatio, ratio_of }
import ../helpers/samples { large_prime }
import ../models/exact
import ../models/plain

test "a remainder is that of the fraction in lowest terms" (
  sample: FormableRatio,
  any_modulus: Positive,
) {
  full = sample.exact()
  for modulus in [1, 2, 8, 27, 1 << 62, 3.pow(39), 10.pow(18), 720_720, 71 * 73 * 73, any_modulus] {
    expect questions.remainder(sample.ratio(), modulus) == full.remainder(modulus)
  }
}

test "final digits are those of the fraction in lowest terms" (sample: FormableRatio) {
  full = sample.exact()
  for (count, base) in [(1, 2), (62, 2), (18, 10), (5, 12), (4, 18), (3, 49), (2, 8 * 9 * 71)] {
    expect questions.digits(sample.ratio(), count, base) == full.digits(count, base)
  }
}

test "every small ratio of two factorials to one has the fraction's answers" {
  for (a, b) in [(0, 0), (1, 7), (9, 4), (16, 27)] {
    for c in 0..32 {
      (asked, full) = (ratio_of([a, b], [c]), exact.of_factorials([a, b], [c]))
      for base in 2..=36 {
        expect questions.remainder(asked, base) == full.remainder(base)
        expect questions.digits(asked, 2, base) == full.digits(2, base)
      }
    }
  }
}

test "a ratio divides as often as its numerator in lowest terms" (
  sample: FormableRatio,
  any_base: Base,
) {
  full = sample.exact()
  for base in [2, 3, 10, 12, 49, 61 * 67, 720_720, any_base] {
    expect questions.count(sample.ratio(), base) == full.count(base)
  }
}

test "long factorials agree with Legendre's formula, taken a digit at a time" (limbs: List<u64>) {
  n = Nat.from_limbs(limbs)
  for prime in [2, 3, 7, 1_000_003, 3_037_000_493, 4_294_967_311, Int.max_value() - 24] {
    expect factorial(n).times_divisible_by(prime) == plain.times_prime_divides_factorial(n, prime)
  }
}

test "the scarcest prime sets the count, however long that is" {
  // In base 12, that's 3 for some factorials and 2 for others.
  n = each(nat(2).pow(900), nat(3).pow(600), highest_digits(2, 900), highest_digits(3, 600))
  fours = plain.times_prime_divides_factorial(n, 2).shr(1)
  threes = plain.times_prime_divides_factorial(n, 3)
  expect factorial(n).times_divisible_by(12)
    == if fours.compare(threes) < 0 { fours } else { threes }
}

test "too many digits are refused, whatever the ratio is" {
  asked = each(factorial(nat(5)), ratio_of([], [5]))
  expect asked.last_nonzero_digits(19) fails TooManyDigits { count: 19, base: 10 }
}

test "smaller factorials" {
  expect factorial(nat(20)).remainder(large_prime, max_table_bytes: 100) == 146_326_063
  expect factorial(nat(20)).times_divisible_by(10) == nat(4)
  expect factorial(nat(20)).last_nonzero_digits(5) == 17_664
  expect factorial(nat(10).pow(12)).last_nonzero_digits(5) == 16_576
  for one in [factorial(nat(0)), ratio([], [])] {
    expect one.remainder(10) == 1 and one.remainder(1) == 0
  }
}

test "the factorial of a googol" {
  giant = factorial(nat(10).pow(100))
  expect giant.times_divisible_by(10) == minus(nat(25).mul(nat(10).pow(98)), 18)
  expect giant.last_nonzero_digits(12) == 473_738_735_616
  expect giant.last_nonzero_digits(6, base: 12) == 2_048_000
  expect giant.remainder(large_prime, max_table_bytes: 0) == 0
}

test "Catalan numbers" {
  expect catalan(nat(10)).remainder(1_000_000) == 16_796
  expect catalan(highest_digits(2, 1000)).remainder(1 << 62, max_table_bytes: 0)
    == 4_268_129_305_816_850_141

  giant = catalan(nat(7).pow(300))
  expect giant.remainder(7.pow(5)) == 3432
  expect giant.times_divisible_by(10) == nat(166)
  expect giant.last_nonzero_digits(9) == 848_333_312
}

test "arrangements" {
  three = arrangements(nat(10).pow(100), nat(3))
  expect three.remainder(1_000_003) == 712_147
  expect three.times_divisible_by(10) == nat(100)
  expect three.last_nonzero_digits(6) == 2

  zero = arrangements(nat(3), nat(4))
  expect zero.remainder(10) == 0
  expect zero.times_divisible_by(10) is none and zero.last_nonzero_digits(6) is none
  expect product(zero, ratio_of([2], [3])).remainder(3) == 0
  expect quotient(factorial(nat(5)), zero) fails DivisionByZero {}
  expect quotient(zero, zero) fails DivisionByZero {}
}

fn chebyshev(n: Nat) -> Ratio {
  ratio([n.mul(nat(30)), n], [n.mul(nat(15)), n.mul(nat(10)), n.mul(nat(6))])
}

test "ratios of giant factorials" {
  n = nat(7).pow(300)
  expect chebyshev(n).remainder(7.pow(10)) == 238_914_473
  expect chebyshev(n).times_divisible_by(10) == nat(192)
  expect chebyshev(n).last_nonzero_digits(6) == 124_032
  expect ratio([n], [minus(n, 1)]).times_divisible_by(7) == nat(300)
  expect ratio([minus(n, 1)], [n]).times_divisible_by(7) fails SharedPrime { prime: 7 }
}

test "the chance of two hearts in five cards" {
  hands = product(binomial(nat(13), nat(2)), binomial(nat(39), nat(3)))
  chance = quotient(hands, binomial(nat(52), nat(5)))
  expect chance.remainder(998_244_353) == 382_190_973
  expect chance.remainder(81) == 47
  expect chance.remainder(247) == 0
  expect chance.remainder(1000) fails SharedPrime { prime: 2 }
  expect chance.remainder(221) fails SharedPrime { prime: 17 }
}

test "a third" {
  third = ratio_of([2], [3])
  expect third.remainder(10) == 7
  expect third.times_divisible_by(10) == nat(0)
  expect third.last_nonzero_digits(3) == 667
  expect third.times_divisible_by(6) fails SharedPrime { prime: 3 }
}
