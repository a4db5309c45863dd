// The owner's worked cases for ratios of factorials.

import big { Nat }
import ../binomod { DivisionByZero, Ratio, SharedPrime }
import ../binomod { arrangements, binomial, catalan, factorial, product, quotient, ratio }
import ./helpers/nats { highest_digits, minus, nat }
import ./helpers/questions { ratio_of }
import ./helpers/samples { large_prime }

test "smaller factorials" {
  expect factorial(nat(20)).remainder(large_prime, max_table_bytes: 100) == 146_326_063
  expect factorial(nat(20)).times_divisible_by(10) == nat(4)
  expect factorial(nat(20)).last_nonzero_digits(5) == 17_664
  expect factorial(nat(10).pow(12)).last_nonzero_digits(5) == 16_576
  for one in [factorial(nat(0)), ratio([], [])] {
    expect one.remainder(10) == 1 and one.remainder(1) == 0
  }
}

test "the factorial of a googol" {
  giant = factorial(nat(10).pow(100))
  expect giant.times_divisible_by(10) == minus(nat(25).mul(nat(10).pow(98)), 18)
  expect giant.last_nonzero_digits(12) == 473_738_735_616
  expect giant.last_nonzero_digits(6, base: 12) == 2_048_000
  expect giant.remainder(large_prime, max_table_bytes: 0) == 0
}

test "Catalan numbers" {
  expect catalan(nat(10)).remainder(1_000_000) == 16_796
  expect catalan(highest_digits(2, 1000)).remainder(1 << 62, max_table_bytes: 0)
    == 4_268_129_305_816_850_141

  giant = catalan(nat(7).pow(300))
  expect giant.remainder(7.pow(5)) == 3432
  expect giant.times_divisible_by(10) == nat(166)
  expect giant.last_nonzero_digits(9) == 848_333_312
}

test "arrangements" {
  three = arrangements(nat(10).pow(100), nat(3))
  expect three.remainder(1_000_003) == 712_147
  expect three.times_divisible_by(10) == nat(100)
  expect three.last_nonzero_digits(6) == 2

  zero = arrangements(nat(3), nat(4))
  expect zero.remainder(10) == 0
  expect zero.times_divisible_by(10) is none and zero.last_nonzero_digits(6) is none
  expect product(zero, ratio_of([2], [3])).remainder(3) == 0
  expect quotient(factorial(nat(5)), zero) fails DivisionByZero {}
  expect quotient(zero, zero) fails DivisionByZero {}
}

fn chebyshev(n: Nat) -> Ratio {
  ratio([n.mul(nat(30)), n], [n.mul(nat(15)), n.mul(nat(10)), n.mul(nat(6))])
}

test "ratios of giant factorials" {
  n = nat(7).pow(300)
  expect chebyshev(n).remainder(7.pow(10)) == 238_914_473
  expect chebyshev(n).times_divisible_by(10) == nat(192)
  expect chebyshev(n).last_nonzero_digits(6) == 124_032
  expect ratio([n], [minus(n, 1)]).times_divisible_by(7) == nat(300)
  expect ratio([minus(n, 1)], [n]).times_divisible_by(7) fails SharedPrime { prime: 7 }
}

test "the chance of two hearts in five cards" {
  hands = product(binomial(nat(13), nat(2)), binomial(nat(39), nat(3)))
  chance = quotient(hands, binomial(nat(52), nat(5)))
  expect chance.remainder(998_244_353) == 382_190_973
  expect chance.remainder(81) == 47
  expect chance.remainder(247) == 0
  expect chance.remainder(1000) fails SharedPrime { prime: 2 }
  expect chance.remainder(221) fails SharedPrime { prime: 17 }
}

test "a third" {
  third = ratio_of([2], [3])
  expect third.remainder(10) == 7
  expect third.times_divisible_by(10) == nat(0)
  expect third.last_nonzero_digits(3) == 667
  expect third.times_divisible_by(6) fails SharedPrime { prime: 3 }
}
