// The owner's worked cases for ratios of factorials.

import big { Nat }
import ../binomod { Ratio, SharedPrime, factorial, ratio }
import ./plain { minus, nat }
import ./questions { ratio_of }

test "small factorials" { expect factorial(nat(20)).times_divisible_by(10) == nat(4) }

test "the factorial of a googol" {
  giant = factorial(nat(10).pow(100))
  expect giant.times_divisible_by(10) == minus(nat(25).mul(nat(10).pow(98)), 18)
}

fn chebyshev(n: Nat) -> Ratio {
  ratio([n.mul(nat(30)), n], [n.mul(nat(15)), n.mul(nat(10)), n.mul(nat(6))])
}

test "ratios of giant factorials" {
  n = nat(7).pow(300)
  expect chebyshev(n).times_divisible_by(10) == nat(192)
  expect ratio([n], [minus(n, 1)]).times_divisible_by(7) == nat(300)
  expect ratio([minus(n, 1)], [n]).times_divisible_by(7) fails SharedPrime { prime: 7 }
}

test "a third" {
  third = ratio_of([2], [3])
  expect third.times_divisible_by(10) == nat(0)
  expect third.times_divisible_by(6) fails SharedPrime { prime: 3 }
}
