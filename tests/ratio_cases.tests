// The owner's worked cases for ratios of factorials.

import big { Nat }
import ../binomod { Ratio, SharedPrime, TablesTooLarge, factorial, ratio }
import ./plain { minus, nat }
import ./questions { ratio_of }

const large_prime = 1_000_000_007

test "shorter factorials" {
  expect factorial(nat(20)).remainder(large_prime, max_table_bytes: 100) == 146_326_063
  expect factorial(nat(20)).times_divisible_by(10) == nat(4)
  expect factorial(nat(20)).last_nonzero_digits(5) == 17_664
  expect factorial(nat(10).pow(12)).last_nonzero_digits(5) == 16_576
  for one in [factorial(nat(0)), ratio([], [])] {
    expect one.remainder(10) == 1 and one.remainder(1) == 0
  }
}

test "the factorial of a googol" {
  giant = factorial(nat(10).pow(100))
  expect giant.times_divisible_by(10) == minus(nat(25).mul(nat(10).pow(98)), 18)
  expect giant.last_nonzero_digits(12) == 473_738_735_616
  expect giant.last_nonzero_digits(6, base: 12) == 2_048_000
  expect giant.remainder(large_prime, max_table_bytes: 0) == 0
}

fn chebyshev(n: Nat) -> Ratio {
  ratio([n.mul(nat(30)), n], [n.mul(nat(15)), n.mul(nat(10)), n.mul(nat(6))])
}

test "ratios of giant factorials" {
  n = nat(7).pow(300)
  expect chebyshev(n).remainder(7.pow(10)) == 238_914_473
  expect chebyshev(n).times_divisible_by(10) == nat(192)
  expect chebyshev(n).last_nonzero_digits(6) == 124_032
  expect ratio([n], [minus(n, 1)]).times_divisible_by(7) == nat(300)
  expect ratio([minus(n, 1)], [n]).times_divisible_by(7) fails SharedPrime { prime: 7 }
}

test "a third" {
  third = ratio_of([2], [3])
  expect third.remainder(10) == 7
  expect third.times_divisible_by(10) == nat(0)
  expect third.last_nonzero_digits(3) == 667
  expect third.times_divisible_by(6) fails SharedPrime { prime: 3 }
}

test "a shared prime comes before a refusal for memory" {
  tiny = ratio_of([100_000_000], [200_000_000])
  expect tiny.remainder(3 * large_prime, max_table_bytes: 0) fails SharedPrime { prime: 3 }
  expect tiny.remainder(large_prime, max_table_bytes: 0) fails TablesTooLarge { .. }
}

// test/large.stet asks the last of these again, with the 250 MB that it needs.
test "only what doesn't cancel needs a table" {
  trillion = 10.pow(12)
  expect ratio_of([trillion, 5, 10], [10, trillion]).remainder(large_prime, 24) == 120
  expect factorial(nat(large_prime - 1)).remainder(large_prime) fails TablesTooLarge {
    needed_bytes: 250_000_004,
    ..,
  }
}
