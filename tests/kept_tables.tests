// A kept table serves every later question that it reaches, so tables aren't built again and again.

import sim
import ../binomod { Modulus, binomial, factorial }
import ./helpers/nats { nat }
import ./helpers/samples { large_prime }

test "binomials and ratios share their tables" {
  var modulus = Modulus(1009, max_table_bytes: 4 * 1009)
  expect modulus.remainder_of_ratio(factorial(nat(1008))) == 1008
  expect modulus.table_bytes() == 4 * 1009
  expect modulus.remainder_of(binomial(nat(10), nat(3))) == 120
  expect modulus.remainder_of(binomial(nat(2017), nat(1001))) == 1008
  expect modulus.table_bytes() == 4 * 1009
}

test "a kept table stays through zeros and all that it reaches, and then doubles" {
  var modulus = Modulus(large_prime)
  expect modulus.remainder_of(binomial(nat(2002), nat(1001))) == 67_979_922
  expect modulus.table_bytes() == 8192
  expect modulus.remainder_of_ratio(factorial(nat(10).pow(100))) == 0
  expect modulus.table_bytes() == 8192
  expect modulus.remainder_of(binomial(nat(3), nat(4))) == 0
  expect modulus.table_bytes() == 8192
  expect modulus.remainder_of_ratio(factorial(nat(2047))) == 690_769_186
  expect modulus.table_bytes() == 8192
  expect modulus.remainder_of_ratio(factorial(nat(2048))) == 695_283_030
  expect modulus.table_bytes() == 16_384
}

test "two questions that one table can serve don't keep rebuilding it" {
  set_time_limit(120s)
  var modulus = Modulus(3.pow(39))
  (long, high) = (binomial(nat(3.pow(14)), nat(1001)), binomial(nat(3.pow(7) - 1), nat(1001)))
  for round in 0..200 {
    allocated = sim.bytes_allocated(() => {
      expect modulus.remainder_of(long) == 277_787_716_072_081_416
      expect modulus.remainder_of(high) == 1_228_219_575_114_627_029
    })

    expect round == 0 or allocated == 0
  }
}
