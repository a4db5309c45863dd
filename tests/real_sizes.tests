// Questions that fit their allowance only because each table counts at its real size.

import ../binomod { Ending, Modulus, TablesTooLarge, binomial }
import ./helpers/nats { highest_digits, nat }
import ./helpers/outcomes { need }

test "each form of table needs just its entries, and the lists that it's built with" {
  (power, bytes) = each(
    (61, 61 + 60),
    (8191, 4 * 8191),
    (257.pow(3), 4 * 257.pow(3)),
    (3.pow(21), 8 * 3.pow(21)),
    (1_000_003, 4 * (1 + 62_528)),
    (5.pow(9), 4 * 101 + (4 + 6 + 8) * 125),
  )

  // Nothing that's chosen from this carries.
  n = highest_digits(power, 30)
  expect need(binomial(n, nat(1001)), power) == bytes
}

test "rounding a plain table up is no part of the need" {
  coefficient = binomial(nat(2048), nat(1001))
  expect need(coefficient, 1_000_000_007) == 4 * 2049
  (allowance, held) = each((4 * 2049, 4 * 2049), (4 * 3000, 4 * 3000), (64 << 20, 4 * 4096))
  var modulus = Modulus(1_000_000_007, allowance)
  expect modulus.remainder_of(coefficient) == 249_089_271
  expect modulus.table_bytes() == held
}

test "11 and 12 final digits fit in 1 MiB, and 13 are refused by default" {
  n = nat(7).pow(300)
  central = binomial(n.add(n), n)
  expect central.last_nonzero_digits(11, max_table_bytes: 1 << 20) == 41_900_826_624
  expect central.last_nonzero_digits(12, max_table_bytes: 1 << 20) == 641_900_826_624
  expect central.last_nonzero_digits(13) fails TablesTooLarge { needed_bytes: 4_882_812_500, .. }
}

test "high powers of small primes fit in a small allowance" {
  expect binomial(highest_digits(10, 100), nat(each(3, 1001))).remainder(10.pow(12))
    == 999_999_999_999
  (k, expected) = each((2, 312_423_528), (1001, 1_152_785_754))
  expect binomial(nat(7).pow(300).add(nat(2)), nat(k)).remainder(3.pow(20), 2 << 20) == expected
}

test "a prime of nine digits fits by default" {
  var modulus = Modulus(100_000_007)
  expect modulus.remainder_of(binomial(nat(10).pow(18), nat(2))) == 12_002_550
  expect modulus.remainder_of(binomial(nat(10).pow(18), nat(1001))) == 43_888_272
  expect modulus.table_bytes() == 25_000_068
}

// test/large.stet builds this table, with just the allowance that the refusal gives.
test "a prime of ten digits is refused for its real size, and nothing is built" {
  var modulus = Modulus(1_000_000_007, each(64 << 20, 250_000_003))
  expect modulus.remainder_of(binomial(nat(10).pow(17), nat(1001))) fails TablesTooLarge {
    needed_bytes: 250_000_004,
    ..,
  }

  expect modulus.table_bytes() == 0
}

test "two primes' tables count together, though either fits alone" {
  coefficient = binomial(highest_digits(10, 100), nat(1001))
  expect coefficient.remainder(999_985_999_949, 600_000) == 693_225_350_983
  expect coefficient.remainder(999_985_999_949, 400_000) fails TablesTooLarge {
    needed_bytes: 500_232,
    ..,
  }

  expect coefficient.remainder(1_000_003, 400_000) == 271_314
  expect coefficient.remainder(999_983, 400_000) == 136_012
}

test "an Ending with just the allowance that a refusal gives stays within it" {
  n = nat(7).pow(300)
  central = binomial(n.add(n), n)
  needed_bytes = 66_254
  expect central.last_nonzero_digits(11, max_table_bytes: 0) fails TablesTooLarge {
    needed_bytes: 66_254,
    ..,
  }

  var ending = Ending(11, max_table_bytes: needed_bytes)
  for _ in 0..2000 {
    expect ending.digits_of(central) == 41_900_826_624
    expect ending.table_bytes() <= needed_bytes
  }
}

test "a zero needs no allowance, and small arguments need little" {
  prime = 1_000_000_007
  expect binomial(nat(prime).pow(30), nat(each(1, 1001))).remainder(prime, 0) == 0
  expect binomial(nat(10), nat(3)).remainder(prime, 100) == 120
  expect binomial(nat(2002), nat(1001)).remainder(prime, 8012) == 67_979_922
}
