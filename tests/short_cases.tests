// Known answers for short coefficients, and the refusals just beyond them.

import big { Nat }
import ../binomod { Modulus, TablesTooLarge, TooManyDigits, binomial, multinomial }
import ./helpers/nats { minus, nat }
import ./helpers/outcomes { need }
import ./helpers/samples { large_prime }

fn each_allowance() -> Size { each(binomod.default_max_table_bytes, 0) }

fn giant() -> Nat { nat(7).pow(300) }

test "a few things can be chosen, or left out, modulo the usual primes" {
  (n, allowance) = (nat(10.pow(18)), each_allowance())
  expect binomial(n, nat(2)).remainder(large_prime, allowance) == 1176
  expect binomial(n, minus(n, 3)).remainder(large_prime, allowance) == 18_424
  expect binomial(nat(20_000_000), nat(1)).remainder(998_244_353, allowance) == 20_000_000
}

test "choosing 1,000 things is answered, and choosing 1,001 is refused" {
  allowance = each_allowance()
  for k in [nat(1000), minus(giant(), 1000)] {
    expect binomial(giant(), k).remainder(large_prime, allowance) == 874_495_345
    expect binomial(giant(), k).remainder((1 << 61) - 1, allowance) == 2_054_395_256_497_244_964
  }

  for k in [nat(1001), minus(giant(), 1001)] {
    expect need(binomial(giant(), k), large_prime, allowance) == 250_000_004
  }
}

test "a multinomial's smaller parts count together" {
  allowance = each_allowance()
  expect multinomial([nat(400), giant(), nat(600)]).remainder(large_prime, allowance) == 48_816_498
  expect need(multinomial([nat(401), giant(), nat(600)]), large_prime, allowance) == 250_000_004
}

test "only one of two largest parts is left out" {
  expect binomial(nat(2000), nat(1000)).remainder(large_prime, max_table_bytes: 0) == 72_475_738
  expect need(binomial(nat(2002), nat(1001)), large_prime) == 8012
}

test "a short coefficient has as many final digits as fit in an Int" {
  (one, five, allowance) = (binomial(giant(), nat(1)), binomial(giant(), nat(5)), each_allowance())
  expect one.last_nonzero_digits(18, 10, allowance) == 317_841_001_584_180_001
  expect one.last_nonzero_digits(19, 10, allowance) fails TooManyDigits { count: 19, base: 10 }
  expect five.last_nonzero_digits(2, large_prime, allowance) == 554_778_511_671_105_360
}

test "a short coefficient whose table doesn't fit leaves the kept one alone" {
  var modulus = Modulus(large_prime, 1 << 20)
  expect modulus.remainder_of(binomial(nat(100_000), nat(50_000))) == 149_033_233
  held = modulus.table_bytes()
  expect modulus.remainder_of(binomial(nat(10.pow(18)), nat(2))) == 1176
  expect held > 0 and modulus.table_bytes() == held
}

test "a ratio is refused, even if it's made of short coefficients" {
  (n, allowance) = (nat(10.pow(18)), each_allowance())
  pairs = binomial(n, nat(2))
  for ratio in [
    binomod.arrangements(n, nat(3)),
    binomod.product(pairs, binomod.factorial(nat(3))),
    binomod.quotient(pairs, binomial(nat(4), nat(2))),
    pairs.to_ratio(),
  ] {
    expect ratio.remainder(large_prime, allowance) fails TablesTooLarge {
      needed_bytes: 250_000_004,
      ..,
    }
  }
}
