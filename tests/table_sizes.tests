// What a question needs of the allowance, which is the real size of each of its tables.

import big { Nat }
import random
import tasks
import ../binomod { Modulus, TablesTooLarge, binomial, factorial, multinomial, quotient }
import ./helpers/heap { heap_limits }
import ./helpers/nats { highest_digits, nat }
import ./helpers/outcomes { need }
import ./helpers/questions { ratio_of }
import ./helpers/samples { Refusable, any_parts, large_prime }
import ./models/plain { full_remainder }

test "each form of table needs just its entries, and the lists that it's built with" {
  (power, bytes) = each(
    (61, 61 + 60),
    (8191, 4 * 8191),
    (257.pow(3), 4 * 257.pow(3)),
    (3.pow(21), 8 * 3.pow(21)),
    (1_000_003, 4 * (1 + 62_528)),
    (5.pow(9), 4 * 101 + (4 + 6 + 8) * 125),
  )

  // Nothing that's chosen from this carries.
  n = highest_digits(power, 30)
  expect need(binomial(n, nat(1001)), power) == bytes
}

test "rounding a plain table up is no part of the need" {
  coefficient = binomial(nat(2048), nat(1001))
  expect need(coefficient, 1_000_000_007) == 4 * 2049
  (allowance, held) = each((4 * 2049, 4 * 2049), (4 * 3000, 4 * 3000), (64 << 20, 4 * 4096))
  var modulus = Modulus(1_000_000_007, allowance)
  expect modulus.remainder_of(coefficient) == 249_089_271
  expect modulus.table_bytes() == held
}

test "11 and 12 final digits fit in 1 MiB, and 13 are refused by default" {
  n = nat(7).pow(300)
  central = binomial(n.add(n), n)
  expect central.last_nonzero_digits(11, max_table_bytes: 1 << 20) == 41_900_826_624
  expect central.last_nonzero_digits(12, max_table_bytes: 1 << 20) == 641_900_826_624
  expect central.last_nonzero_digits(13) fails TablesTooLarge { needed_bytes: 4_882_812_500, .. }
}

test "high powers of small primes fit in a small allowance" {
  expect binomial(highest_digits(10, 100), nat(each(3, 1001))).remainder(10.pow(12))
    == 999_999_999_999
  (k, expected) = each((2, 312_423_528), (1001, 1_152_785_754))
  expect binomial(nat(7).pow(300).add(nat(2)), nat(k)).remainder(3.pow(20), 2 << 20) == expected
}

test "a prime of nine digits fits by default" {
  var modulus = Modulus(100_000_007)
  expect modulus.remainder_of(binomial(nat(10).pow(18), nat(2))) == 12_002_550
  expect modulus.remainder_of(binomial(nat(10).pow(18), nat(1001))) == 43_888_272
  expect modulus.table_bytes() == 25_000_068
}

test "arguments below a power don't get a plain table where a compact one is smaller" {
  (power, n, bytes) = each(
    (3.pow(20), 2_000_000_000, 1_300_000),
    (5.pow(12), 100_000_001, 350_000),
    (1_000_003, 500_000, 251_000),
  )
  answer = tasks.isolated(limits: heap_limits(bytes), () => {
    binomial(nat(n), nat(1)).to_ratio().remainder(power, 4 * power)
  })

  expect answer == n
}

type Twos = Int where 0 <= it <= 55  // This leaves room in an Int for a byte.

test "a power of 2 has no table, so it isn't refused for the size of one" {
  (n, k) = (nat(7).pow(300), each(2, 1001))
  full = plain.full_coefficient(n, [k])
  for modulus in [1 << 25, 1 << 32, 1 << 62] {
    expected = full_remainder(full, modulus)
    expect multinomial([copy n, nat(k)]).remainder(modulus) == expected
    expect multinomial([copy n, nat(k)]).remainder(modulus, max_table_bytes: 0) == expected
  }
}

test "only the odd part of a modulus counts against the allowance" (
  sample: Refusable,
  twos: Twos,
  odd: u8,
) {
  number = Int(odd | 1)
  needed_bytes = Size(need(sample.coefficient(), number))
  var alone = Modulus(number, needed_bytes)
  _ = alone.remainder_of(sample.coefficient())

  var modulus = Modulus(number << twos, needed_bytes)
  expect modulus.remainder_of(sample.coefficient()) == full_remainder(sample.full(), number << twos)
  expect modulus.table_bytes() == alone.table_bytes()
}

test "high digits that no window reaches don't enlarge a table" {
  // A table reaches only to the low digits if the next 64 bits' worth of the long part are zeros.
  prime = 1_000_000_007
  var modulus = Modulus(prime)
  expect modulus.remainder_of(multinomial([nat(prime).pow(4).add(nat(3)), nat(1020)]))
    == 177_910_271
  expect modulus.table_bytes() == 4 * 1024
  expect modulus.remainder_of(multinomial([
    nat(prime).pow(3).add(nat(3)),
    nat(1001),
  ])) fails TablesTooLarge { .. }
}

test "long parts under a larger prime ask for a table that reaches only to their total" {
  parts = multinomial([nat(1 << 50), nat(1 << 49)])
  expect parts.remainder((1 << 61) - 1) fails TablesTooLarge {
    needed_bytes: 13_510_798_882_111_496,
    ..,
  }
}

test "a factorial's final digits in base 16 need no table" {
  expect factorial(nat(10).pow(100)).last_nonzero_digits(15, 16, max_table_bytes: 0)
    == 560_982_161_972_052_696
}

test "one table serves all the factorials, and reaches only to the largest" {
  expect need(ratio_of([20], []), large_prime) == 4 * 21
  expect need(ratio_of([20, 20, 7, 19], [30, 3, 12]), large_prime) == 4 * 31
  expect need(ratio_of([1000], [10]), (1 << 61) - 1) == 8 * 1001
  expect need(ratio_of([20], [4]), 1009 * large_prime) == 2 * 4 * 21
}

test "a factorial cancels as often as it's on both sides, and no more" {
  expect need(ratio_of([500, 9, 500], [500, 500]), large_prime) == 4 * 10
  expect need(ratio_of([500, 9, 500], [500]), large_prime) == 4 * 501
  expect need(ratio_of([500, 9], [500, 500]), large_prime) == 4 * 501
  expect need(ratio_of([500, 0, 1, 1], [500]), large_prime) == 0
}

test "a ratio needs no table if only 0! and 1! are left of it" {
  expect binomod.arrangements(nat(10).pow(100), nat(0)).remainder(large_prime, 0) == 1
  expect binomod.catalan(nat(each(0, 1))).remainder(large_prime, 0) == 1
  expect binomod.catalan(nat(2)).remainder(large_prime, 0) fails TablesTooLarge {
    needed_bytes: 20,
    ..,
  }
}

// test/largest_tables.stet asks the last of these again, with the 250 MB that it needs.
test "only what doesn't cancel needs a table" {
  trillion = 10.pow(12)
  expect ratio_of([trillion, 5, 10], [10, trillion]).remainder(large_prime, 24) == 120
  expect factorial(nat(large_prime - 1)).remainder(large_prime) fails TablesTooLarge {
    needed_bytes: 250_000_004,
    ..,
  }
}

test "a coefficient is the same as the ratio of its factorials" (seed: u64) {
  var rng = random.new(seed)
  parts = any_parts(edit rng, 3, 1 + rng.below(800))
  var total = Nat.zero()
  for part in parts { total = total.add(part) }

  // Unless everything cancels, this needs a table.
  one = quotient(multinomial(parts), binomod.ratio([total], parts))
  expect one.remainder(1_000_000_007, max_table_bytes: 0) == 1
}
