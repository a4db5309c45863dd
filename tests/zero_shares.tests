// If a prime's count shows that its share of the remainder is zero, no table is built for it.

import tasks
import ../binomod { Coefficient, Ending, Modulus, TablesTooLarge }
import ../binomod { binomial, factorial, multinomial, ratio }
import ./helpers/heap { heap_limits }
import ./helpers/nats { minus, nat }
import ./helpers/outcomes { need }

// The prime divides this exactly `carries` times.
fn with_carries(prime: Int, carries: Int) -> Coefficient {
  binomial(nat(prime).pow(200), nat(prime).pow(200 - carries))
}

test "a remainder that the carries show to be zero needs no memory at all" {
  (prime, exponent) = each((2, 62), (3, 39), (1_000_000_007, 2), (Int.max_value() - 24, 1))
  var modulus = Modulus(prime.pow(exponent), max_table_bytes: 0)
  expect modulus.remainder_of(with_carries(prime, exponent)) == 0
  expect modulus.table_bytes() == 0
}

test "a prime whose piece is zero gets no table, though another does" {
  // Modulo 1009, the two parts carry. Modulo 3^2 they don't.
  var modulus = Modulus(9 * 1009)
  expect modulus.remainder_of(binomial(nat(3.pow(20) - 1), nat(1008))) == 1009
  expect modulus.table_bytes() == 9 + 6
}

test "each carry shrinks the table to that of the next lower power" {
  // These parts are long enough to get the table for 3^4 lengthened, from 100 bytes.
  (carries, bytes) = each((1, 292), (2, 244), (3, 45), (4, 15), (5, 5))
  var modulus = Modulus(3.pow(6))
  expect modulus.remainder_of(with_carries(3, carries)) != 0
  expect modulus.table_bytes() == bytes
}

test "a prime with carries to spare gets no table" {
  // 12! is 479,001,600, which has 8 more twos than fives. The table for 5 has 16 entries.
  var ending = Ending(3)
  expect ending.digits_of(multinomial(List.filled(12, nat(1)))) == 16
  expect ending.digits_of_ratio(binomod.factorial(nat(12))) == 16
  expect ending.table_bytes() == 4 * 16
}

test "a table is for the power that remains, and neither 2 nor a zero share has one" {
  (times, bytes) = each((3, 45), (4, 15), (5, 5), (6, 0), (100, 0))
  n = nat(3).pow(times).mul(nat(7).pow(100))
  asked = ratio([n], [minus(n, 1)])
  expect need(asked, 3.pow(6) << 50) == bytes

  var modulus = Modulus(3.pow(6) << 50)
  _ = modulus.remainder_of_ratio(asked)
  expect modulus.table_bytes() == bytes
}

test "a share that's zero once the zeros are dropped has no table" {
  // Only 2 is scarce in a factorial in base 2^20 * 3.
  expect factorial(nat(10).pow(100)).last_nonzero_digits(2, 3 << 20, max_table_bytes: 0) is not none
}

test "a zero needs no allowance, and small arguments need little" {
  prime = 1_000_000_007
  expect binomial(nat(prime).pow(30), nat(each(1, 1001))).remainder(prime, 0) == 0
  expect binomial(nat(10), nat(3)).remainder(prime, 100) == 120
  expect binomial(nat(2002), nat(1001)).remainder(prime, 8012) == 67_979_922
}

test "a refusal, or a zero that the carries show, takes no memory for tables" {
  (large, small) = (1_000_000_007, 8191)
  tasks.isolated(limits: heap_limits(0), () => {
    var modulus = Modulus(small * large)
    expect modulus.remainder_of(binomial(nat(10).pow(300), nat(1029))) fails TablesTooLarge { .. }
    expect modulus.remainder_of(binomial(nat(small * large).pow(9), nat(1))) == 0
  })
}
