import ../binomod { Coefficient, Modulus, TablesTooLarge, binomial, multinomial }
import ./helpers/nats { minus, nat }
import ./helpers/outcomes { need, outcome_of }
import ./helpers/samples { Refusable }
import ./models/plain { full_remainder }

type Twos = Int where 0 <= it <= 55  // This leaves room in an Int for a byte.

// The prime divides this exactly `carries` times.
fn with_carries(prime: Int, carries: Int) -> Coefficient {
  binomial(nat(prime).pow(200), nat(prime).pow(200 - carries))
}

test "a remainder that the carries show to be zero needs no memory at all" {
  (prime, exponent) = each((2, 62), (3, 39), (1_000_000_007, 2), (Int.max_value() - 24, 1))
  var modulus = Modulus(prime.pow(exponent), max_table_bytes: 0)
  expect modulus.remainder_of(with_carries(prime, exponent)) == 0
  expect modulus.table_bytes() == 0
}

test "a power of 2 has no table, so it isn't refused for the size of one" {
  (n, k) = (nat(7).pow(300), each(2, 1001))
  full = plain.full_coefficient(n, [k])
  for modulus in [1 << 25, 1 << 32, 1 << 62] {
    expected = full_remainder(full, modulus)
    expect multinomial([copy n, nat(k)]).remainder(modulus) == expected
    expect multinomial([copy n, nat(k)]).remainder(modulus, max_table_bytes: 0) == expected
  }
}

test "only the odd part of a modulus counts against the allowance" (
  sample: Refusable,
  twos: Twos,
  odd: u8,
) {
  number = Int(odd | 1)
  needed_bytes = Size(need(sample.coefficient(), number))
  var alone = Modulus(number, needed_bytes)
  _ = alone.remainder_of(sample.coefficient())

  var modulus = Modulus(number << twos, needed_bytes)
  expect modulus.remainder_of(sample.coefficient()) == full_remainder(sample.full(), number << twos)
  expect modulus.table_bytes() == alone.table_bytes()
}

test "just the allowance that a refusal gives is enough, and one byte less isn't" (
  sample: Refusable,
) {
  (coefficient, full) = (sample.coefficient(), sample.full())
  for number in [3.pow(9) * 5.pow(6), 61 * 67 * 8209, 3.pow(4) * 1_000_003] {
    needed_bytes = Size(need(coefficient, number))
    expect coefficient.remainder(number, needed_bytes) == full_remainder(full, number)
    if needed_bytes > 0 {
      expect need(coefficient, number, needed_bytes - 1) == needed_bytes
    }
  }
}

test "a prime whose piece is zero gets no table, though another does" {
  // Modulo 1009, the two parts carry. Modulo 3^2 they don't.
  var modulus = Modulus(9 * 1009)
  expect modulus.remainder_of(binomial(nat(3.pow(20) - 1), nat(1008))) == 1009
  expect modulus.table_bytes() == 9 + 6
}

test "each carry shrinks the table to that of the next lower power" {
  // These parts are long enough to get the table for 3^4 lengthened, from 100 bytes.
  (carries, bytes) = each((1, 292), (2, 244), (3, 45), (4, 15), (5, 5))
  var modulus = Modulus(3.pow(6))
  expect modulus.remainder_of(with_carries(3, carries)) != 0
  expect modulus.table_bytes() == bytes
}

test "the allowance covers the tables of all the primes together" {
  // This is -3 modulo each prime, and has high digits, so both tables are needed in full.
  n = minus(nat(101 * 103).pow(50), 3)
  needed_bytes = 4 * (101 + 103)
  expect binomial(n, nat(1002)).remainder(101 * 103, needed_bytes) == 4162
  expect binomial(n, nat(1002)).remainder(101 * 103, needed_bytes - 1) fails TablesTooLarge {
    needed_bytes: 816,
    max_table_bytes: 815,
  }
}

test "a huge table is refused, nothing is built, and the modulus still works" {
  var modulus = Modulus(7 * 1_000_000_007)
  expect modulus.remainder_of(binomial(nat(10).pow(300), nat(1029))) fails TablesTooLarge {
    needed_bytes: 250_000_017,
    ..,
  }

  expect modulus.table_bytes() == 0
  expect modulus.remainder_of(binomial(nat(10), nat(3))) == 120
}

test "earlier questions change neither an answer nor a refusal" (
  samples: List<Refusable>,
  allowance: u8,
) {
  number = 32 * 27 * 25 * 7
  var reused = Modulus(number, allowance)
  for sample in samples.first_items(12) {
    for coefficient in [sample.rest.coefficient(), sample.coefficient()] {
      expect outcome_of(() => reused.remainder_of(coefficient))
        == outcome_of(() => coefficient.remainder(number, allowance))
      expect reused.table_bytes() <= allowance
    }
  }
}

test "high digits that no window reaches don't enlarge a table" {
  // A table reaches only to the low digits if the next 64 bits' worth of the long part are zeros.
  prime = 1_000_000_007
  var modulus = Modulus(prime)
  expect modulus.remainder_of(multinomial([nat(prime).pow(4).add(nat(3)), nat(1020)]))
    == 177_910_271
  expect modulus.table_bytes() == 4 * 1024
  expect modulus.remainder_of(multinomial([
    nat(prime).pow(3).add(nat(3)),
    nat(1001),
  ])) fails TablesTooLarge { .. }
}

test "long parts under a larger prime ask for a table that reaches only to their total" {
  parts = multinomial([nat(1 << 50), nat(1 << 49)])
  expect parts.remainder((1 << 61) - 1) fails TablesTooLarge {
    needed_bytes: 13_510_798_882_111_496,
    ..,
  }
}
