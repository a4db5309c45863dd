// A remainder is that of the full coefficient.

import ../../binomod { Modulus, Positive, binomial, multinomial }
import ../helpers/nats { nat }
import ../helpers/samples { Formable }
import ../models/plain { full_remainder }

test "Pascal's triangle matches for every small modulus" {
  for number in 1..=130 {
    var modulus = Modulus(number), row: List<Int> = [1 % number]
    for n in 0..34 {
      for k, expected in row {
        expect modulus.remainder_of(binomial(nat(n), nat(k))) == expected
      }

      row = List.filled_by(n + 2, k => ((row.get(k - 1) else 0) + (row.get(k) else 0)) % number)
    }
  }
}

test "a long part and some small ones match the full coefficient" (sample: Formable, other: u8) {
  full = sample.full()
  for modulus in [4, 8, 1 << 12, 3.pow(7), 10_000, 720_720, 142_857, 1009, Int(other) + 1] {
    expect sample.coefficient().remainder(modulus) == full_remainder(full, modulus)
  }
}

test "small arguments match the full coefficient for any modulus" (
  a: u8,
  b: u8,
  c: u8,
  any_modulus: Positive,
) {
  full = plain.full_coefficient(nat(a), [Int(b), Int(c)])
  for modulus in [
    any_modulus,
    1 << 62,
    3.pow(39),
    10.pow(18),
    Int.max_value() - 24,
    Int.max_value(),
  ] {
    expect multinomial([nat(a), nat(b), nat(c)]).remainder(modulus) == full_remainder(full, modulus)
  }
}

test "arguments on each side of a prime's powers match the full coefficient" {
  (prime, exponent) = each((2, 2), (2, 9), (3, 6), (5, 4), (251, 2))
  var modulus = Modulus(prime.pow(exponent))
  for places in 3..135 {
    for below in [1, 2, 5] {
      // The low digits carry, the middle ones are zeros, and the high ones differ from them.
      for high in [nat(0), nat(prime + 1).mul(nat(prime).pow(places))] {
        long_part = high.add(nat(prime.pow(3) - below))
        expected = full_remainder(plain.full_coefficient(long_part, [3]), prime.pow(exponent))
        expect modulus.remainder_of(multinomial([long_part, nat(3)])) == expected
      }
    }
  }
}

test "choosing more than there are gives zero, and choosing none or all gives one" {
  n = nat(10).pow(300)
  expect binomial(n, n.add(nat(1))).remainder(1000) == 0
  expect binomial(n, nat(0)).remainder(1000) == 1
  expect binomial(n, n).remainder(1000) == 1
  expect multinomial([]).remainder(1000) == 1
  expect multinomial([]).remainder(1) == 0
}

test "a thousand parts of one give a factorial" {
  ones = List.filled(1000, 1)
  full = plain.full_coefficient(nat(0), ones)
  modulus = each(1009, 1009 * 1013 * 64, 997 * 997, 499.pow(4))
  expect multinomial(ones.map(one => nat(one))).remainder(modulus) == full_remainder(full, modulus)
}
