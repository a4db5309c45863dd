// A short coefficient only gets a table that's worth building, and never at a kept one's expense.

import sim
import ../binomod { Modulus, binomial }
import ./plain { nat }

const large_prime = 1_000_000_007

// A question with no table asks the heap for less than this.
const working_bytes = 8 << 10

test "single calls that choose two things build no large table" {
  (first, modulus, expected) =
    each((16_000_000, large_prime, 1_002_539_117_245), (10.pow(18), 100_000_007, 35_131_534_000))
  var sum = 0
  for i in 0..2000 {
    pairs = binomial(nat(first + i), nat(2))
    expect sim.bytes_allocated(() => { sum += pairs.remainder(modulus) }) < working_bytes
  }

  expect sum == expected
}

test "a Modulus doesn't keep building large tables to choose two things" {
  var modulus = Modulus(10.pow(14)), sum = 0
  for i in 1..=20_000 {
    sum += modulus.remainder_of(binomial(nat(i * 9_876_543 % 16_000_000), nat(2)))
    expect modulus.table_bytes() < 1 << 20
  }

  expect sum == 621_986_388_084_700_000
}

test "a table is built only once, though short coefficients that need another come between" {
  var modulus = Modulus(10.pow(14))
  (long, pairs) = (binomial(nat(8_000_002), nat(15_625)), binomial(nat(12_000_005), nat(2)))
  for round in 0..200 {
    allocated = sim.bytes_allocated(() => {
      expect modulus.remainder_of(long) == 17_755_321_024_512
      expect modulus.remainder_of(pairs) == 72_000_054_000_010
    })

    expect round == 0 or allocated < working_bytes
  }
}

test "a long series gets the table that repays it, and then multiplies no more factors" {
  set_time_limit(120s)
  coefficients = List.filled_by(1000, j => binomial(nat(100_000 + j), nat(1000)))
  var modulus = Modulus(large_prime), sum = 0
  for round in 0..1000 {
    allocated = sim.bytes_allocated(() => {
      for coefficient in coefficients { sum += modulus.remainder_of(coefficient) }
    })

    // Multiplying the factors would allocate.
    expect round == 0 or allocated == 0
  }

  expect sum == 511_900_011_553_000
}
