// The tables never take more than the allowance, and a question that needs more is refused before
// anything is built. An allowance above 2^40 bytes counts as 2^40.

import tasks
import ../binomod { Coefficient, Ending, Modulus, TablesTooLarge, binomial, factorial, multinomial }
import ./helpers/heap { heap_limits }
import ./helpers/nats { highest_digits, minus, nat }
import ./helpers/outcomes { need }
import ./helpers/samples { Refusable }
import ./models/plain { full_remainder }

test "just the allowance that a refusal gives is enough, and one byte less isn't" (
  sample: Refusable,
) {
  (coefficient, full) = (sample.coefficient(), sample.full())
  for number in [3.pow(9) * 5.pow(6), 61 * 67 * 8209, 3.pow(4) * 1_000_003] {
    needed_bytes = Size(need(coefficient, number))
    expect coefficient.remainder(number, needed_bytes) == full_remainder(full, number)
    if needed_bytes > 0 {
      expect need(coefficient, number, needed_bytes - 1) == needed_bytes
    }
  }
}

test "the allowance covers the tables of all the primes together" {
  // This is -3 modulo each prime, and has high digits, so both tables are needed in full.
  n = minus(nat(101 * 103).pow(50), 3)
  needed_bytes = 4 * (101 + 103)
  expect binomial(n, nat(1002)).remainder(101 * 103, needed_bytes) == 4162
  expect binomial(n, nat(1002)).remainder(101 * 103, needed_bytes - 1) fails TablesTooLarge {
    needed_bytes: 816,
    max_table_bytes: 815,
  }
}

test "a huge table is refused, nothing is built, and the modulus still works" {
  var modulus = Modulus(7 * 1_000_000_007)
  expect modulus.remainder_of(binomial(nat(10).pow(300), nat(1029))) fails TablesTooLarge {
    needed_bytes: 250_000_017,
    ..,
  }

  expect modulus.table_bytes() == 0
  expect modulus.remainder_of(binomial(nat(10), nat(3))) == 120
}

// test/largest_tables.stet builds this table, with just the allowance that the refusal gives.
test "a prime of ten digits is refused for its real size, and nothing is built" {
  var modulus = Modulus(1_000_000_007, each(64 << 20, 250_000_003))
  expect modulus.remainder_of(binomial(nat(10).pow(17), nat(1001))) fails TablesTooLarge {
    needed_bytes: 250_000_004,
    ..,
  }

  expect modulus.table_bytes() == 0
}

test "two primes' tables count together, though either fits alone" {
  coefficient = binomial(highest_digits(10, 100), nat(1001))
  expect coefficient.remainder(999_985_999_949, 600_000) == 693_225_350_983
  expect coefficient.remainder(999_985_999_949, 400_000) fails TablesTooLarge {
    needed_bytes: 500_232,
    ..,
  }

  expect coefficient.remainder(1_000_003, 400_000) == 271_314
  expect coefficient.remainder(999_983, 400_000) == 136_012
}

test "an Ending with just the allowance that a refusal gives stays within it" {
  n = nat(7).pow(300)
  central = binomial(n.add(n), n)
  needed_bytes = 66_254
  expect central.last_nonzero_digits(11, max_table_bytes: 0) fails TablesTooLarge {
    needed_bytes: 66_254,
    ..,
  }

  var ending = Ending(11, max_table_bytes: needed_bytes)
  for _ in 0..2000 {
    expect ending.digits_of(central) == 41_900_826_624
    expect ending.table_bytes() <= needed_bytes
  }
}

// These parts never carry, and need the whole table for any power of the prime.
fn without_carries(prime: Int) -> Coefficient {
  half = nat(prime).pow(1200 / u64(prime).bit_width()).shr(1)
  multinomial([half, half])
}

// Builds the whole table for a power, uses it until it's due to be lengthened, and returns its
// bytes.
fn use_whole_table(prime: Int, exponent: Int, allowance: Size, uses: Int) -> Int {
  coefficient = without_carries(prime)
  var modulus = Modulus(prime.pow(exponent), allowance)
  for _ in 0..uses { _ = modulus.remainder_of(coefficient) }
  modulus.table_bytes()
}

test "building and lengthening a table never takes more than the allowance" {
  (prime, exponent) = each((61, 1), (3, 6), (3, 8), (5, 6), (11, 2), (17, 4), (7, 4), (8191, 1))
  least = Size(need(without_carries(prime), prime.pow(exponent)))
  allowance = each(least, 4 * prime.pow(exponent))
  held = tasks.isolated(
    limits: heap_limits(allowance),
    () => use_whole_table(prime, exponent, allowance, 100),
  )
  expect 0 < held <= allowance
}

test "the compact tables are as small as src/README.md says" {
  // The table for 5^9 is lengthened if both of its levels fit.
  (prime, exponent, allowance, held) = each(
    (5, 9, 2654, 1404),
    (5, 9, 126_403, 5404),
    (5, 9, 126_404, 125_404),
    (1_000_003, 1, 250_116, 250_116),
  )
  expect tasks.isolated(
    limits: heap_limits(allowance),
    () => use_whole_table(prime, exponent, allowance, 450),
  ) == held
}

test "a table is lengthened only into the room that the others leave" {
  // The table for 8191 takes 32,764 bytes. That for 5^6 holds 284, and then 1,084 or 25,084.
  (spare, held) = each((534, 284), (25_283, 1084), (25_284, 25_084))
  allowance = 32_764 + spare
  (long, round) = (without_carries(5), binomial(nat(5.pow(6)), nat(1001)))
  used = tasks.isolated(limits: heap_limits(allowance), () => {
    var modulus = Modulus(5.pow(6) * 8191, allowance)
    _ = modulus.remainder_of(round)
    for _ in 0..100 { _ = modulus.remainder_of(long) }
    modulus.table_bytes()
  })

  expect used == 32_764 + held
}

test "a plain table is dropped before a longer one is built" {
  (prime, entry_bytes) = each((1_000_000_007, 4), (4_294_967_311, 8))
  allowance = entry_bytes << 16
  used = tasks.isolated(limits: heap_limits(allowance), () => {
    var modulus = Modulus(prime, allowance)
    for bits in 13..=16 {
      _ = modulus.remainder_of(binomial(nat((1 << bits) - 1), nat(1001)))
    }

    modulus.table_bytes()
  })

  expect used == allowance
}

test "one prime's table is dropped before another's is built, if both don't fit" {
  // Choosing from a multiple of a prime carries in its base, so only the other prime needs a table.
  (first, second) = (8179, 8191)
  used = tasks.isolated(limits: heap_limits(4 * second), () => {
    var modulus = Modulus(first * second, 4 * second)
    [first, 100 * second, first].map(n => {
      _ = modulus.remainder_of(binomial(nat(n), nat(1001)))
      modulus.table_bytes()
    })
  })

  expect used == [4 * second, 4 * first, 4 * second]
}

const no_limit = 1 << 56

// A table that's wrongly begun stops the test, and not the machine.
const safety_limits = tasks.Limits { memory: 1 << 20 }

test "a table that no machine could hold is refused, whatever the allowance" {
  tasks.isolated(limits: safety_limits, () => {
    n = nat(7).pow(300)
    expect binomial(n.add(n), n).last_nonzero_digits(18, 10, no_limit) fails TablesTooLarge {
      needed_bytes: 30_517_578_125_000,
      max_table_bytes: 1_099_511_627_776,
    }

    expect factorial(nat(10).pow(100)).last_nonzero_digits(33, 3, no_limit) fails TablesTooLarge {
      needed_bytes: 44_472_484_532_444_184,
      max_table_bytes: 1_099_511_627_776,
    }

    expect binomial(nat(1 << 37), nat(1001))
      .remainder((1 << 61) - 1, no_limit) fails TablesTooLarge {
        needed_bytes: 1_099_511_627_784,
        max_table_bytes: 1_099_511_627_776,
      }
  })
}

test "a short coefficient, or a small table, is still answered with no limit" {
  tasks.isolated(limits: safety_limits, () => {
    expect binomial(nat(10.pow(15)), nat(2)).remainder((1 << 61) - 1, no_limit)
      == 232_129_342_779_372_353
    expect factorial(nat(10).pow(100)).last_nonzero_digits(6, 10, no_limit) == 735_616
  })
}

test "every call that takes an allowance refuses by that or 2^40, whichever is less" (given: Size) {
  (n, counted) = (nat(7).pow(300), min(given, 1_099_511_627_776))
  (prime, coefficient) = ((1 << 61) - 1, binomial(n, nat(1001)))
  ratio = coefficient.to_ratio()
  tasks.isolated(limits: safety_limits, () => {
    var modulus = Modulus(prime, given), ending = Ending(1, prime, given)
    for call in 0..8 {
      answer: Int? = match call {
        0 => coefficient.remainder(prime, given)
        1 => coefficient.last_nonzero_digits(1, prime, given)
        2 => ratio.remainder(prime, given)
        3 => ratio.last_nonzero_digits(1, prime, given)
        4 => modulus.remainder_of(coefficient)
        5 => modulus.remainder_of_ratio(ratio)
        6 => ending.digits_of(coefficient)
        else => ending.digits_of_ratio(ratio)
      } catch TablesTooLarge(refusal) {
        expect refusal.needed_bytes == 8 * i128(prime) and refusal.max_table_bytes == counted
        continue
      }

      panic("call {call} answered {answer else 0}")
    }
  })
}
