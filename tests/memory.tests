// These measure the heap, and so don't rely on what a table reports of itself. A test fails if its
// work ever holds more than the limit.

import tasks
import ../binomod { Modulus, TablesTooLarge, binomial, multinomial }
import ./plain { nat }

// This is for all that isn't a table's entries: 4 KB for the task itself, and then the factors, a
// radix and copies of the arguments.
const overhead = 8 << 10

fn limits(table_bytes: Int) -> tasks.Limits { tasks.Limits { memory: table_bytes + overhead } }

// Builds the whole table for a power, uses it until it has been lengthened, and returns its plan.
fn use_whole_table(prime: Int, exponent: Int, uses: Int) -> Int {
  power = prime.pow(exponent)
  half = nat(prime).pow(1200 / u64(prime).bit_width()).shr(1)
  coefficient = multinomial([half, half])
  var modulus = Modulus(power, 4 * power)
  for _ in 0..uses { _ = modulus.remainder_of(coefficient) }
  modulus.table_bytes()
}

test "building and lengthening a table never takes more than its plan" {
  (prime, exponent) = each((61, 1), (3, 6), (3, 8), (5, 6), (11, 2), (17, 4), (7, 4), (8191, 1))
  plan = 4 * prime.pow(exponent)
  expect tasks.isolated(limits: limits(plan), () => use_whole_table(prime, exponent, 100)) == plan
}

test "the compact tables are as small as the README says" {
  (prime, exponent, bytes) = each((5, 9, 127_000), (1_000_003, 1, 4 * 1_000_003 / 16 + 132))
  expect tasks.isolated(limits: limits(bytes), () => use_whole_table(prime, exponent, 450))
    == 4 * prime.pow(exponent)
}

test "arguments below a power don't get a plain table where a compact one is smaller" {
  (power, n, bytes) = each(
    (3.pow(20), 2_000_000_000, 1_300_000),
    (5.pow(12), 100_000_001, 350_000),
    (1_000_003, 500_000, 251_000),
  )
  answer = tasks.isolated(limits: limits(bytes), () => {
    binomial(nat(n), nat(1)).remainder(power, 4 * power)
  })

  expect answer == n
}

test "a plain table is dropped before a longer one is built" {
  (prime, entry_bytes) = each((1_000_000_007, 4), (4_294_967_311, 8))
  allowance = entry_bytes << 16
  used = tasks.isolated(limits: limits(allowance), () => {
    var modulus = Modulus(prime, allowance)
    for bits in 13..=16 {
      _ = modulus.remainder_of(binomial(nat((1 << bits) - 1), nat(2)))
    }

    modulus.table_bytes()
  })

  expect used == allowance
}

test "one prime's table is dropped before another's is built, if both don't fit" {
  // Choosing 1 from a prime gives a multiple of it, so only the other prime needs a table.
  (first, second) = (8179, 8191)
  used = tasks.isolated(limits: limits(4 * second), () => {
    var modulus = Modulus(first * second, 4 * second)
    [first, 2 * second, first].map(n => {
      _ = modulus.remainder_of(binomial(nat(n), nat(1)))
      modulus.table_bytes()
    })
  })

  expect used == [4 * second, 4 * first, 4 * second]
}

test "a refusal, or a zero that the carries show, takes no memory for tables" {
  (large, small) = (1_000_000_007, 8191)
  tasks.isolated(limits: limits(0), () => {
    var modulus = Modulus(small * large)
    expect modulus.remainder_of(binomial(nat(10).pow(300), nat(1))) fails TablesTooLarge { .. }
    expect modulus.remainder_of(binomial(nat(small * large).pow(9), nat(1))) == 0
  })
}
