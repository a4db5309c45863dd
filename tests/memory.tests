// These measure the heap, and so don't rely on what a table reports of itself. A test fails if its
// work ever holds more than the limit.

import tasks
import ../binomod { Coefficient, Modulus, TablesTooLarge, binomial, multinomial }
import ./helpers/nats { nat }
import ./helpers/outcomes { need }

// This is for all that isn't a table's entries: 4 KB for the task itself, and then the factors, a
// radix and copies of the arguments.
const overhead = 8 << 10

fn limits(table_bytes: Int) -> tasks.Limits { tasks.Limits { memory: table_bytes + overhead } }

// These parts never carry, and need the whole table for any power of the prime.
fn without_carries(prime: Int) -> Coefficient {
  half = nat(prime).pow(1200 / u64(prime).bit_width()).shr(1)
  multinomial([half, half])
}

// Builds the whole table for a power, uses it until it's due to be lengthened, and returns its
// bytes.
fn use_whole_table(prime: Int, exponent: Int, allowance: Size, uses: Int) -> Int {
  coefficient = without_carries(prime)
  var modulus = Modulus(prime.pow(exponent), allowance)
  for _ in 0..uses { _ = modulus.remainder_of(coefficient) }
  modulus.table_bytes()
}

test "building and lengthening a table never takes more than the allowance" {
  (prime, exponent) = each((61, 1), (3, 6), (3, 8), (5, 6), (11, 2), (17, 4), (7, 4), (8191, 1))
  least = Size(need(without_carries(prime), prime.pow(exponent)))
  allowance = each(least, 4 * prime.pow(exponent))
  held = tasks.isolated(
    limits: limits(allowance),
    () => use_whole_table(prime, exponent, allowance, 100),
  )
  expect 0 < held <= allowance
}

test "the compact tables are as small as the README says" {
  // The table for 5^9 is lengthened if both of its levels fit.
  (prime, exponent, allowance, held) = each(
    (5, 9, 2654, 1404),
    (5, 9, 126_403, 5404),
    (5, 9, 126_404, 125_404),
    (1_000_003, 1, 250_116, 250_116),
  )
  expect tasks.isolated(
    limits: limits(allowance),
    () => use_whole_table(prime, exponent, allowance, 450),
  ) == held
}

test "a table is lengthened only into the room that the others leave" {
  // The table for 8191 takes 32,764 bytes. That for 5^6 holds 284, and then 1,084 or 25,084.
  (spare, held) = each((534, 284), (25_283, 1084), (25_284, 25_084))
  allowance = 32_764 + spare
  (long, round) = (without_carries(5), binomial(nat(5.pow(6)), nat(1001)))
  used = tasks.isolated(limits: limits(allowance), () => {
    var modulus = Modulus(5.pow(6) * 8191, allowance)
    _ = modulus.remainder_of(round)
    for _ in 0..100 { _ = modulus.remainder_of(long) }
    modulus.table_bytes()
  })

  expect used == 32_764 + held
}

test "arguments below a power don't get a plain table where a compact one is smaller" {
  (power, n, bytes) = each(
    (3.pow(20), 2_000_000_000, 1_300_000),
    (5.pow(12), 100_000_001, 350_000),
    (1_000_003, 500_000, 251_000),
  )
  answer = tasks.isolated(limits: limits(bytes), () => {
    binomial(nat(n), nat(1)).to_ratio().remainder(power, 4 * power)
  })

  expect answer == n
}

test "a plain table is dropped before a longer one is built" {
  (prime, entry_bytes) = each((1_000_000_007, 4), (4_294_967_311, 8))
  allowance = entry_bytes << 16
  used = tasks.isolated(limits: limits(allowance), () => {
    var modulus = Modulus(prime, allowance)
    for bits in 13..=16 {
      _ = modulus.remainder_of(binomial(nat((1 << bits) - 1), nat(1001)))
    }

    modulus.table_bytes()
  })

  expect used == allowance
}

test "one prime's table is dropped before another's is built, if both don't fit" {
  // Choosing from a multiple of a prime carries in its base, so only the other prime needs a table.
  (first, second) = (8179, 8191)
  used = tasks.isolated(limits: limits(4 * second), () => {
    var modulus = Modulus(first * second, 4 * second)
    [first, 100 * second, first].map(n => {
      _ = modulus.remainder_of(binomial(nat(n), nat(1001)))
      modulus.table_bytes()
    })
  })

  expect used == [4 * second, 4 * first, 4 * second]
}

test "a refusal, or a zero that the carries show, takes no memory for tables" {
  (large, small) = (1_000_000_007, 8191)
  tasks.isolated(limits: limits(0), () => {
    var modulus = Modulus(small * large)
    expect modulus.remainder_of(binomial(nat(10).pow(300), nat(1029))) fails TablesTooLarge { .. }
    expect modulus.remainder_of(binomial(nat(small * large).pow(9), nat(1))) == 0
  })
}

test "a short coefficient whose tables don't fit takes no memory for them, and is never formed" {
  // The coefficient itself would take over 100 KB.
  (modulus, expected) = each((1_000_000_007, 874_495_345), (3.pow(39), 454_916_189_096_039_319))
  answer = tasks.isolated(limits: limits(0), () => {
    binomial(nat(7).pow(300), nat(1000)).remainder(modulus)
  })

  expect answer == expected
}
