// A short coefficient is never refused for memory. It only gets a table that's worth building, and
// never at a kept one's expense.

import big { Nat }
import random
import sim
import ../binomod { Base, Coefficient, Ending, Modulus, TablesTooLarge, TooManyDigits }
import ../binomod { binomial, multinomial }
import ../src/primes
import ./helpers/nats { highest_digits, minus, nat }
import ./helpers/outcomes { need }
import ./helpers/samples { large_prime, random_part }

fn each_allowance() -> Size { each(binomod.default_max_table_bytes, 0) }

fn giant() -> Nat { nat(7).pow(300) }

test "a few things can be chosen, or left out, modulo the usual primes" {
  (n, allowance) = (nat(10.pow(18)), each_allowance())
  expect binomial(n, nat(2)).remainder(large_prime, allowance) == 1176
  expect binomial(n, minus(n, 3)).remainder(large_prime, allowance) == 18_424
  expect binomial(nat(20_000_000), nat(1)).remainder(998_244_353, allowance) == 20_000_000
}

test "choosing 1,000 things is answered, and choosing 1,001 is refused" {
  allowance = each_allowance()
  for k in [nat(1000), minus(giant(), 1000)] {
    expect binomial(giant(), k).remainder(large_prime, allowance) == 874_495_345
    expect binomial(giant(), k).remainder((1 << 61) - 1, allowance) == 2_054_395_256_497_244_964
  }

  for k in [nat(1001), minus(giant(), 1001)] {
    expect need(binomial(giant(), k), large_prime, allowance) == 250_000_004
  }
}

test "a multinomial's smaller parts count together" {
  allowance = each_allowance()
  expect multinomial([nat(400), giant(), nat(600)]).remainder(large_prime, allowance) == 48_816_498
  expect need(multinomial([nat(401), giant(), nat(600)]), large_prime, allowance) == 250_000_004
}

test "only one of two largest parts is left out" {
  expect binomial(nat(2000), nat(1000)).remainder(large_prime, max_table_bytes: 0) == 72_475_738
  expect need(binomial(nat(2002), nat(1001)), large_prime) == 8012
}

test "a short coefficient has as many final digits as fit in an Int" {
  (one, five, allowance) = (binomial(giant(), nat(1)), binomial(giant(), nat(5)), each_allowance())
  expect one.last_nonzero_digits(18, 10, allowance) == 317_841_001_584_180_001
  expect one.last_nonzero_digits(19, 10, allowance) fails TooManyDigits { count: 19, base: 10 }
  expect five.last_nonzero_digits(2, large_prime, allowance) == 554_778_511_671_105_360
}

test "a ratio is refused, even if it's made of short coefficients" {
  (n, allowance) = (nat(10.pow(18)), each_allowance())
  pairs = binomial(n, nat(2))
  for ratio in [
    binomod.arrangements(n, nat(3)),
    binomod.product(pairs, binomod.factorial(nat(3))),
    binomod.quotient(pairs, binomial(nat(4), nat(2))),
    pairs.to_ratio(),
  ] {
    expect ratio.remainder(large_prime, allowance) fails TablesTooLarge {
      needed_bytes: 250_000_004,
      ..,
    }
  }
}

test "a short coefficient whose table doesn't fit leaves the kept one alone" {
  var modulus = Modulus(large_prime, 1 << 20)
  expect modulus.remainder_of(binomial(nat(100_000), nat(50_000))) == 149_033_233
  held = modulus.table_bytes()
  expect modulus.remainder_of(binomial(nat(10.pow(18)), nat(2))) == 1176
  expect held > 0 and modulus.table_bytes() == held
}

test "an Ending keeps its table through a short coefficient that would need a larger one" {
  var ending = Ending(18, max_table_bytes: 1 << 20)
  expect ending.digits_of(binomial(nat(100), nat(50))) == 564_193_334_812_497_256
  expect ending.digits_of(binomial(nat(2002), nat(1001))) == 741_747_185_204_053_824
  held = ending.table_bytes()
  expect ending.digits_of(binomial(highest_digits(10, 300), nat(1))) == 999_999_999_999_999_999
  expect held > 0 and ending.table_bytes() == held
}

test "no table is built for one prime if another's doesn't fit" {
  var modulus = Modulus(7 * 1_000_000_007), ending = Ending(1, 7 * 1_000_000_007)
  pairs = binomial(nat(10.pow(18) + 1), nat(2))
  expect modulus.remainder_of(pairs) == 6_000_001_267 and ending.digits_of(pairs) == 6_000_001_267
  expect modulus.table_bytes() == 0 and ending.table_bytes() == 0
}

// A question with no table asks the heap for less than this.
const working_bytes = 8 << 10

test "single calls that choose two things build no large table" {
  (first, modulus, expected) =
    each((16_000_000, large_prime, 1_002_539_117_245), (10.pow(18), 100_000_007, 35_131_534_000))
  var sum = 0
  for i in 0..2000 {
    pairs = binomial(nat(first + i), nat(2))
    expect sim.bytes_allocated(() => { sum += pairs.remainder(modulus) }) < working_bytes
  }

  expect sum == expected
}

test "a Modulus doesn't keep building large tables to choose two things" {
  var modulus = Modulus(10.pow(14)), sum = 0
  for i in 1..=20_000 {
    sum += modulus.remainder_of(binomial(nat(i * 9_876_543 % 16_000_000), nat(2)))
    expect modulus.table_bytes() < 1 << 20
  }

  expect sum == 621_986_388_084_700_000
}

test "a table is built only once, though short coefficients that need another come between" {
  var modulus = Modulus(10.pow(14))
  (long, pairs) = (binomial(nat(8_000_002), nat(15_625)), binomial(nat(12_000_005), nat(2)))
  for round in 0..200 {
    allocated = sim.bytes_allocated(() => {
      expect modulus.remainder_of(long) == 17_755_321_024_512
      expect modulus.remainder_of(pairs) == 72_000_054_000_010
    })

    expect round == 0 or allocated < working_bytes
  }
}

test "a long series gets the table that repays it, and then multiplies no more factors" {
  set_time_limit(120s)
  coefficients = List.filled_by(1000, j => binomial(nat(100_000 + j), nat(1000)))
  var modulus = Modulus(large_prime), sum = 0
  for round in 0..1000 {
    allocated = sim.bytes_allocated(() => {
      for coefficient in coefficients { sum += modulus.remainder_of(coefficient) }
    })

    // Multiplying the factors would allocate.
    expect round == 0 or allocated == 0
  }

  expect sum == 511_900_011_553_000
}

// These have every form of table between them, and several for one prime.
const moduli = [large_prime, 100_003 * 100_019, 10.pow(14), 3.pow(22) * 5.pow(12), 720_720]

// Returns a short coefficient, and a generous measure of the work of multiplying its factors: the
// bytes of a table that could be built in that time, for each prime.
fn any_short(edit rng: random.Rng, bits: Int) -> (Coefficient, Int) {
  count = if rng.chance(0.8) { 1 } else { 1 + rng.below(5) }
  others = List.filled_by(count, _ => 1 + rng.below([2, 40, 1000][rng.below(3)] / count + 1))
  parts = [random_part(edit rng, bits)] + others.map(other => nat(min(other, 1000 / count)))
  (multinomial(parts), 2500 + 20 * others.sum() + bits)
}

// Returns what a Modulus, an Ending and the two single calls each ask of the heap.
fn bytes_to_ask(
  edit modulus: Modulus,
  edit ending: Ending,
  number: Base,
  allowance: Size,
  asked: Coefficient,
) -> [Int; 4] {
  [
    sim.bytes_allocated(() => { _ = modulus.remainder_of(asked) }),
    sim.bytes_allocated(() => { _ = ending.digits_of(asked) }),
    sim.bytes_allocated(() => { _ = asked.remainder(number, allowance) }),
    sim.bytes_allocated(() => { _ = asked.last_nonzero_digits(1, number, allowance) }),
  ]
}

test "no series spends much more on tables than it would take to do without them" (seed: u64) {
  var rng = random.new(seed)
  (number, allowance) = (moduli[rng.below(moduli.size)], 1 << (10 + rng.below(18)))
  (prime_count, bits) = (primes.factor(number).size, [8, 14, 18, 22, 60, 300][rng.below(6)])
  var modulus = Modulus(number, allowance), ending = Ending(1, number, allowance)
  var bare_modulus = Modulus(number, 0), bare_ending = Ending(1, number, 0)
  var extra = [0; 4], work = 0
  for _ in 0..150 {
    (coefficient, own_work) = any_short(edit rng, bits - rng.below(4))
    work += prime_count * own_work
    with_tables = bytes_to_ask(edit modulus, edit ending, number, allowance, coefficient)
    without = bytes_to_ask(edit bare_modulus, edit bare_ending, number, 0, coefficient)
    for call in 0..4 {
      extra[call] += with_tables[call] - without[call]
      expect extra[call] <= work
    }
  }
}

const plain_primes = [8171, 8179, 8191]

// Returns a binomial that needs the whole plain table for one of those primes, and none for the
// others. Choosing k things from it carries only in their bases.
fn needing_table(at: Size, k: Int) -> Coefficient {
  (prime, rest) = (plain_primes[at], 8171 * 8179 * 8191 / plain_primes[at])
  var n = rest
  while n % prime < k { n += rest }
  binomial(nat(n), nat(k))
}

test "tables that fit together are kept for good, whatever short ones come between" (seed: u64) {
  var rng = random.new(seed)
  number = 8171 * 8179 * 8191
  others = [needing_table(0, 1001), needing_table(1, 1001)]
  allowance = Size(others.sum(other => need(other, number))) + rng.below(40_000)
  var modulus = Modulus(number, allowance)
  for round in 0..4 {
    for other in others {
      allocated = sim.bytes_allocated(() => { _ = modulus.remainder_of(other) })
      expect round == 0 or allocated < working_bytes
      for _ in 0..rng.below(30) {
        _ = modulus.remainder_of(needing_table(rng.below(3), 1 + rng.below(1000)))
      }
    }
  }
}
