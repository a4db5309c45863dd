import random
import ../tests/helpers/internals { expect_unit, parts_of, shape_for }
import ../tests/helpers/nats { nat }
import ../tests/helpers/questions { FormableRatio }
import ../tests/helpers/samples { Formable, any_parts }
import ../tests/models/plain { Factorials, full_remainder }

fn unit_of(numbers: [Nat], power: PrimePower, edit tables: TableCache) -> Int {
  parts = parts_of(numbers)
  var addition = Addition(power.prime, power.exponent)
  _ = addition.count_carries(parts, Int.max_value())
  shape = plan_table(parts, edit addition, power)
  tables.prepare([shape])

  var whole_power = power.value
  while whole_power.checked_mul(power.prime) is some(higher) { whole_power = higher }
  Int(of_coefficient(parts, addition, power, shape, u64(whole_power), edit tables)) % power.value
}

test "a unit matches the full coefficient with the prime divided out" {
  (prime, exponent) = each((2, 1), (2, 2), (2, 3), (2, 4), (2, 62), (3, 1), (3, 3), (5, 2), (41, 1))
  power = PrimePower(prime, exponent)
  var tables = TableCache(1024)
  for a in 0..30 {
    for (b, c) in [(0, 0), (1, 0), (7, 0), (16, 0), (5, 13), (26, 26)] {
      expect_unit(nat(a), [b, c], power, numbers => unit_of(numbers, power, edit tables))
    }
  }
}

// A caller can't make a short coefficient use a table, so the next three read the tables directly.
test "a long part and some small ones have the full coefficient's unit" (sample: Formable) {
  (long_part, others) = (Nat.from_limbs(sample.limbs), sample.small_parts.map(part => Int(part)))
  for (prime, exponent) in [
    (3, 2),
    (3, 7),
    (5, 4),
    (7, 1),
    (13, 1),
    (37, 1),
    (1009, 1),
    (8209, 1),
  ] {
    var tables = TableCache(1 << 20)
    power = PrimePower(prime, exponent)
    expect_unit(long_part, others, power, numbers => unit_of(numbers, power, edit tables))
  }
}

test "arguments on each side of a prime's powers have the full coefficient's unit" {
  (prime, exponent) = each((3, 6), (5, 4), (251, 2))
  power = PrimePower(prime, exponent)
  var tables = TableCache(1 << 20)
  for places in 3..135 {
    for below in [1, 2, 5] {
      // The low digits carry, the middle ones are zeros, and the high ones differ from them.
      for high in [nat(0), nat(prime + 1).mul(nat(prime).pow(places))] {
        long_part = high.add(nat(prime.pow(3) - below))
        expect_unit(long_part, [3], power, numbers => unit_of(numbers, power, edit tables))
      }
    }
  }
}

test "small arguments have the full coefficient's unit for the largest powers" (
  a: u8,
  b: u8,
  c: u8,
) {
  for (prime, exponent) in [(3, 39), (5, 18), (1_000_000_007, 1), (Int.max_value() - 24, 1)] {
    var tables = TableCache(1 << 20)
    power = PrimePower(prime, exponent)
    expect_unit(nat(a), [Int(b), Int(c)], power, numbers => unit_of(numbers, power, edit tables))
  }
}

test "the unit of long parts matches the slow version, from a table of any higher power" {
  (prime, exponent) = each((3, 1), (3, 3), (3, 5), (7, 2), (61, 1), (67, 1), (1009, 1))
  var tables = TableCache(1 << 30), rng = random.new(prime + exponent)
  held = each(
    shape_for(prime, exponent),
    shape_for(prime, exponent + 1),
    shape_for(prime, 62 / u64(prime).bit_width(), 1023),
  )

  tables.prepare([held])
  slow = Factorials(prime, prime.pow(exponent))
  for _ in 0..8 {
    numbers = any_parts(edit rng, prime, 1 + rng.below(800))
    expect unit_of(numbers, PrimePower(prime, exponent), edit tables) == slow.split(numbers).1
  }

  // That table answered every time, though it may have been lengthened.
  kept = tables.get(held) else panic("it was prepared")
  expect tables.bytes() == kept.bytes()
}

// This tests `were_units_right`, which the claims on a ratio's answers start from.
test "a fraction's unit is that of its lowest terms" (sample: FormableRatio) {
  full = sample.exact()
  fraction = Fraction(sample.above.map(n => nat(n)), sample.below.map(n => nat(n)))
  for (prime, exponent) in [(2, 1), (2, 2), (2, 62), (3, 3), (5, 2), (7, 20), (41, 1), (73, 2)] {
    if plain.strip_zeros(full.denominator, prime).0 > 0 { continue }
    (power, (count, rest)) = (PrimePower(prime, exponent), plain.strip_zeros(full.numerator, prime))
    shape = table_for_fraction(fraction, power)
    var tables = TableCache(1024)
    tables.prepare([shape])
    found = Nat.from_u64(of_fraction(fraction, nat(count), power, shape, edit tables))
    expect full_remainder(found.mul(full.denominator), power.value)
      == full_remainder(rest, power.value)
  }
}
