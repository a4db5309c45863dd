import random
import ../tests/plain { Factorials, nat }
import ../tests/questions { FormableRatio }
import ../tests/samples { any_parts, parts_of }

fn unit_of(numbers: [Nat], power: PrimePower, edit tables: TableCache) -> Int {
  parts = parts_of(numbers)
  var addition = Addition(power.prime, power.exponent)
  _ = addition.count_carries(parts, Int.max_value())
  shape = table_needed(parts, edit addition, power)
  tables.prepare([shape])
  Int(
    find(
      parts,
      addition,
      power,
      shape,
      u64(power.prime.pow(62 / u64(power.prime - 1).bit_width())),
      edit tables,
    )
  ) % power.value
}

test "a unit matches the full coefficient with the prime divided out" {
  (prime, exponent) = each((2, 1), (2, 2), (2, 3), (2, 4), (2, 62), (3, 1), (3, 3), (5, 2), (41, 1))
  power = PrimePower(prime, exponent)
  var tables = TableCache(1024)
  for a in 0..30 {
    for (b, c) in [(0, 0), (1, 0), (7, 0), (16, 0), (5, 13), (26, 26)] {
      (_, full_unit) = plain.strip_zeros(plain.full_coefficient(nat(a), [b, c]), prime)
      expected = plain.int(plain.divide(full_unit, power.value).remainder)
      expect unit_of([nat(a), nat(b), nat(c)], power, edit tables) == expected
    }
  }
}

test "the unit of long parts matches the slow version, from a table of any higher power" {
  (prime, exponent) = each((3, 1), (3, 3), (3, 5), (7, 2), (61, 1), (67, 1), (1009, 1))
  var tables = TableCache(1 << 30), rng = random.new(prime + exponent)
  held = each(
    Shape.reaching(PrimePower(prime, exponent), u64.max_value()),
    Shape.reaching(PrimePower(prime, exponent + 1), u64.max_value()),
    Shape.reaching(PrimePower(prime, 62 / u64(prime).bit_width()), 1023),
  )

  tables.prepare([held])
  slow = Factorials(prime, prime.pow(exponent))
  for _ in 0..8 {
    numbers = any_parts(edit rng, prime, 1 + rng.below(800))
    expect unit_of(numbers, PrimePower(prime, exponent), edit tables) == slow.split(numbers).1
  }

  // That table answered every time, though it may have been lengthened.
  kept = tables.get(held) else panic("it was prepared")
  expect tables.bytes() == kept.bytes()
}

// This tests `were_units_right`, which the claims on a ratio's answers start from.
test "a fraction's unit is that of its lowest terms" (sample: FormableRatio) {
  full = sample.exact()
  fraction = Fraction(sample.above.map(n => nat(n)), sample.below.map(n => nat(n)))
  for (prime, exponent) in [(2, 1), (2, 2), (2, 62), (3, 3), (5, 2), (7, 20), (41, 1), (73, 2)] {
    if plain.strip_zeros(full.denominator, prime).0 > 0 { continue }
    (power, (count, rest)) = (PrimePower(prime, exponent), plain.strip_zeros(full.numerator, prime))
    shape = table_for_fraction(fraction, power)
    var tables = TableCache(1024)
    tables.prepare([shape])
    found = Nat.from_u64(of_fraction(fraction, nat(count), power, shape, edit tables))
    expect plain.divide(found.mul(full.denominator), power.value).remainder
      == plain.divide(rest, power.value).remainder
  }
}
