import ../tests/plain { nat }
import ../tests/samples { parts_of }

test "a unit matches the full coefficient with the prime divided out" {
  (prime, exponent) = each((2, 1), (2, 2), (2, 3), (2, 4), (2, 62), (3, 1), (3, 3), (5, 2), (41, 1))
  power = PrimePower(prime, exponent)
  var tables = TableCache(1024)
  for a in 0..30 {
    for (b, c) in [(0, 0), (1, 0), (7, 0), (16, 0), (5, 13), (26, 26)] {
      var addition = Addition([nat(a), nat(b), nat(c)], prime)
      _ = addition.count_carries()
      if table_needed(addition, power) is some(shape) { tables.prepare([shape]) }

      (_, full_unit) = plain.strip_zeros(plain.full_coefficient(nat(a), [b, c]), prime)
      expected = plain.int(plain.divide(full_unit, power.value).remainder)
      expect find(parts_of([nat(a), nat(b), nat(c)]), addition, power, tables) == expected
    }
  }
}
