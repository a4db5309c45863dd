import ../tests/helpers/nats { divide, int, minus, nat }
import ../tests/helpers/samples { Formable, parts_of }
import ../tests/models/plain

fn expect_unit(long_part: Nat, others: [Int], power: PrimePower) {
  (_, unit) = plain.strip_zeros(plain.full_coefficient(long_part, others), power.prime)
  parts = parts_of([long_part] + others.map(part => nat(part)))
  if not parts.has_short_coefficient { panic("the other parts are small") }
  expect find_unit(parts, power) == int(divide(unit, power.value).remainder)
}

fn each_power() -> PrimePower {
  (prime, exponent) = each(
    (2, 1),
    (2, 62),
    (3, 1),
    (3, 39),
    (5, 18),
    (41, 2),
    (1_000_000_007, 1),
    (1_000_000_007, 2),
    (Int.max_value() - 24, 1),
  )

  PrimePower(prime, exponent)
}

test "a unit matches the full coefficient with the prime divided out" (sample: Formable) {
  expect_unit(Nat.from_limbs(sample.limbs), sample.small_parts.map(part => Int(part)), each_power())
}

test "any one of the factors may be a multiple of any power of the prime" {
  power = each_power()
  for places in 0..90 {
    multiple = nat(power.prime).pow(places).mul(nat(7))
    for below in 0..=7 { expect_unit(minus(multiple, below), [2, 4], power) }
  }
}

test "the largest part may be one that fits in a chunk while smaller ones don't" {
  expect_unit(nat((1 << 44) - each(1, 3, 8)), [2, 5, 1], each_power())
}
