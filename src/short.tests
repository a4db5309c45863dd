import ../tests/helpers/internals { expect_unit, parts_of }
import ../tests/helpers/nats { minus, nat }
import ../tests/helpers/samples { Formable }

fn unit_of(numbers: [Nat], power: PrimePower) -> Int {
  parts = parts_of(numbers)
  if not parts.has_short_coefficient { panic("the other parts are small") }
  Int(find_unit(parts, power))
}

fn each_power() -> PrimePower {
  (prime, exponent) = each(
    (2, 1),
    (2, 62),
    (3, 1),
    (3, 39),
    (5, 18),
    (41, 2),
    (1_000_000_007, 1),
    (1_000_000_007, 2),
    (Int.max_value() - 24, 1),
  )

  PrimePower(prime, exponent)
}

test "a unit matches the full coefficient with the prime divided out" (sample: Formable) {
  (others, power) = (sample.small_parts.map(part => Int(part)), each_power())
  expect_unit(Nat.from_limbs(sample.limbs), others, power, numbers => unit_of(numbers, power))
}

test "any one of the factors may be a multiple of any power of the prime" {
  power = each_power()
  for places in 0..90 {
    multiple = nat(power.prime).pow(places).mul(nat(7))
    for below in 0..=7 {
      expect_unit(minus(multiple, below), [2, 4], power, numbers => unit_of(numbers, power))
    }
  }
}

test "the largest part may be one that fits in a chunk while smaller ones don't" {
  (largest, power) = (nat((1 << 44) - each(1, 3, 8)), each_power())
  expect_unit(largest, [2, 5, 1], power, numbers => unit_of(numbers, power))
}
