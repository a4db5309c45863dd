test "sums and products match exact arithmetic" (modulus: Positive, x: u64, y: u64) {
  ring = Ring(modulus)
  a = ring.reduce(x)
  b = ring.reduce(y)
  expect a == x % u64(modulus)
  expect i128(ring.add(a, b)) == (i128(a) + b) % modulus
  expect i128(ring.mul(a, b)) == i128(a) * b % modulus
}

test "minus one is its own inverse, on both sides of the narrow limit" {
  modulus = each(2, 3, (1 << 32) - 1, 1 << 32, (1 << 32) + 1, Int.max_value())
  minus_one = u64(modulus - 1)
  expect Ring(modulus).mul(minus_one, minus_one) == 1
  expect Ring(modulus).inverse(minus_one) == minus_one
}

test "a power is a repeated product" (modulus: Positive, x: u64, exponent: u8) {
  base = x % u64(modulus)
  var expected = i128(1) % modulus
  for _ in 0..exponent { expected = expected * base % modulus }
  expect i128(Ring(modulus).pow(base, exponent)) == expected
}

test "a unit times its inverse is one" (modulus: Positive, x: u64) {
  unit = x % u64(modulus)
  if unit.gcd(u64(modulus)) == 1 {
    expect i128(Ring(modulus).inverse(unit)) * unit % modulus == 1 % modulus
  }
}
