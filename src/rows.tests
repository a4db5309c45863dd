// Each test goes to the limit that rows.stet states, and compares with exact integers.

// Returns a number of any length up to the limit's, with either sign, and often the largest.
fn below(limit: Int, x: u64, shift: u8) -> Int {
  size = if shift % 4 == 0 { limit - 1 - Int(x % 3) } else { Int(x % u64(limit)) >> (shift % 48) }
  if shift >= 128 { -size } else { size }
}

type Odd = Int where 3 <= it <= 1 << 48 and it % 2 == 1

test "a quotient by an odd number is the nearest, even on each side of a half" (
  odd: Odd,
  x: u64,
  shift: u8,
) {
  quotient = below(dividend_limit - 2 * odd, x, shift) / odd
  (modulus, reciprocal) = (F64(odd), 1.0 / F64(odd))
  for rest in [-(odd / 2), -1, 0, 1, odd / 2] {
    expect nearest(F64(quotient * odd + rest), reciprocal) == F64(quotient)
    expect reduce(F64(quotient * odd + rest), modulus, reciprocal) == F64(rest)
  }
}

test "a product is congruent, and under the modulus in size" (
  odd: Odd,
  x: u64,
  y: u64,
  shifts: [u8; 2],
) {
  (a, b) = (below(odd, x, shifts[0]), below(quotient_limit, y, shifts[1]))
  product = mul_mod(F64(a), F64(b), F64(odd), 1.0 / F64(odd))
  expect product == product.floor() and product.abs() <= 0.75 * F64(odd)
  expect (i128(a) * b - whole(product)) % odd == 0
}

test "a product of lanes is the exact remainder" (odd: Odd, xs: [u64; lanes], shifts: [u8; lanes]) {
  var row = zeros, expected = i128(1)
  for k in 0..lanes {
    row[k] = F64(below(odd, xs[k], shifts[k]))
    expected = (expected * whole(row[k])).floor_mod(odd)
  }

  expect product_mod(row, odd) == expected
}

test "the low bits of a sum can be read from the float" (x: u64, y: u64, shifts: [u8; 2]) {
  (a, b) = (below(rounding_limit / 2, x, shifts[0]), below(rounding_limit / 2, y, shifts[1]))
  expect low_bits(F64(a), F64(b)) % rounding_limit == (a + b).floor_mod(rounding_limit)
}
