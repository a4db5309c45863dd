test "a divisor agrees with plain division" (x: u64, y: u64, shift: u8) {
  (number, value) = (Int(x >> 1), max(2, Int(y >> (1 + shift % 63))))
  highest = Int.max_value() / value * value
  for dividend in [number, number / value * value, highest, highest - 1, Int.max_value()] {
    expect Divisor(value).quotient(dividend) == dividend / value
    expect Divisor(value).remainder(dividend) == dividend % value
  }
}
