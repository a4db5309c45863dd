// Division by a number that's known ahead, with one multiplication and one shift.

// The multiplier is just over 2^(64 + shift) / value. It's too high by at most 1, which adds less
// than 1 / value to the quotient of a number below 2^63.
pub type Divisor { pub readonly value: Int, multiplier: u64, shift: Int }
  where value >= 2 and 0 <= shift <= 62
  claim 0 < @multiplier * @value - (1 << 64) * (1 << @shift) <= @value <= 2 * (1 << @shift)

pub fn Divisor.new(value: Int) -> Divisor {
  require value >= 2
  claim result.value == value

  shift = u64(value - 1).bit_width() - 1
  Divisor { value, multiplier: (u64(1) << shift).div_wide(0, u64(value)).0 + 1, shift }
}

pub inline fn Divisor.quotient(self, number: Int) -> Int {
  require number >= 0
  claim result == number / @value

  proof excess_is_harmless(number, @value, @multiplier, 1 << @shift)
  Int(u64(number).mul_high(@multiplier) >> @shift)
}

proof fn excess_is_harmless(number: Int, value: Int, multiplier: Int, scale: Int) {
  require 0 <= number < 1 << 63
  require 0 < multiplier * value - (1 << 64) * scale <= value <= 2 * scale
  claim number * multiplier / (1 << 64) / scale == number / value

  quotient = number / value
  excess = multiplier * value - (1 << 64) * scale
  prove 0 <= number * excess < (1 << 64) * scale
  prove quotient * (1 << 64) * scale * value <= number * multiplier * value
  prove number * multiplier * value < (quotient + 1) * (1 << 64) * scale * value
}

pub inline fn Divisor.remainder(self, number: Int) -> Int {
  require number >= 0
  claim result == number % @value

  number - @quotient(number) * @value
}
