// Division by a number that's known ahead, with one multiplication and one shift.

pub type Divisor { pub readonly value: Int, multiplier: u64, shift: Int }
  where value >= 2 and 0 <= shift <= 62

// The multiplier is just over 2^(64 + shift) / value. It's too high by at most 1, which adds less
// than 1 / value to the quotient of a number below 2^63.
pub fn Divisor.new(value: Int) -> Divisor {
  require value >= 2

  shift = u64(value - 1).bit_width() - 1
  Divisor { value, multiplier: (u64(1) << shift).div_wide(0, u64(value)).0 + 1, shift }
}

pub inline fn Divisor.quotient(self, number: Int) -> Int {
  require number >= 0

  Int(u64(number).mul_high(@multiplier) >> @shift)
}

pub inline fn Divisor.remainder(self, number: Int) -> Int {
  require number >= 0

  number - @quotient(number) * @value
}
