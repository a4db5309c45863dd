// Slow, obvious versions of the package's answers. They call none of its code.

import big { Nat, NatDivision }

pub fn nat(number: Int) -> Nat { Nat.from_u64(u64(number)) }

pub fn int(number: Nat) -> Int { Int(number.to_u64() else panic("the number is small")) }

pub fn divide(number: Nat, divisor: Int) -> NatDivision {
  number.div_rem(nat(divisor)) else panic("the divisor isn't zero")
}

// Forms the coefficient of one part of any size and some short ones, by dealing the things in the
// short parts one at a time.
pub fn full_coefficient(long_part: Nat, short_parts: [Int]) -> Nat {
  var coefficient = nat(1), things = long_part
  for part in short_parts {
    for dealt in 1..=part {
      things = things.add(nat(1))
      coefficient = divide(coefficient.mul(things), dealt).quotient
    }
  }

  coefficient
}

// Returns how many zeros a positive number ends with, and what comes before them.
pub fn strip_zeros(number: Nat, base: Int) -> (Int, Nat) {
  var zeros = 0, rest = number
  loop {
    division = divide(rest, base)
    if not division.remainder.is_zero() { return (zeros, rest) }
    rest = division.quotient
    zeros += 1
  }
}
