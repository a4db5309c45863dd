// Shorthand for arithmetic on Nats. It calls none of the package's code.

import big { Nat, NatDivision }

pub fn nat(number: Int) -> Nat { Nat.from_u64(u64(number)) }

pub fn int(number: Nat) -> Int { Int(number.to_u64() else panic("the number is small")) }

pub fn minus(number: Nat, less: Int) -> Nat {
  number.checked_sub(nat(less)) else panic("the number is large enough")
}

// Returns base^count - 1, whose digits in that base are all the highest.
pub fn highest_digits(base: Int, count: Size) -> Nat { minus(nat(base).pow(count), 1) }

pub fn divide(number: Nat, divisor: Int) -> NatDivision {
  number.div_rem(nat(divisor)) else panic("the divisor isn't zero")
}

pub fn pow_mod(base: Int, exponent: Int, modulus: Int) -> Int {
  int(big.pow_mod(nat(base), nat(exponent), nat(modulus)) else panic("the modulus isn't zero"))
}
