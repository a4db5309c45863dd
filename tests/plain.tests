// Slow, obvious versions of the package's answers. They call none of its code.

import big { Nat, NatDivision }

pub fn nat(number: Int) -> Nat { Nat.from_u64(u64(number)) }

pub fn int(number: Nat) -> Int { Int(number.to_u64() else panic("the number is small")) }

pub fn divide(number: Nat, divisor: Int) -> NatDivision {
  number.div_rem(nat(divisor)) else panic("the divisor isn't zero")
}

// Forms the coefficient of one part of any size and some short ones, by dealing the things in the
// short parts one at a time.
pub fn full_coefficient(long_part: Nat, short_parts: [Int]) -> Nat {
  var coefficient = nat(1), things = long_part
  for part in short_parts {
    for dealt in 1..=part {
      things = things.add(nat(1))
      coefficient = divide(coefficient.mul(things), dealt).quotient
    }
  }

  coefficient
}

// Returns how many zeros a positive number ends with, and what comes before them.
pub fn strip_zeros(number: Nat, base: Int) -> (Int, Nat) {
  var zeros = 0, rest = number
  loop {
    division = divide(rest, base)
    if not division.remainder.is_zero() { return (zeros, rest) }
    rest = division.quotient
    zeros += 1
  }
}

// Returns how many times a prime divides n!, and what's left modulo `power`, a power of that prime.
// The multiples of the prime in n! are (n / prime)! times a power of it, and the other numbers
// repeat their residues in runs of `power`.
fn split_factorial(n: Nat, prime: Int, power: Int) -> (Nat, Int) {
  var products: List<Int> = [1]
  for number in 1..power {
    products.push(products[number - 1] * (if number % prime == 0 { 1 } else { number }) % power)
  }

  whole_run = products[power - 1]
  if whole_run * whole_run % power != 1 { panic("two whole runs cancel") }

  var count = Nat.zero(), left = 1, rest = n
  while not rest.is_zero() {
    runs = divide(rest, power)
    left = left * products[int(runs.remainder)] % power
    if runs.quotient.is_odd() { left = left * whole_run % power }
    rest = divide(rest, prime).quotient
    count = count.add(rest)
  }

  (count, left)
}

// Returns a multinomial coefficient modulo a small power of a prime, for parts of any length.
pub fn remainder_by_factorials(parts: [Nat], prime: Int, power: Int) -> Int {
  var total = Nat.zero(), count_below = Nat.zero(), left_below = 1
  for part in parts {
    (count, left) = split_factorial(part, prime, power)
    total = total.add(part)
    count_below = count_below.add(count)
    left_below = left_below * left % power
  }

  (count_above, left_above) = split_factorial(total, prime, power)
  var answer = 0
  while answer * left_below % power != left_above { answer += 1 }
  for _ in 0..int(count_above.checked_sub(count_below) else panic("a coefficient is whole")) {
    answer = answer * prime % power
  }

  answer
}
