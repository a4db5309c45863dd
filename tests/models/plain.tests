// Slow, obvious versions of the package's answers. They call none of its code.

import big { Nat }
import ../helpers/nats { divide, int, nat, pow_mod }

// Forms the coefficient of one part of any size and some small ones, by dealing the things in the
// small parts one at a time.
pub fn full_coefficient(long_part: Nat, small_parts: [Int]) -> Nat {
  var coefficient = nat(1), things = long_part
  for part in small_parts {
    for dealt in 1..=part {
      things = things.add(nat(1))
      coefficient = divide(coefficient.mul(things), dealt).quotient
    }
  }

  coefficient
}

// Returns how many zeros a positive number ends with, and what comes before them.
pub fn strip_zeros(number: Nat, base: Int) -> (Int, Nat) {
  var zeros = 0, rest = number
  loop {
    division = divide(rest, base)
    if not division.remainder.is_zero() { return (zeros, rest) }
    rest = division.quotient
    zeros += 1
  }
}

pub fn full_remainder(full: Nat, modulus: Int) -> Int { int(divide(full, modulus).remainder) }

// Returns the last digits before a positive number's zeros.
pub fn full_ending(full: Nat, count: Int, base: Int) -> Int {
  full_remainder(strip_zeros(full, base).1, base.pow(count))
}

// This is Legendre's formula.
pub fn times_prime_divides_factorial(number: Nat, prime: Int) -> Nat {
  var count = Nat.zero(), rest = number
  while not rest.is_zero() {
    rest = divide(rest, prime).quotient
    count = count.add(rest)
  }

  count
}

// Returns how many times a prime divides a multinomial coefficient.
pub fn times_divisible(parts: [Nat], prime: Int) -> Int {
  var total = Nat.zero(), in_denominator = Nat.zero()
  for part in parts {
    total = total.add(part)
    in_denominator = in_denominator.add(times_prime_divides_factorial(part, prime))
  }

  int(
    times_prime_divides_factorial(total, prime).checked_sub(in_denominator)
      else panic("a coefficient is whole")
  )
}

// Entry i is the product of the numbers up to i that the prime doesn't divide, modulo `power`.
pub type Factorials { prime: Int, power: Int, products: List<Int> }

pub fn Factorials.new(prime: Int, power: Int) -> Factorials {
  var products: List<Int> = [1]
  for number in 1..power {
    products.push(products[number - 1] * (if number % prime == 0 { 1 } else { number }) % power)
  }

  whole_run = products[power - 1]
  if whole_run * whole_run % power != 1 { panic("two whole runs cancel") }
  Factorials { prime, power, products }
}

// Returns how many times the prime divides n!, and what's left modulo the power. The multiples of
// the prime in n! are (n / prime)! times a power of it, and the other numbers repeat their residues
// in runs of `power`.
pub fn Factorials.split_factorial(self, n: Nat) -> (Nat, Int) {
  var count = Nat.zero(), left = 1, rest = n
  while not rest.is_zero() {
    runs = divide(rest, @power)
    left = left * @products[int(runs.remainder)] % @power
    if runs.quotient.is_odd() { left = left * @products[@power - 1] % @power }
    rest = divide(rest, @prime).quotient
    count = count.add(rest)
  }

  (count, left)
}

// Returns how many times the prime divides a multinomial coefficient, and what's left modulo the
// power.
pub fn Factorials.split(self, parts: [Nat]) -> (Int, Int) {
  var total = Nat.zero(), count_below = Nat.zero(), left_below = 1
  for part in parts {
    (count, left) = @split_factorial(part)
    total = total.add(part)
    count_below = count_below.add(count)
    left_below = left_below * left % @power
  }

  // By Euler's theorem, this power of a number is its inverse.
  inverse = pow_mod(left_below, @power / @prime * (@prime - 1) - 1, @power)
  (count_above, left_above) = @split_factorial(total)
  count = count_above.checked_sub(count_below) else panic("a coefficient is whole")
  (int(count), left_above * inverse % @power)
}

// Returns a multinomial coefficient modulo the power, for parts of any length.
pub fn Factorials.remainder(self, parts: [Nat]) -> Int {
  (count, left) = @split(parts)
  left * pow_mod(@prime, count, @power) % @power
}

pub fn remainder_by_factorials(parts: [Nat], prime: Int, power: Int) -> Int {
  Factorials(prime, power).remainder(parts)
}
