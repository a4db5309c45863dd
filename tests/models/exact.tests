// Slow, obvious answers for ratios, from the fraction itself. They call none of the package's code.

import big { Nat }
import ../helpers/nats { divide, int, nat }
import ../helpers/outcomes { Outcome }
import ./plain

// A positive fraction in lowest terms.
pub data Exact { numerator: Nat, denominator: Nat }

pub fn Exact.new(above: Nat, below: Nat) -> Exact {
  common = above.gcd(below)
  Exact { numerator: quotient(above, common), denominator: quotient(below, common) }
}

fn quotient(number: Nat, divisor: Nat) -> Nat {
  (number.div_rem(divisor) else panic("the divisor isn't zero")).quotient
}

pub fn of_factorials(above: [Int], below: [Int]) -> Exact {
  Exact(product_of_factorials(above), product_of_factorials(below))
}

fn product_of_factorials(numbers: [Int]) -> Nat {
  var product = nat(1)
  for number in numbers {
    for factor in 1..=number { product = product.mul(nat(factor)) }
  }

  product
}

// The denominator's primes must be small, since they're tried in turn.
fn Exact.least_shared_prime(self, number: Int) -> Int? {
  common = int(@denominator.gcd(nat(number)))
  if common == 1 { return none }
  var prime = 2
  while common % prime != 0 { prime += 1 }
  prime
}

pub fn Exact.count(self, base: Int) -> Outcome {
  if @least_shared_prime(base) is some(prime) { return :shared(prime) }
  :answer(nat(plain.strip_zeros(@numerator, base).0))
}

pub fn Exact.remainder(self, modulus: Int) -> Outcome {
  if @least_shared_prime(modulus) is some(prime) { return :shared(prime) }
  (above, below) = (divide(@numerator, modulus).remainder, divide(@denominator, modulus).remainder)
  :answer(divide(above.mul(nat(inverse(int(below), modulus))), modulus).remainder)
}

// If a * x is 1 + modulus * y, then y comes from the inverse of the modulus modulo a.
fn inverse(a: Int, modulus: Int) -> Int {
  if a <= 1 { return 1 }
  y = a - inverse(modulus % a, a)
  Int((1 + i128(modulus) * y) / a)
}

pub fn Exact.digits(self, count: Int, base: Int) -> Outcome {
  Exact { ..self, numerator: plain.strip_zeros(@numerator, base).1 }.remainder(base.pow(count))
}
