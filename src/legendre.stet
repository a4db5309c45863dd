// Proves Legendre's formula, for how many times a prime divides a factorial, and so a coefficient.
// Nothing here runs.

import ./congruence { divides, is_congruent }
import ./limbs { ones_in }
import ./meaning { factorial, is_prime, multinomial, product_of_factorials, times_dividing }

// This is n / p + n / p^2 and so on.
pub spec fn in_factorial(n: Int, prime: Int) -> Int {
  decreases n

  if prime < 2 or n < prime { 0 } else { n / prime + in_factorial(n / prime, prime) }
}

pub proof fn counts_multinomial(parts: [Int], prime: Int) {
  require is_prime(prime), every part in parts { part >= 0 }
  claim times_dividing(multinomial(parts), prime)
    == in_factorial(parts.sum(), prime) - parts.sum(part => in_factorial(part, prime))

  multinomial_is_whole(parts)
  counts_add(multinomial(parts), product_of_factorials(parts), prime)
  counts_factorial(parts.sum(), prime)
  counts_factorials(parts, prime)
}

// So the formula can be taken for several digits at a time.
pub proof fn formula_splits(high: Int, low: Int, prime: Int, digits: Int) {
  require prime >= 2, digits >= 0, high >= 0, 0 <= low < prime.power(digits)
  decreases digits
  claim in_factorial(high * prime.power(digits) + low, prime)
    == high * in_factorial(prime.power(digits), prime)
      + in_factorial(high, prime)
      + in_factorial(low, prime)

  if digits > 0 {
    lower = prime.power(digits - 1)
    prove (high * prime.power(digits) + low) / prime == high * lower + low / prime
    prove in_factorial(prime.power(digits), prime) == lower + in_factorial(lower, prime)
    formula_splits(high, low / prime, prime, digits - 1)
  }
}

pub proof fn one_part_gives_one(parts: [Int]) {
  require parts.size < 2
  claim multinomial(parts) == 1
}

// In base 2, each carry turns two ones into one.
pub proof fn counts_twos(parts: [Int]) {
  require every part in parts { part >= 0 }
  claim times_dividing(multinomial(parts), 2)
    == parts.sum(part => ones_in(part)) - ones_in(parts.sum())

  counts_multinomial(parts, 2)
  twos_in_factorial(parts.sum())
  prove every part in parts { in_factorial(part, 2) == part - ones_in(part) }
}

proof fn twos_in_factorial(n: Int) {
  require n >= 0
  decreases n
  claim in_factorial(n, 2) == n - ones_in(n)

  if n > 0 { twos_in_factorial(n / 2) }
}

pub proof fn counts_factorials(parts: [Int], prime: Int) {
  require is_prime(prime), every part in parts { part >= 0 }
  decreases parts.size
  claim times_dividing(product_of_factorials(parts), prime)
    == parts.sum(part => in_factorial(part, prime))

  if parts.last() is some(last) {
    before = parts[..parts.size - 1]
    counts_factorials(before, prime)
    counts_factorial(last, prime)
    counts_add(product_of_factorials(before), factorial(last), prime)
  }
}

proof fn counts_factorial(n: Int, prime: Int) {
  require is_prime(prime), n >= 0
  decreases n
  claim times_dividing(factorial(n), prime) == in_factorial(n, prime)

  if n > 0 {
    counts_factorial(n - 1, prime)
    counts_add(n, factorial(n - 1), prime)
    formula_steps(n, prime)
  }
}

proof fn formula_steps(n: Int, prime: Int) {
  require prime >= 2, n >= 1
  decreases n
  claim in_factorial(n, prime) == in_factorial(n - 1, prime) + times_dividing(n, prime)

  if n % prime == 0 { formula_steps(n / prime, prime) }
}

pub proof fn counts_add(a: Int, b: Int, prime: Int) {
  require is_prime(prime), a >= 1, b >= 1
  decreases a + b
  claim times_dividing(a * b, prime) == times_dividing(a, prime) + times_dividing(b, prime)

  if a % prime == 0 {
    congruence.multiple_is_divisible(prime, a / prime * b, a * b)
    counts_add(a / prime, b, prime)
  } else if b % prime == 0 {
    congruence.multiple_is_divisible(prime, a * (b / prime), a * b)
    counts_add(a, b / prime, prime)
  } else if divides(prime, a * b) {
    // This can't happen, by Euclid's lemma.
    has_inverse(a, prime)
    congruence.unit_cancels(a, inverse(a, prime), prime, 1, b)  // The prime would divide b.
  }
}

// The prime is a multiple of the residue plus a smaller residue, which has an inverse in its turn.
pub spec fn inverse(unit: Int, prime: Int) -> Int {
  decreases if prime >= 2 { unit % prime } else { 0 }

  if prime < 2 or unit % prime <= 1 { return 1 }
  residue = unit % prime
  -(prime / residue) * inverse(prime % residue, prime)
}

pub proof fn has_inverse(unit: Int, prime: Int) {
  require is_prime(prime), unit >= 1, unit % prime != 0
  decreases unit % prime
  claim is_congruent(inverse(unit, prime) * unit, 1, prime)

  if unit % prime > 1 { has_inverse(prime % (unit % prime), prime) }
}

// The division in a multinomial leaves nothing over.
pub proof fn multinomial_is_whole(parts: [Int]) {
  require every part in parts { part >= 0 }
  decreases parts.size
  claim multinomial(parts) >= 1
  claim multinomial(parts) * product_of_factorials(parts) == factorial(parts.sum())

  if parts.last() is some(last) {
    before = parts[..parts.size - 1]
    multinomial_is_whole(before)
    pascal_is_binomial(before.sum(), last)
    ways = multinomial(before) * pascal(before.sum(), last)
    congruence.multiple_is_divisible(product_of_factorials(parts), ways, factorial(parts.sum()))
  }
}

spec fn pascal(a: Int, b: Int) -> Int {
  decreases a + b
  claim result >= 1

  if a <= 0 or b <= 0 { 1 } else { pascal(a - 1, b) + pascal(a, b - 1) }
}

proof fn pascal_is_binomial(a: Int, b: Int) {
  require a >= 0, b >= 0
  decreases a + b
  claim pascal(a, b) * factorial(a) * factorial(b) == factorial(a + b)

  if a > 0 and b > 0 {
    pascal_is_binomial(a - 1, b)
    pascal_is_binomial(a, b - 1)
  }
}
