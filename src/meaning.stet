// What the answers mean, in terms of the full coefficient or fraction. Only claims use these, so
// they never run, and their numbers can be of any size.

pub spec fn factorial(n: Int) -> Int {
  decreases n
  claim result >= 1

  if n <= 0 { 1 } else { n * factorial(n - 1) }
}

pub spec fn product_of_factorials(parts: [Int]) -> Int {
  claim result >= 1

  last = parts.last() else return 1
  product_of_factorials(parts[..parts.size - 1]) * factorial(last)
}

pub spec fn multinomial(parts: [Int]) -> Int {
  claim result >= 0

  factorial(parts.sum()) / product_of_factorials(parts)
}

// The parts, leaving out one largest, add up to at most 1,000.
pub spec fn is_short(parts: [Int]) -> Bool { parts.sum() - largest(parts) <= 1000 }

pub spec fn largest(parts: [Int]) -> Int {
  claim result >= 0 and every part in parts { part <= result }
  claim result == 0 or parts.has(result)

  last = parts.last() else return 0
  max(largest(parts[..parts.size - 1]), last)
}

pub spec fn is_prime(number: Int) -> Bool {
  number >= 2 and every divisor in 2..number { number % divisor != 0 }
}

// Counts the zeros that a number ends with in this base.
pub spec fn times_dividing(number: Int, base: Int) -> Int {
  decreases number
  claim result >= 0

  if number >= 1 and base >= 2 and number % base == 0 {
    1 + times_dividing(number / base, base)
  } else {
    0
  }
}

// Drops the zeros that a number ends with in this base.
pub spec fn without_zeros(number: Int, base: Int) -> Int {
  decreases number

  if number >= 1 and base >= 2 and number % base == 0 {
    without_zeros(number / base, base)
  } else {
    number
  }
}

pub proof fn zeros_are_dropped(rest: Int, base: Int, zeros: Int) {
  require rest >= 0, base >= 2, zeros >= 0, rest % base != 0
  decreases zeros
  claim without_zeros(base.power(zeros) * rest, base) == rest

  if zeros > 0 { zeros_are_dropped(rest, base, zeros - 1) }
}

pub proof fn zeros_and_rest(number: Int, base: Int) {
  require number >= 1, base >= 2
  decreases number
  claim number == base.power(times_dividing(number, base)) * without_zeros(number, base)

  if number % base == 0 { zeros_and_rest(number / base, base) }
}

// A fraction as it was written, which needn't be in lowest terms.
pub spec data Rational { above: Int, below: Int }

// These two give it in lowest terms.
pub spec fn Rational.numerator(self) -> Int { @above / common_divisor(@above, @below, @below) }

pub spec fn Rational.denominator(self) -> Int { @below / common_divisor(@above, @below, @below) }

// This is the greatest number up to `limit` that divides both.
pub spec fn common_divisor(a: Int, b: Int, limit: Int) -> Int {
  decreases limit
  claim result >= 1 and a % result == 0 and b % result == 0
  claim every larger in result + 1..limit + 1 { a % larger != 0 or b % larger != 0 }

  if limit <= 1 { return 1 }
  if a % limit == 0 and b % limit == 0 { limit } else { common_divisor(a, b, limit - 1) }
}

pub spec fn is_shared_prime(prime: Int, a: Int, b: Int) -> Bool {
  is_prime(prime) and a % prime == 0 and b % prime == 0
}

pub spec fn share_a_prime(a: Int, b: Int) -> Bool {
  any prime: Int { is_shared_prime(prime, a, b) }
}

pub spec fn is_least_shared_prime(prime: Int, a: Int, b: Int) -> Bool {
  is_shared_prime(prime, a, b) and every lower in 2..prime { not is_shared_prime(lower, a, b) }
}

// This is what a remainder means for a fraction in lowest terms.
pub spec fn is_remainder(found: Int, numerator: Int, denominator: Int, modulus: Int) -> Bool {
  0 <= found < modulus and (found * denominator - numerator) % modulus == 0
}
