// What the answers mean, in terms of the full coefficient. Only claims use these, so they never
// run, and their numbers can be of any size.

pub spec fn factorial(n: Int) -> Int {
  decreases n
  claim result >= 1

  if n <= 0 { 1 } else { n * factorial(n - 1) }
}

pub spec fn product_of_factorials(parts: [Int]) -> Int {
  claim result >= 1

  last = parts.last() else return 1
  product_of_factorials(parts[..parts.size - 1]) * factorial(last)
}

pub spec fn multinomial(parts: [Int]) -> Int {
  claim result >= 0

  factorial(parts.sum()) / product_of_factorials(parts)
}

pub proof fn two_parts(a: Int, b: Int) {
  claim multinomial([a, b]) == factorial(a + b) / (factorial(a) * factorial(b))
}

pub spec fn is_prime(number: Int) -> Bool {
  number >= 2 and every divisor in 2..number { number % divisor != 0 }
}

// Counts the zeros that a number ends with in this base.
pub spec fn times_dividing(number: Int, base: Int) -> Int {
  decreases number
  claim result >= 0

  if number >= 1 and base >= 2 and number % base == 0 {
    1 + times_dividing(number / base, base)
  } else {
    0
  }
}

// Drops the zeros that a number ends with in this base.
pub spec fn without_zeros(number: Int, base: Int) -> Int {
  decreases number

  if number >= 1 and base >= 2 and number % base == 0 {
    without_zeros(number / base, base)
  } else {
    number
  }
}

pub proof fn zeros_are_dropped(rest: Int, base: Int, zeros: Int) {
  require rest >= 0, base >= 2, zeros >= 0, rest % base != 0
  decreases zeros
  claim without_zeros(base.power(zeros) * rest, base) == rest

  if zeros > 0 { zeros_are_dropped(rest, base, zeros - 1) }
}
