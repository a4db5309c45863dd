// Why counting a prime in each factorial gives its count in the fraction in lowest terms.

part of fraction

proof fn each_counts_factorials(numbers: [Nat]) {
  spec values = numbers.map(number => number.value())

  claim every prime: Int {
    if is_prime(prime) {
      times_dividing(product_of_factorials(values), prime)
        == numbers.sum(number => in_factorial(number.value(), prime))
    }
  } by {
    if is_prime(prime) { legendre.counts_factorials(values, prime) }
  }
}

proof fn each_count_adds(a: Int, b: Int) {
  require a >= 1, b >= 1
  claim every prime: Int {
    if is_prime(prime) {
      times_dividing(a * b, prime) == times_dividing(a, prime) + times_dividing(b, prime)
    }
  } by {
    if is_prime(prime) { legendre.counts_add(a, b, prime) }
  }
}

pub proof fn terms_are_positive(value: Rational) {
  require value.above >= 1, value.below >= 1
  claim value.numerator() >= 1 and value.denominator() >= 1
}

// In lowest terms, a prime is left on one side at most.
proof fn Fraction.counts_in_lowest_terms(self, prime: Int) {
  require is_prime(prime)

  spec value = @value()
  spec count = in_factorials(@exponents, prime) * if @is_inverted { -1 } else { 1 }
  claim (value.denominator() % prime == 0) == (count < 0)
  claim if count >= 0 { times_dividing(value.numerator(), prime) == count }

  common = meaning.common_divisor(value.above, value.below, value.below)
  (numerator, denominator) = (value.numerator(), value.denominator())
  legendre.counts_add(numerator, common, prime)
  legendre.counts_add(denominator, common, prime)
  if numerator % prime == 0 and denominator % prime == 0 {
    // This can't happen, since the common divisor is the greatest.
    congruence.multiple_is_divisible(common * prime, numerator / prime, value.above)
    prove common < common * prime <= value.below
  }
}
