// Congruence, and the laws of it that the proofs use. Nothing here runs.

pub spec fn divides(divisor: Int, number: Int) -> Bool { divisor >= 1 and number % divisor == 0 }

pub spec fn is_congruent(a: Int, b: Int, modulus: Int) -> Bool { divides(modulus, a - b) }

pub proof fn multiple_is_divisible(divisor: Int, times: Int, number: Int) {
  require divisor >= 1, number == times * divisor
  claim divides(divisor, number) and number / divisor == times
}

pub proof fn congruent_sums(a: Int, b: Int, c: Int, d: Int, modulus: Int) {
  require is_congruent(a, b, modulus), is_congruent(c, d, modulus)
  claim is_congruent(a + c, b + d, modulus)

  multiple_is_divisible(modulus, (a - b) / modulus + (c - d) / modulus, a + c - (b + d))
}

pub proof fn congruent_products(a: Int, b: Int, c: Int, d: Int, modulus: Int) {
  require is_congruent(a, b, modulus), is_congruent(c, d, modulus)
  claim is_congruent(a * c, b * d, modulus)

  (first, second) = ((a - b) / modulus, (c - d) / modulus)
  prove a == b + first * modulus and c == d + second * modulus
  multiple_is_divisible(modulus, first * c + second * b, a * c - b * d)
}

pub proof fn congruence_chains(a: Int, b: Int, c: Int, modulus: Int) {
  require is_congruent(a, b, modulus), is_congruent(b, c, modulus)
  claim is_congruent(a, c, modulus)

  congruent_sums(a, b, b, c, modulus)
}

pub proof fn congruent_to_remainder(number: Int, modulus: Int) {
  require modulus >= 1
  claim is_congruent(number % modulus, number, modulus)

  multiple_is_divisible(modulus, -(number / modulus), number % modulus - number)
}

pub proof fn same_remainder(a: Int, b: Int, modulus: Int) {
  require a >= 0, b >= 0, is_congruent(a, b, modulus)
  claim a % modulus == b % modulus

  division_is_unique(a, modulus, b / modulus + (a - b) / modulus, b % modulus)
}

// A product's remainder depends only on those of its factors.
pub proof fn product_of_remainders(a: Int, b: Int, modulus: Int) {
  require a >= 0, b >= 0, modulus >= 1
  claim a % modulus * (b % modulus) % modulus == a * b % modulus
  claim a % modulus * b % modulus == a * b % modulus

  congruent_to_remainder(a, modulus)
  congruent_to_remainder(b, modulus)
  congruent_products(a % modulus, a, b % modulus, b, modulus)
  congruent_products(a % modulus, a, b, b, modulus)
  same_remainder(a % modulus * (b % modulus), a * b, modulus)
  same_remainder(a % modulus * b, a * b, modulus)
}
