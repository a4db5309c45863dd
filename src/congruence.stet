// Congruence, and the laws of it that the proofs use. Nothing here runs.

pub spec fn divides(divisor: Int, number: Int) -> Bool { divisor >= 1 and number % divisor == 0 }

pub spec fn is_congruent(a: Int, b: Int, modulus: Int) -> Bool { divides(modulus, a - b) }

pub proof fn multiple_is_divisible(divisor: Int, times: Int, number: Int) {
  require divisor >= 1, number == times * divisor
  claim divides(divisor, number) and number / divisor == times
}

pub proof fn congruent_sums(a: Int, b: Int, c: Int, d: Int, modulus: Int) {
  require is_congruent(a, b, modulus), is_congruent(c, d, modulus)
  claim is_congruent(a + c, b + d, modulus)
}

pub proof fn congruent_products(a: Int, b: Int, c: Int, d: Int, modulus: Int) {
  require is_congruent(a, b, modulus), is_congruent(c, d, modulus)
  claim is_congruent(a * c, b * d, modulus)
}

pub proof fn congruence_chains(a: Int, b: Int, c: Int, modulus: Int) {
  require is_congruent(a, b, modulus), is_congruent(b, c, modulus)
  claim is_congruent(a, c, modulus)
}

// A product's remainder depends only on those of its factors.
pub proof fn product_of_remainders(a: Int, b: Int, modulus: Int) {
  require a >= 0, b >= 0, modulus >= 1
  claim a % modulus * (b % modulus) % modulus == a * b % modulus
  claim a % modulus * b % modulus == a * b % modulus
}

pub proof fn divides_chains(small: Int, middle: Int, large: Int) {
  require divides(small, middle), divides(middle, large)
  claim divides(small, large)
}

pub proof fn common_factor_cancels(factor: Int, divisor: Int, number: Int) {
  require factor >= 1, divisor >= 1
  claim divides(factor * divisor, factor * number) == divides(divisor, number)
}

pub proof fn power_of_one(exponent: Int) { claim Int(1).power(exponent) == 1 }

pub proof fn lower_power_divides(base: Int, low: Int, high: Int) {
  require base >= 1, 0 <= low <= high
  claim divides(base.power(low), base.power(high))
}

pub proof fn inverse_of_power(unit: Int, inverse: Int, exponent: Int, modulus: Int) {
  require exponent >= 0, is_congruent(inverse * unit, 1, modulus)
  decreases exponent
  claim is_congruent(inverse.power(exponent) * unit.power(exponent), 1, modulus)

  if exponent > 0 { inverse_of_power(unit, inverse, exponent - 1, modulus) }
}

// A factor that has an inverse modulo a number does nothing to make its powers divide a product.
pub proof fn unit_cancels(unit: Int, inverse: Int, base: Int, exponent: Int, number: Int) {
  require exponent >= 0, is_congruent(inverse * unit, 1, base)
  require divides(base.power(exponent), unit * number)
  decreases exponent
  claim divides(base.power(exponent), number)

  if exponent > 0 { unit_cancels(unit, inverse, base, exponent - 1, number) }
}

// If the same powers of two coprime numbers each divide a number, so does their product's.
pub proof fn coprime_powers_divide(a: Int, inverse: Int, b: Int, exponent: Int, number: Int) {
  require a >= 1, exponent >= 0, is_congruent(inverse * a, 1, b)
  require divides(a.power(exponent), number), divides(b.power(exponent), number)
  claim divides((a * b).power(exponent), number)

  rest = number / a.power(exponent)
  inverse_of_power(a, inverse, exponent, b)
  unit_cancels(a.power(exponent), inverse.power(exponent), b, exponent, rest)
  power_of_product(a, b, exponent)
}

pub proof fn powers_divide(divisor: Int, number: Int, exponent: Int) {
  require divides(divisor, number)
  claim divides(divisor.power(exponent), number.power(exponent))
}
