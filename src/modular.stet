// Arithmetic modulo a number that fits in an Int.

import big { Nat }
import ./congruence { is_congruent }

pub type Positive = Int where it >= 1

// The product of two residues fits in 64 bits if the modulus is no larger than this.
pub const max_narrow_modulus = 1 << 32

// The integers modulo one number. Keeping its reciprocal lets a multiplication stand in for each
// division, which is known as Barrett reduction.
pub type Ring { pub readonly modulus: u64, reciprocal: u64 } where 1 <= modulus < 1 << 63
  claim @reciprocal == u64.max_value() / @modulus

pub fn Ring.new(modulus: Positive) -> Ring {
  claim result.modulus == modulus

  Ring { modulus: u64(modulus), reciprocal: u64.max_value() / u64(modulus) }
}

pub inline fn Ring.reduce(self, x: u64) -> u64 {
  claim result == x % @modulus

  quotient = x.mul_high(@reciprocal)
  proof estimate_is_close(x, @modulus, @reciprocal, quotient)
  rest = x - quotient * @modulus
  if rest >= @modulus { rest - @modulus } else { rest }
}

// The estimated quotient is either right or one too small.
proof fn estimate_is_close(x: u64, modulus: u64, reciprocal: u64, quotient: u64) {
  require modulus >= 1, reciprocal == u64.max_value() / modulus
  require quotient == x * reciprocal / (1 << 64)
  claim 0 <= x - quotient * modulus < 2 * modulus
  claim x % modulus == (x - quotient * modulus) % modulus

  // The reciprocal was rounded down, by less than 1.
  prove (1 << 64) - modulus <= reciprocal * modulus < 1 << 64

  // So before it's rounded down, the estimate is short by at most x / 2^64, which is less than 1.
  prove x * ((1 << 64) - modulus) <= x * reciprocal * modulus <= x * (1 << 64)
  prove quotient * (1 << 64) * modulus <= x * reciprocal * modulus
  prove x * reciprocal * modulus < (quotient + 1) * (1 << 64) * modulus
  prove x * modulus < (1 << 64) * modulus
}

pub inline fn Ring.add(self, a: u64, b: u64) -> u64 {
  require a < @modulus, b < @modulus
  claim result == (a + b) % @modulus

  a + b - @modulus * u64(a + b >= @modulus)
}

pub inline fn Ring.mul(self, a: u64, b: u64) -> u64 {
  require a < @modulus, b < @modulus
  claim result == a * b % @modulus

  if @modulus <= max_narrow_modulus { return @reduce(a * b) }
  a.mul_high(b).div_wide(a *% b, @modulus).1
}

pub fn Ring.pow(self, base: u64, exponent: Int) -> u64 {
  require base < @modulus, exponent >= 0
  claim result == Int(base).power(exponent) % @modulus

  one = @reduce(1)
  var power = one, square = base, rest = exponent
  while rest > 0 {
    invariant power * Int(square).power(rest) % @modulus == Int(base).power(exponent) % @modulus

    proof squaring_step(power, square, rest, @modulus)

    // Multiplying by 1 is quicker than a branch that can't be predicted.
    power = @mul(power, [one, square][rest % 2])
    square = @mul(square, square)
    rest /= 2
  }

  power
}

// The same, for an exponent of any length.
pub fn Ring.long_pow(self, base: u64, exponent: Nat) -> u64 {
  require base < @modulus
  claim result == Int(base).power(exponent.value()) % @modulus

  if exponent.to_u64() is some(value) and value <= Int.max_value() { return @pow(base, Int(value)) }
  power = big.pow_mod(Nat.from_u64(base), exponent, Nat.from_u64(@modulus))
    else panic("the modulus isn't zero, and the exponent fits in memory")
  proof powers_agree(base, exponent.value())
  power.to_u64() else panic("a residue is below the modulus")
}

proof fn powers_agree(base: Int, exponent: Int) {
  decreases exponent
  claim big.power(base, exponent) == base.power(exponent)

  if exponent > 0 { powers_agree(base, exponent - 1) }
}

proof fn squaring_step(power: Int, square: Int, rest: Int, modulus: Int) {
  require 0 <= power < modulus, square >= 0, rest >= 1

  spec taken = if rest % 2 == 0 { power } else { power * square % modulus }
  claim taken * (square * square % modulus).power(rest / 2) % modulus
    == power * square.power(rest) % modulus

  half = rest / 2
  (exact, reduced) = ((square * square).power(half), (square * square % modulus).power(half))
  power_of_product(square, square, half)
  power_of_sum(square, half, half)
  power_of_remainder(square * square, half, modulus)
  congruence.product_of_remainders(reduced, taken, modulus)
  congruence.product_of_remainders(exact, taken, modulus)
  congruence.product_of_remainders(power * square, exact, modulus)
}

// Returns the residue that gives 1 when multiplied by `unit`, which must share no factor with the
// modulus.
pub fn Ring.inverse(self, unit: u64) -> u64 {
  require unit < @modulus
  claim result < @modulus and is_congruent(result * unit, 1, @modulus)

  // This is Euclid's algorithm.
  var previous = Int(@modulus), current = Int(unit)
  var previous_multiplier = 0, multiplier = 1
  while current > 0 {
    // Each remainder is congruent to its multiplier times `unit`.
    invariant is_congruent(previous_multiplier * unit, previous, @modulus)
    invariant is_congruent(multiplier * unit, current, @modulus)
    decreases current

    quotient = previous / current
    proof {
      congruence.congruent_sums(
        previous_multiplier * unit,
        previous,
        -quotient * (multiplier * unit),
        -quotient * current,
        @modulus,
      )
    }

    (previous, current) = (current, previous % current)
    (previous_multiplier, multiplier) = (multiplier, previous_multiplier - quotient * multiplier)
  }

  if previous != 1 { panic("only a unit has an inverse") }
  inverse = previous_multiplier.floor_mod(Int(@modulus))
  proof congruence.congruent_products(inverse, previous_multiplier, unit, unit, @modulus)
  u64(inverse)
}
