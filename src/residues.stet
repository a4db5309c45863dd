// Works modulo each prime power of a modulus, and joins the pieces by the Chinese remainder
// theorem.

import ./carries { Addition }
import ./factorials { Shape }
import ./modular { Positive, Ring }
import ./parts { Parts }
import ./primes { Exponent, PrimePower }
import ./table_cache { TableCache }
import ./unit

// The modulus is a power of a base, and this is one of its primes.
type Factor {
  exponent: Exponent,        // The prime divides the modulus this many times,
  base_exponent: Exponent,   // and the base this many.
  powers: List<PrimePower>,  // These run from the prime to its power in the modulus.
  ring: Ring,                // This is for the last of those.
  others_inverse: u64,       // This is the inverse there of the rest of the base.
  weight: u64,               // This is 1 there, and 0 modulo the other primes' powers.
  addition: Addition,
  shape: Shape? = none,  // The latest question needs this table.
}

pub type Residues { ring: Ring, factors: List<Factor>, pub readonly tables: TableCache }

// The modulus is base^count, which must fit in an Int.
pub fn Residues.new(base: Positive, count: Positive, max_table_bytes: Size) -> Residues {
  modulus = base.pow(count)
  factors = primes.factor(base).map(in_base => {
    exponent = in_base.exponent * count
    powers = primes.powers_up_to(in_base.prime, exponent)
    power = powers[exponent - 1].value
    ring = Ring(power)
    others_inverse = ring.inverse(ring.reduce(u64(base / in_base.value)))
    weight = u64(modulus / power) * ring.pow(others_inverse, count)
    addition = Addition(in_base.prime, exponent)
    Factor {
      exponent,
      base_exponent: in_base.exponent,
      powers,
      ring,
      others_inverse,
      weight,
      addition,
    }
  })

  Residues { ring: Ring(modulus), factors, tables: TableCache(max_table_bytes) }
}

// Returns the remainder of the multinomial coefficient of these parts.
pub fn Residues.remainder(edit self, parts: Parts) -> Int {
  var is_zero = true
  for edit factor in @factors {
    if factor.addition.count_carries(parts, factor.exponent) < factor.exponent { is_zero = false }
  }

  if is_zero { 0 } else { @join(parts, 0) }
}

// Returns the remainder of the coefficient once its trailing zeros in the base are dropped.
pub fn Residues.remainder_without_zeros(edit self, parts: Parts) -> Int {
  // Once one prime has limited the zeros, the other additions can stop early.
  var zeros: Int? = none
  for edit factor in @factors {
    enough = zeros.map(limit => limit * factor.base_exponent + factor.exponent) else Int.max_value()
    own_zeros = factor.addition.count_carries(parts, enough) / factor.base_exponent
    zeros = min(own_zeros, zeros else own_zeros)
  }

  @join(parts, zeros else 0)
}

// Returns how many times the prime divides the coefficient once these zeros are dropped. If that's
// less than its exponent, the count is exact, and otherwise its piece of the answer is zero.
inline fn Factor.times_left(self, zeros: Size) -> Int { @addition.carries - zeros * @base_exponent }

fn Residues.join(edit self, parts: Parts, zeros: Size) -> Int {
  var has_tables = true
  for edit factor in @factors {
    // Each time that the prime still divides it, one less digit of the unit is needed.
    digits = factor.exponent - factor.times_left(zeros)
    factor.shape = if digits > 0 {
      unit.table_needed(parts, edit factor.addition, factor.powers[digits - 1])
    } else {
      none
    }

    if factor.shape is some(shape) and @tables.get(shape) is none { has_tables = false }
  }

  // Tables that are already held fit the allowance, and so do any that they stand in for.
  if not has_tables { @tables.prepare(@factors.filter_map(factor => factor.shape)) }

  var sum: u64 = 0
  for factor in @factors {
    times = factor.times_left(zeros)
    if times >= factor.exponent { continue }

    var piece: u64 = if times == 0 { 1 } else { u64(factor.powers[times - 1].value) }
    if zeros > 0 {
      // Dropping a zero also divides by the base's other primes.
      piece = factor.ring.mul(piece, factor.ring.pow(factor.others_inverse, zeros))
    }

    piece = @ring.mul(piece, factor.weight)
    if factor.shape is some(shape) {
      piece = @ring.mul(
        piece,
        unit.find(parts, factor.addition, shape, factor.ring.modulus, edit @tables),
      )
    }

    sum = @ring.add(sum, piece)
  }

  Int(sum)
}
