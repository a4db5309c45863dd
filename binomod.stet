// Finds remainders, divisibility counts and final nonzero digits of binomial and multinomial
// coefficients that are far too large to calculate.

pub module

import big { Nat }
import ./src/addition { Addition }
import ./src/modular
import ./src/primes { factor }
import ./src/residues { Residues }
import ./src/table_cache

pub type Positive = modular.Positive
pub type Base = Int where it >= 2
pub type TablesTooLarge = table_cache.TablesTooLarge

// This is 64 MiB, which holds the table for any one prime power up to 2^24.
pub const default_max_table_bytes = 64 << 20

// Stands for a binomial or multinomial coefficient, and holds only its arguments.
pub type Coefficient {
  // The coefficient is (a + b + …)! / (a! b! …) for these parts, or zero if this is none.
  parts: List<Nat>?,
}

// The number of ways to choose `k` things from `n`, which is zero if `k` is more than `n`.
pub fn binomial(n: Nat, k: Nat) -> Coefficient {
  rest = n.checked_sub(k) else return Coefficient { parts: none }
  multinomial([k, rest])
}

// The number of ways to deal things into groups of these sizes. With no groups, that's 1.
pub fn multinomial(take parts: List<Nat>) -> Coefficient { Coefficient { parts } }

// Returns the coefficient modulo `modulus`. For many coefficients, a Modulus is faster.
pub fn Coefficient.remainder(
  self,
  modulus: Positive,
  max_table_bytes: Size = default_max_table_bytes,
) -> Int fails TablesTooLarge {
  var once = Modulus(modulus, max_table_bytes)
  once.remainder_of(self)
}

// Returns how many times `base` divides the coefficient, which is how many zeros it ends with in
// that base. Returns none if the coefficient is zero. This never needs a table.
pub fn Coefficient.times_divisible_by(self, base: Base) -> Int? {
  parts = try @parts
  counts = factor(base).map(power => {
    var addition = Addition(parts, power.prime)
    addition.count_carries() / power.exponent
  })

  counts.min() else panic("a base has a prime factor")
}

// A modulus that's factored once, and keeps its tables for later coefficients.
pub type Modulus { residues: Residues }

// No table is built until a coefficient needs it.
pub fn Modulus.new(modulus: Positive, max_table_bytes: Size = default_max_table_bytes) -> Modulus {
  Modulus { residues: Residues(modulus, max_table_bytes) }
}

// Returns the coefficient modulo this modulus.
pub fn Modulus.remainder_of(edit self, coefficient: Coefficient) -> Int fails TablesTooLarge {
  parts = coefficient.parts else return 0
  @residues.remainder(parts)
}

// Returns how many bytes its tables take now.
pub fn Modulus.table_bytes(self) -> Size { @residues.tables.bytes() }
