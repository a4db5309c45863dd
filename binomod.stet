// Finds remainders, divisibility counts and final nonzero digits of binomial and multinomial
// coefficients that are far too large to calculate.

pub module

import big { Nat }
import ./src/addition { Addition }
import ./src/primes { factor }

pub type Base = Int where it >= 2

// Stands for a binomial or multinomial coefficient, and holds only its arguments.
pub type Coefficient {
  // The coefficient is (a + b + …)! / (a! b! …) for these parts, or zero if this is none.
  parts: List<Nat>?,
}

// The number of ways to choose `k` things from `n`, which is zero if `k` is more than `n`.
pub fn binomial(n: Nat, k: Nat) -> Coefficient {
  rest = n.checked_sub(k) else return Coefficient { parts: none }
  multinomial([k, rest])
}

// The number of ways to deal things into groups of these sizes. With no groups, that's 1.
pub fn multinomial(take parts: List<Nat>) -> Coefficient { Coefficient { parts } }

// Returns how many times `base` divides the coefficient, which is how many zeros it ends with in
// that base. Returns none if the coefficient is zero. This never needs a table.
pub fn Coefficient.times_divisible_by(self, base: Base) -> Int? {
  parts = try @parts
  counts = factor(base).map(power => {
    var addition = Addition(parts, power.prime)
    addition.count_carries() / power.exponent
  })

  counts.min() else panic("a base has a prime factor")
}
