// Turns an answer or a failure into one value, so that two questions can be compared.

import big { Nat }
import ../../binomod { Coefficient, Positive, Ratio, SharedPrime, TablesTooLarge, TooManyDigits }
import ./nats { nat }

// This is what any question can come to.
pub type Outcome = answer(Nat?) | shared(Int) | refused(i128)

pub fn outcome_of(ask: fn() -> Int? fails SharedPrime | TablesTooLarge | TooManyDigits) -> Outcome {
  Outcome.answer(ask().map(number => nat(number))) catch e {
    match e {
      SharedPrime(shared) => Outcome.shared(shared.prime)
      TablesTooLarge(refusal) => Outcome.refused(refusal.needed_bytes)
      TooManyDigits(_) => panic("the digits fit in an Int")
    }
  }
}

// A Coefficient or a Ratio.
pub trait Asked {
  remainder_outcome(self, modulus: Positive, allowance: Size) -> Outcome
}

pub Coefficient is Asked {
  fn remainder_outcome(self, modulus: Positive, allowance: Size) -> Outcome {
    outcome_of(() => @remainder(modulus, allowance))
  }
}

pub Ratio is Asked {
  fn remainder_outcome(self, modulus: Positive, allowance: Size) -> Outcome {
    outcome_of(() => @remainder(modulus, allowance))
  }
}

// Returns the size that a refusal gives, or 0 if there's no refusal.
pub fn need(asked: any Asked, modulus: Positive, allowance: Size = 0) -> i128 {
  match asked.remainder_outcome(modulus, allowance) {
    :refused(bytes) => bytes
    :answer(_) => 0
    :shared(prime) => panic("the denominator shares {prime}")
  }
}
