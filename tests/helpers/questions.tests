// Makes ratios for tests, and asks about them in a way that can be compared.

import ../../binomod { Base, Positive, Ratio }
import ./nats { nat }
import ./outcomes { Outcome, outcome_of }
import ../models/exact { Exact }

type Argument = Int where 0 <= it <= 70

// A ratio that's small enough to form in full.
pub data FormableRatio { above: List<Argument>, below: List<Argument> }
  where above.size <= 4 and below.size <= 4

pub fn FormableRatio.ratio(self) -> Ratio {
  ratio_of(@above.map(number => Int(number)), @below.map(number => Int(number)))
}

pub fn FormableRatio.exact(self) -> Exact {
  exact.of_factorials(@above.map(number => Int(number)), @below.map(number => Int(number)))
}

pub fn ratio_of(above: [Int], below: [Int]) -> Ratio {
  binomod.ratio(above.map(number => nat(number)), below.map(number => nat(number)))
}

pub fn count(ratio: Ratio, base: Base) -> Outcome {
  Outcome.answer(ratio.times_divisible_by(base)) catch e { Outcome.shared(e.prime) }
}

pub fn remainder(ratio: Ratio, modulus: Positive, allowance: Size = 1 << 20) -> Outcome {
  outcome_of(() => ratio.remainder(modulus, allowance))
}

pub fn digits(ratio: Ratio, length: Positive, base: Base, allowance: Size = 1 << 20) -> Outcome {
  outcome_of(() => ratio.last_nonzero_digits(length, base, allowance))
}
