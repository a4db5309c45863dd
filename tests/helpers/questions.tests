// Makes ratios for tests, and asks about them in a way that can be compared.

import ../../binomod { Base, Ending, Modulus, Positive, Ratio, SharedPrime, TablesTooLarge }
import ./nats { nat }
import ../models/exact { Exact, Outcome }

type Argument = Int where 0 <= it <= 70

// A ratio that's small enough to form in full.
pub data FormableRatio { above: List<Argument>, below: List<Argument> }
  where above.size <= 4 and below.size <= 4

pub fn FormableRatio.ratio(self) -> Ratio {
  ratio_of(@above.map(number => Int(number)), @below.map(number => Int(number)))
}

pub fn FormableRatio.exact(self) -> Exact {
  exact.of_factorials(@above.map(number => Int(number)), @below.map(number => Int(number)))
}

pub fn ratio_of(above: [Int], below: [Int]) -> Ratio {
  binomod.ratio(above.map(number => nat(number)), below.map(number => nat(number)))
}

pub fn count(ratio: Ratio, base: Base) -> Outcome {
  Outcome.answer(ratio.times_divisible_by(base)) catch e { Outcome.shared(e.prime) }
}

pub fn kept_remainder(edit modulus: Modulus, ratio: Ratio) -> Outcome {
  Outcome.answer(nat(modulus.remainder_of_ratio(ratio))) catch e {
    match e {
      SharedPrime(shared) => Outcome.shared(shared.prime)
      TablesTooLarge(refusal) => Outcome.refused(refusal.needed_bytes)
    }
  }
}

pub fn kept_digits(edit ending: Ending, ratio: Ratio) -> Outcome {
  Outcome.answer(ending.digits_of_ratio(ratio).map(number => nat(number))) catch e {
    match e {
      SharedPrime(shared) => Outcome.shared(shared.prime)
      TablesTooLarge(refusal) => Outcome.refused(refusal.needed_bytes)
    }
  }
}

pub fn remainder(ratio: Ratio, modulus: Positive, allowance: Size = 1 << 20) -> Outcome {
  var fresh = Modulus(modulus, allowance)
  kept_remainder(edit fresh, ratio)
}

pub fn digits(ratio: Ratio, length: Positive, base: Base, allowance: Size = 1 << 20) -> Outcome {
  var fresh = Ending(length, base, allowance) catch _ { panic("the digits fit in an Int") }
  kept_digits(edit fresh, ratio)
}
