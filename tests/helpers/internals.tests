// Helpers for the tests in src/, which work with the package's own types.

import big { Nat }
import ../../src/factorials { Shape }
import ../../src/parts { Parts }
import ../../src/primes { Exponent, Prime, PrimePower }
import ./nats { nat }
import ../models/plain { full_ending }

pub fn parts_of(numbers: [Nat]) -> Parts { Parts(numbers.map(number => number.limbs[..])) }

pub fn shape_for(prime: Prime, exponent: Exponent, largest: u64 = u64.max_value()) -> Shape {
  Shape.reaching(PrimePower(prime, exponent), largest)
}

// Expects that `find`, given these parts, returns the full coefficient's unit modulo the power.
pub fn expect_unit(long_part: Nat, others: [Int], power: PrimePower, find: fn([Nat]) -> Int) {
  full = plain.full_coefficient(long_part, others)
  expect find([long_part] + others.map(part => nat(part)))
    == full_ending(full, power.exponent, power.prime)
}
