// A ratio of factorials, and how often each prime divides it.

import big { Integer, Nat }
import ./carries
import ./primes { Prime }
import ./shares { Shares }

// The fraction has no answer, because this prime divides both its denominator in lowest terms and
// the modulus or the base. It's the least such prime.
pub data SharedPrime { prime: Int }

pub SharedPrime is Shown {
  fn text(self) -> Text {
    "the denominator shares the prime {@prime} with the modulus or the base"
  }
}

// Each argument's factorial is raised to its exponent, which is negative if it's below the line. A
// factorial that cancels is left out, and so are 0! and 1!.
pub type Fraction { pub readonly exponents: Map<Nat, Integer> }

pub fn Fraction.new(above: [Nat], below: [Nat]) -> Fraction {
  var exponents = Map<Nat, Integer>()
  for number in above { add_exponent(edit exponents, number, Integer.from_int(1)) }
  for number in below { add_exponent(edit exponents, number, Integer.from_int(-1)) }
  Fraction { exponents }
}

pub fn Fraction.multiply(edit self, other: Fraction) {
  for number, exponent in other.exponents { add_exponent(edit @exponents, number, exponent) }
}

pub fn Fraction.divide(edit self, other: Fraction) {
  for number, exponent in other.exponents { add_exponent(edit @exponents, number, exponent.neg()) }
}

fn add_exponent(edit exponents: Map<Nat, Integer>, number: Nat, added: Integer) {
  if number.to_u64() is some(short) and short <= 1 { return }
  sum = if exponents.get(number) is some(held) { held.add(added) } else { added }
  if sum.is_zero() { _ = exponents.swap_remove(number) } else { exponents[number] = sum }
}

// Returns how many times each share's prime divides the numerator in lowest terms.
pub fn Fraction.counts(self, shares: Shares) -> List<Nat> fails SharedPrime {
  var counts = List<Nat>(), least_shared: Int? = none
  for share in shares.all {
    prime = share.in_base.prime
    count = @count(prime)
    if count.negative { least_shared = min(prime, least_shared else prime) }
    counts.push(count.magnitude)
  }

  if least_shared is some(prime) { fail SharedPrime { prime } }
  counts
}

// Returns how many more times the prime divides the factorials above than those below.
fn Fraction.count(self, prime: Prime) -> Integer {
  var count = Integer.from_int(0)
  for number, exponent in @exponents {
    count = count.add(times_in_long_factorial(number, prime).to_integer().mul(exponent))
  }

  count
}

// This is Legendre's formula, taken for as many digits at a time as fit in an Int.
fn times_in_long_factorial(number: Nat, prime: Prime) -> Nat {
  var step: Int = prime, in_step = 1
  while step.checked_mul(prime) is some(larger) {
    decreases Int.max_value() - step

    (step, in_step) = (larger, in_step + step)
  }

  (divisor, per_quotient) = (Nat.from_u64(u64(step)), Nat.from_u64(u64(in_step)))
  var times = Nat.zero(), rest = copy number
  while not rest.is_zero() {
    division = rest.div_rem(divisor) else panic("a power isn't zero")
    low = division.remainder.to_u64() else panic("a remainder is below its divisor")
    in_low = Nat.from_u64(u64(carries.times_in_factorial(Int(low), prime)))
    times = times.add(division.quotient.mul(per_quotient)).add(in_low)
    rest = division.quotient
  }

  times
}
