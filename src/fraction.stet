// A ratio of factorials, and how often each prime divides it.

part proofs/fraction

import big { Integer, Nat }
import ./carries
import ./congruence
import ./legendre { in_factorial }
import ./meaning { Rational, is_least_shared_prime, is_prime, product_of_factorials }
import ./meaning { share_a_prime, times_dividing }
import ./primes { Prime }
import ./shares { Shares }

// The fraction has no answer, because this prime divides both its denominator in lowest terms and
// the modulus or the base. It's the least such prime.
pub data SharedPrime { prime: Int }

pub SharedPrime is Shown {
  fn text(self) -> Text {
    "the denominator shares the prime {@prime} with the modulus or the base"
  }
}

// Each argument's factorial is raised to its exponent, which is negative if it's below the line. A
// factorial that cancels is left out, and so are 0! and 1!.
pub type Fraction {
  pub readonly exponents: Map<Nat, Integer>,
  pub readonly is_inverted: Bool = false,  // If so, each exponent stands for its negative.
  given: ProofOnly<Rational>,
}
  claim @given.above >= 1 and @given.below >= 1
  claim has_counts_of(@exponents, @is_inverted, @given)

// The fraction that it was made from, for claims.
pub spec fn Fraction.value(self) -> Rational { @given }

// Each prime divides these factorials as often as it does the fraction, so they come to the same.
spec fn has_counts_of(exponents: Map<Nat, Integer>, is_inverted: Bool, value: Rational) -> Bool {
  every prime: Int {
    if is_prime(prime) {
      in_factorials(exponents, prime) * (if is_inverted { -1 } else { 1 })
        == times_dividing(value.above, prime) - times_dividing(value.below, prime)
    }
  }
}

spec fn in_factorials(exponents: Map<Nat, Integer>, prime: Int) -> Int {
  exponents.entry_list().sum(entry => in_entry(entry, prime))
}

spec fn in_entry(entry: MapEntry<Nat, Integer>, prime: Int) -> Int {
  entry.value.value() * in_factorial(entry.key.value(), prime)
}

pub fn Fraction.new(above: [Nat], below: [Nat]) -> Fraction {
  spec tops = above.map(number => number.value())
  spec bottoms = below.map(number => number.value())

  claim result.value().above == product_of_factorials(tops)
  claim result.value().below == product_of_factorials(bottoms)

  var exponents = Map<Nat, Integer>()
  add_each(edit exponents, above, 1)
  add_each(edit exponents, below, -1)
  spec given = Rational {
    above: product_of_factorials(tops),
    below: product_of_factorials(bottoms),
  }

  proof each_counts_factorials(above)
  proof each_counts_factorials(below)
  Fraction { exponents, given: proof_only(given) }
}

pub fn Fraction.multiply(edit self, other: Fraction) {
  proved require other.exponents.size <= @exponents.size
  claim @value().above == (old self).value().above * other.value().above
  claim @value().below == (old self).value().below * other.value().below

  add_all(edit @exponents, other.exponents, if @is_inverted == other.is_inverted { 1 } else { -1 })
  proof each_count_adds(@given.above, other.given.above)  // The counts add up above,
  proof each_count_adds(@given.below, other.given.below)  // and below.
  @given = proof_only(
    Rational { above: @given.above * other.given.above, below: @given.below * other.given.below }
  )
}

// Turns it upside down, in a time that doesn't depend on its size.
pub fn Fraction.invert(edit self) {
  claim @value().above == (old self).value().below and @value().below == (old self).value().above

  @is_inverted = not @is_inverted
  @given = proof_only(Rational { above: @given.below, below: @given.above })
}

fn add_each(edit exponents: Map<Nat, Integer>, numbers: [Nat], sign: Int) {
  claim every prime: Int {
    in_factorials(exponents, prime)
      == in_factorials(old exponents, prime)
        + sign * numbers.sum(number => in_factorial(number.value(), prime))
  }

  for number in numbers { add_exponent(edit exponents, number, Integer.from_int(sign)) }
}

// Only the shorter of two fractions is ever read through, or a running value would be slow.
fn add_all(edit exponents: Map<Nat, Integer>, others: Map<Nat, Integer>, sign: Int) {
  proved require others.size <= exponents.size
  claim every prime: Int {
    in_factorials(exponents, prime)
      == in_factorials(old exponents, prime) + sign * in_factorials(others, prime)
  }

  for at in 0..others.size {
    invariant every prime: Int {
      in_factorials(exponents, prime)
        == in_factorials(old exponents, prime)
          + sign * others.entry_list()[..at].sum(entry => in_entry(entry, prime))
    }

    add_exponent(edit exponents, others.key_at(at), others.value_at(at).mul_int(sign))
  }
}

fn add_exponent(edit exponents: Map<Nat, Integer>, number: Nat, added: Integer) {
  claim every prime: Int {
    in_factorials(exponents, prime)
      == in_factorials(old exponents, prime) + added.value() * in_factorial(number.value(), prime)
  }

  if number.to_u64() is some(value) and value <= 1 { return }
  sum = if exponents.get(number) is some(held) { held.add(added) } else { added }
  if sum.is_zero() { _ = exponents.swap_remove(number) } else { exponents[number] = sum }
}

// Returns how many times each share's prime divides the numerator in lowest terms.
pub fn Fraction.counts(self, shares: Shares) -> List<Nat> fails SharedPrime {
  spec denominator = @value().denominator()

  claim if shares.are_prime() { fails == share_a_prime(denominator, shares.base) }
  claim if shares.are_prime() and fails SharedPrime(shared) {
    is_least_shared_prime(shared.prime, denominator, shares.base)
  }

  claim if succeeds and shares.are_prime() { shares.are_counts_of(result, @value().numerator()) }

  var counts = List<Nat>(), least_shared: Int? = none
  for at, share in shares.all {
    invariant counts.size == at
    invariant if shares.are_prime() and least_shared is some(least) {
      meaning.is_shared_prime(least, denominator, shares.base)
    }

    invariant if shares.are_prime() {
      every done in 0..at {
        earlier = shares.all[done].in_base.prime
        if denominator % earlier == 0 {
          least_shared is some(least) and least <= earlier
        } else {
          counts[done].value() == times_dividing(@value().numerator(), earlier)
        }
      }
    }

    prime = share.in_base.prime
    count = @count(prime)
    proof if shares.are_prime() { @counts_in_lowest_terms(prime) }
    proof shares.prime_divides_base(at)
    if count.sign() < 0 { least_shared = min(prime, least_shared else prime) }
    counts.push(count.magnitude)
  }

  proof if shares.are_prime() { shares.has_every_prime() }
  if least_shared is some(prime) { fail SharedPrime { prime } }
  counts
}

// Returns how many more times the prime divides the factorials above than those below.
fn Fraction.count(self, prime: Prime) -> Integer {
  claim result.value() == in_factorials(@exponents, prime) * if @is_inverted { -1 } else { 1 }

  var count = Integer.from_int(0)
  for number, exponent in @exponents {
    count = count.add(times_in_long_factorial(number, prime).to_integer().mul(exponent))
  }

  if @is_inverted { count.mul_int(-1) } else { count }
}

// This is Legendre's formula, taken for as many digits at a time as fit in an Int.
fn times_in_long_factorial(number: Nat, prime: Prime) -> Nat {
  claim result.value() == in_factorial(number.value(), prime)

  var step: Int = prime, in_step = 1
  spec var digits = 1
  while step.checked_mul(prime) is some(larger) {
    invariant digits >= 1 and step == Int(prime).power(digits)
    invariant in_step == in_factorial(step, prime)
    decreases Int.max_value() - step

    (step, in_step) = (larger, in_step + step)
    spec digits += 1
  }

  (divisor, per_quotient) = (Nat.from_u64(u64(step)), Nat.from_u64(u64(in_step)))
  var times = Nat.zero(), rest = copy number
  while not rest.is_zero() {
    invariant times.value() + in_factorial(rest.value(), prime)
      == in_factorial(number.value(), prime)

    division = rest.div_rem(divisor) else panic("a power isn't zero")
    low = division.remainder.to_u64() else panic("a remainder is below its divisor")
    in_low = Nat.from_u64(u64(carries.times_in_factorial(Int(low), prime)))
    proof legendre.formula_splits(division.quotient.value(), low, prime, digits)
    times = times.add(division.quotient.mul(per_quotient)).add(in_low)
    rest = division.quotient
  }

  times
}
