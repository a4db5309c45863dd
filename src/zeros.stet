// Counts the zeros that a coefficient or a fraction ends with in some base.

import big { Nat }
import ./carries { Addition }
import ./congruence { divides }
import ./legendre
import ./meaning { is_prime, times_dividing }
import ./modular { Positive }
import ./parts { Parts }
import ./primes { PrimePower }
import ./shares { Shares, Unbounded }

pub fn count(parts: Parts, base: Positive) -> Size {
  require base >= 2
  spec exact = times_dividing(parts.coefficient(), base)

  claim if were_counts_right(parts.coefficient()) { result == exact }

  proof legendre.multinomial_is_whole(parts.values())
  proof count_means_divides(parts.coefficient(), base, exact + 1)

  // Once one prime has limited the zeros, the other additions can stop early.
  var zeros: Int? = none, rest: Positive = base
  while rest > 1 {
    invariant divides(rest, base) and (zeros else 0) >= 0
    invariant if were_counts_right(parts.coefficient()) {
      (zeros else exact) >= exact
        and (zeros == some(exact) or not divides(Int(rest).power(exact + 1), parts.coefficient()))
    }

    power = primes.take_least_power(edit rest)
    var addition = Addition(power.prime, 1)
    enough = zeros.map(limit => limit * power.exponent) else Int.max_value()
    carries = addition.count_carries(parts, enough)
    proof take_one_prime(parts.coefficient(), base, power, rest)
    proof quotient_bound(min(carries, enough), power.exponent, exact + 1)
    zeros = min(carries, enough) / power.exponent
  }

  proof congruence.power_of_one(exact + 1)
  zeros else panic("a base has a prime factor")
}

// Returns how many zeros a number ends with, given how often each prime of the base divides it.
// The number itself is only there for the claim.
pub fn from_counts(counts: [Nat], shares: Shares, number: ProofOnly<Unbounded>) -> Nat {
  claim if number.value >= 1 and shares.are_counts_of(counts, number.value) {
    result.value() == times_dividing(number.value, shares.base)
  }

  var zeros: Nat? = none
  spec var scarcest = 0
  for at, share in shares.all {
    invariant (zeros is none) == (at == 0) and at <= counts.size
    invariant if zeros is some(fewest) {
      0 <= scarcest < at
        and counts[scarcest].value() < (fewest.value() + 1) * shares.all[scarcest].in_base.exponent
        and every done in 0..at {
          fewest.value() * shares.all[done].in_base.exponent <= counts[done].value()
        }
    }

    exponent = Nat.from_u64(u64(share.in_base.exponent))
    own = (counts[at].div_rem(exponent) else panic("an exponent isn't zero")).quotient
    if zeros is some(fewest) and fewest.compare(own) <= 0 { continue }
    zeros = own
    spec scarcest = at
  }

  found = zeros else panic("a base has a prime factor")
  proof if number.value >= 1 and shares.are_counts_of(counts, number.value) {
    scarcest_sets_zeros(shares, number.value, found.value(), scarcest)
  }

  found
}

proof fn scarcest_sets_zeros(shares: Shares, number: Int, zeros: Int, scarcest: Int) {
  require number >= 1, zeros >= 0, 0 <= scarcest < shares.all.size
  require every share in shares.all {
    zeros * share.in_base.exponent <= times_dividing(number, share.in_base.prime)
  }

  spec power = shares.all[scarcest].in_base

  require times_dividing(number, power.prime) < (zeros + 1) * power.exponent

  claim times_dividing(number, shares.base) == zeros

  prove every share in shares.all { divides(Int(share.in_base.value).power(zeros), number) } by {
    count_means_divides(number, share.in_base.prime, share.in_base.exponent * zeros)
    power_of_power(share.in_base.prime, share.in_base.exponent, zeros)
  }

  shares.base_divides(zeros, number)
  count_means_divides(number, shares.base, zeros + 1)
  count_means_divides(number, power.prime, power.exponent * (zeros + 1))
  power_of_power(power.prime, power.exponent, zeros + 1)
  congruence.powers_divide(power.value, shares.base, zeros + 1)
}

// Each count of carries so far was for a prime, and was exact unless it was enough. That's proved
// of some counts, and only tested of the rest.
pub spec fn were_counts_right(number: Int) -> Bool {
  every Addition.count_carries(addition, _, enough) returned carries {
    is_prime(addition.prime)
      and min(times_dividing(number, addition.prime), enough)
        <= carries
        <= times_dividing(number, addition.prime)
  }
}

// The prime allows as many zeros as there are. If it allows one more, the rest of the base decides.
proof fn take_one_prime(number: Int, base: Int, power: PrimePower, rest: Int) {
  require number >= 1, base >= 2, rest >= 1, rest % power.prime != 0
  require divides(rest * power.value, base)

  spec exact = times_dividing(number, base)
  spec own = times_dividing(number, power.prime)
  claim divides(rest, base) and own >= exact * power.exponent
  claim if is_prime(power.prime)
      and own >= (exact + 1) * power.exponent
      and divides(rest.power(exact + 1), number) {
    divides((rest * power.value).power(exact + 1), number)
  }

  (prime, value) = (Int(power.prime), Int(power.value))
  count_means_divides(number, base, exact)
  congruence.powers_divide(value, base, exact)
  count_means_divides(number, prime, power.exponent * exact)
  if is_prime(prime)
      and own >= (exact + 1) * power.exponent
      and divides(rest.power(exact + 1), number) {
    times = power.exponent * (exact + 1)
    (others, inverse) = (rest.power(exact + 1), legendre.inverse(rest, prime))
    legendre.has_inverse(rest, prime)
    congruence.inverse_of_power(rest, inverse, exact + 1, prime)
    congruence.unit_cancels(others, inverse.power(exact + 1), prime, times, number / others)
    power_of_power(prime, power.exponent, exact + 1)
    power_of_product(rest, value, exact + 1)
  }
}

proof fn count_means_divides(number: Int, base: Int, times: Int) {
  require number >= 1, base >= 2, times >= 0
  decreases times
  claim (times_dividing(number, base) >= times) == divides(base.power(times), number)

  if times > 0 and number % base == 0 { count_means_divides(number / base, base, times - 1) }
}
