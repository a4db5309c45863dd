// Splits a modulus, which is a power of a base, into a share for each prime. Once it's known what
// a number is like in each share, the Chinese remainder theorem gives its remainder.

part proofs/shares

import big { Nat }
import ./congruence { divides, is_congruent }
import ./legendre
import ./meaning { Rational, is_prime, times_dividing, without_zeros }
import ./modular { Positive, Ring }
import ./primes { Exponent, PrimePower }

pub type Share {
  pub readonly in_base: PrimePower,       // This is the prime's power in the base.
  pub readonly exponent: Exponent,        // The prime divides the modulus this many times.
  pub readonly powers: List<PrimePower>,  // These run from the prime to its power in the modulus.
  pub readonly ring: Ring,                // This is for the last of those.
  others_inverse: u64,                    // This is the inverse there of the rest of the base.
  weight: u64,                            // This is 1 there, and 0 in the other shares.
}
  claim @powers.size == @exponent and @ring.modulus == Int(@in_base.prime).power(@exponent)
  claim every at, power in @powers { power.prime == @in_base.prime and power.exponent == at + 1 }

pub type Shares {
  pub readonly base: Positive,
  pub readonly count: Positive,
  pub readonly ring: Ring,
  pub readonly all: List<Share>,
}
  claim @ring.modulus == Int(@base).power(@count)
  claim primes.product(@all.map(share => share.in_base)) == @base
  claim every share in @all { share.is_part_of(@base, @count) }

spec fn Share.is_part_of(self, base: Int, count: Int) -> Bool {
  others = base / @in_base.value
  base == others * @in_base.value
    and @exponent == @in_base.exponent * count
    and is_congruent(@others_inverse * others, 1, @ring.modulus)
    and is_congruent(@weight, 1, @ring.modulus)
    and divides(others.power(count), @weight)
}

// That's proved of the factors up to 37, and only tested of the rest.
pub spec fn Shares.are_prime(self) -> Bool {
  every share in @all { is_prime(share.in_base.prime) }
}

// Each share's prime divides the number this many times.
pub spec fn Shares.are_counts_of(self, counts: [Nat], number: Int) -> Bool {
  counts.size == @all.size and every at, share in @all {
    counts[at].value() == times_dividing(number, share.in_base.prime)
  }
}

// What has been found out, for one prime, about the number that's being joined. That's a whole
// coefficient, or a fraction whose zeros have already been dropped. The prime divides it `times`
// times, and what's left is congruent to `unit` in its last `digits` digits. With no digits, the
// prime may divide it more often than that.
pub data Finding { times: Size, digits: Size = 0, unit: u64 = 1 }

pub spec fn Finding.is_true_of(self, number: Int, prime: Int) -> Bool {
  is_congruent(number, prime.power(@times) * @unit, prime.power(@times + @digits))
    and (@digits == 0 or not divides(prime, @unit))
}

// The modulus is base^count, which must fit in an Int.
pub fn Shares.new(base: Positive, count: Positive) -> Shares {
  claim result.base == base and result.count == count

  modulus = base.pow(count)
  factors = primes.factor(base)
  proof each_divides_product(factors)
  all = factors.map(in_base => Share(in_base, base, count, modulus))
  prove all.map(share => share.in_base) == factors
  Shares { base, count, ring: Ring(modulus), all }
}

fn Share.new(in_base: PrimePower, base: Positive, count: Positive, modulus: Positive) -> Share {
  spec is_factor = divides(in_base.value, base) and modulus == Int(base).power(count)

  claim result.in_base == in_base
  claim if is_factor { result.is_part_of(base, count) }

  exponent = in_base.exponent * count
  powers = primes.powers_up_to(in_base.prime, exponent)
  power = powers[exponent - 1].value
  ring = Ring(power)
  others = base / in_base.value
  others_inverse = ring.inverse(ring.reduce(u64(others)))
  weight = u64(modulus / power) * ring.pow(others_inverse, count)
  proof if is_factor {
    power_of_power(in_base.prime, in_base.exponent, count)
    power_of_product(others, in_base.value, count)
    congruence.multiple_is_divisible(power, others.power(count), modulus)
    weight_is_one(others, others_inverse, count, power)
  }

  Share { in_base, exponent, powers, ring, others_inverse, weight }
}

// Returns how many times the prime still divides a number, once these zeros are dropped.
pub inline fn Share.times_left(self, times: Size, zeros: Size) -> Int {
  times - zeros * @in_base.exponent
}

// The same, for counts of any length. From its exponent up, the share is zero, so this stops there.
pub fn Share.long_times_left(self, times: Nat, zeros: Nat) -> Size {
  claim 0 <= result == min(times.value() - zeros.value() * @in_base.exponent, @exponent)

  left = times.checked_sub(zeros.mul(Nat.from_u64(u64(@in_base.exponent))))
    else panic("the number has that many zeros")
  if left.to_u64() is some(value) and value < @exponent { Int(value) } else { @exponent }
}

// Dropping a zero also divides a unit by the base's other primes.
pub fn Share.unit_left(self, unit: u64, zeros: Nat) -> u64 {
  claim result == @unit_without(unit, zeros.value())

  @ring.mul(unit, @ring.long_pow(@others_inverse, zeros))
}

pub spec fn Share.unit_without(self, unit: Int, zeros: Int) -> Int {
  unit * (Int(@others_inverse).power(zeros) % @ring.modulus) % @ring.modulus
}

// Each time that the prime still divides it, one less digit of the unit is needed.
pub spec fn Share.digits_needed(self, times: Int, zeros: Int) -> Int {
  max(0, @exponent - (times - zeros * @in_base.exponent))
}

// The finding shows these zeros, and enough digits before them.
pub spec fn Share.is_settled_by(self, finding: Finding, zeros: Int) -> Bool {
  dropped = zeros * @in_base.exponent
  dropped <= finding.times and dropped + @exponent <= finding.times + finding.digits
}

// Returns the remainder of a number, once these zeros are dropped from its end in the base. The
// number itself is only there for the claims.
pub inline fn Shares.join(
  self,
  findings: [Finding],
  zeros: Size,
  number: ProofOnly<Unbounded>,
) -> Int {
  proved require findings.size == @all.size and number.value >= 0
  proved require every at, share in @all { share.is_settled_by(findings[at], zeros) }
  claim if @are_true_of(findings, number.value) and @has_no_more_zeros(findings, zeros) {
    result == without_zeros(number.value, @base) % @ring.modulus
  }

  claim if @are_true_of(findings, number.value) {
    divides(Int(@base).power(zeros), number.value)
      and result == number.value / Int(@base).power(zeros) % @ring.modulus
  }

  sum = @add_terms(findings, zeros)
  proof if @are_true_of(findings, number.value) {
    sum_is_remainder(self, findings, zeros, number.value)
    if @has_no_more_zeros(findings, zeros) { zeros_are_all(self, findings, zeros, number.value) }
  }

  sum
}

// Returns the remainder of a fraction, which is only there for the claim.
pub fn Shares.join_fraction(self, findings: [Finding], value: ProofOnly<Rational>) -> Int {
  proved require findings.size == @all.size
  claim 0 <= result < @ring.modulus
  claim if every at, share in @all { share.agrees_with(findings[at], value) } {
    is_congruent(result * value.below, value.above, @ring.modulus)
  }

  proof if every at, share in @all { share.agrees_with(findings[at], value) } {
    sum_is_fraction(self, findings, value)
  }

  @add_terms(findings, 0)
}

// In this share, the finding comes to the same as the fraction.
pub spec fn Share.agrees_with(self, finding: Finding, value: Rational) -> Bool {
  found = Int(@in_base.prime).power(finding.times) * finding.unit
  is_congruent(found * value.below, value.above, @ring.modulus)
}

inline fn Shares.add_terms(self, findings: [Finding], zeros: Size) -> Int {
  proved require findings.size == @all.size
  claim result == @weighted_sum(findings, zeros, @all.size) % @ring.modulus

  var sum: u64 = 0
  for at, share in @all {
    term = share.term(@ring, findings[at], zeros)
    sum = @ring.add(sum, term)
  }

  Int(sum)
}

// A ProofOnly<Int> has only 64 bits, but the Int in a spec type can be as large as a coefficient.
pub spec data Unbounded { value: Int }

pub spec fn Shares.are_true_of(self, findings: [Finding], number: Int) -> Bool {
  findings.size == @all.size
    and every at, share in @all { findings[at].is_true_of(number, share.in_base.prime) }
}

// Some prime doesn't divide the number often enough for one more zero.
pub spec fn Shares.has_no_more_zeros(self, findings: [Finding], zeros: Int) -> Bool {
  findings.size == @all.size
    and any at, share in @all { findings[at].times < (zeros + 1) * share.in_base.exponent }
}

// This is the fewest zeros that any of the first `end` findings allows.
pub spec fn Shares.zeros_shown(self, findings: [Finding], end: Int) -> Int {
  decreases end

  if not 1 <= end <= min(findings.size, @all.size) { return 0 }
  own = findings[end - 1].times / @all[end - 1].in_base.exponent
  if end == 1 { own } else { min(own, @zeros_shown(findings, end - 1)) }
}

// Returns what this share adds to the remainder.
inline fn Share.term(self, whole: Ring, finding: Finding, zeros: Size) -> u64 {
  claim result == @weight * @piece(finding, zeros) % whole.modulus

  times = @times_left(finding.times, zeros)
  if times >= @exponent { return 0 }

  var scale: u64 = if times == 0 { 1 } else { u64(@powers[times - 1].value) }
  if zeros > 0 {
    // Dropping a zero also divides by the base's other primes.
    scale = @ring.mul(scale, @ring.pow(@others_inverse, zeros))
  }

  proof congruence.product_of_remainders(scale * @weight, finding.unit, whole.modulus)
  whole.mul(whole.mul(scale, @weight), finding.unit)
}
