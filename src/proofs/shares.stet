// Why joining the shares gives the remainder.

part of shares

// This is what the code takes the number to be in one share, once the zeros are dropped.
spec fn Share.piece(self, finding: Finding, zeros: Int) -> Int {
  claim result >= 0

  times = finding.times - zeros * @in_base.exponent
  if times >= @exponent { return 0 }
  scale = Int(@in_base.prime).power(times)
  if zeros <= 0 { return scale * finding.unit }
  scale * (Int(@others_inverse).power(zeros) % @ring.modulus) % @ring.modulus * finding.unit
}

spec fn Shares.weighted_sum(self, findings: [Finding], zeros: Int, end: Int) -> Int {
  require 0 <= end <= @all.size, findings.size == @all.size
  decreases end
  claim result >= 0

  if end == 0 { return 0 }
  share = @all[end - 1]
  @weighted_sum(findings, zeros, end - 1) + share.weight * share.piece(findings[end - 1], zeros)
}

proof fn weight_is_one(others: Int, inverse: Int, count: Int, power: Int) {
  require others >= 1, inverse >= 0, count >= 1, power >= 1
  require is_congruent(inverse * (others % power), 1, power)

  spec weight = others.power(count) * (inverse.power(count) % power)
  claim is_congruent(inverse * others, 1, power)
  claim is_congruent(weight, 1, power) and divides(others.power(count), weight)

  congruence.inverse_of_power(others, inverse, count, power)
}

proof fn each_divides_product(powers: [PrimePower]) {
  claim every power in powers { divides(power.value, primes.product(powers)) }
}

proof fn divides_product(powers: [PrimePower], at: Int) {
  require 0 <= at < powers.size
  decreases powers.size
  claim divides(powers[at].value, primes.product(powers))

  before = powers[..powers.size - 1]
  if at < powers.size - 1 { divides_product(before, at) }
}

proof fn product_splits(powers: [PrimePower], at: Int) {
  require 0 <= at <= powers.size
  decreases powers.size
  claim primes.product(powers) == primes.product(powers[..at]) * primes.product(powers[at..])

  if at < powers.size {
    before = powers[..powers.size - 1]
    product_splits(before, at)
  }
}

spec fn Shares.factors(self) -> [PrimePower] { @all.map(share => share.in_base) }

// The rest of the base is the product of the shares before this one, and of those after it.
proof fn rest_of_base(shares: Shares, at: Int) {
  require 0 <= at < shares.all.size

  spec factors = shares.factors()
  claim shares.base / shares.all[at].in_base.value
    == primes.product(factors[..at]) * primes.product(factors[at + 1..])
  claim primes.product(factors[..at + 1])
    == primes.product(factors[..at]) * shares.all[at].in_base.value

  product_splits(factors, at + 1)
}

// This is the Chinese remainder theorem: what each share's power divides, their product divides.
proof fn product_divides(shares: Shares, exponent: Int, number: Int, end: Int) {
  require exponent >= 0, 0 <= end <= shares.all.size
  require every share in shares.all { divides(Int(share.in_base.value).power(exponent), number) }
  decreases end
  claim divides(primes.product(shares.factors()[..end]).power(exponent), number)

  if end == 0 {
    prove Int(1).power(exponent) == 1 by { congruence.power_of_one(exponent) }
  } else {
    (share, factors) = (shares.all[end - 1], shares.factors())
    (before, after) = (primes.product(factors[..end - 1]), primes.product(factors[end..]))
    product_divides(shares, exponent, number, end - 1)
    rest_of_base(shares, end - 1)
    congruence.lower_power_divides(share.in_base.prime, share.in_base.exponent, share.exponent)
    congruence.coprime_powers_divide(
      before,
      share.others_inverse * after,
      share.in_base.value,
      exponent,
      number,
    )
  }
}

proof fn weight_vanishes(shares: Shares, own: Int, other: Int) {
  require 0 <= own < shares.all.size, 0 <= other < shares.all.size, own != other
  claim divides(shares.all[other].ring.modulus, shares.all[own].weight)

  (share, factors) = (shares.all[other], shares.factors())
  (before, after) = (primes.product(factors[..own]), primes.product(factors[own + 1..]))
  rest_of_base(shares, own)
  if other < own {
    divides_product(factors[..own], other)
  } else {
    divides_product(factors[own + 1..], other - own - 1)
  }

  congruence.powers_divide(share.in_base.value, before * after, shares.count)
  power_of_power(share.in_base.prime, share.in_base.exponent, shares.count)
}

// In each share, the sum is congruent to that share's own piece.
proof fn sum_keeps_piece(shares: Shares, findings: [Finding], zeros: Int, at: Int, end: Int) {
  require findings.size == shares.all.size, 0 <= at < shares.all.size, 0 <= end <= shares.all.size
  decreases end

  spec piece = shares.all[at].piece(findings[at], zeros)
  spec modulus = shares.all[at].ring.modulus
  claim is_congruent(
    shares.weighted_sum(findings, zeros, end),
    if at < end { piece } else { 0 },
    modulus,
  )

  if end > 0 {
    sum_keeps_piece(shares, findings, zeros, at, end - 1)
    last = shares.all[end - 1]
    added = last.piece(findings[end - 1], zeros)
    if at == end - 1 {
      congruence.congruent_products(last.weight, 1, added, added, modulus)
    } else {
      weight_vanishes(shares, end - 1, at)
    }
  }
}

proof fn finding_shows_zeros(share: Share, finding: Finding, zeros: Int, number: Int) {
  require zeros >= 0, zeros * share.in_base.exponent <= finding.times
  require finding.is_true_of(number, share.in_base.prime)
  claim divides(Int(share.in_base.value).power(zeros), number)

  prime = Int(share.in_base.prime)
  finding.shows_divisor(number, prime, zeros * share.in_base.exponent)
  power_of_power(prime, share.in_base.exponent, zeros)
}

pub proof fn Finding.shows_divisor(self, number: Int, prime: Int, times: Int) {
  require prime >= 2, 0 <= times <= @times, @is_true_of(number, prime)
  claim divides(prime.power(times), number)

  congruence.lower_power_divides(prime, times, @times + @digits)
  congruence.lower_power_divides(prime, times, @times)
}

// The zeros' own factors of the prime cancel on both sides of a finding.
proof fn finding_without_zeros(
  finding: Finding,
  prime: Int,
  dropped: Int,
  exponent: Int,
  rest: Int,
) {
  require prime >= 2, 0 <= dropped <= finding.times, exponent >= 0
  require dropped + exponent <= finding.times + finding.digits
  require finding.is_true_of(prime.power(dropped) * rest, prime)
  claim is_congruent(
    rest,
    prime.power(finding.times - dropped) * finding.unit,
    prime.power(exponent),
  )

  gap = rest - prime.power(finding.times - dropped) * finding.unit
  power_of_sum(prime, dropped, finding.times - dropped)
  power_of_sum(prime, dropped, exponent)
  congruence.lower_power_divides(prime, dropped + exponent, finding.times + finding.digits)
  congruence.divides_chains(
    prime.power(dropped + exponent),
    prime.power(finding.times + finding.digits),
    prime.power(dropped) * gap,
  )
  congruence.common_factor_cancels(prime.power(dropped), prime.power(exponent), gap)
}

proof fn piece_is_plain(share: Share, finding: Finding, zeros: Int) {
  require zeros >= 0, zeros * share.in_base.exponent <= finding.times

  spec times = finding.times - zeros * share.in_base.exponent
  spec scale = Int(share.in_base.prime).power(times)
  spec undo = Int(share.others_inverse).power(zeros)
  claim is_congruent(share.piece(finding, zeros), scale * undo * finding.unit, share.ring.modulus)

  if times >= share.exponent {
    congruence.lower_power_divides(share.in_base.prime, share.exponent, times)
  }
}

proof fn piece_is_right(
  share: Share,
  base: Int,
  count: Int,
  finding: Finding,
  zeros: Int,
  stripped: Int,
) {
  require zeros >= 0, share.is_part_of(base, count), share.is_settled_by(finding, zeros)
  require finding.is_true_of(base.power(zeros) * stripped, share.in_base.prime)
  claim is_congruent(share.piece(finding, zeros), stripped, share.ring.modulus)

  (prime, modulus) = (Int(share.in_base.prime), Int(share.ring.modulus))
  (others, dropped) = (base / share.in_base.value, zeros * share.in_base.exponent)
  (done, undo) = (others.power(zeros), Int(share.others_inverse).power(zeros))
  found = prime.power(finding.times - dropped) * finding.unit
  power_of_product(others, share.in_base.value, zeros)
  power_of_power(prime, share.in_base.exponent, zeros)
  finding_without_zeros(finding, prime, dropped, share.exponent, done * stripped)
  congruence.inverse_of_power(others, share.others_inverse, zeros, modulus)
  congruence.congruent_products(undo, undo, found, done * stripped, modulus)
  congruence.congruent_products(undo * done, 1, stripped, stripped, modulus)
  congruence.congruence_chains(undo * found, undo * done * stripped, stripped, modulus)
  piece_is_plain(share, finding, zeros)
}

proof fn sum_is_remainder(shares: Shares, findings: [Finding], zeros: Int, number: Int) {
  require zeros >= 0, number >= 0, shares.are_true_of(findings, number)
  require every at, share in shares.all { share.is_settled_by(findings[at], zeros) }

  spec scale = Int(shares.base).power(zeros)
  spec sum = shares.weighted_sum(findings, zeros, shares.all.size)
  claim divides(scale, number) and sum % shares.ring.modulus == number / scale % shares.ring.modulus

  size = shares.all.size
  prove every at in 0..size {
    divides(Int(shares.all[at].in_base.value).power(zeros), number)
  } by {
    finding_shows_zeros(shares.all[at], findings[at], zeros, number)
  }

  product_divides(shares, zeros, number, size)
  stripped = number / scale
  prove every at in 0..size {
    is_congruent(sum, stripped, Int(shares.all[at].in_base.value).power(shares.count))
  } by {
    share = shares.all[at]
    piece_is_right(share, shares.base, shares.count, findings[at], zeros, stripped)
    sum_keeps_piece(shares, findings, zeros, at, size)
    congruence.congruence_chains(
      sum,
      share.piece(findings[at], zeros),
      stripped,
      share.ring.modulus,
    )
    power_of_power(share.in_base.prime, share.in_base.exponent, shares.count)
  }

  product_divides(shares, shares.count, sum - stripped, size)
}

pub proof fn Finding.shows_limit(self, number: Int, prime: Int, times: Int) {
  require prime >= 2, times > @times, @digits >= 1, @is_true_of(number, prime)
  claim not divides(prime.power(times), number)

  (next, found) = (prime.power(@times + 1), prime.power(@times) * @unit)
  if divides(prime.power(times), number) {
    congruence.lower_power_divides(prime, @times + 1, times)
    congruence.lower_power_divides(prime, @times + 1, @times + @digits)
    congruence.congruence_chains(found, number, 0, next)
    congruence.common_factor_cancels(prime.power(@times), prime, @unit)
  }
}

proof fn share_limits_zeros(
  share: Share,
  base: Int,
  count: Int,
  finding: Finding,
  zeros: Int,
  rest: Int,
) {
  require zeros >= 0, count >= 1, share.is_part_of(base, count), share.is_settled_by(finding, zeros)
  require base >= 1, finding.is_true_of(base.power(zeros) * rest, share.in_base.prime)
  require finding.times < (zeros + 1) * share.in_base.exponent
  claim base >= 2 and not divides(base, rest)

  (power, number) = (share.in_base, base.power(zeros) * rest)
  finding.shows_limit(number, power.prime, power.exponent * (zeros + 1))
  power_of_power(power.prime, power.exponent, zeros + 1)
  if divides(base, rest) {
    congruence.common_factor_cancels(base.power(zeros), base, rest)
    congruence.powers_divide(power.value, base, zeros + 1)
  }
}

proof fn zeros_are_all(shares: Shares, findings: [Finding], zeros: Int, number: Int) {
  spec scale = Int(shares.base).power(zeros)

  require zeros >= 0, number >= 0, shares.are_true_of(findings, number), divides(scale, number)
  require every at, share in shares.all { share.is_settled_by(findings[at], zeros) }
  require shares.has_no_more_zeros(findings, zeros)

  claim without_zeros(number, shares.base) == number / scale

  prove every at, share in shares.all {
    if findings[at].times < (zeros + 1) * share.in_base.exponent {
      shares.base >= 2 and not divides(shares.base, number / scale)
    }
  } by {
    share_limits_zeros(share, shares.base, shares.count, findings[at], zeros, number / scale)
  }

  meaning.zeros_are_dropped(number / scale, shares.base, zeros)
}

pub proof fn least_count_is_zeros(shares: Shares, findings: [Finding], zeros: Int, scarcest: Int) {
  require findings.size == shares.all.size, 0 <= scarcest < findings.size
  require every at, share in shares.all { zeros * share.in_base.exponent <= findings[at].times }
  require findings[scarcest].times < (zeros + 1) * shares.all[scarcest].in_base.exponent
  claim shares.zeros_shown(findings, findings.size) == zeros

  prove findings[scarcest].times / shares.all[scarcest].in_base.exponent == zeros
  prove every end in 1..findings.size + 1 { shares.zeros_shown(findings, end) >= zeros }
  prove every end in scarcest + 1..findings.size + 1 { shares.zeros_shown(findings, end) <= zeros }
}

pub proof fn Shares.zero_shares_give_zero(self, findings: [Finding], number: Int) {
  require findings.size == @all.size
  require every at, share in @all { findings[at].times >= share.exponent }
  claim if @are_true_of(findings, number) { divides(@ring.modulus, number) }

  if @are_true_of(findings, number) {
    prove every at, share in @all { divides(Int(share.in_base.value).power(@count), number) } by {
      findings[at].shows_divisor(number, share.in_base.prime, share.exponent)
      power_of_power(share.in_base.prime, share.in_base.exponent, @count)
    }

    product_divides(self, @count, number, @all.size)
  }
}

pub proof fn Shares.prime_divides_base(self, at: Int) {
  require 0 <= at < @all.size
  claim divides(@all[at].in_base.value, @base) and divides(@all[at].in_base.prime, @base)
}

pub proof fn Shares.has_every_prime(self) {
  require @are_prime()
  claim every prime: Int {
    if is_prime(prime) and @base % prime == 0 {
      any share in @all { share.in_base.prime == prime }
    }
  } by {
    if is_prime(prime) and every share in @all { share.in_base.prime != prime } {
      product_lacks_prime(@factors(), prime)
    }
  }
}

proof fn product_lacks_prime(powers: [PrimePower], prime: Int) {
  require is_prime(prime), every power in powers { is_prime(power.prime) and power.prime != prime }
  decreases powers.size
  claim times_dividing(primes.product(powers), prime) == 0

  if powers.last() is some(last) {
    before = powers[..powers.size - 1]
    product_lacks_prime(before, prime)
    power_lacks_prime(last.prime, last.exponent, prime)
    legendre.counts_add(primes.product(before), last.value, prime)
  }
}

proof fn power_lacks_prime(other: Int, exponent: Int, prime: Int) {
  require is_prime(prime), is_prime(other), other != prime, exponent >= 0
  decreases exponent
  claim times_dividing(other.power(exponent), prime) == 0

  if exponent > 0 {
    power_lacks_prime(other, exponent - 1, prime)
    legendre.counts_add(other, other.power(exponent - 1), prime)
  }
}

pub proof fn Shares.base_divides(self, exponent: Int, number: Int) {
  require exponent >= 0
  require every share in @all { divides(Int(share.in_base.value).power(exponent), number) }
  claim divides(Int(@base).power(exponent), number)

  product_divides(self, exponent, number, @all.size)
}

proof fn sum_is_fraction(shares: Shares, findings: [Finding], value: Rational) {
  require findings.size == shares.all.size
  require every at, share in shares.all { share.agrees_with(findings[at], value) }

  spec sum = shares.weighted_sum(findings, 0, shares.all.size)
  claim is_congruent(sum % shares.ring.modulus * value.below, value.above, shares.ring.modulus)

  (above, below, whole) = (value.above, value.below, Int(shares.ring.modulus))
  prove every at in 0..shares.all.size {
    is_congruent(sum * below, above, Int(shares.all[at].in_base.value).power(shares.count))
  } by {
    share = shares.all[at]
    found = Int(share.in_base.prime).power(findings[at].times) * findings[at].unit
    sum_keeps_piece(shares, findings, 0, at, shares.all.size)
    piece_is_plain(share, findings[at], 0)
    congruence.congruence_chains(sum, share.piece(findings[at], 0), found, share.ring.modulus)
    power_of_power(share.in_base.prime, share.in_base.exponent, shares.count)
  }

  shares.base_divides(shares.count, sum * below - above)
}

// If a fraction's unit was found, the finding that's made from it agrees with what's left of the
// fraction once these zeros are dropped.
pub proof fn Shares.zeros_leave_finding(
  self,
  at: Int,
  finding: Finding,
  unit: Int,
  numerator: Int,
  zeros: Int,
  left: Rational,
) {
  require 0 <= at < @all.size, numerator >= 1, zeros >= 0, unit >= 0
  require numerator == Int(@base).power(zeros) * left.above

  spec share = @all[at]
  spec prime = Int(share.in_base.prime)
  spec times = times_dividing(numerator, prime) - zeros * share.in_base.exponent

  require finding.times == min(times, share.exponent)
  require if times < share.exponent {
    finding.unit == share.unit_without(unit, zeros)
      and is_congruent(
        unit * left.below,
        without_zeros(numerator, prime),
        prime.power(share.exponent - times),
      )
  }

  claim share.agrees_with(finding, left)

  (modulus, rest) = (Int(share.ring.modulus), without_zeros(numerator, prime))
  (scale, undo) = (prime.power(times), Int(share.others_inverse).power(zeros))
  prove share.is_part_of(@base, @count)
  meaning.zeros_and_rest(numerator, prime)
  zeros_leave_rest(share, @base, @count, zeros, times, rest, left.above)
  if times >= share.exponent {
    congruence.lower_power_divides(prime, share.exponent, times)
    congruence.congruent_products(scale, 0, undo * rest, undo * rest, modulus)
    congruence.congruence_chains(0, undo * (scale * rest), left.above, modulus)
    congruence.multiple_is_divisible(
      modulus,
      finding.unit * left.below,
      modulus * finding.unit * left.below,
    )
    congruence.congruence_chains(modulus * finding.unit * left.below, 0, left.above, modulus)
  } else {
    power_of_sum(prime, times, share.exponent - times)
    unit_is_scaled(unit, undo, finding.unit, left, rest, scale, prime.power(share.exponent - times))
  }
}

proof fn zeros_leave_rest(
  share: Share,
  base: Int,
  count: Int,
  zeros: Int,
  times: Int,
  rest: Int,
  stripped: Int,
) {
  spec prime = Int(share.in_base.prime)
  spec dropped = zeros * share.in_base.exponent
  spec undo = Int(share.others_inverse).power(zeros)

  require zeros >= 0, times >= 0, share.is_part_of(base, count)
  require base.power(zeros) * stripped == prime.power(times + dropped) * rest

  claim is_congruent(undo * (prime.power(times) * rest), stripped, share.ring.modulus)

  others = base / share.in_base.value
  power_of_product(others, share.in_base.value, zeros)
  power_of_power(prime, share.in_base.exponent, zeros)
  power_of_sum(prime, times, dropped)
  prove others.power(zeros) * stripped == prime.power(times) * rest
  congruence.inverse_of_power(others, share.others_inverse, zeros, share.ring.modulus)
  congruence.congruent_products(
    undo * others.power(zeros),
    1,
    stripped,
    stripped,
    share.ring.modulus,
  )
}

// The unit only has to be right modulo `power`, since the scale makes up the rest of the modulus.
proof fn unit_is_scaled(
  unit: Int,
  undo: Int,
  found: Int,
  left: Rational,
  rest: Int,
  scale: Int,
  power: Int,
) {
  spec modulus = scale * power

  require unit >= 0, undo >= 0, scale >= 1, power >= 1, found == unit * (undo % modulus) % modulus
  require is_congruent(unit * left.below, rest, power)
  require is_congruent(undo * (scale * rest), left.above, modulus)

  claim is_congruent(scale * found * left.below, left.above, modulus)

  below = left.below
  congruence.congruent_products(undo, undo, scale * unit * below, scale * rest, modulus)
  congruence.product_of_remainders(undo, unit, modulus)
  congruence.congruent_products(found, undo * unit, scale * below, scale * below, modulus)
  congruence.congruence_chains(
    scale * found * below,
    undo * (scale * unit * below),
    undo * (scale * rest),
    modulus,
  )
}
