// The steps for a fraction. Its counts can be too long for a finding, so its zeros are dropped
// first, and its findings are about what's left.

part of residues

// Returns the remainder of a fraction, after dropping its numerator's trailing zeros if it's asked
// to.
pub fn Residues.fraction_remainder(edit self, fraction: Fraction, drops_zeros: Bool) -> Int
    fails SharedPrime | TablesTooLarge {
  spec base = Int(old @shares.base)
  spec numerator = fraction.value().numerator()
  spec denominator = fraction.value().denominator()
  spec dropped = if drops_zeros { times_dividing(numerator, base) } else { 0 }
  spec kept = if drops_zeros { without_zeros(numerator, base) } else { numerator }

  proved require not drops_zeros or @shares.base >= 2
  claim @has_settings_of(old self)
  claim if @shares.are_prime() { (fails SharedPrime(_)) == share_a_prime(denominator, base) }
  claim if @shares.are_prime() and fails SharedPrime(shared) {
    is_least_shared_prime(shared.prime, denominator, base)
  }

  claim fails SharedPrime(_) or (fails == @is_over_allowance() and @has_planned(0, @shapes.size))
  claim if fails { identical(@tables, old @tables) and Table.new never called }
  claim every Table.new(shape) returned _ { @had_use_for(shape, 0) }
  claim fails SharedPrime(_) or not @shares.are_prime() or @has_counts_left(numerator, dropped)
  claim if succeeds and @shares.are_prime() and unit.were_units_right(fraction.value()) {
    is_remainder(result, kept, denominator, @shares.ring.modulus)
  }

  counts = fraction.counts(@shares)
  zeros = if drops_zeros {
    trailing.from_counts(counts, @shares, proof_only(Unbounded { value: numerator }))
  } else {
    Nat.zero()
  }

  proof if drops_zeros { meaning.zeros_and_rest(numerator, base) }
  @plan_fraction(fraction, counts, zeros)
  @tables.prepare(@shapes)

  spec left = Rational { above: kept, below: denominator }
  @find_fraction_units(fraction, counts, zeros, proof_only(left))
  @shares.join_fraction(@findings, proof_only(left))
}

// Each finding has the count that's left once the zeros are dropped, or else the share's exponent,
// which is enough to show a zero.
pub spec fn Residues.has_counts_left(self, numerator: Int, zeros: Int) -> Bool {
  every at, share in @shares.all {
    @findings[at].times == min(
      times_dividing(numerator, share.in_base.prime) - zeros * share.in_base.exponent,
      share.exponent,
    )
  }
}

fn Residues.plan_fraction(edit self, fraction: Fraction, counts: [Nat], zeros: Nat) {
  claim identical(@shares, old @shares) and identical(@tables, old @tables)
  claim @has_planned(0, @shapes.size)
  claim if @shares.are_counts_of(counts, fraction.value().numerator()) {
    @has_counts_left(fraction.value().numerator(), zeros.value())
  }

  for at, share in @shares.all {
    times = share.long_times_left(counts[at], zeros)
    digits = share.exponent - times
    @findings[at] = Finding { times, digits }
    @shapes[at] = if digits > 0 {
      unit.table_for_fraction(fraction, share.powers[digits - 1])
    } else {
      none
    }
  }
}

// `left` is the fraction once the zeros are dropped, and is only there for the claims.
fn Residues.find_fraction_units(
  edit self,
  fraction: Fraction,
  counts: [Nat],
  zeros: Nat,
  left: ProofOnly<Rational>,
) {
  spec numerator = fraction.value().numerator()
  spec is_counted = numerator >= 1
    and (old self).has_counts_left(numerator, zeros.value())
    and numerator == Int(old @shares.base).power(zeros.value()) * left.above
    and left.below == fraction.value().denominator()

  claim @has_settings_of(old self) and identical(@shapes, old @shapes) and Table.new never called
  claim every at, finding in @findings { finding.times == (old @findings)[at].times }
  claim if is_counted and unit.were_units_right(fraction.value()) {
    every at, share in @shares.all { share.agrees_with(@findings[at], left) }
  }

  for at, share in @shares.all {
    invariant if is_counted and unit.were_units_right(fraction.value()) {
      every done in 0..at { @shares.all[done].agrees_with(@findings[done], left) }
    }

    digits = share.exponent - @findings[at].times
    var found: u64 = 1
    if digits > 0 {
      power = share.powers[digits - 1]
      found = unit.of_fraction(fraction, counts[at], power, @shapes[at], edit @tables)
      @findings[at].unit = share.unit_left(found, zeros)
    }

    proof if is_counted and unit.were_units_right(fraction.value()) {
      @shares.zeros_leave_finding(at, @findings[at], found, numerator, zeros.value(), left)
    }
  }
}
