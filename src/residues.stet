// Finds what a coefficient or a fraction is like modulo each prime power of a modulus, and has the
// pieces joined.

import big { Nat }
import ./additions { Additions }
import ./carries { Addition, is_proved_case }
import ./factorials { Shape, Table }
import ./fraction as fractions { Fraction, SharedPrime }
import ./meaning { Rational, is_least_shared_prime, is_remainder, share_a_prime }
import ./meaning { times_dividing, without_zeros }
import ./modular { Positive }
import ./parts { Parts }
import ./shares { Finding, Share, Shares, Unbounded, least_count_is_zeros }
import ./short
import ./table_cache { TableCache, TablesTooLarge, planned_bytes }
import ./table_use { TableUse }
import ./unit
import ./zeros as trailing

// The lists have an item for each share, which is about the latest question.
pub type Residues {
  pub readonly shares: Shares,
  additions: Additions,
  shapes: List<Shape?>,
  findings: List<Finding>,
  pub readonly tables: TableCache,
}
  claim @additions.all.size == @shares.all.size
    and @shapes.size == @shares.all.size
    and @findings.size == @shares.all.size
  claim every at, share in @shares.all { @additions.all[at].prime == share.in_base.prime }

// The modulus is base^count, which must fit in an Int.
pub fn Residues.new(base: Positive, count: Positive, max_table_bytes: Size) -> Residues {
  claim result.shares.base == base and result.shares.count == count
  claim result.tables.max_bytes == min(max_table_bytes, 1 << 40) and Table.new never called

  all = Shares(base, count)
  additions = Additions(all.all)
  Residues {
    shapes: List.filled(all.all.size, none),
    findings: List.filled(all.all.size, Finding { times: 0 }),
    shares: all,
    additions,
    tables: TableCache(max_table_bytes),
  }
}

// Each prime's count of carries and unit, as they were found for the latest question, are those of
// this number. That's only tested, and the claims on answers start from it.
pub spec fn Residues.has_found(self, number: Int) -> Bool { @shares.are_true_of(@findings, number) }

// This much of that is proved, of the first `end` primes.
spec fn Residues.has_counted(self, parts: Parts, end: Int) -> Bool {
  every at, share in @shares.all {
    if at < end and is_proved_case(parts, share.in_base.prime) {
      @findings[at].times == times_dividing(parts.coefficient(), share.in_base.prime)
    }
  }
}

pub spec fn Residues.has_settings_of(self, other: Residues) -> Bool {
  identical(@shares, other.shares) and @tables.max_bytes == other.tables.max_bytes
}

// The latest question's tables are planned to take more than the allowance. `unit.plan_table`
// makes that plan, and isn't shown which tables are kept.
pub spec fn Residues.is_over_allowance(self) -> Bool { planned_bytes(@shapes) > @tables.max_bytes }

// The latest question's carries left room for a table of this shape: some share of its prime isn't
// zero once these zeros are dropped, and the table's power is at least what remains of that share.
pub spec fn Residues.had_use_for(self, shape: Shape, zeros: Int) -> Bool {
  any at, share in @shares.all {
    shape.power.prime == share.in_base.prime
      and 0 < share.digits_needed(@findings[at].times, zeros) <= shape.power.exponent
  }
}

spec fn is_for(shape: Shape, share: Share, times: Int, zeros: Int) -> Bool {
  shape.power.prime == share.in_base.prime
    and shape.power.exponent == share.digits_needed(times, zeros)
}

// The plan asks for no other tables, so it can't bring about a needless refusal.
spec fn Residues.has_planned(self, zeros: Int, end: Int) -> Bool {
  every at, share in @shares.all {
    if at < end and @shapes[at] is some(shape) { is_for(shape, share, @findings[at].times, zeros) }
  }
}

// The latest question's carries showed this many zeros, and no more.
pub spec fn Residues.zeros(self) -> Int { @shares.zeros_shown(@findings, @findings.size) }

// Returns the remainder of the multinomial coefficient of these parts.
pub fn Residues.remainder(edit self, parts: Parts) -> Int {
  claim @has_settings_of(old self)
  claim fails == (@is_over_allowance() and not parts.has_short_coefficient)
  claim @has_planned(0, @shapes.size)
  claim if parts.has_short_coefficient { @tables.serves_all_of(old @tables) }
  claim if @is_over_allowance() { identical(@tables, old @tables) and Table.new never called }
  claim every Table.new(shape) returned _ { @had_use_for(shape, 0) }
  claim @has_counted(parts, @findings.size)
  claim if succeeds and @has_found(parts.coefficient()) {
    result == parts.coefficient() % @shares.ring.modulus
  }

  var is_zero = true
  for at, share in @shares.all {
    // A count only stops early once it has shown that its share is zero.
    invariant @has_counted(parts, at) and @are_complete(0, at)
    invariant is_zero == every done in 0..at { @findings[done].times >= @shares.all[done].exponent }

    times = @additions.count_carries(at, parts, share.exponent)
    (@findings[at], @shapes[at]) = (Finding { times }, none)
    if times < share.exponent { is_zero = false }
  }

  if is_zero {
    proof @shares.zero_shares_give_zero(@findings, parts.coefficient())
    return 0
  }

  @find_units(parts, 0)
  @shares.join(@findings, 0, proof_only(Unbounded { value: parts.coefficient() }))
}

// Returns the remainder of the coefficient once its trailing zeros in the base are dropped.
pub fn Residues.remainder_without_zeros(edit self, parts: Parts) -> Int {
  claim @has_settings_of(old self)
  claim fails == (@is_over_allowance() and not parts.has_short_coefficient)
  claim @has_planned(@zeros(), @shapes.size)
  claim if parts.has_short_coefficient { @tables.serves_all_of(old @tables) }
  claim if @is_over_allowance() { identical(@tables, old @tables) and Table.new never called }
  claim every Table.new(shape) returned _ { @had_use_for(shape, @zeros()) }
  claim @has_counted(parts, @findings.size)
  claim if succeeds and @shares.base >= 2 and @has_found(parts.coefficient()) {
    result == without_zeros(parts.coefficient(), @shares.base) % @shares.ring.modulus
  }

  // Once one prime has limited the zeros, the other additions can stop early.
  var zeros: Size? = none
  spec var scarcest = 0
  for at, share in @shares.all {
    invariant @has_counted(parts, at) and @are_complete(zeros else 0, at)
    invariant (zeros is none) == (at == 0)
    invariant if zeros is some(limit) {
      0 <= scarcest < at
        and @shares.all[scarcest].times_left(@findings[scarcest].times, limit)
          < @shares.all[scarcest].in_base.exponent
        and every done in 0..at {
          limit * @shares.all[done].in_base.exponent <= @findings[done].times
        }
    }

    enough =
      zeros.map(limit => limit * share.in_base.exponent + share.exponent) else Int.max_value()
    times = @additions.count_carries(at, parts, enough)
    @findings[at] = Finding { times }
    own_zeros = times / share.in_base.exponent
    spec scarcest = if own_zeros <= (zeros else own_zeros) { at } else { scarcest }
    zeros = min(own_zeros, zeros else own_zeros)
  }

  proof if zeros is some(limit) { least_count_is_zeros(@shares, @findings, limit, scarcest) }
  @find_units(parts, zeros else 0)
  @shares.join(@findings, zeros else 0, proof_only(Unbounded { value: parts.coefficient() }))
}

// Among the first `end` primes, a count only stopped early if that prime's share is zero.
spec fn Residues.are_complete(self, zeros: Int, end: Int) -> Bool {
  every at, share in @shares.all {
    if at < end and share.digits_needed(@findings[at].times, zeros) > 0 {
      @additions.all[at].is_complete()
    }
  }
}

// Finds as many digits of each prime's unit as matter, once these zeros are dropped.
fn Residues.find_units(edit self, parts: Parts, zeros: Size) {
  proved require @are_complete(zeros, @findings.size)
  claim @has_settings_of(old self)
  claim every at, share in @shares.all {
    @findings[at].times == (old @findings)[at].times
      and @findings[at].digits == share.digits_needed(@findings[at].times, zeros)
  }

  claim fails == (@is_over_allowance() and not parts.has_short_coefficient)
  claim @has_planned(zeros, @shapes.size)
  claim if parts.has_short_coefficient { @tables.serves_all_of(old @tables) }
  claim if @is_over_allowance() { identical(@tables, old @tables) and Table.new never called }
  claim every Table.new(shape) returned _ { @had_use_for(shape, zeros) }

  @plan_coefficient(parts, zeros)
  use = table_use.arrange(parts, @additions.all, @shapes, edit @tables)
  @find_coefficient_units(parts, use)
}

inline fn Residues.plan_coefficient(edit self, parts: Parts, zeros: Size) {
  proved require @are_complete(zeros, @findings.size)

  for at, share in @shares.all {
    invariant @has_planned(zeros, at)

    digits = max(0, share.exponent - share.times_left(@findings[at].times, zeros))
    @findings[at].digits = digits
    @shapes[at] = if digits > 0 {
      @additions.plan_table(at, parts, share.powers[digits - 1])
    } else {
      none
    }
  }
}

inline fn Residues.find_coefficient_units(edit self, parts: Parts, use: TableUse) {
  proved require use is :required or parts.has_short_coefficient
  proved require every at, share in @shares.all {
    digits = @findings[at].digits
    digits == 0
      or (digits <= share.exponent
        and @additions.all[at].is_complete()
        and if @shapes[at] is some(shape) { shape.power == share.powers[digits - 1] })
  }

  for at, share in @shares.all {
    digits = @findings[at].digits
    if digits == 0 { continue }
    @additions.restore_columns(at, parts)
    (addition, power) = (@additions.all[at], share.powers[digits - 1])
    @findings[at].unit = if @shapes[at] is some(shape)
        and not use.reads_table(parts, addition, shape, @tables) {
      short.find_unit(parts, power)
    } else {
      unit.find(parts, addition, power, @shapes[at], share.ring.modulus, edit @tables)
    }
  }
}

// Returns the remainder of a fraction, after dropping its numerator's trailing zeros if it's asked
// to.
pub fn Residues.fraction_remainder(edit self, fraction: Fraction, drops_zeros: Bool) -> Int
    fails SharedPrime | TablesTooLarge {
  spec base = Int(old @shares.base)
  spec numerator = fraction.value().numerator()
  spec denominator = fraction.value().denominator()
  spec dropped = if drops_zeros { times_dividing(numerator, base) } else { 0 }
  spec kept = if drops_zeros { without_zeros(numerator, base) } else { numerator }

  proved require not drops_zeros or @shares.base >= 2
  claim @has_settings_of(old self)
  claim if @shares.are_prime() { (fails SharedPrime(_)) == share_a_prime(denominator, base) }
  claim if @shares.are_prime() and fails SharedPrime(shared) {
    is_least_shared_prime(shared.prime, denominator, base)
  }

  claim fails SharedPrime(_) or (fails == @is_over_allowance() and @has_planned(0, @shapes.size))
  claim if fails { identical(@tables, old @tables) and Table.new never called }
  claim every Table.new(shape) returned _ { @had_use_for(shape, 0) }
  claim fails SharedPrime(_) or not @shares.are_prime() or @has_counts_left(numerator, dropped)
  claim if succeeds and @shares.are_prime() and unit.were_units_right(fraction.value()) {
    is_remainder(result, kept, denominator, @shares.ring.modulus)
  }

  counts = fraction.counts(@shares)
  zeros = if drops_zeros {
    trailing.from_counts(counts, @shares, proof_only(Unbounded { value: numerator }))
  } else {
    Nat.zero()
  }

  proof if drops_zeros { meaning.zeros_and_rest(numerator, base) }
  @plan_fraction(fraction, counts, zeros)
  @tables.prepare(@shapes)

  spec left = Rational { above: kept, below: denominator }
  @find_fraction_units(fraction, counts, zeros, proof_only(left))
  @shares.join_fraction(@findings, proof_only(left))
}

// A fraction's counts can be too long for a finding. So each finding has the count that's left once
// the zeros are dropped, or else the share's exponent, which is enough to show a zero.
pub spec fn Residues.has_counts_left(self, numerator: Int, zeros: Int) -> Bool {
  every at, share in @shares.all {
    @findings[at].times == min(
      times_dividing(numerator, share.in_base.prime) - zeros * share.in_base.exponent,
      share.exponent,
    )
  }
}

fn Residues.plan_fraction(edit self, fraction: Fraction, counts: [Nat], zeros: Nat) {
  claim identical(@shares, old @shares) and identical(@tables, old @tables)
  claim @has_planned(0, @shapes.size)
  claim if @shares.are_counts_of(counts, fraction.value().numerator()) {
    @has_counts_left(fraction.value().numerator(), zeros.value())
  }

  for at, share in @shares.all {
    times = share.long_times_left(counts[at], zeros)
    digits = share.exponent - times
    @findings[at] = Finding { times, digits }
    @shapes[at] = if digits > 0 {
      unit.table_for_fraction(fraction, share.powers[digits - 1])
    } else {
      none
    }
  }
}

// `left` is the fraction once the zeros are dropped, and is only there for the claims.
fn Residues.find_fraction_units(
  edit self,
  fraction: Fraction,
  counts: [Nat],
  zeros: Nat,
  left: ProofOnly<Rational>,
) {
  spec numerator = fraction.value().numerator()
  spec is_counted = numerator >= 1
    and (old self).has_counts_left(numerator, zeros.value())
    and numerator == Int(old @shares.base).power(zeros.value()) * left.above
    and left.below == fraction.value().denominator()

  claim @has_settings_of(old self) and identical(@shapes, old @shapes) and Table.new never called
  claim every at, finding in @findings { finding.times == (old @findings)[at].times }
  claim if is_counted and unit.were_units_right(fraction.value()) {
    every at, share in @shares.all { share.agrees_with(@findings[at], left) }
  }

  for at, share in @shares.all {
    invariant if is_counted and unit.were_units_right(fraction.value()) {
      every done in 0..at { @shares.all[done].agrees_with(@findings[done], left) }
    }

    digits = share.exponent - @findings[at].times
    var found: u64 = 1
    if digits > 0 {
      power = share.powers[digits - 1]
      found = unit.of_fraction(fraction, counts[at], power, @shapes[at], edit @tables)
      @findings[at].unit = share.unit_left(found, zeros)
    }

    proof if is_counted and unit.were_units_right(fraction.value()) {
      @shares.zeros_leave_finding(at, @findings[at], found, numerator, zeros.value(), left)
    }
  }
}
