// The steps for a coefficient. Its counts are its carries, and its zeros are dropped in the
// joining.

part of residues

// Each prime's count of carries and unit, as they were found for the latest question, are those of
// this number. That's only tested, and the claims on answers start from it.
pub spec fn Residues.has_found(self, number: Int) -> Bool { @shares.are_true_of(@findings, number) }

// This much of that is proved, of the first `end` primes.
spec fn Residues.has_counted(self, parts: Parts, end: Int) -> Bool {
  every at, share in @shares.all {
    if at < end and is_proved_case(parts, share.in_base.prime) {
      @findings[at].times == times_dividing(parts.coefficient(), share.in_base.prime)
    }
  }
}

// The latest question's carries showed this many zeros, and no more.
pub spec fn Residues.zeros(self) -> Int { @shares.zeros_shown(@findings, @findings.size) }

// Returns the remainder of the multinomial coefficient of these parts.
pub fn Residues.remainder(edit self, parts: Parts) -> Int {
  claim @has_settings_of(old self)
  claim fails == (@is_over_allowance() and not parts.has_short_coefficient)
  claim @has_planned(0, @shapes.size)
  claim if parts.has_short_coefficient { @tables.serves_all_of(old @tables) }
  claim if @is_over_allowance() { identical(@tables, old @tables) and Table.new never called }
  claim every Table.new(shape) returned _ { @had_use_for(shape, 0) }
  claim @has_counted(parts, @findings.size)
  claim if succeeds and @has_found(parts.coefficient()) {
    result == parts.coefficient() % @shares.ring.modulus
  }

  var is_zero = true
  for at, share in @shares.all {
    // A count only stops early once it has shown that its share is zero.
    invariant @has_counted(parts, at) and @are_complete(0, at)
    invariant is_zero == every done in 0..at { @findings[done].times >= @shares.all[done].exponent }

    times = @additions.count_carries(at, parts, share.exponent)
    (@findings[at], @shapes[at]) = (Finding { times }, none)
    if times < share.exponent { is_zero = false }
  }

  if is_zero {
    proof @shares.zero_shares_give_zero(@findings, parts.coefficient())
    return 0
  }

  @complete_findings(parts, 0)
  @shares.join(@findings, 0, proof_only(Unbounded { value: parts.coefficient() }))
}

// Returns the remainder of the coefficient once its trailing zeros in the base are dropped.
pub fn Residues.remainder_without_zeros(edit self, parts: Parts) -> Int {
  claim @has_settings_of(old self)
  claim fails == (@is_over_allowance() and not parts.has_short_coefficient)
  claim @has_planned(@zeros(), @shapes.size)
  claim if parts.has_short_coefficient { @tables.serves_all_of(old @tables) }
  claim if @is_over_allowance() { identical(@tables, old @tables) and Table.new never called }
  claim every Table.new(shape) returned _ { @had_use_for(shape, @zeros()) }
  claim @has_counted(parts, @findings.size)
  claim if succeeds and @shares.base >= 2 and @has_found(parts.coefficient()) {
    result == without_zeros(parts.coefficient(), @shares.base) % @shares.ring.modulus
  }

  // Once one prime has limited the zeros, the other additions can stop early.
  var zeros: Size? = none
  spec var scarcest = 0
  for at, share in @shares.all {
    invariant @has_counted(parts, at) and @are_complete(zeros else 0, at)
    invariant (zeros is none) == (at == 0)
    invariant if zeros is some(limit) {
      0 <= scarcest < at
        and @shares.all[scarcest].times_left(@findings[scarcest].times, limit)
          < @shares.all[scarcest].in_base.exponent
        and every done in 0..at {
          limit * @shares.all[done].in_base.exponent <= @findings[done].times
        }
    }

    enough =
      zeros.map(limit => limit * share.in_base.exponent + share.exponent) else Int.max_value()
    times = @additions.count_carries(at, parts, enough)
    @findings[at] = Finding { times }
    own_zeros = times / share.in_base.exponent
    spec scarcest = if own_zeros <= (zeros else own_zeros) { at } else { scarcest }
    zeros = min(own_zeros, zeros else own_zeros)
  }

  proof if zeros is some(limit) { least_count_is_zeros(@shares, @findings, limit, scarcest) }
  @complete_findings(parts, zeros else 0)
  @shares.join(@findings, zeros else 0, proof_only(Unbounded { value: parts.coefficient() }))
}

// Among the first `end` primes, a count only stopped early if that prime's share is zero.
spec fn Residues.are_complete(self, zeros: Int, end: Int) -> Bool {
  every at, share in @shares.all {
    if at < end and share.digits_needed(@findings[at].times, zeros) > 0 {
      @additions.all[at].is_complete()
    }
  }
}

// Finds as many digits of each prime's unit as matter, once these zeros are dropped.
fn Residues.complete_findings(edit self, parts: Parts, zeros: Size) {
  proved require @are_complete(zeros, @findings.size)
  claim @has_settings_of(old self)
  claim every at, share in @shares.all {
    @findings[at].times == (old @findings)[at].times
      and @findings[at].digits == share.digits_needed(@findings[at].times, zeros)
  }

  claim fails == (@is_over_allowance() and not parts.has_short_coefficient)
  claim @has_planned(zeros, @shapes.size)
  claim if parts.has_short_coefficient { @tables.serves_all_of(old @tables) }
  claim if @is_over_allowance() { identical(@tables, old @tables) and Table.new never called }
  claim every Table.new(shape) returned _ { @had_use_for(shape, zeros) }

  @plan_coefficient(parts, zeros)
  use = table_use.arrange(parts, @additions.all, @shapes, edit @tables)
  @find_coefficient_units(parts, use)
}

inline fn Residues.plan_coefficient(edit self, parts: Parts, zeros: Size) {
  proved require @are_complete(zeros, @findings.size)

  for at, share in @shares.all {
    invariant @has_planned(zeros, at)

    digits = max(0, share.exponent - share.times_left(@findings[at].times, zeros))
    @findings[at].digits = digits
    @shapes[at] = if digits > 0 {
      @additions.plan_table(at, parts, share.powers[digits - 1])
    } else {
      none
    }
  }
}

inline fn Residues.find_coefficient_units(edit self, parts: Parts, use: TableUse) {
  proved require use is :required or parts.has_short_coefficient
  proved require every at, share in @shares.all {
    digits = @findings[at].digits
    digits == 0
      or (digits <= share.exponent
        and @additions.all[at].is_complete()
        and if @shapes[at] is some(shape) { shape.power == share.powers[digits - 1] })
  }

  claim @has_settings_of(old self) and @tables.serves_all_of(old @tables) and Table.new never called
  claim if use is :ruled_out { identical(@tables, old @tables) }

  for at, share in @shares.all {
    digits = @findings[at].digits
    if digits == 0 { continue }
    @additions.restore_columns(at, parts)
    (addition, power) = (@additions.all[at], share.powers[digits - 1])
    @findings[at].unit = if @shapes[at] is some(shape)
        and not use.reads_table(parts, addition, shape, @tables) {
      short.find_unit(parts, power)
    } else {
      unit.of_coefficient(parts, addition, power, @shapes[at], share.ring.modulus, edit @tables)
    }
  }
}
