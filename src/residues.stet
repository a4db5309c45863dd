// Finds what a coefficient is like modulo each prime power of a modulus, and has the pieces joined.

import ./carries { Addition }
import ./factorials { Shape }
import ./meaning { without_zeros }
import ./modular { Positive }
import ./parts { Parts }
import ./shares { Finding, Shares, Unbounded }
import ./table_cache { TableCache }
import ./unit

// The lists have an item for each share, which is about the latest question.
pub type Residues {
  pub readonly shares: Shares,
  additions: List<Addition>,
  shapes: List<Shape?>,
  findings: List<Finding>,
  pub readonly tables: TableCache,
}
  claim @additions.size == @shares.all.size
    and @shapes.size == @shares.all.size
    and @findings.size == @shares.all.size

// The modulus is base^count, which must fit in an Int.
pub fn Residues.new(base: Positive, count: Positive, max_table_bytes: Size) -> Residues {
  claim result.shares.base == base and result.shares.count == count

  all = Shares(base, count)
  additions = all.all.map(share => Addition(share.in_base.prime, share.exponent))
  Residues {
    shapes: List.filled(additions.size, none),
    findings: List.filled(additions.size, Finding { times: 0 }),
    shares: all,
    additions,
    tables: TableCache(max_table_bytes),
  }
}

// Each prime's count of carries and unit, as they were found for the latest question, are those of
// this number. That's only tested, and the claims on answers start from it.
pub spec fn Residues.has_found(self, number: Int) -> Bool { @shares.are_true_of(@findings, number) }

// Returns the remainder of the multinomial coefficient of these parts.
pub fn Residues.remainder(edit self, parts: Parts) -> Int {
  claim identical(@shares, old @shares)
  claim if succeeds and @has_found(parts.coefficient()) {
    result == parts.coefficient() % @shares.ring.modulus
  }

  var is_zero = true
  for at, share in @shares.all {
    invariant is_zero == every done in 0..at { @findings[done].times >= @shares.all[done].exponent }

    times = @additions[at].count_carries(parts, share.exponent)
    @findings[at] = Finding { times }
    if times < share.exponent { is_zero = false }
  }

  if not is_zero { @find_units(parts, 0) }
  @shares.join(@findings, 0, proof_only(Unbounded { value: parts.coefficient() }))
}

// Returns the remainder of the coefficient once its trailing zeros in the base are dropped.
pub fn Residues.remainder_without_zeros(edit self, parts: Parts) -> Int {
  claim identical(@shares, old @shares)
  claim if succeeds and @shares.base >= 2 and @has_found(parts.coefficient()) {
    result == without_zeros(parts.coefficient(), @shares.base) % @shares.ring.modulus
  }

  // Once one prime has limited the zeros, the other additions can stop early.
  var zeros: Size? = none
  spec var scarcest = 0
  for at, share in @shares.all {
    invariant (zeros is none) == (at == 0)
    invariant if zeros is some(limit) {
      0 <= scarcest < at
        and @shares.all[scarcest].times_left(@findings[scarcest].times, limit)
          < @shares.all[scarcest].in_base.exponent
        and every done in 0..at {
          limit * @shares.all[done].in_base.exponent <= @findings[done].times
        }
    }

    enough =
      zeros.map(limit => limit * share.in_base.exponent + share.exponent) else Int.max_value()
    times = @additions[at].count_carries(parts, enough)
    @findings[at] = Finding { times }
    own_zeros = times / share.in_base.exponent
    spec scarcest = if own_zeros <= (zeros else own_zeros) { at } else { scarcest }
    zeros = min(own_zeros, zeros else own_zeros)
  }

  @find_units(parts, zeros else 0)
  @shares.join(@findings, zeros else 0, proof_only(Unbounded { value: parts.coefficient() }))
}

// Finds as many digits of each prime's unit as matter, once these zeros are dropped.
fn Residues.find_units(edit self, parts: Parts, zeros: Size) {
  claim identical(@shares, old @shares)
  claim every at, share in @shares.all {
    @findings[at].times == (old @findings)[at].times
      and @findings[at].digits
        == max(0, share.exponent - (@findings[at].times - zeros * share.in_base.exponent))
  }

  var has_tables = true
  for at, share in @shares.all {
    // Each time that the prime still divides it, one less digit of the unit is needed.
    digits = max(0, share.exponent - share.times_left(@findings[at].times, zeros))
    @findings[at].digits = digits
    @shapes[at] = if digits > 0 {
      unit.table_needed(parts, edit @additions[at], share.powers[digits - 1])
    } else {
      none
    }

    if @shapes[at] is some(shape) and @tables.get(shape) is none { has_tables = false }
  }

  // Tables that are already held fit the allowance, and so do any that they stand in for.
  if not has_tables { @tables.prepare(@shapes.filter_map(shape => shape)) }

  for at, share in @shares.all {
    shape = @shapes[at] else continue
    @findings[at].unit = unit.find(parts, @additions[at], shape, share.ring.modulus, edit @tables)
  }
}
