// Finds what a coefficient or a fraction is like modulo each prime power of a modulus, and has the
// pieces joined. Either kind of question takes the same steps, which are in its own part:
//
// - Count how often each prime divides it.
// - Plan a table for each prime whose share that leaves above zero.
// - Get those tables from the cache.
// - Find each prime's unit.
// - Join the findings.
//
// This file has what they keep between steps, and the terms that their claims share.

part residues/coefficients, residues/fractions

import big { Nat }
import ./additions { Additions }
import ./carries { is_proved_case }
import ./factorials { Shape, Table }
import ./fraction as fractions { Fraction, SharedPrime }
import ./meaning { Rational, is_least_shared_prime, is_remainder, share_a_prime }
import ./meaning { times_dividing, without_zeros }
import ./modular { Positive }
import ./parts { Parts }
import ./shares { Finding, Share, Shares, Unbounded, least_count_is_zeros }
import ./short
import ./table_cache { TableCache, TablesTooLarge, planned_bytes }
import ./table_use { TableUse }
import ./unit
import ./zeros as trailing

// There's an addition, a planned shape and a finding for each share, about the latest question.
pub type Residues {
  pub readonly shares: Shares,
  additions: Additions,
  shapes: List<Shape?>,
  findings: List<Finding>,
  pub readonly tables: TableCache,
}
  claim @additions.all.size == @shares.all.size
    and @shapes.size == @shares.all.size
    and @findings.size == @shares.all.size
  claim every at, share in @shares.all { @additions.all[at].prime == share.in_base.prime }

// The modulus is base^count, which must fit in an Int.
pub fn Residues.new(base: Positive, count: Positive, max_table_bytes: Size) -> Residues {
  claim result.shares.base == base and result.shares.count == count
  claim result.tables.max_bytes == min(max_table_bytes, 1 << 40) and Table.new never called

  split = Shares(base, count)
  Residues {
    additions: Additions(split.all),
    shapes: List.filled(split.all.size, none),
    findings: List.filled(split.all.size, Finding { times: 0 }),
    shares: split,
    tables: TableCache(max_table_bytes),
  }
}

pub spec fn Residues.has_settings_of(self, other: Residues) -> Bool {
  identical(@shares, other.shares) and @tables.max_bytes == other.tables.max_bytes
}

// The latest question's tables are planned to take more than the allowance. The functions in
// unit.stet make that plan, and aren't shown which tables are kept.
pub spec fn Residues.is_over_allowance(self) -> Bool { planned_bytes(@shapes) > @tables.max_bytes }

// The latest question's counts left room for a table of this shape: some share of its prime isn't
// zero once these zeros are dropped, and the table's power is at least what remains of that share.
pub spec fn Residues.had_use_for(self, shape: Shape, zeros: Int) -> Bool {
  any at, share in @shares.all {
    shape.power.prime == share.in_base.prime
      and 0 < share.digits_needed(@findings[at].times, zeros) <= shape.power.exponent
  }
}

spec fn is_for(shape: Shape, share: Share, times: Int, zeros: Int) -> Bool {
  shape.power.prime == share.in_base.prime
    and shape.power.exponent == share.digits_needed(times, zeros)
}

// The plan asks for no other tables, so it can't bring about a needless refusal.
spec fn Residues.has_planned(self, zeros: Int, end: Int) -> Bool {
  every at, share in @shares.all {
    if at < end and @shapes[at] is some(shape) { is_for(shape, share, @findings[at].times, zeros) }
  }
}
