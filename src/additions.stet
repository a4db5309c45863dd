// Keeps an addition for each prime of a modulus, from one coefficient to the next.
//
// An addition's columns are a working copy of the parts, so usually each prime has its own. With
// many parts that would take too much memory, and the primes share one copy instead. It's lent to
// each prime as its carries are counted. If a prime then has to read its columns, and another has
// had them since, they're lent back and written again.

import ./carries { Addition }
import ./factorials { Shape }
import ./parts { Parts }
import ./primes { PrimePower }
import ./shares { Share }
import ./unit

// A few parts aren't shared however long they are, since long ones are slow to write out twice.
const max_unshared_parts = 32

// These take 256 KB as chunks, and up to twice that as words.
const max_unshared_rows = 4096

// A short coefficient looks at every prime's columns at once, to decide about its tables.
inline fn must_share_columns(parts: Parts) -> Bool {
  parts.count() > max_unshared_parts
    and parts.row_count() > max_unshared_rows
    and not parts.has_short_coefficient
}

pub type Additions {
  pub readonly all: List<Addition>,
  holder: Size = 0,  // The shared columns were last lent to this one.
}

pub inline fn Additions.new(shares: [Share]) -> Additions {
  Additions { all: shares.map(share => Addition(share.in_base.prime, share.exponent)) }
}

// Counts one prime's carries, as in `Addition.count_carries`.
pub inline fn Additions.count_carries(edit self, at: Size, parts: Parts, enough: Int) -> Size {
  if @needs_loan(at, parts) { @lend_columns(at) }
  @all[at].count_carries(parts, enough)
}

// Plans one prime's table, as in `unit.plan_table`.
pub inline fn Additions.plan_table(edit self, at: Size, parts: Parts, power: PrimePower) -> Shape? {
  proved require at < @all.size and @all[at].is_complete() and @all[at].prime == power.prime

  unit.plan_table(parts, edit @all[at], power)
}

// Makes one prime's columns what they were when its carries were counted, if they're to be read.
pub inline fn Additions.restore_columns(edit self, at: Size, parts: Parts) {
  if @all[at].long_parts is :in_columns and @needs_loan(at, parts) {
    @lend_columns(at)
    @all[at].rewrite_columns(parts)
  }
}

inline fn Additions.needs_loan(self, at: Size, parts: Parts) -> Bool {
  must_share_columns(parts) and at != @holder
}

fn Additions.lend_columns(edit self, at: Size) {
  @all.edit_two(@holder, at, (holder, borrower) => holder.swap_columns(edit borrower))
  @holder = at
}
