import big { Nat }
import ../tests/helpers/internals { parts_of }
import ../tests/helpers/nats { nat }
import ../tests/helpers/samples { Formable }
import ../tests/models/plain { full_remainder }

// This tests `has_found`, which the claims on answers start from.
fn Residues.expect_found(self, full: Nat) {
  for at, finding in @findings {
    prime = @shares.all[at].in_base.prime
    (times, left) = plain.strip_zeros(full, prime)
    if finding.digits == 0 {
      expect finding.times <= times
    } else {
      power = prime.pow(finding.digits)
      expect finding.times == times
      expect Int(finding.unit) % power == full_remainder(left, power)
    }
  }
}

test "what's found for each prime is true of the full coefficient" (sample: Formable) {
  parts = parts_of([Nat.from_limbs(sample.limbs)] + sample.small_parts.map(part => nat(part)))
  full = sample.full()
  for (base, count) in [(720_720, 1), (12, 4), (50, 3), (67 * 8209, 1)] {
    for allowance in [1 << 20, 0] {
      var residues = Residues(base, count, allowance)
      _ = residues.remainder(parts)
      residues.expect_found(full)
      _ = residues.remainder_without_zeros(parts)
      residues.expect_found(full)
    }
  }
}
