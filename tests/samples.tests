// Arguments for generated tests.

import big { Nat }
import ../binomod { Coefficient }
import ./plain { nat }

type ShortPart = Int where 0 <= it <= 40

// A coefficient with one long part, which is still small enough to form in full.
pub data Formable { limbs: List<u64>, short_parts: List<ShortPart>, long_part_at: u8 }
  where limbs.size <= 6 and short_parts.size <= 3

pub fn Formable.coefficient(self) -> Coefficient {
  var parts = @short_parts.map(part => nat(part))
  parts.insert(Int(@long_part_at) % (parts.size + 1), Nat.from_limbs(@limbs))
  binomod.multinomial(parts)
}

pub fn Formable.full(self) -> Nat {
  plain.full_coefficient(Nat.from_limbs(@limbs), @short_parts.map(part => Int(part)))
}
