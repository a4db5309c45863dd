// Helpers for a number's digits in base 2^64, which have the lowest first, as in a big.Nat.

// Returns the 64 bits from this place up. A number has zeros above its last limb.
pub inline fn bits_at(limbs: [u64], place: Size) -> u64 {
  (at, shift) = (place / 64, place % 64)
  ((limbs.get(at) else 0) >> shift) | (((limbs.get(at + 1) else 0) <<% 1) <<% (63 - shift))
}

pub fn bit_length(limbs: [u64]) -> Size {
  top = limbs.find_last_where(limb => limb != 0) else return 0
  64 * top + limbs[top].bit_width()
}

pub fn count_ones(limbs: [u64]) -> Size { limbs.sum(limb => limb.count_ones()) }

// `total` must have room for the sum.
pub fn add(edit total: [u64], limbs: [u64]) {
  require limbs.size <= total.size

  var carry: u64 = 0, at = 0
  while at < limbs.size or carry > 0 {
    decreases total.size - at

    sum = i128(total[at]) + (limbs.get(at) else 0) + carry
    (total[at], carry) = (u64.wrap(sum), u64(sum >> 64))
    at += 1
  }
}
