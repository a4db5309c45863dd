// Helpers for a number's digits in base 2^64, which have the lowest first, as in a big.Nat.

part proofs/limbs

import big { limbs_value }

// Returns the 64 bits from this place up. A number has zeros above its last limb.
pub inline fn bits_at(limbs: [u64], place: Size) -> u64 {
  claim result == limbs_value(limbs) / (1 << place) % (1 << 64)

  (at, shift) = (place / 64, place % 64)
  proof window_of_limbs(limbs, place)
  proof shifts_join(limbs.get(at) else 0, limbs.get(at + 1) else 0, shift)
  ((limbs.get(at) else 0) >> shift) | (((limbs.get(at + 1) else 0) <<% 1) <<% (63 - shift))
}

pub fn bit_length(limbs: [u64]) -> Size {
  claim limbs_value(limbs) < 1 << result

  top = limbs.find_last_where(limb => limb != 0) else return 0
  proof top_limb_bounds(limbs, top, limbs[top].bit_width())
  64 * top + limbs[top].bit_width()
}

// Returns the number, or `limit` if that's less.
pub inline fn at_most(limbs: [u64], limit: Size) -> Size {
  claim result == min(limbs_value(limbs), limit)

  top = limbs.find_last_where(limb => limb != 0) else return 0
  if top == 0 and limbs[0] < limit { Int(limbs[0]) } else { limit }
}

pub fn count_ones(limbs: [u64]) -> Size {
  claim result == ones_in(limbs_value(limbs))

  proof ones_add_up(limbs)
  limbs.sum(limb => limb.count_ones())
}

// This is how many ones a number has in binary.
pub spec fn ones_in(number: Int) -> Int {
  decreases number

  if number <= 0 { 0 } else { number % 2 + ones_in(number / 2) }
}

// `total` must have room for the sum.
pub fn add(edit total: [u64], limbs: [u64]) {
  require limbs.size <= total.size
  claim limbs_value(total) == limbs_value(old total) + limbs_value(limbs)

  var carry: u64 = 0, at = 0
  while at < limbs.size or carry > 0 {
    invariant limbs_value(total) + (1 << (64 * at)) * (carry + above(limbs, at))
      == limbs_value(old total) + limbs_value(limbs)
    decreases total.size - at

    sum = i128(total[at]) + (limbs.get(at) else 0) + carry
    spec before = total
    (total[at], carry) = (u64.wrap(sum), u64(sum >> 64))
    proof limb_is_replaced(before, total, at)
    proof shift_of_sum(64 * at, 64)
    prove (1 << (64 * at)) * sum == (1 << (64 * at)) * total[at] + (1 << (64 * (at + 1))) * carry
    at += 1
  }
}
