// How a number's value follows from its limbs.

part of limbs

// This is the value of the limbs from this one up.
spec fn above(limbs: [u64], at: Int) -> Int {
  if 0 <= at <= limbs.size { limbs_value(limbs[at..]) } else { 0 }
}

proof fn above_steps(limbs: [u64], at: Int) {
  require at >= 0
  claim above(limbs, at) == (limbs.get(at) else 0) + (1 << 64) * above(limbs, at + 1)
}

proof fn above_is_quotient(limbs: [u64], at: Int) {
  require at >= 0
  decreases at
  claim limbs_value(limbs) / (1 << (64 * at)) == above(limbs, at)

  if at > 0 {
    above_is_quotient(limbs, at - 1)
    shifts_add(limbs_value(limbs), 64 * (at - 1), 64)
  }
}

pub proof fn shifts_add(number: Int, first: Int, second: Int) {
  require number >= 0, first >= 0, second >= 0
  claim number / (1 << first) / (1 << second) == number / (1 << (first + second))
}

proof fn window_of_limbs(limbs: [u64], place: Int) {
  require place >= 0

  spec pair = (limbs.get(place / 64) else 0) + (1 << 64) * (limbs.get(place / 64 + 1) else 0)
  claim limbs_value(limbs) / (1 << place) % (1 << 64) == pair / (1 << (place % 64)) % (1 << 64)

  (at, shift) = (place / 64, place % 64)
  above_is_quotient(limbs, at)
  above_steps(limbs, at)
  shifts_add(limbs_value(limbs), 64 * at, shift)
  high_bits_drop(pair, above(limbs, at + 2), shift)
}

proof fn high_bits_drop(low: Int, high: Int, shift: Int) {
  require low >= 0, high >= 0, 0 <= shift < 64
  claim (low + (1 << 128) * high) / (1 << shift) % (1 << 64) == low / (1 << shift) % (1 << 64)

  (scale, dropped) = (1 << shift, (1 << (64 - shift)) * high)
  division_is_unique(low + (1 << 128) * high, scale, low / scale + (1 << 64) * dropped, low % scale)
}

proof fn shifts_join(low: u64, high: u64, shift: Int) {
  require 0 <= shift < 64
  claim ((low >> shift) | ((high <<% 1) <<% (63 - shift)))
    == (low + (1 << 64) * high) / (1 << shift) % (1 << 64)
}

proof fn zero_limbs_add_nothing(limbs: [u64], at: Int) {
  require 0 <= at <= limbs.size
  decreases limbs.size - at
  claim if (every later in at..limbs.size { limbs[later] == 0 }) { above(limbs, at) == 0 }

  if at < limbs.size { zero_limbs_add_nothing(limbs, at + 1) }
}

proof fn top_limb_bounds(limbs: [u64], top: Int, width: Int) {
  require 0 <= top < limbs.size, width >= 0, limbs[top] < 1 << width
  require every later in top + 1..limbs.size { limbs[later] == 0 }
  claim limbs_value(limbs) < 1 << (64 * top + width)

  zero_limbs_add_nothing(limbs, top + 1)
  above_is_quotient(limbs, top)
  shift_of_sum(64 * top, width)
}

proof fn limb_is_replaced(before: [u64], after: [u64], at: Int) {
  require 0 <= at < before.size, after == before.with_item_at(at, after[at])
  decreases at
  claim limbs_value(after) == limbs_value(before) + (1 << (64 * at)) * (after[at] - before[at])

  if at > 0 {
    limb_is_replaced(before[1..], after[1..], at - 1)
    shift_of_sum(64 * (at - 1), 64)
  }
}

proof fn ones_add_up(limbs: [u64]) {
  decreases limbs.size
  claim limbs.sum(limb => limb.count_ones()) == ones_in(limbs_value(limbs))

  if limbs.size > 0 {
    ones_add_up(limbs[1..])
    ones_of_limb(limbs[0])
    ones_of_halves(limbs[0], limbs_value(limbs[1..]), 64)
  }
}

proof fn ones_of_limb(limb: u64) {
  decreases limb
  claim limb.count_ones() == ones_in(limb)

  if limb > 0 { ones_of_limb(limb / 2) }
}

proof fn ones_of_halves(low: Int, high: Int, width: Int) {
  require width >= 0, 0 <= low < 1 << width, high >= 0
  decreases width
  claim ones_in(low + (1 << width) * high) == ones_in(low) + ones_in(high)

  if width > 0 { ones_of_halves(low / 2, high, width - 1) }
}

pub proof fn only_lowest_limb(limbs: [u64]) {
  require limbs.size >= 1, every at in 1..limbs.size { limbs[at] == 0 }
  claim limbs_value(limbs) == limbs[0]
}

pub proof fn two_limbs_are_large(limbs: [u64]) {
  decreases limbs.size
  claim if limbs.size >= 1 and limbs.last() != some(0) {
    limbs_value(limbs) >= if limbs.size == 1 { Int(limbs[0]) } else { 1 << 64 }
  }

  if limbs.size > 1 { two_limbs_are_large(limbs[1..]) }
}
