// A short coefficient's answers are the same with or without tables. It can always be formed, so
// these compare with the full one.

import big { Nat }
import random
import ../../binomod { Base, Ending, Modulus, Positive, binomial, multinomial }
import ../helpers/nats { nat }
import ../helpers/samples { Formable, random_part }
import ../models/plain { full_ending, full_remainder }

test "any modulus or base gets the right answer with no allowance" (
  sample: Formable,
  modulus: Positive,
  base: Base,
) {
  (coefficient, full) = (sample.coefficient(), sample.full())
  expect coefficient.remainder(modulus, 0) == full_remainder(full, modulus)
  expect coefficient.last_nonzero_digits(1, base, 0) == full_ending(full, 1, base)
}

// Returns a part that's near the edge of a chunk or a limb, or just below a multiple of a power of
// the prime, so that a carry runs through its digits.
fn awkward_part(edit rng: random.Rng, prime: Int, below: Int) -> Nat {
  edge = match rng.below(4) {
    0 => nat(1).shl([44, 63, 64][rng.below(3)])
    1 => random_part(edit rng, rng.below(200))
    else => {
      power = nat(prime).pow(rng.below(2 + 200 / u64(prime).bit_width()))
      power.mul(random_part(edit rng, rng.below(70)))
    }
  }

  edge.checked_sub(nat(rng.below(below + 2))) else edge
}

test "a series of short coefficients matches the full ones, whatever the allowance" (seed: u64) {
  var rng = random.new(seed)
  (prime, base, count) = [
    (5, 10, 18),
    (3, 3, 39),
    (3, 360, 7),
    (13, 30_030, 4),
    (997, 997, 6),
    (1009, 3 * 1009, 5),
    (998_244_353, 998_244_353, 2),
    (1_000_000_007, 9 * 1_000_000_007, 1),
    ((1 << 48) - 59, (1 << 48) - 59, 1),
    ((1 << 48) + 21, 10 * ((1 << 48) + 21), 1),
    (Int.max_value() - 24, Int.max_value() - 24, 1),
  ][rng.below(11)]

  (number, allowance) = (base.pow(count), rng.below(1 << rng.below(18)))
  var modulus = Modulus(number, allowance), ending = Ending(count, base, allowance)
  for _ in 0..6 {
    var left = if rng.chance(0.1) { 1000 } else { rng.below(60) }, others = List<Int>()
    first = awkward_part(edit rng, prime, left)
    while left > 0 {
      part = min(left, rng.below(2 * left + 1))
      others.push(part)
      left -= part
    }

    var parts = [first] + others.map(part => nat(part))
    rng.shuffle(edit parts)
    (coefficient, full) = (multinomial(parts), plain.full_coefficient(first, others))
    expect modulus.remainder_of(coefficient) == full_remainder(full, number)
    expect ending.digits_of(coefficient) == full_ending(full, count, base)
  }
}

test "an Ending gives a long series its known digits" {
  var ending = Ending(12)
  answers = List.filled_by(1000, j => {
    ending.digits_of(binomial(nat(7).pow(30).add(nat(j)), nat(1000))) else panic("it isn't zero")
  })

  expect answers[..2] == [145_919_866_368, 295_385_386_496]
  expect answers.sum() == 506_303_606_644_712
}
