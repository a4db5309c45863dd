// A counting program that asks a million questions of 2,000 coefficients, whose arguments have 100
// to 900 decimal digits. It prints a checksum of each question's answers, and logs the times.

import big { Nat }
import binomod { Coefficient, Ending, Modulus }
import random

const coefficient_count = 2000
const passes = 50
const one_off_count = 100
const moduli = [1_000_000, 720_720, 142_857, 1 << 20, 1_594_323, 1_000_003]
const digit_counts = [6, 9]
const carry_free_bases = [2, 3, 5, 7, 11, 13, 37, 1_000_003]

fn nat(number: Int) -> Nat { Nat.from_u64(u64(number)) }

fn random_part(edit rng: random.Rng, bits: Int) -> Nat {
  Nat.from_limbs(List.filled_by(bits.ceil_div(64), _ => rng.next())).low_bits(bits)
}

// Deals each digit of a random total among the parts.
fn carry_free_parts(edit rng: random.Rng, count: Int, bits: Int, base: Int) -> List<Nat> {
  var parts = List.filled(count, Nat.zero()), scale = nat(1)
  while scale.bit_length() < bits {
    // Digits are gathered in Ints, and then added to the parts together.
    var gathered = List.filled(count, 0), place = 1
    while place < (1 << 62) / base and scale.bit_length() + u64(place).bit_width() <= bits + 1 {
      var left = rng.below(base)
      first = rng.below(count)
      for turn in 1..=count {
        digit = if turn == count { left } else { rng.below(left + 1) }
        gathered[(first + turn) % count] += digit * place
        left -= digit
      }

      place *= base
    }

    for at, edit part in parts { part = part.add(scale.mul(nat(gathered[at]))) }
    scale = scale.mul(nat(place))
  }

  parts
}

fn random_coefficient(edit rng: random.Rng, index: Int) -> Coefficient {
  bits = (100 + rng.below(801)) * 3322 / 1000
  count = if index % 4 == 3 { 3 + rng.below(6) } else { 2 }
  parts = match index % 3 {
    0 => List.filled_by(count, _ => random_part(edit rng, bits))
    1 => List.filled_by(count, at => {
      if at == count - 1 { random_part(edit rng, bits) } else { nat(rng.below(1000)) }
    })
    else => carry_free_parts(edit rng, count, bits, carry_free_bases[rng.below(8)])
  }

  if count > 2 { return binomod.multinomial(parts) }
  binomod.binomial(parts[0].add(parts[1]), parts[0])
}

fn ask<E>(
  name: Str,
  coefficients: [Coefficient],
  times: Int,
  question: fn(Coefficient) -> Int fails E,
) fails E {
  start = Clock.monotonic()
  var checksum = 0
  for _ in 0..times {
    for coefficient in coefficients { checksum = checksum *% 31 +% question(coefficient) }
  }

  Log.line("{name}: {(Clock.monotonic() - start).micros()} us")
  Console.print("{name}: {checksum}")
}

fn main() {
  var rng = random.new(1)
  coefficients = List.filled_by(coefficient_count, index => random_coefficient(edit rng, index))

  start = Clock.monotonic()
  for number in moduli {
    var modulus = Modulus(number)
    ask("mod {number}", coefficients, passes, c => modulus.remainder_of(c))
  }

  for count in digit_counts {
    var ending = Ending(count)
    ask("last {count} digits", coefficients, passes, c => ending.digits_of(c) else -1)
  }

  for base in [10, 12] {
    ask("times {base} divides", coefficients, passes, c => c.times_divisible_by(base) else -1)
  }

  few = coefficients[..one_off_count]
  for number in moduli {
    ask("one-off mod {number}", few, 1, c => c.remainder(number))
  }

  for count in digit_counts {
    ask("one-off last {count} digits", few, 1, c => c.last_nonzero_digits(count) else -1)
  }

  Log.line("all questions: {(Clock.monotonic() - start).micros()} us")
}
