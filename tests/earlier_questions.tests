// What was asked earlier never changes an answer or a refusal. A Modulus or an Ending keeps tables
// and working lists, and a kept table of a higher power, or a lengthened one, may answer in place
// of the one that was asked for. None of that may show.

import big { Nat }
import random
import ../binomod { Ending, Modulus, factorial, multinomial, ratio }
import ./helpers/nats { highest_digits, nat }
import ./helpers/outcomes { outcome_of }
import ./helpers/questions
import ./helpers/samples { Refusable, any_parts, parts_with_few_carries, random_part }
import ./models/plain { Factorials, full_remainder }

test "earlier questions change neither an answer nor a refusal" (
  samples: List<Refusable>,
  allowance: u8,
) {
  number = 32 * 27 * 25 * 7
  var reused = Modulus(number, allowance)
  for sample in samples.first_items(12) {
    for coefficient in [sample.rest.coefficient(), sample.coefficient()] {
      expect outcome_of(() => reused.remainder_of(coefficient))
        == outcome_of(() => coefficient.remainder(number, allowance))
      expect reused.table_bytes() <= allowance
    }
  }
}

test "a series of long questions is answered and refused as each would be alone" (seed: u64) {
  var rng = random.new(seed)
  (base, count) = [(2 * 3 * 5, 4), (3 * 3 * 7, 3), (5 * 67, 2), (3, 8)][rng.below(4)]
  (number, allowance) = (base.pow(count), rng.below(1 << (6 + rng.below(10))))
  factors = [2, 3, 5, 7, 67].filter(prime => base % prime == 0)
  var modulus = Modulus(number, allowance), ending = Ending(count, base, allowance)
  for _ in 0..12 {
    prime = factors[rng.below(factors.size)]
    coefficient = multinomial(any_parts(edit rng, prime, 1 + rng.below(1 << (2 + rng.below(8)))))

    expect outcome_of(() => modulus.remainder_of(coefficient))
      == outcome_of(() => coefficient.remainder(number, allowance))
    expect outcome_of(() => ending.digits_of(coefficient))
      == outcome_of(() => coefficient.last_nonzero_digits(count, base, allowance))
  }
}

// Returns lists that nearly balance, so that some primes are shared and some shares aren't zero.
fn any_lists(edit rng: random.Rng, prime: Int) -> (List<Nat>, List<Nat>) {
  bits = 1 + rng.below(1 << (2 + rng.below(7)))
  var below = any_parts(edit rng, prime, bits), total = nat(rng.below(3))
  for part in below { total = total.add(part) }
  var above: List<Nat> = [total, nat(rng.below(6))]
  if rng.chance(0.3) { below.push(nat(rng.below(12))) }
  (above, below)
}

test "earlier questions, the lists' order and what cancels change no outcome" (seed: u64) {
  var rng = random.new(seed)
  (base, count) = [(2 * 3 * 5, 4), (3 * 3 * 7, 3), (5 * 67, 2), (3, 8)][rng.below(4)]
  (number, allowance) = (base.pow(count), rng.below(1 << (6 + rng.below(10))))
  factors = [2, 3, 5, 7, 67].filter(prime => base % prime == 0)
  var modulus = Modulus(number, allowance), ending = Ending(count, base, allowance)
  for _ in 0..8 {
    var (above, below) = any_lists(edit rng, factors[rng.below(factors.size)])
    (first, coefficient) = (ratio(above, below), multinomial(below))
    spare = random_part(edit rng, rng.below(200))
    above.push(spare)
    below.push(spare)
    rng.shuffle(edit above)
    rng.shuffle(edit below)
    rewritten = ratio(above, below)

    expect outcome_of(() => modulus.remainder_of_ratio(rewritten))
      == questions.remainder(first, number, allowance)
    expect outcome_of(() => ending.digits_of_ratio(rewritten))
      == questions.digits(first, count, base, allowance)
    expect outcome_of(() => modulus.remainder_of(coefficient))
      == outcome_of(() => coefficient.remainder(number, allowance))
    expect outcome_of(() => ending.digits_of(coefficient))
      == outcome_of(() => coefficient.last_nonzero_digits(count, base, allowance))
    expect max(modulus.table_bytes(), ending.table_bytes()) <= allowance
  }
}

test "a well-used table of the highest power answers for every lower one" {
  (prime, exponent, bytes) =
    each((3, 3, 45), (3, 9, 52_708), (5, 6, 25_084), (7, 5, 564), (13, 4, 18_204), (17, 4, 3404))
  power = prime.pow(exponent)
  slow = Factorials(prime, power)
  var rng = random.new(power), modulus = Modulus(power)

  // These parts never carry, and are long enough that they soon get the table lengthened.
  half = nat(prime).pow(2000).shr(1)
  for _ in 0..60 { _ = modulus.remainder_of(multinomial([half, half])) }

  for carries in 0..=exponent {
    // The first two parts carry this many times in their lowest digits.
    run = highest_digits(prime, carries)
    for digits in [1, 3, 25, 150] {
      var parts = parts_with_few_carries(edit rng, prime, digits)
      parts = parts.map(part => part.mul(nat(prime).pow(carries + 1)))
      (parts[0], parts[1]) = (parts[0].add(run), parts[1].add(nat(1)))
      expect modulus.remainder_of(multinomial(parts)) == slow.remainder(parts)
    }
  }

  expect modulus.table_bytes() == bytes
}

test "a compact table for small arguments also answers long ones, for a lower power" {
  (prime, exponent, bits, bytes) =
    each((3, 3, 4, 45), (3, 9, 14, 52_708), (5, 6, 12, 25_084), (7, 5, 12, 564))
  power = prime.pow(exponent)
  slow = Factorials(prime, power)
  var rng = random.new(power), modulus = Modulus(power)
  total = 1 << (bits - 1)
  expect modulus.remainder_of_ratio(multinomial([nat(total - 1), nat(1)]).to_ratio()) == total

  // These carry once, and are asked often enough to get the table lengthened if there's room.
  high = nat(prime).pow(2000).shr(1).mul(nat(prime * prime))
  long = [high.add(nat(prime - 1)), high.add(nat(1))]
  expected = slow.remainder(long)
  for _ in 0..60 {
    small = List.filled_by(2, _ => nat(rng.below(1 << (bits - 1))))
    expect modulus.remainder_of(multinomial(small)) == slow.remainder(small)
    expect modulus.remainder_of_ratio(multinomial(small).to_ratio()) == slow.remainder(small)
    expect modulus.remainder_of(multinomial(long)) == expected
  }

  expect modulus.table_bytes() == bytes
}

test "merged tables give the remainders of the full coefficients" (seed: u64) {
  // The allowance has little room beside the longest tables, so they're often merged.
  var rng = random.new(seed)
  number = [3.pow(39), 10.pow(18), 257.pow(4), 3.pow(22) * 5.pow(12)][rng.below(4)]
  var modulus = Modulus(number, 12 * 3000)
  for _ in 0..30 {
    (rest, k) = (nat(rng.below(2990 >> rng.below(10))), rng.below(10))
    expected = full_remainder(plain.full_coefficient(rest, [k]), number)
    coefficient = multinomial([rest, nat(k)])
    expect modulus.remainder_of(coefficient) == expected
    expect modulus.remainder_of_ratio(coefficient.to_ratio()) == expected
  }
}

test "a lengthened table gives a factorial the same digits" {
  n = nat(7).pow(900)
  expected = Factorials(5, 5.pow(6)).split_factorial(n).1
  var ending = Ending(6, base: 5)
  for _ in 0..60 { expect ending.digits_of_ratio(factorial(n)) == expected }
  expect ending.table_bytes() == 25_084
}
