// A Modulus or an Ending keeps tables and working lists, and a kept table of a higher power, or a
// lengthened one, may answer in place of the one that was asked for. None of that may show.

import random
import sim
import ../binomod { Ending, Modulus, binomial, multinomial }
import ./helpers/nats { highest_digits, nat }
import ./helpers/outcomes { outcome_of }
import ./helpers/samples { any_parts, parts_with_few_carries }
import ./models/plain { Factorials, full_remainder }

test "a series of long questions is answered and refused as each would be alone" (seed: u64) {
  var rng = random.new(seed)
  (base, count) = [(2 * 3 * 5, 4), (3 * 3 * 7, 3), (5 * 67, 2), (3, 8)][rng.below(4)]
  (number, allowance) = (base.pow(count), rng.below(1 << (6 + rng.below(10))))
  factors = [2, 3, 5, 7, 67].filter(prime => base % prime == 0)
  var modulus = Modulus(number, allowance), ending = Ending(count, base, allowance)
  for _ in 0..12 {
    prime = factors[rng.below(factors.size)]
    coefficient = multinomial(any_parts(edit rng, prime, 1 + rng.below(1 << (2 + rng.below(8)))))

    expect outcome_of(() => modulus.remainder_of(coefficient))
      == outcome_of(() => coefficient.remainder(number, allowance))
    expect outcome_of(() => ending.digits_of(coefficient))
      == outcome_of(() => coefficient.last_nonzero_digits(count, base, allowance))
  }
}

test "a well-used table of the highest power answers for every lower one" {
  (prime, exponent, bytes) =
    each((3, 3, 45), (3, 9, 52_708), (5, 6, 25_084), (7, 5, 564), (13, 4, 18_204), (17, 4, 3404))
  power = prime.pow(exponent)
  slow = Factorials(prime, power)
  var rng = random.new(power), modulus = Modulus(power)

  // These parts never carry, and are long enough that they soon get the table lengthened.
  half = nat(prime).pow(2000).shr(1)
  for _ in 0..60 { _ = modulus.remainder_of(multinomial([half, half])) }

  for carries in 0..=exponent {
    // The first two parts carry this many times in their lowest digits.
    run = highest_digits(prime, carries)
    for digits in [1, 3, 25, 150] {
      var parts = parts_with_few_carries(edit rng, prime, digits)
      parts = parts.map(part => part.mul(nat(prime).pow(carries + 1)))
      (parts[0], parts[1]) = (parts[0].add(run), parts[1].add(nat(1)))
      expect modulus.remainder_of(multinomial(parts)) == slow.remainder(parts)
    }
  }

  expect modulus.table_bytes() == bytes
}

test "a compact table for small arguments also answers long ones, for a lower power" {
  (prime, exponent, bits, bytes) =
    each((3, 3, 4, 45), (3, 9, 14, 52_708), (5, 6, 12, 25_084), (7, 5, 12, 564))
  power = prime.pow(exponent)
  slow = Factorials(prime, power)
  var rng = random.new(power), modulus = Modulus(power)
  total = 1 << (bits - 1)
  expect modulus.remainder_of_ratio(multinomial([nat(total - 1), nat(1)]).to_ratio()) == total

  // These carry once, and are asked often enough to get the table lengthened if there's room.
  high = nat(prime).pow(2000).shr(1).mul(nat(prime * prime))
  long = [high.add(nat(prime - 1)), high.add(nat(1))]
  expected = slow.remainder(long)
  for _ in 0..60 {
    small = List.filled_by(2, _ => nat(rng.below(1 << (bits - 1))))
    expect modulus.remainder_of(multinomial(small)) == slow.remainder(small)
    expect modulus.remainder_of_ratio(multinomial(small).to_ratio()) == slow.remainder(small)
    expect modulus.remainder_of(multinomial(long)) == expected
  }

  expect modulus.table_bytes() == bytes
}

test "two questions that one table can serve don't keep rebuilding it" {
  set_time_limit(120s)
  var modulus = Modulus(3.pow(39))
  (long, high) = (binomial(nat(3.pow(14)), nat(1001)), binomial(nat(3.pow(7) - 1), nat(1001)))
  for round in 0..200 {
    allocated = sim.bytes_allocated(() => {
      expect modulus.remainder_of(long) == 277_787_716_072_081_416
      expect modulus.remainder_of(high) == 1_228_219_575_114_627_029
    })

    expect round == 0 or allocated == 0
  }
}

test "merged tables give the remainders of the full coefficients" (seed: u64) {
  // The allowance has little room beside the longest tables, so they're often merged.
  var rng = random.new(seed)
  number = [3.pow(39), 10.pow(18), 257.pow(4), 3.pow(22) * 5.pow(12)][rng.below(4)]
  var modulus = Modulus(number, 12 * 3000)
  for _ in 0..30 {
    (rest, k) = (nat(rng.below(2990 >> rng.below(10))), rng.below(10))
    expected = full_remainder(plain.full_coefficient(rest, [k]), number)
    coefficient = multinomial([rest, nat(k)])
    expect modulus.remainder_of(coefficient) == expected
    expect modulus.remainder_of_ratio(coefficient.to_ratio()) == expected
  }
}
