// With very many parts, the working memory doesn't multiply with the number of primes.

import big { Nat }
import random
import tasks
import ../binomod { Ending, multinomial }
import ./helpers/nats { nat, pow_mod }
import ./helpers/samples { random_part }
import ./models/plain { Factorials }

// This is the product of the first 15 primes.
const primorial = 614_889_782_588_491_410

// Two long parts are enough to get them all written out. `round` ones don't carry in their lowest
// words, so they're written out even for a remainder.
type Kind = mostly_small | long | round

// Returns parts that take about this many rows of 64 bytes.
fn many_parts(edit rng: random.Rng, kind: Kind, rows: Int) -> List<Nat> {
  scale = nat(primorial).pow(30)
  match kind {
    :mostly_small =>
      List.filled_by(rows, at => random_part(edit rng, if at < 2 { 300 } else { 20 }))
    :long => List.filled_by(rows, _ => random_part(edit rng, 100))
    :round => List.filled_by(rows / 6, _ => scale.mul(nat(1 + rng.below(1000))))
  }
}

test "any question about many parts takes a few copies of them, and not one for each prime" {
  set_time_limit(120s)
  var rng = random.new(1)
  rows = 5000
  coefficient = multinomial(many_parts(edit rng, each(Kind.all), rows))
  question = each(0..3)
  tasks.isolated(limits: tasks.Limits { memory: 4 * 64 * rows }, () => {
    match question {
      0 => expect coefficient.remainder(primorial) == 0
      1 => expect coefficient.times_divisible_by(primorial) is not none
      else => expect coefficient.last_nonzero_digits(1, primorial) is not none
    }
  })
}

test "many parts match the slow version, whichever prime is scarcest, and so do a few afterward" {
  set_time_limit(120s)
  powers = each([(3, 5), (5, 1), (7, 1)], [(3, 1), (5, 3), (7, 1)], [(3, 1), (5, 1), (7, 1)])
  var base = 1
  for (prime, exponent) in powers { base *= prime.pow(exponent) }

  var rng = random.new(base), ending = Ending(1, base)
  for (kind, rows) in [(Kind.long, 5), (each(Kind.mostly_small, Kind.long), 4200), (:long, 5)] {
    parts = many_parts(edit rng, kind, rows)
    digit = ending.digits_of(multinomial(parts)) else panic("a multinomial isn't zero")
    splits = powers.map(((prime, exponent)) => Factorials(prime, prime.pow(exponent)).split(parts))
    zeros = List.filled_by(3, at => splits[at].0 / powers[at].1).min() else panic("there are three")

    // The digit, with its zeros put back, has the coefficient's unit for each prime.
    for at, (prime, exponent) in powers {
      ((count, left), power) = (splits[at], prime.pow(exponent))
      expect digit * pow_mod(base / power, zeros, power) % power
        == left * pow_mod(prime, count - zeros * exponent, power) % power
    }
  }
}

test "thousands of parts have their known remainder, count and final digits" {
  ones = multinomial([nat(10).pow(23), nat(7).pow(25)] + List.filled(5000, nat(1)))
  expect ones.remainder(999_985_999_949) == 848_879_769_076

  rising =
    multinomial([nat(10).pow(100), nat(7).pow(100)] + List.filled_by(5000, at => nat(at + 1)))
  expect rising.times_divisible_by(1215) == 3775
  expect rising.last_nonzero_digits(2, 1215) == 542_475
}
