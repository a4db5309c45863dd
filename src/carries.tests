import big { Nat }
import random
import ../tests/helpers/internals { parts_of }
import ../tests/helpers/nats { highest_digits, nat }
import ../tests/helpers/samples { any_parts }
import ../tests/models/plain

fn carries_of(numbers: [Nat], prime: Prime, enough: Int = Int.max_value()) -> Int {
  var addition = Addition(prime, 1)
  addition.count_carries(parts_of(numbers), enough)
}

test "the carries are those of a sum done by hand" {
  // 101 + 011 = 1000 in base 2, and 2 + 2 + 2 = 20 in base 3, where one column carries two.
  expect carries_of([nat(5), nat(3)], 2) == 3
  expect carries_of([nat(2), nat(2), nat(2)], 3) == 2
}

test "a carry runs on through the words of the longest part" {
  prime = each(2, 3, 65_521, 16_777_259, (1 << 48) - 59, Int.max_value() - 24)
  expect carries_of([nat(1), highest_digits(prime, 200)], prime) == 200
  expect carries_of([nat(1), highest_digits(prime, 200).add(nat(prime).pow(900))], prime) == 200
}

test "an addition that has enough carries stops" {
  twice = parts_of(List.filled(2, highest_digits(3, 10_000)))
  var addition = Addition(3, 1)
  expect addition.count_carries(twice, 5) == 30 and addition.columns.count() == 0
  expect addition.count_carries(twice, 50) == 240 and addition.columns.number(0).size == 1
  expect addition.count_carries(twice, 10_001) == 10_000
}

test "a small part doesn't make the whole of a long one be converted" {
  var addition = Addition(7, 1)
  _ = addition.count_carries(parts_of([nat(12), nat(10).pow(5000)]), Int.max_value())
  expect addition.long_parts is :stand_in(_) and addition.columns.count() == 0

  _ = addition.count_carries(parts_of([nat(10).pow(50), nat(10).pow(5000)]), Int.max_value())
  expect addition.long_parts is :in_columns and addition.columns.number(0).size == 2
}

test "a count is exact unless it's enough" (seed: u64) {
  var rng = random.new(seed)
  for prime in [3, 5, 13, 37, 1_000_003, 16_777_259, (1 << 48) - 59, (1 << 48) + 21] {
    numbers = any_parts(edit rng, prime, 1 + rng.below(800))
    (exact, enough) = (plain.times_divisible(numbers, prime), rng.below(100))
    expect carries_of(numbers, prime) == exact
    expect min(exact, enough) <= carries_of(numbers, prime, enough) <= exact
  }
}

test "many long parts of highest digits are added exactly" {
  prime = each(3, 7, 16_777_213, (1 << 48) - 59)
  numbers = List.filled(70, highest_digits(prime, 500 / u64(prime).bit_width()))
  expect carries_of(numbers, prime) == plain.times_divisible(numbers, prime)
}
