import big { Nat }
import random
import ../tests/helpers/internals { parts_of }
import ../tests/helpers/samples { any_parts }
import ../tests/models/plain { Factorials }

test "the polynomials give the product of the odd numbers, for every power" {
  var product: u64 = 1
  for number in 0..3000 {
    if number % 2 == 1 { product = product *% u64(number) }
    for exponent in 1..=62 {
      expect (odd_factorial(u64(number), degrees[exponent]) ^ product) % (1 << exponent) == 0
    }
  }
}

test "each odd number multiplies the product, however large it is" (x: u64, exponent: Exponent) {
  (odd, degree) = (x | 1, degrees[exponent])
  expected = odd_factorial(odd - 1, degree) *% odd
  expect (odd_factorial(odd, degree) ^ expected) % (1 << exponent) == 0
}

test "narrow lanes agree with whole words" (seed: u64, exponent: Exponent) {
  var rng = random.new(seed)
  parts = parts_of(any_parts(edit rng, 2, 1 + rng.below(200)))
  expect (unit(parts, exponent) ^ unit(parts, 62)) % (1 << exponent) == 0
}

test "a unit matches the slow version" (limbs: [List<u64>; 3]) {
  parts = limbs.map(part => Nat.from_limbs(part.first_items(4)))
  for exponent in [1, 2, 3, 5, 6, 11] {
    expect unit(parts_of(parts), exponent) % (1 << exponent)
      == Factorials(2, 1 << exponent).split(parts).1
  }
}

test "an odd number times its inverse is one" (x: u64) { expect inverse(x | 1) *% (x | 1) == 1 }

test "limbs that are empty, full or alike cancel only where they should" {
  (slow, kinds) = (Factorials(2, 1 << 9), [0, 5, u64.max_value()])
  second = Nat.from_limbs([each(kinds), 5])
  for choice in 0..27 {
    first = Nat.from_limbs([kinds[choice % 3], kinds[choice / 3 % 3], kinds[choice / 9], 0, 5])
    parts = [first, copy second]
    expect unit(parts_of(parts), 9) % (1 << 9) == slow.split(parts).1
  }
}
