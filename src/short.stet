// Finds a short coefficient's unit with no table (see unit.stet for what a unit is).
//
// The largest part's factorial cancels all but the last few factors of the total's, and the other
// parts' factorials have just as few. So the factors can be multiplied one at a time.

import big { Nat }
import ./carries { Addition }
import ./modular { Ring }
import ./parts { Parts }
import ./primes { Prime, PrimePower }
import ./words

// Returns the coefficient's unit modulo `power`.
pub fn find_unit(parts: Parts, power: PrimePower) -> u64 {
  proved require parts.has_short_coefficient

  var numbers = parts.numbers()
  numbers.sort_with((a, b) => a.compare(b) < 0)
  largest = numbers.pop() else return 1

  // A higher power lets `unit_of_run` drop more zeros at a time.
  ring = Ring(max(power.value, power.prime.pow(words.digits_per_word(power.prime))))
  var below: u64 = 1, count: u64 = 0
  for number in numbers {
    part = number.to_u64() else panic("only the largest part can be long")
    below = ring.mul(below, unit_of_run(Nat.zero(), part, power.prime, ring))
    count += part
  }

  ring.mul(unit_of_run(largest, count, power.prime, ring), ring.inverse(below)) % u64(power.value)
}

// These are rough times in nanoseconds. They're only weighed against a table's times, so they
// needn't suit the machine. bench/short.stet shows whether they're in proportion.
const time_per_factor = 10
const time_per_part = 25
const time_per_digit = 40
const bits_divided_per_nanosecond = 32

// Reading the largest part back, and dividing it where nothing carries, come to about this many
// divisions of it.
const least_divisions = 5

// Returns roughly how many nanoseconds `find_unit` takes.
pub inline fn finding_time(parts: Parts, addition: Addition) -> Int {
  // The largest part is divided again for each word that a carry runs through, and then each digit.
  (words_carried, digits_carried) = if addition.long_parts is :in_columns {
    width = addition.radix().digits_per_word
    (addition.carries / width, addition.carries % width)
  } else {
    (0, min(addition.carries, words.max_places))
  }

  multiplying = time_per_factor * parts.beside_largest + time_per_part * parts.count()
  dividing = parts.total_bits * (least_divisions + words_carried) / bits_divided_per_nanosecond
  multiplying + dividing + time_per_digit * (1 + digits_carried)
}

// Returns the product of the `length` numbers after `start`, with the prime divided out. The ring
// must be for a power of the prime.
fn unit_of_run(take start: Nat, length: u64, prime: Prime, ring: Ring) -> u64 {
  (base, modulus) = (Nat.from_u64(u64(prime)), Nat.from_u64(ring.modulus))
  var product: u64 = 1, before = start, left = length
  while left > 0 {
    division = before.div_rem(modulus) else panic("the modulus isn't zero")
    low = division.remainder.to_u64() else panic("a remainder is below its divisor")

    // The last number that's left may end in thousands of zeros.
    if left == 1 and low + 1 == ring.modulus {
      before = division.quotient
      continue
    }

    for factor in low + 1..=low + left {
      if factor % u64(prime) != 0 { product = ring.mul(product, ring.reduce(factor)) }
    }

    // The multiples of the prime were skipped. Once they're divided by it, they're a run too.
    left = (low % u64(prime) + left) / u64(prime)
    before = (before.div_rem(base) else panic("a prime isn't zero")).quotient
  }

  product
}
