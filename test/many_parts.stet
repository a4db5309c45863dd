// Very many parts are answered, and a million of them within a limit on memory.

import big { Nat }
import binomod
import tasks
import ./helpers/checks { check, power }

// This is the product of the first 15 primes.
const base = 614_889_782_588_491_410

fn check_many_ones() {
  factorial = binomod.multinomial(List.filled(100_000, Nat.from_u64(1)))
  check("zeros, for 100,000 parts", factorial.times_divisible_by(10), 24_999)
  check("ending, for 100,000 parts", factorial.last_nonzero_digits(6), 162_496)
}

fn check_million_parts() {
  digit = tasks.isolated(limits: tasks.Limits { memory: 250_000_000 }, () => {
    numbers = List.filled_by(1_000_002, at => match at {
      0 => power(10, 100)
      1 => power(7, 100)
      else => Nat.from_u64(u64(at - 1))
    })

    binomod.multinomial(numbers).last_nonzero_digits(1, base, max_table_bytes: 10_000)
  })

  check("a digit, for a million parts", digit, 39_248_283_995_010_090)
}

fn main() {
  check_many_ones()
  check_million_parts()
}
