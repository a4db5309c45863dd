// Asks about a million parts in a built program, under a limit on its memory.

import big { Nat }
import binomod
import tasks

data WrongDigit { digit: Int? }

// This is the product of the first 15 primes.
const base = 614_889_782_588_491_410

fn main() {
  digit = tasks.isolated(limits: tasks.Limits { memory: 250_000_000 }, () => {
    numbers = List.filled_by(1_000_002, at => match at {
      0 => Nat.from_u64(10).pow(100)
      1 => Nat.from_u64(7).pow(100)
      else => Nat.from_u64(u64(at - 1))
    })

    binomod.multinomial(numbers).last_nonzero_digits(1, base, max_table_bytes: 10_000)
  })

  if digit != 39_248_283_995_010_090 { fail WrongDigit { digit } }
}
