// Building a ratio step by step is about as quick whichever side the running value is on.

import ../binomod { SharedPrime, factorial, quotient }
import ./plain { nat }

test "a running value can be the divisor 60,000 times" {
  // This comes to 60,000!!, since n!! is n! / (n - 1)!!.
  var running = factorial(nat(0))
  for n in 1..=60_000 { running = quotient(factorial(nat(n)), running) }
  expect running.remainder(1_000_000_007) == 66_487_903
  expect running.times_divisible_by(10) == nat(7498)
  expect running.last_nonzero_digits(6) == 727_296

  inverse = quotient(factorial(nat(0)), running)
  expect inverse.remainder(1_000_000_007) == 957_181_947
  expect inverse.remainder(10) fails SharedPrime { prime: 2 }
}
