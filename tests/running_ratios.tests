// Building a ratio step by step is about as quick whichever side the running value is on.

import sim
import ../binomod { Operand, Ratio, SharedPrime, binomial, factorial, product, quotient }
import ./helpers/nats { nat }

test "a running value can be the divisor 60,000 times" {
  // This comes to 60,000!!, since n!! is n! / (n - 1)!!.
  var running = factorial(nat(0))
  for n in 1..=60_000 { running = quotient(factorial(nat(n)), running) }
  expect running.remainder(1_000_000_007) == 66_487_903
  expect running.times_divisible_by(10) == nat(7498)
  expect running.last_nonzero_digits(6) == 727_296

  inverse = quotient(factorial(nat(0)), running)
  expect inverse.remainder(1_000_000_007) == 957_181_947
  expect inverse.remainder(10) fails SharedPrime { prime: 2 }
}

type Side = times_left | times_right | dividend | divisor
data Step { side: Side, n: u8, is_coefficient: Bool }

fn combine(take running: Ratio, side: Side, take other: any Operand) -> Ratio {
  match side {
    :times_left => product(running, other)
    :times_right => product(other, running)
    :dividend => quotient(running, other)
    :divisor => quotient(other, running)
  }
}

// Reading through the running value, or copying it, would ask the heap for something for each item.
test "a step's work doesn't grow with the running value, on any side" (steps: List<Step>) {
  // No step is for more than three factorials, and the map of them has room for every step's.
  var running = binomod.ratio(List.filled_by(1100, at => nat(1000 + at)), [])
  for step in steps.first_items(20) {
    allocated = sim.bytes_allocated(() => {
      taken = replace(edit running, factorial(nat(0)))
      running = if step.is_coefficient {
        combine(taken, step.side, binomial(nat(300), nat(step.n)))
      } else {
        combine(taken, step.side, factorial(nat(step.n)))
      }
    })

    expect allocated < 4 * 1100
  }
}
