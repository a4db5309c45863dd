// The coefficient or fraction is never formed, and the work doesn't depend on how large it is.
// Building a ratio step by step is about as quick whichever side the running value is on.

import big
import sim
import tasks
import ../binomod { Operand, Ratio, SharedPrime, binomial, factorial, product, quotient, ratio }
import ./helpers/heap { heap_limits }
import ./helpers/nats { int, nat }
import ./helpers/questions { ratio_of }

test "a short coefficient whose tables don't fit takes no memory for them, and is never formed" {
  // The coefficient itself would take over 100 KB.
  (modulus, expected) = each((1_000_000_007, 874_495_345), (3.pow(39), 454_916_189_096_039_319))
  answer = tasks.isolated(limits: heap_limits(0), () => {
    binomial(nat(7).pow(300), nat(1000)).remainder(modulus)
  })

  expect answer == expected
}

test "a giant ratio is never formed" {
  n = nat(7).pow(300)
  digits = tasks.isolated(limits: tasks.Limits { memory: 16 << 10 }, () => {
    ratio([n.mul(nat(30)), n], [n.mul(nat(15)), n.mul(nat(10)), n.mul(nat(6))])
      .last_nonzero_digits(6, max_table_bytes: 1000)
  })

  expect digits == 124_032
}

test "squaring again and again doesn't double the work" {
  // This comes to (2 / 3)^(2^200).
  var power = ratio_of([2, 2], [3])
  for _ in 0..200 { power = product(power, power) }
  exponent = nat(1).shl(200)
  expect power.times_divisible_by(2) == exponent
  expect power.remainder(6) fails SharedPrime { prime: 3 }

  // Modulo 1009, 2 / 3 is 337.
  expect power.remainder(1009)
    == big.pow_mod(nat(337), exponent, nat(1009)).map(found => int(found))
}

test "a running product cancels as it goes" {
  var running = factorial(nat(0))
  for n in 1..=2000 { running = product(binomial(nat(n), nat(1)), running) }
  expect quotient(running, factorial(nat(2000))).remainder(1009, max_table_bytes: 0) == 1
}

test "a running value can be the divisor 60,000 times" {
  // This comes to 60,000!!, since n!! is n! / (n - 1)!!.
  var running = factorial(nat(0))
  for n in 1..=60_000 { running = quotient(factorial(nat(n)), running) }
  expect running.remainder(1_000_000_007) == 66_487_903
  expect running.times_divisible_by(10) == nat(7498)
  expect running.last_nonzero_digits(6) == 727_296

  inverse = quotient(factorial(nat(0)), running)
  expect inverse.remainder(1_000_000_007) == 957_181_947
  expect inverse.remainder(10) fails SharedPrime { prime: 2 }
}

type Side = times_left | times_right | dividend | divisor
data Step { side: Side, n: u8, is_coefficient: Bool }

fn combine(take running: Ratio, side: Side, take other: any Operand) -> Ratio {
  match side {
    :times_left => product(running, other)
    :times_right => product(other, running)
    :dividend => quotient(running, other)
    :divisor => quotient(other, running)
  }
}

// Reading through the running value, or copying it, would ask the heap for something for each item.
test "a step's work doesn't grow with the running value, on any side" (steps: List<Step>) {
  // No step is for more than three factorials, and the map of them has room for every step's.
  var running = binomod.ratio(List.filled_by(1100, at => nat(1000 + at)), [])
  for step in steps.first_items(20) {
    allocated = sim.bytes_allocated(() => {
      taken = replace(edit running, factorial(nat(0)))
      running = if step.is_coefficient {
        combine(taken, step.side, binomial(nat(300), nat(step.n)))
      } else {
        combine(taken, step.side, factorial(nat(step.n)))
      }
    })

    expect allocated < 4 * 1100
  }
}
