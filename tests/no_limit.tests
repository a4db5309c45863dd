// An allowance above 2^40 bytes counts as 2^40.

import tasks
import ../binomod { Ending, Modulus, TablesTooLarge, binomial, factorial }
import ./helpers/nats { nat }

const no_limit = 1 << 56

// A table that's wrongly begun stops the test, and not the machine.
const limits = tasks.Limits { memory: 1 << 20 }

test "a table that no machine could hold is refused, whatever the allowance" {
  tasks.isolated(limits: limits, () => {
    n = nat(7).pow(300)
    expect binomial(n.add(n), n).last_nonzero_digits(18, 10, no_limit) fails TablesTooLarge {
      needed_bytes: 30_517_578_125_000,
      max_table_bytes: 1_099_511_627_776,
    }

    expect factorial(nat(10).pow(100)).last_nonzero_digits(33, 3, no_limit) fails TablesTooLarge {
      needed_bytes: 44_472_484_532_444_184,
      max_table_bytes: 1_099_511_627_776,
    }

    expect binomial(nat(1 << 37), nat(1001))
      .remainder((1 << 61) - 1, no_limit) fails TablesTooLarge {
        needed_bytes: 1_099_511_627_784,
        max_table_bytes: 1_099_511_627_776,
      }
  })
}

test "a short coefficient, or a small table, is still answered with no limit" {
  tasks.isolated(limits: limits, () => {
    expect binomial(nat(10.pow(15)), nat(2)).remainder((1 << 61) - 1, no_limit)
      == 232_129_342_779_372_353
    expect factorial(nat(10).pow(100)).last_nonzero_digits(6, 10, no_limit) == 735_616
  })
}

test "every call that takes an allowance refuses by that or 2^40, whichever is less" (given: Size) {
  (n, counted) = (nat(7).pow(300), min(given, 1_099_511_627_776))
  (prime, coefficient) = ((1 << 61) - 1, binomial(n, nat(1001)))
  ratio = coefficient.to_ratio()
  tasks.isolated(limits: limits, () => {
    var modulus = Modulus(prime, given), ending = Ending(1, prime, given)
    for call in 0..8 {
      answer: Int? = match call {
        0 => coefficient.remainder(prime, given)
        1 => coefficient.last_nonzero_digits(1, prime, given)
        2 => ratio.remainder(prime, given)
        3 => ratio.last_nonzero_digits(1, prime, given)
        4 => modulus.remainder_of(coefficient)
        5 => modulus.remainder_of_ratio(ratio)
        6 => ending.digits_of(coefficient)
        else => ending.digits_of_ratio(ratio)
      } catch TablesTooLarge(refusal) {
        expect refusal.needed_bytes == 8 * i128(prime) and refusal.max_table_bytes == counted
        continue
      }

      panic("call {call} answered {answer else 0}")
    }
  })
}
