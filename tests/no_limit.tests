// An allowance above 2^40 bytes counts as 2^40.

import tasks
import ../binomod { TablesTooLarge, binomial, factorial }
import ./plain { nat }

const no_limit = 1 << 56

// A table that's wrongly begun stops the test, and not the machine.
const limits = tasks.Limits { memory: 1 << 20 }

test "a table that no machine could hold is refused, whatever the allowance" {
  tasks.isolated(limits: limits, () => {
    n = nat(7).pow(300)
    expect binomial(n.add(n), n).last_nonzero_digits(18, 10, no_limit) fails TablesTooLarge {
      needed_bytes: 30_517_578_125_000,
      max_table_bytes: 1_099_511_627_776,
    }

    expect factorial(nat(10).pow(100)).last_nonzero_digits(33, 3, no_limit) fails TablesTooLarge {
      needed_bytes: 44_472_484_532_444_184,
      max_table_bytes: 1_099_511_627_776,
    }

    expect binomial(nat(1 << 37), nat(1001))
      .remainder((1 << 61) - 1, no_limit) fails TablesTooLarge {
        needed_bytes: 1_099_511_627_784,
        max_table_bytes: 1_099_511_627_776,
      }
  })
}

test "a short coefficient, or a small table, is still answered with no limit" {
  tasks.isolated(limits: limits, () => {
    expect binomial(nat(10.pow(15)), nat(2)).remainder((1 << 61) - 1, no_limit)
      == 232_129_342_779_372_353
    expect factorial(nat(10).pow(100)).last_nonzero_digits(6, 10, no_limit) == 735_616
  })
}
