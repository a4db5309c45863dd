// A divisibility count is that of the full coefficient.

import big { Nat }
import ../../binomod { Base, binomial, multinomial }
import ../helpers/nats { nat }
import ../helpers/samples { Formable }
import ../models/plain

test "small binomials divide as often as the full ones do" {
  for n in 0..40 {
    for k in 0..=n {
      full = plain.full_coefficient(nat(n - k), [k])
      for base in 2..=36 {
        expect binomial(nat(n), nat(k)).times_divisible_by(base) == plain.strip_zeros(full, base).0
      }
    }
  }
}

test "multinomials divide as often as the full ones do" (sample: Formable, any_base: Base) {
  full = sample.full()
  for base in [2, 3, 10, 12, 49, any_base] {
    expect sample.coefficient().times_divisible_by(base) == plain.strip_zeros(full, base).0
  }
}

test "several long parts agree with Legendre's formula" (limbs: List<List<u64>>) {
  parts = limbs.map(part => Nat.from_limbs(part))
  for prime in [2, 3, 7, 4_294_967_311, Int.max_value() - 24] {
    expect multinomial(parts).times_divisible_by(prime) == plain.times_divisible(parts, prime)
  }
}

test "zero has no count, and one has a count of 0" {
  expect binomial(nat(3), nat(4)).times_divisible_by(10) is none
  expect multinomial([]).times_divisible_by(10) == 0
  expect multinomial([nat(0), nat(100), nat(0)]).times_divisible_by(10) == 0
}
