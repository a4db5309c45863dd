// The final nonzero digits are those of the full coefficient.

import ../../binomod { Base, Ending, TablesTooLarge, TooManyDigits, binomial, multinomial }
import ../helpers/nats { minus, nat }
import ../helpers/samples { Formable, Refusable }
import ../models/plain { full_ending }

test "only the trailing zeros are dropped" {
  // These are 100,891,344,545,564,193,334,812,497,256 and 3,628,800 and 1,001.
  expect binomial(nat(100), nat(50)).last_nonzero_digits(18) == 564_193_334_812_497_256
  expect multinomial(List.filled(10, nat(1))).last_nonzero_digits(3) == 288
  expect binomial(nat(14), nat(4)).last_nonzero_digits(3) == 1
  expect binomial(nat(14), nat(4)).last_nonzero_digits(9) == 1001
}

test "small binomials end as the full ones do, in every small base" {
  for n in 0..30 {
    for k in 0..=n / 2 {
      full = plain.full_coefficient(nat(n - k), [k])
      for base in 2..=36 {
        count = 1 + (n + k) % 4
        expect binomial(nat(n), nat(k)).last_nonzero_digits(count, base)
          == full_ending(full, count, base)
      }
    }
  }
}

test "a long part and some small ones end as the full coefficient does" (sample: Formable) {
  full = sample.full()
  for (count, base) in [
    (1, 10),
    (5, 10),
    (9, 2),
    (62, 2),
    (3, 12),
    (2, 16),
    (2, 360),
    (1, 30_030),
  ] {
    expect sample.coefficient().last_nonzero_digits(count, base) == full_ending(full, count, base)
  }
}

test "a coefficient that isn't short ends as the full one does" (sample: Refusable) {
  full = sample.full()
  for (count, base) in [(5, 10), (3, 12), (2, 360), (1, 30_030)] {
    expect sample.coefficient().last_nonzero_digits(count, base) == full_ending(full, count, base)
  }
}

test "small arguments end as the full coefficient does in any base" (a: u8, b: u8, base: Base) {
  full = plain.full_coefficient(nat(a), [Int(b)])
  expect multinomial([nat(a), nat(b)]).last_nonzero_digits(1, base) == full_ending(full, 1, base)
}

test "an Ending serves coefficients with hundreds of zeros, whichever prime runs out first" {
  var ending = Ending(6)
  for (twos, fives) in [(300, 300), (300, 302), (303, 300), (700, 100), (0, 400)] {
    n = nat(2).pow(twos).mul(nat(5).pow(fives)).mul(nat(7))
    full = plain.full_coefficient(minus(n, 3), [3])
    expect ending.digits_of(binomial(n, nat(3))) == full_ending(full, 6, 10)
  }
}

test "the largest Int can be the base" {
  coefficient = binomial(nat(7).pow(300), nat(3).pow(300))
  expect coefficient.times_divisible_by(Int.max_value()) == 10
  expect coefficient.last_nonzero_digits(1, Int.max_value()) == 7_770_690_621_611_012_536
}

test "zero has no nonzero digits" {
  expect binomial(nat(3), nat(4)).last_nonzero_digits(2) is none
}

test "digits that don't fit in an Int, or whose tables don't fit in memory, are refused" {
  coefficient = binomial(nat(7).pow(300), nat(3).pow(300))
  expect coefficient.last_nonzero_digits(19) fails TooManyDigits { count: 19, base: 10 }
  expect coefficient.last_nonzero_digits(Int.max_value(), 2) fails TooManyDigits { .. }
  expect coefficient.last_nonzero_digits(18) fails TablesTooLarge { .. }
  expect coefficient.last_nonzero_digits(3, max_table_bytes: 109) fails TablesTooLarge {
    needed_bytes: 110,
    ..,
  }
}

test "a refusal of too many digits says why" {
  refusal = TooManyDigits { count: 19, base: 10 }
  expect "{refusal}" == "19 digits in base 10 are too many: 10^19 doesn't fit in an Int"
}
