import ../binomod { Positive, TooManyDigits, factorial }
import ./helpers/nats { nat }
import ./helpers/questions { FormableRatio, ratio_of }
import ./models/exact

test "a remainder is that of the fraction in lowest terms" (
  sample: FormableRatio,
  any_modulus: Positive,
) {
  full = sample.exact()
  for modulus in [1, 2, 8, 27, 1 << 62, 3.pow(39), 10.pow(18), 720_720, 71 * 73 * 73, any_modulus] {
    expect questions.remainder(sample.ratio(), modulus) == full.remainder(modulus)
  }
}

test "final digits are those of the fraction in lowest terms" (sample: FormableRatio) {
  full = sample.exact()
  for (count, base) in [(1, 2), (62, 2), (18, 10), (5, 12), (4, 18), (3, 49), (2, 8 * 9 * 71)] {
    expect questions.digits(sample.ratio(), count, base) == full.digits(count, base)
  }
}

test "every small ratio of two factorials to one has the fraction's answers" {
  for (a, b) in [(0, 0), (1, 7), (9, 4), (16, 27)] {
    for c in 0..32 {
      (asked, full) = (ratio_of([a, b], [c]), exact.of_factorials([a, b], [c]))
      for base in 2..=36 {
        expect questions.remainder(asked, base) == full.remainder(base)
        expect questions.digits(asked, 2, base) == full.digits(2, base)
      }
    }
  }
}

test "too many digits are refused, whatever the ratio is" {
  asked = each(factorial(nat(5)), ratio_of([], [5]))
  expect asked.last_nonzero_digits(19) fails TooManyDigits { count: 19, base: 10 }
}
