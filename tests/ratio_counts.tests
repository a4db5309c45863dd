import big { Nat }
import ../binomod { Base, factorial }
import ./helpers/nats { highest_digits, nat }
import ./helpers/questions { FormableRatio }
import ./models/plain

test "a ratio divides as often as its numerator in lowest terms" (
  sample: FormableRatio,
  any_base: Base,
) {
  full = sample.exact()
  for base in [2, 3, 10, 12, 49, 61 * 67, 720_720, any_base] {
    expect questions.count(sample.ratio(), base) == full.count(base)
  }
}

test "long factorials agree with Legendre's formula, taken a digit at a time" (limbs: List<u64>) {
  n = Nat.from_limbs(limbs)
  for prime in [2, 3, 7, 1_000_003, 3_037_000_493, 4_294_967_311, Int.max_value() - 24] {
    expect factorial(n).times_divisible_by(prime) == plain.times_prime_divides_factorial(n, prime)
  }
}

test "the scarcest prime sets the count, however long that is" {
  // In base 12, that's 3 for some factorials and 2 for others.
  n = each(nat(2).pow(900), nat(3).pow(600), highest_digits(2, 900), highest_digits(3, 600))
  fours = plain.times_prime_divides_factorial(n, 2).shr(1)
  threes = plain.times_prime_divides_factorial(n, 3)
  expect factorial(n).times_divisible_by(12)
    == if fours.compare(threes) < 0 { fours } else { threes }
}
